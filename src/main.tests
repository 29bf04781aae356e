// The command line. These tests run the real main on a simulated machine, and so do those in
// end_to_end/, which has a file for each other subject.
import io
import server/scenarios { read_file, run_command, start_command }
import ./end_to_end/machine {
  adopt_keys, anchor_text, anchors, daily, expect_refusal, hourly, key_a, key_b, key_c, mentions,
  observe_day, observe_hourly, old_key, paths, start, state_text, stop,
}

pub fn on_machine(scene: fn()) {
  files: List<(Str, [u8])> = [("in/README", "Not a key set."), ("anchors", "; The operator's own.")]
  scenarios.run(main, autostart: false, files: files, scene)
}

test "the anchor file is for the zone that was named, and no other zone gets its keys"
    with scenarios {
  on_machine(() => {
    process = start_command("{hourly} --zone example.")
    observe_hourly(4, [old_key])
    stop(process)
    expect run_command(hourly).exit_code == 1
    expect (read_file("anchors") else "").ends_with(
      "\nexample. IN DNSKEY 257 3 8 AAE= ; key 1034\n"
    )
  })
}

test "a wrong command line is refused" with scenarios {
  on_machine(() => {
    for (wrong, message) in [
      (paths, "--query-interval"),
      ("{paths} --query-interval 0s", "longer than 0s"),
      ("{paths} --query-interval 1h --hold-down -1h", "has to be a length of time"),
      ("{hourly} --zone example", "ends with a dot"),
    ] {
      result = run_command(wrong)
      expect result.exit_code == 2 and result.stderr.contains(message)
    }

    for anchor_path in ["in/root.keys", "state/state.json"] {
      result = run_command(hourly.replace("--anchors anchors", "--anchors {anchor_path}"))
      expect result.exit_code == 2 and result.stderr.contains("--anchors can't be")
    }
  })
}

test "giving --forget twice is a wrong command line" with scenarios {
  on_machine(() => {
    adopt_keys([key_a, key_b, key_c])
    expect_refusal("--forget 9264 --forget {each(13376, 9264)}", "--forget", exit_code: 2)
  })
}

test "if any other option is given twice, the last counts" with scenarios {
  on_machine(() => {
    io.remove("anchors")
    _ = start("{paths} --query-interval 25h --hold-down 1d --hold-down 2d")
    for number in 0..=1 { observe_day(number, [key_a]) }
    expect read_file("anchors") is none
    observe_day(2, [key_a])
    expect anchors() == [key_a]
  })
}

test "however the tags are given, success leaves nothing about any of them" with scenarios {
  on_machine(() => {
    adopt_keys([key_a, key_b, key_c])
    tags = List.filled_by(each(1..=3), _ => each(9264, 13376))
    words = match each(0..4) {
      0 => tags.map(tag => "--forget {tag}").join(" ")
      1 => tags.map(tag => "--forget={tag} --zone .").join(" ")
      2 => "--forget {tags.map(tag => "{tag}").join(" ")}"
      else => "--forget {tags.map(tag => "{tag}").join(",")}"
    }

    before = (state_text(), anchor_text())
    result = run_command("{daily} --zone . {words}")
    if result.exit_code == 0 {
      expect not tags.any(tag => mentions(tag))
    } else {
      expect tags.size > 1 and result.exit_code == 2 and (state_text(), anchor_text()) == before
    }
  })
}
