// What keeps the program from starting: its lock, its paths, and a state that's damaged.
import file_details
import io
import server/scenarios { CommandResult, read_file, run_command, write_file }
import ../main { on_machine }
import ./machine {
  add_line, adopt, anchors, apply_day, daily, drop_observation, expect_refusal, forget, hourly,
  key_a, key_c, observe_day, observe_hourly, old_key, record, start, start_on_day_3, stop,
}

test "a second copy refuses to start, and the first carries on" with scenarios {
  on_machine(() => {
    _ = start(hourly)
    expect run_command(hourly)
      == CommandResult { exit_code: 1, stderr: "holddown: another holddown is using state\n" }
    observe_hourly(4, [old_key])
    expect anchors() == [old_key]
  })
}

test "it won't start on a damaged state, and touches nothing" with scenarios {
  on_machine(() => {
    write_file("state/state.json", "[")
    path = drop_observation([old_key])
    result = run_command(hourly)
    expect result.exit_code == 1 and result.stderr.contains("is damaged")
    expect read_file("state/state.json") == "[" and read_file(path) is not none
  })
}

test "it won't start on an anchor file that it can't read, even if no key is trusted"
    with scenarios {
  on_machine(() => {
    apply_day(0, [key_a])
    observe_day(1, [key_a])
    file_details.chmod("anchors", 0o200)
    expect_refusal("", "access is denied")
  })
}

test "an anchor file that's a folder is refused, and left where it is" with scenarios {
  on_machine(() => {
    io.remove("anchors")
    io.make_folders("anchors")
    expect_refusal(each("", "--adopt", "--forget 5152"), "it's a folder")
    expect io.stat("anchors")?.kind == :folder
  })
}

test "an anchor file that's a link to the state is refused on the first start" with scenarios {
  on_machine(() => {
    io.remove("anchors")
    file_details.make_symlink("state/state.json", "anchors")
    expect start(hourly).exit_code() == 2
  })
}

test "no links let the anchor file be the state or an observation" with scenarios {
  on_machine(() => {
    io.remove("anchors")
    if each(false, true) { stop(start(hourly)) }

    links: List<(Path, Path)> = match each(0..5) {
      0 => [("anchors", "state/state.json")]
      1 => [("anchors", "in/root.keys")]
      2 => [("anchors", "link"), ("link", "state/state.json")]
      3 => [("anchors", "link/state.json"), ("link", "state")]
      else => {
        io.make_folders("state")
        io.remove("state/state.json")
        [("anchors", "state/root"), ("state/state.json", "root")]
      }
    }

    for (at, target) in links { file_details.make_symlink(target, at) }
    process = start(hourly)
    expect process.exit_code() == 2 and process.stderr().contains("--anchors can't be")
  })
}

test "whatever stops a start stops adopting and forgetting in the same way" with scenarios {
  on_machine(() => {
    stop(start_on_day_3())
    add_line(record(key_c))
    var options: Text = daily
    match each(0..8) {
      0 => _ = start(daily)
      1 => io.remove_tree("state")
      2 => write_file("state/state.json", "[")
      3 => options.add(" --zone example.")
      4 => io.remove_tree("in")
      5 => options = options.replace("--observations in", "--observations in/README")
      6 => options = options.replace("--anchors anchors", "--anchors nowhere/anchors")
      else => options = options.replace("--anchors anchors", "--anchors state/state.json")
    }

    files = (read_file("state/state.json"), read_file("anchors"))
    refusal = run_command("{options} {each("--adopt", "--forget 9264")}")
    expect refusal.exit_code != 0 and refusal == run_command(options)
    expect (read_file("state/state.json"), read_file("anchors")) == files
  })
}
