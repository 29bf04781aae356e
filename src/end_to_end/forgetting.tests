// Taking a key off the books, with --forget.
import file_details
import io
import sim
import server/scenarios { read_file, run_command, start_command, wait, write_file }
import ../main { on_machine }
import ../samples { day }
import ./machine {
  add_line, adopt, adopt_keys, anchor_text, anchors, apply_day, daily, expect_adoption,
  expect_forgotten, expect_refusal, forget, has_comment, key_a, key_a_revoked, key_b, key_c, key_d,
  key_set, mentions, observe_day, record, remove_first_line, silence_alarm, start, start_on_day_3,
  stop,
}

test "a forgotten key leaves the anchor file, and stays out of it" with scenarios {
  on_machine(() => {
    adopt_keys([key_a, key_b])
    expect expect_forgotten(9264).contains(
      `key changed state key=9264 from="valid" to="start" reason="the operator forgot it"`
    )
    expect anchors() == [key_a] and has_comment("key 5152: valid (adopted)")
    expect_refusal("--forget 9264", "holddown: can't forget key 9264: no key has that tag\n")

    _ = start(daily)
    for number in 0..=3 { observe_day(number, [key_a]) }
    expect anchors() == [key_a] and not mentions(9264)
  })
}

test "a forgotten key that's still published is followed afresh" with scenarios {
  on_machine(() => {
    adopt_keys([key_a, key_b])
    process = start(daily)
    for number in 0..=2 { observe_day(number, [key_a, key_b]) }
    stop(process)
    _ = expect_forgotten(9264)

    _ = start(daily)
    for number in 3..=4 {
      observe_day(number, [key_a, key_b])
      expect anchors() == [key_a] and has_comment("key 9264: add_pending since {day(3)}")
    }

    observe_day(5, [key_a, key_b])
    expect anchors() == [key_a, key_b] and has_comment("key 9264: valid")
  })
}

test "a missing key is forgotten, and another goes on waiting" with scenarios {
  on_machine(() => {
    io.remove("anchors")
    process = start(daily)
    for number in 0..=2 { observe_day(number, [key_a, key_b]) }
    observe_day(3, [key_a, key_c])
    stop(process)
    expect has_comment("key 9264: missing")
    _ = expect_forgotten(9264)
    expect anchors() == [key_a] and has_comment("key 13376: add_pending since {day(3)}")

    _ = start(daily)
    for number in 4..=5 { observe_day(number, [key_a, key_c]) }
    expect anchors() == [key_a, key_c]
  })
}

test "a waiting key is forgotten, and a waiting file begins its new hold-down" with scenarios {
  on_machine(() => {
    io.remove("anchors")
    process = start(daily)
    for number in 0..=2 { observe_day(number, [key_a]) }
    for number in 3..=4 { observe_day(number, [key_a, key_c]) }
    stop(process)
    observe_day(5, [key_a, key_c])
    expect expect_forgotten(13376).contains(`key changed state key=13376 from="add_pending"`)
    expect read_file("in/day5.keys") is not none

    expect not start(daily).stderr().contains("late observation")
    expect has_comment("key 13376: add_pending since {day(5)}")
    observe_day(6, [key_a, key_c])
    expect anchors() == [key_a]
    observe_day(7, [key_a, key_c])
    expect anchors() == [key_a, key_c]
  })
}

test "a forgotten key can be adopted anew" with scenarios {
  on_machine(() => {
    adopt_keys([key_a, key_b])
    _ = expect_forgotten(9264)
    add_line(record(key_b))
    expect_adoption(["key 5152: trusted already", "key 9264: adopted"])
  })
}

test "a shared or unknown tag, a wrong command line or a running copy stops forgetting"
    with scenarios {
  on_machine(() => {
    adopt_keys([key_a, key_b, key_d])
    expect_refusal("--forget 5152", "two keys have that tag")
    for tag in ["0", "1", "65535"] { expect_refusal("--forget {tag}", "no key has that tag") }
    for words in ["x", "65536", "-1", "9264.0", "9264 --adopt"] {
      expect_refusal("--forget {words}", "--forget", exit_code: 2)
    }

    _ = start(daily)
    expect_refusal("--forget 9264", "another holddown is using state")
    expect anchors() == [key_a, key_b, key_d]
  })
}

test "a revoked key that's forgotten loses its comment, and is never trusted again" with scenarios {
  on_machine(() => {
    adopt_keys([key_a, key_b])
    process = start(daily)
    observe_day(0, [key_a_revoked, key_b])
    observe_day(each(1, 2), [key_b])  // On day 2, it's removed.
    stop(process)
    expect expect_forgotten(5152).contains("it can never be trusted again")
    expect_refusal("--forget 5152", "no key has that tag")

    add_line(record(key_a))
    expect_adoption(["key 9264: trusted already", "key 5152: revoked"])
    _ = start(daily)
    observe_day(3, [key_b])
    expect not mentions(5152)
    for number in 4..=8 { observe_day(number, [key_a, key_b]) }
    expect anchors() == [key_b] and has_comment("key 5152: removed")
  })
}

test "a forgotten key's waiting revocation still counts" with scenarios {
  on_machine(() => {
    adopt_keys([key_a, key_b])
    observe_day(0, [key_a_revoked, key_b])
    _ = expect_forgotten(5152)
    if each(false, true) {
      add_line(record(key_a))
      expect_adoption(["key 9264: trusted already", "key 5152: revoked"])
    }

    _ = start(daily)
    for number in 1..=4 { observe_day(number, [key_a, key_b]) }
    expect anchors() == [key_b] and has_comment("key 5152: revoked")
  })
}

test "nothing is forgotten if no key would be trusted" with scenarios {
  on_machine(() => {
    expect_refusal("--forget 5152", "no key has that tag")
    stop(start_on_day_3())
    expect_refusal("--forget 5152", "no key would be trusted")
    observe_day(4, [key_a_revoked, key_c])
    stop(start(daily))
    for tag in ["5152", "13376"] { expect_refusal("--forget {tag}", "no key would be trusted") }
  })
}

test "forgetting restarts no other wait, touches no waiting file, and doesn't end a silence"
    with scenarios {
  on_machine(() => {
    stop(start_on_day_3())
    add_line(record(key_c))
    expect adopt().exit_code == 0
    write_file("in/other.keys", each("", "nonsense\nend", key_set(day(4), [key_a_revoked])))
    waiting = io.list("in")
    _ = expect_forgotten(13376)
    expect anchors() == [key_a] and has_comment("key 9264: add_pending since {day(2)}")
    expect io.list("in") == waiting

    io.remove("in/other.keys")
    expect start(daily).stderr().contains("{silence_alarm} latest_observation={day(3)}")
  })
}

test "a missing anchor file is written again, and one that can't be read stops forgetting"
    with scenarios {
  on_machine(() => {
    stop(start_on_day_3())
    file_details.chmod("anchors", 0o200)
    expect_refusal("--forget 9264", "denied")
    io.remove("anchors")
    _ = expect_forgotten(9264)
    expect anchors() == [key_a]
  })
}

test "of two keys that are forgotten at once, one stays trusted" with scenarios {
  on_machine(() => {
    adopt_keys([key_a, key_b])
    rival = each(daily, "{daily} --adopt", "{daily} --forget 5152")
    operation = each(1..=80)
    (first, second) = sim.pause_at_file_operation(
      operation,
      1m,
      () => forget(9264),
      _ => {
        process = start_command(rival)
        wait(1s)
        stop(process)
        process.stdout()
      },
    )

    // The last choice is past the end, so no operation is left out.
    if operation == 80 { expect second is none }
    is_beaten = second == "key 5152: forgotten\n"
    expect first.exit_code == if is_beaten { 1 } else { 0 }
    expect anchors() == [if is_beaten { key_b } else { key_a }]
    left = anchor_text()
    _ = start(daily)
    expect anchor_text() == left
  })
}

test "whatever fails, forgetting is all or nothing, and the state comes first" with scenarios {
  on_machine(() => {
    stop(start_on_day_3())
    add_line(record(key_c))
    expect adopt().exit_code == 0
    io.sync("in")  // Or a power cut would bring back the files that the daemon deleted.
    (old_state, old_anchors) = (read_file("state/state.json"), anchor_text())
    result = simulate(() => forget(13376))
    (left_state, left_anchors) = (read_file("state/state.json"), anchor_text())

    // Running it again finishes it, wherever it stopped. Once it's saved, so does a normal start.
    if left_state == old_state {
      expect left_anchors == old_anchors
      _ = expect_forgotten(13376)
    } else {
      if left_anchors == old_anchors and each(true, false) {
        _ = expect_forgotten(13376)
      } else {
        stop(start(daily))
      }

      expect read_file("state/state.json") == left_state
    }

    others = old_anchors.lines().filter(line => not line.contains("; key 13376"))
    expect anchor_text().lines() == others
    is_written = left_anchors == anchor_text()
    expect is_written or left_anchors == old_anchors
    if result.exit_code == 0 or not result.stdout.is_empty() { expect is_written }
  })
}

test "a forget that was killed is finished by running it again" with scenarios {
  on_machine(() => {
    adopt_keys([key_a, key_b])
    behind = anchor_text()
    _ = expect_forgotten(9264)
    write_file("anchors", behind)
    _ = expect_forgotten(9264)
    expect anchors() == [key_a]
    expect_refusal("--forget 9264", "no key has that tag")
  })
}

test "it's finished even if the anchor file has lost its first line" with scenarios {
  on_machine(() => {
    adopt_keys([key_a, key_b])
    behind = anchor_text()
    _ = expect_forgotten(9264)
    write_file("anchors", behind)
    remove_first_line()
    result = run_command("{daily} --forget=9264")
    expect result.exit_code == 0 and result.stdout == "key 9264: forgotten\n"
    expect anchor_text().lines() == [
      "; Written by holddown. Edits will be lost.",
      "; key 5152: valid (adopted)",
      "{record(key_a)} ; key 5152",
    ]
  })
}

test "a key whose tag changed just before a kill isn't taken to have been forgotten"
    with scenarios {
  on_machine(() => {
    adopt_keys([key_a, key_b])
    behind = anchor_text()
    apply_day(0, [key_a, key_b.replace("257", "259")])
    write_file("anchors", behind)
    expect_refusal("--forget 9264", "no key has that tag")
    _ = expect_forgotten(9266)
    expect anchors() == [key_a]
  })
}

test "it can't be finished if no key is trusted, and nothing is promised" with scenarios {
  on_machine(() => {
    adopt_keys([key_a])
    apply_day(0, [key_a, key_c])
    apply_day(1, [key_a_revoked])
    expect_refusal("--forget 13376", "no key would be trusted")
    expect not forget(13376).stderr.contains("normal start")
  })
}
