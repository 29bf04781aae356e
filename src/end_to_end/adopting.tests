// Taking over the keys in the anchor file, with --adopt.
import file_details
import io
import sim
import server/scenarios { read_file, start_command, wait, write_file }
import ../main { on_machine }
import ../samples { day }
import ./machine {
  add_line, adopt, anchor_text, anchors, daily, date, expect_adoption, expect_refusal, has_comment,
  key_a, key_a_revoked, key_b, key_c, key_set, observe_day, record, remove_first_line,
  silence_alarm, start, start_on_day_3, stop, write_records,
}

test "adopted keys need no hold-down, and other keys still do" with scenarios {
  on_machine(() => {
    write_file(
      "anchors",
      """
        ; our root keys
        . IN DNSKEY 257 3 15 AQEBAQEBAQEBAQEBAQEBAQEBAQEBAQEBAQEBAQEBAQE=

        . 86400 in dnskey 257 3 15 AgICAgICAgICAgICAgICAgIC AgICAgICAgICAgICAgI= ; standby
        """,
    )
    expect_adoption(["key 5152: adopted", "key 9264: adopted"])
    expect anchor_text().starts_with("; Written by holddown") and anchors() == [key_a, key_b]
    written = io.stat("anchors")
    expect_adoption(["key 5152: trusted already", "key 9264: trusted already"])
    expect io.stat("anchors") == written

    process = start(daily)
    for number in 0..=1 { observe_day(number, [key_a, key_c]) }
    expect anchors() == [key_a, key_b]
    observe_day(2, [key_a, key_c])
    expect anchors() == [key_a, key_b, key_c]
    expect has_comment("key 5152: valid (adopted)") and has_comment("key 9264: missing (adopted)")
    expect has_comment("key 13376: valid") and not process.stderr().contains("no key is trusted")

    // A running copy and a lost state stop an adoption, as they stop a start.
    expect_refusal("--adopt", "another holddown is using state")
    stop(process)
    io.remove_tree("state")
    expect_refusal("--adopt", "the state is missing")
    remove_first_line()
    expect_adoption(["key 5152: adopted", "key 9264: adopted", "key 13376: adopted"])
  })
}

test "an adopted key is revoked like any other" with scenarios {
  on_machine(() => {
    write_records([key_a, key_b])
    expect_adoption(["key 5152: adopted", "key 9264: adopted"])
    _ = start(daily)
    observe_day(0, [key_a_revoked, key_b])
    expect anchors() == [key_b] and has_comment("key 5152: revoked")
    for number in 1..=4 { observe_day(number, [key_a, key_b]) }
    expect anchors() == [key_b]
  })
}

test "a key that the anchor file revokes or marks as pending isn't adopted" with scenarios {
  on_machine(() => {
    write_records([key_a, key_b, key_a_revoked, "{key_c} ;;state=1 [ ADDPEND ]"])
    expect_adoption(["key 5152: revoked", "key 9264: adopted", "key 13376: not adopted"])
    expect anchors() == [key_b]

    _ = start(daily)
    for number in 0..=1 { observe_day(number, [key_a, key_b, key_c]) }
    expect anchors() == [key_b]
    observe_day(2, [key_a, key_b, key_c])
    expect anchors() == [key_b, key_c]
  })
}

test "a key that's added by hand is adopted and logged, and another goes on waiting"
    with scenarios {
  on_machine(() => {
    io.remove("anchors")
    process = start(daily)
    for number in 0..=1 { observe_day(number, [key_a]) }
    observe_day(2, [key_a, key_b])
    observe_day(3, [key_a, key_b, key_c])
    stop(process)

    add_line(record(key_c))
    result = adopt()
    expect result.exit_code == 0
    expect result.stdout == "key 5152: trusted already\nkey 13376: adopted\n"
    expect result.stderr.contains(
      `key=13376 from="add_pending" to="valid" reason="it was adopted from the anchor file"`
    )
    expect has_comment("key 9264: add_pending since {day(2)}")

    _ = start(daily)
    observe_day(4, [key_a, key_b, key_c])
    expect anchors() == [key_a, key_b, key_c]
    expect has_comment("key 13376: valid (adopted)") and anchor_text().count("(adopted)") == 1
  })
}

test "a revoked key that the anchor file still lists isn't adopted" with scenarios {
  on_machine(() => {
    io.remove("anchors")
    process = start(daily)
    for number in 0..=2 { observe_day(number, [key_a]) }
    observe_day(3, [key_a_revoked])
    stop(process)
    expect anchors() == [key_a]

    expect_refusal("--adopt", "no key would be trusted")
    add_line(record(key_b))
    expect_adoption(["key 5152: revoked", "key 9264: adopted"])
    expect anchors() == [key_b]
  })
}

test "a key that a waiting file would revoke isn't adopted, and the file stays" with scenarios {
  on_machine(() => {
    write_records([key_a, key_b])
    observe_day(0, [key_a_revoked, key_b])
    expect_adoption(["key 5152: revoked", "key 9264: adopted"])
    expect anchors() == [key_b] and read_file("in/day0.keys") is not none

    log = start(daily).stderr()
    expect log.contains("info: observation") and not log.contains("late observation")
    expect read_file("in/day0.keys") is none and anchors() == [key_b]
  })
}

test "one bad line stops an adoption" with scenarios {
  on_machine(() => {
    write_records([key_a])
    add_line(
      each(
        ". IN DS 20326 8 2 E06D44B8",
        "example.org{record(key_b)}",
        record(key_b.replace("257", "256")),
        ". IN DNSKEY 257 3 15 !",
      )
    )
    expect_refusal("--adopt", `holddown: "anchors": line 2: `)
    expect read_file("state/state.json") is none
  })
}

test "there's no adoption without an anchor file that gives a trusted key" with scenarios {
  on_machine(() => {
    expect_refusal("--adopt", "no key would be trusted")
    write_records([key_a_revoked, "{key_c} ; ADDPEND"])
    expect_refusal("--adopt", "no key would be trusted")
    io.remove("anchors")
    expect_refusal("--adopt", "no such file")
  })
}

test "an anchor file that can't be read stops an adoption, even if keys are trusted"
    with scenarios {
  on_machine(() => {
    stop(start_on_day_3())
    add_line(record(key_c))
    file_details.chmod("anchors", 0o200)
    expect_refusal("--adopt", "denied")
  })
}

test "adopting counts a revocation that's dated ahead or held up, and restarts no wait"
    with scenarios {
  on_machine(() => {
    stop(start_on_day_3())
    write_file("in/other.keys", each("", "nonsense\nend", key_set(day(4), [key_a])))
    write_file("in/revoking.keys", key_set(each(day(0), day(5), date() + 1h), [key_a_revoked]))
    waiting = io.list("in")
    add_line(record(key_c))
    expect_adoption(["key 5152: revoked", "key 13376: adopted"])
    expect anchors() == [key_c] and has_comment("key 9264: add_pending since {day(2)}")
    expect io.list("in") == waiting
  })
}

test "a trusted key that's no longer in the anchor file is put back" with scenarios {
  on_machine(() => {
    stop(start_on_day_3())
    write_records([key_c])
    expect_adoption(["key 13376: adopted"])
    expect anchors() == [key_a, key_c]
  })
}

test "a trusted key that a waiting file would revoke isn't put back, and that's only logged"
    with scenarios {
  on_machine(() => {
    write_records([key_a, key_b])
    expect_adoption(["key 5152: adopted", "key 9264: adopted"])
    write_file("anchors", anchor_text().replace("{record(key_a)} ; key 5152\n", ""))
    observe_day(0, [key_a_revoked, key_b])
    result = adopt()
    expect result.exit_code == 0 and result.stdout == "key 9264: trusted already\n"
    expect result.stderr.contains(
      `key=5152 from="valid" to="revoked" reason="its revoke bit is set"`
    )
    expect anchors() == [key_b] and has_comment("key 5152: revoked")
    expect read_file("in/day0.keys") is not none
  })
}

test "there's no adoption if the only trusted key is unlisted, and about to be revoked"
    with scenarios {
  on_machine(() => {
    stop(start_on_day_3())
    write_records([])
    observe_day(4, [key_a_revoked, key_b])
    expect_refusal("--adopt", "no key would be trusted")
  })
}

test "adopting doesn't end a silence" with scenarios {
  on_machine(() => {
    stop(start_on_day_3())
    add_line(record(key_c))
    expect_adoption(["key 5152: trusted already", "key 13376: adopted"])
    expect start(daily).stderr().contains("{silence_alarm} latest_observation={day(3)}")
  })
}

test "without --adopt, nothing is adopted" with scenarios {
  on_machine(() => {
    write_records([key_c])
    stop(start_on_day_3())
    add_line(record(key_c))
    _ = start(daily)
    expect anchors() == [key_a]
  })
}

test "a start or a second adoption can't get in at any point of an adoption" with scenarios {
  on_machine(() => {
    write_records([key_a, key_b])
    rival = each(daily, "{daily} --adopt")
    operation = each(1..=80)
    (first, second) = sim.pause_at_file_operation(
      operation,
      1m,
      () => adopt(),
      _ => {
        process = start_command(rival)
        wait(1s)
        stop(process)
        process.stdout()
      },
    )

    // The last choice is past the end, so no operation is left out.
    if operation == 80 { expect second is none }
    expect first.exit_code == 0 and anchors() == [key_a, key_b]
    expect (first.stdout + (second else "")).count(": adopted") == 2
  })
}

test "whatever fails, adopting is all or nothing, and the state comes first" with scenarios {
  on_machine(() => {
    if each(false, true) { stop(start_on_day_3()) }
    write_records([key_a, key_b, key_a_revoked, key_c])
    (old_state, old_anchors) = (read_file("state/state.json"), anchor_text())
    result = simulate(() => adopt())
    (left_state, left_anchors) = (read_file("state/state.json"), anchor_text())

    // A normal start finishes an adoption that was saved, and doing it again finishes any.
    if left_state != old_state and each(false, true) {
      stop(start(daily))
    } else {
      expect adopt().exit_code == 0
    }

    expect anchors() == [key_b, key_c] and has_comment("key 5152: revoked")
    expect anchor_text().count("valid (adopted)") == 2
    is_saved = left_state == read_file("state/state.json")
    is_written = left_anchors == anchor_text()
    expect is_saved or left_state == old_state
    expect (is_saved and is_written) or left_anchors == old_anchors
    if result.exit_code == 0 or not result.stdout.is_empty() { expect is_written }
  })
}
