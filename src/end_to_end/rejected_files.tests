// Observations that can't be used, and what still counts in them.
import server/scenarios { read_file, run_command, wait, write_file }
import ../main { on_machine }
import ../samples { day }
import ./machine {
  anchors, daily, date, drop_observation, hourly, key_a, key_a_revoked, key_b, key_set, new_key,
  observe_day, observe_hourly, old_key, old_key_revoked, start, start_on_day_3, stop,
}

test "a revocation counts if its file's only fault is a date that's too far ahead" with scenarios {
  on_machine(() => {
    first = start_on_day_3()
    observe_day(4, [key_a, key_b])
    write_file("in/ahead.keys", key_set(date() + 6m, [key_a_revoked, key_b]))
    wait(1s)
    expect read_file("in/rejected/ahead.keys") is not none
    expect first.stderr().contains("error: rejected a file") and anchors() == [key_b]

    observe_day(5, [key_a, key_b])
    expect not first.stderr().contains("late observation") and anchors() == [key_b]
    stop(first)
    _ = start(daily)
    expect anchors() == [key_b]
  })
}

test "a file with any other fault revokes nothing" with scenarios {
  on_machine(() => {
    _ = start_on_day_3()
    observe_day(4, [key_a, key_b])
    write_file("in/bad.keys", key_set(each(date() + 6m, day(5)), [key_a_revoked, key_b, "256 8 !"]))
    wait(1s)
    expect read_file("in/rejected/bad.keys") is not none and anchors() == [key_a, key_b]
  })
}

test "if a file can't be set aside, it says why and stops, with the revocations saved"
    with scenarios {
  on_machine(() => {
    observe_hourly(4, [old_key, new_key])
    stop(start(hourly))
    write_file("in/rejected", "Not a folder.")
    write_file("in/bad.keys", "nonsense\nend")
    _ = drop_observation([old_key_revoked, new_key])
    result = run_command(hourly)
    expect result.exit_code == 1 and result.stderr.contains("in/rejected")
    expect anchors() == [new_key]
  })
}

test "whatever fails, a rejected file restarts the hold-down" with scenarios {
  on_machine(() => {
    observe_hourly(2, [old_key])
    write_file("in/bad.keys", "nonsense\nend")
    observe_hourly(2, [old_key])
    simulate(() => stop(start(hourly)))
    _ = start(hourly)
    observe_hourly(3, [old_key])
    expect anchors().is_empty()
    observe_hourly(1, [old_key])
    expect anchors() == [old_key]
  })
}

test "whatever fails, a revocation that's dated ahead is saved before its file is moved"
    with scenarios {
  on_machine(() => {
    observe_hourly(4, [old_key, new_key])
    stop(start(hourly))
    write_file("in/ahead.keys", key_set(date() + 24h, [old_key_revoked, new_key]))
    simulate(() => stop(start(hourly)))
    _ = start(hourly)
    expect anchors() == [new_key]
  })
}
