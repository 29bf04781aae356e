// How a key earns trust and loses it, across restarts, changed settings and failures.
import server/scenarios { move_clock, read_file, start_command, wait, write_file }
import ../main { on_machine }
import ../samples { day }
import ./machine {
  adopt_keys, anchors, daily, drop_observation, has_comment, hourly, key_a, key_a_revoked, key_b,
  key_set, new_key, observe_day, observe_hourly, old_key, old_key_revoked, start, start_on_day_3,
  stop,
}

test "a key is rolled" with scenarios {
  on_machine(() => {
    process = start(hourly)
    observe_hourly(3, [old_key])
    expect read_file("anchors") == "; The operator's own."
    expect process.stderr().count("ALARM: no key is trusted") == 4

    observe_hourly(1, [old_key])
    observe_hourly(3, [old_key, new_key])
    expect anchors() == [old_key]
    observe_hourly(1, [old_key, new_key])
    expect anchors() == [old_key, new_key]
    observe_hourly(1, [old_key_revoked, new_key])
    expect anchors() == [new_key]

    observe_hourly(4, [new_key])
    stop(process)
    _ = start(hourly)
    observe_hourly(5, [old_key, new_key])
    expect anchors() == [new_key]
  })
}

test "a restart resumes a hold-down, and catches up on what came meanwhile" with scenarios {
  on_machine(() => {
    first = start(hourly)
    observe_hourly(2, [old_key])
    stop(first)
    observe_hourly(2, [old_key])
    expect anchors().is_empty()
    _ = start(hourly)
    expect anchors() == [old_key]
  })
}

test "however long it was stopped, it remembers what was trusted and what was revoked"
    with scenarios {
  on_machine(() => {
    first = start(hourly)
    observe_hourly(4, [old_key, new_key])
    observe_hourly(1, [old_key_revoked, new_key])
    stop(first)
    move_clock(24h * 366 * each(1, 11, 100))
    _ = start(hourly)
    observe_hourly(5, [old_key])
    expect anchors() == [new_key]
  })
}

test "a gap restarts a hold-down, even across a restart" with scenarios {
  on_machine(() => {
    first = start(hourly)
    observe_hourly(3, [old_key])
    stop(first)
    wait(11m)
    second = start(hourly)
    observe_hourly(3, [old_key])
    expect anchors().is_empty() and second.stderr().contains("exceeded the query interval")
    observe_hourly(1, [old_key])
    expect anchors() == [old_key]
  })
}

test "a changed hold-down applies to a wait that's under way" with scenarios {
  on_machine(() => {
    first = start(hourly)
    observe_hourly(2, [old_key])
    stop(first)
    hours = each(2, 5)
    _ = start_command(hourly.replace("3h", "{hours}h"))
    observe_hourly(hours - 2, [old_key])
    expect anchors().is_empty()
    observe_hourly(1, [old_key])
    expect anchors() == [old_key]
  })
}

test "a changed query interval applies only to later gaps" with scenarios {
  on_machine(() => {
    first = start(hourly)
    observe_hourly(3, [old_key])
    stop(first)
    (interval, is_trusted) = each(("61m", true), ("59m", false))
    _ = start_command(hourly.replace("70m", interval))
    observe_hourly(1, [old_key])
    expect anchors().has(old_key) == is_trusted
  })
}

test "a clock that's set back restarts a wait, and brings no revoked key back" with scenarios {
  on_machine(() => {
    _ = start(hourly)
    observe_hourly(3, [old_key_revoked, new_key])
    move_clock(-24h)
    observe_hourly(3, [old_key, new_key])
    expect anchors().is_empty()
    observe_hourly(1, [old_key, new_key])
    expect anchors() == [new_key]
  })
}

test "a key that's revoked in the same backlog never reaches the anchor file" with scenarios {
  on_machine(() => {
    observe_hourly(4, [old_key])
    observe_hourly(1, [old_key_revoked])
    expect start(hourly).stderr().contains("ALARM: no key is trusted")
    expect anchors().is_empty()
  })
}

test "a key that a late file revokes is removed a hold-down after that file's date" with scenarios {
  on_machine(() => {
    adopt_keys([key_a, key_b])
    _ = start(daily)
    for number in 0..=5 { observe_day(number, [key_a, key_b]) }
    observe_day(1, [key_a_revoked, key_b])
    expect anchors() == [key_b] and has_comment("key 5152: revoked")
    observe_day(6, [key_b])
    expect has_comment("key 5152: removed")
  })
}

test "a key is trusted only if all the waiting files of that time have it" with scenarios {
  on_machine(() => {
    stop(start_on_day_3())
    lacking = each("a", "b", "neither")
    for name in ["a", "b"] {
      keys: List<Str> = if name == lacking { [key_a] } else { [key_a, key_b] }
      write_file("in/{name}.keys", key_set(day(4), keys))
    }

    is_restarted = start(daily).stderr().contains("hold-down restarted key=9264")
    if lacking == "neither" {
      expect anchors() == [key_a, key_b] and not is_restarted
    } else {
      expect anchors() == [key_a] and is_restarted
    }
  })
}

test "whatever fails, the anchors never get ahead of the state, and nothing is lost"
    with scenarios {
  on_machine(() => {
    first = start(hourly)
    observe_hourly(1, [old_key])
    observe_hourly(3, [old_key, new_key])
    stop(first)
    expect anchors() == [old_key]

    // The first ends the new key's hold-down, and the second retires the old key.
    _ = drop_observation([old_key, new_key])
    wait(1m)
    _ = drop_observation([old_key_revoked, new_key])
    simulate(() => stop(start(hourly)))
    if anchors() != [old_key] {
      expect anchors() == [new_key]
      expect (read_file("state/state.json") else "").contains("revoked")
    }

    _ = start(hourly)
    expect anchors() == [new_key]
    observe_hourly(5, [old_key, new_key])
    expect anchors() == [new_key]
  })
}
