// The alarm for a resolver that has stopped dropping observations.
import io
import server/scenarios { HostProcess, move_clock, start_command, wait, write_file }
import ../main { on_machine }
import ./machine {
  anchors, date, drop_observation, key_a, key_a_revoked, key_set, paths, silence_alarm,
  start_on_day_3, stop,
}

const one_hour_interval = "{paths} --query-interval 1h --hold-down 2s"

fn silence_alarms(process: HostProcess) -> Int { process.stderr().count(silence_alarm) }

// A longer wait would move the clock in jumps.
fn wait_minutes(count: Int) {
  for _ in 0..count { wait(1m) }
}

test "a silence raises an alarm once each query interval, and after a restart" with scenarios {
  on_machine(() => {
    newest = date()
    for age in 0..3 {
      write_file("in/{age}.keys", key_set(newest - 1s * age, [key_a]))
    }

    first = start_command(one_hour_interval)
    wait_minutes(59)
    expect anchors() == [key_a] and silence_alarms(first) == 0
    files = (io.stat("state/state.json"), io.stat("anchors"))
    wait_minutes(2)
    expect silence_alarms(first) == 1
    expect first.stderr().ends_with("{silence_alarm} latest_observation={newest}\n")
    wait_minutes(61)
    expect silence_alarms(first) == 2 and (io.stat("state/state.json"), io.stat("anchors")) == files

    stop(first)
    second = start_command(one_hour_interval)
    wait(10s)
    expect silence_alarms(second) == 1
    _ = drop_observation([key_a])
    wait_minutes(59)
    expect silence_alarms(second) == 1
    expect (first.stderr() + second.stderr()).count("replaced the anchor file") == 1
  })
}

test "with no observation yet, a silence is counted from the start" with scenarios {
  on_machine(() => {
    io.remove("anchors")
    process = start_command(one_hour_interval)
    wait_minutes(30)
    write_file("in/bad.keys", "nonsense\nend")
    wait_minutes(29)
    expect silence_alarms(process) == 0
    wait_minutes(2)
    expect silence_alarms(process) == 1 and process.stderr().contains("has been no observation")
  })
}

test "nothing but a new observation quiets the alarm for silence" with scenarios {
  on_machine(() => {
    seen = date()
    _ = drop_observation([key_a])
    process = start_command(one_hour_interval)
    wait_minutes(58)
    meanwhile = each(0..5)
    for _ in 0..7 {
      match meanwhile {
        0 => write_file("in/late.keys", key_set(seen, [key_a]))
        1 => write_file("in/ahead.keys", key_set(date() + 6m, [key_a_revoked]))
        2 => write_file("in/bad.keys", "nonsense\nend")
        3 => write_file("in/half.keys", "")
        else => move_clock(-24h)
      }

      wait(30s)
    }

    expect silence_alarms(process) == 1
  })
}

test "there's no alarm for silence before the waiting files are dealt with" with scenarios {
  on_machine(() => {
    stop(start_on_day_3())
    _ = drop_observation([key_a])
    if each(false, true) { write_file("in/half.keys", "") }
    process = start_command(one_hour_interval)
    for _ in 0..4 {
      wait(30s)
      if each(false, true) { write_file("in/half.keys", "") }
    }

    expect silence_alarms(process) == 0
  })
}

test "the alarm keeps time even if the query interval is a few seconds" with scenarios {
  on_machine(() => {
    _ = drop_observation([key_a])
    process = start_command("{paths} --query-interval 3s")
    wait(2.5s)
    for count in 0..4 {
      expect silence_alarms(process) == count
      wait(3s)
    }
  })
}
