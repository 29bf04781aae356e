// Observations that are still being written, and the whole ones that wait for them.
import file_details
import io
import system { FileTime }
import server/scenarios { move_clock, read_file, wait, write_file }
import ../main { on_machine }
import ../samples { day }
import ./machine {
  adopt_keys, anchors, daily, date, drop_observation, has_comment, hourly, key_a, key_a_revoked,
  key_b, key_c, key_c_revoked, key_set, new_key, observe_day, observe_hourly, old_key,
  old_key_revoked, start, start_on_day_3, stop,
}

fn move_in(name: Str, contents: Str, modified: Moment) {
  io.save("spooled", contents)
  file_details.set_times("spooled", FileTime.of(modified), FileTime.of(modified))
  io.rename("spooled", "in/{name}")
}

fn without_end(seen: Moment, keys: [Str]) -> Text { key_set(seen, keys).trim_suffix("end\n") }

test "an abandoned file is set aside without another event" with scenarios {
  on_machine(() => {
    process = start(hourly)
    observe_hourly(1, [old_key])
    write_file("in/half.keys", "seen {date()}\n")
    wait(50s)
    expect read_file("in/half.keys") is not none
    wait(30s)
    expect read_file("in/rejected/half.keys") is not none
    expect process.stderr().contains("hold-down restarted")
  })
}

test "a hold-down doesn't end ahead of a half-written file that may lack the key" with scenarios {
  on_machine(() => {
    _ = start(hourly)
    observe_hourly(3, [old_key])
    half = "seen {date() - 1m}\n"
    write_file("in/half.keys", half)
    wait(5s)
    path = drop_observation([old_key])
    wait(5s)

    ending = each("", "end\n", "{old_key}\nend\n")
    if not ending.is_empty() { write_file("in/half.keys", half + ending) }
    wait(2m)
    expect read_file(path) is none
    expect anchors().has(old_key) == ending.contains(old_key)
  })
}

test "a file that's never finished holds up a revocation for little over a minute" with scenarios {
  on_machine(() => {
    _ = start(hourly)
    observe_hourly(4, [old_key, new_key])
    write_file("in/half.keys", "")
    _ = drop_observation([old_key_revoked, new_key])
    for _ in 0..15 {
      write_file("in/half.keys", "seen {date()}\n")
      wait(5s)
    }

    expect anchors() == [new_key]
  })
}

test "a file that's moved in waits for a half-written one that lacks a key" with scenarios {
  on_machine(() => {
    _ = start_on_day_3()
    write_file("in/half.keys", without_end(day(3) + 12h, [key_a]))
    move_in("moved.keys", key_set(day(4), [key_a, key_b]), date() - 1h)
    wait(2s)
    write_file("in/half.keys", key_set(day(3) + 12h, [key_a]))
    wait(1s)
    expect anchors() == [key_a]
    expect (read_file("anchors") else "").contains("; key 9264: add_pending since {day(4)}")
  })
}

test "a file that's moved in waits for a half-written one that has the key" with scenarios {
  on_machine(() => {
    process = start_on_day_3()
    write_file("in/half.keys", without_end(day(3) + 12h, [key_a, key_b]))
    move_in("moved.keys", key_set(day(4), [key_a, key_b]), date() - 1h)
    wait(2s)
    expect anchors() == [key_a]
    write_file("in/half.keys", key_set(day(3) + 12h, [key_a, key_b]))
    wait(1s)
    expect anchors() == [key_a, key_b] and not process.stderr().contains("late observation")
  })
}

test "however a file arrives, it gives no trust ahead of a half-written one that lacks the key"
    with scenarios {
  on_machine(() => {
    process = start_on_day_3()
    is_stopped = each(false, true)
    if is_stopped { stop(process) }

    seen = each(day(3) + 12h, day(4))
    write_file("in/half.keys", without_end(seen, [key_a]))
    move_in("moved.keys", key_set(day(4), [key_a, key_b]), date() + each(-1h, -59s, 0s, 1h))
    if is_stopped { _ = start(daily) }
    wait(50s)
    expect read_file("in/moved.keys") is not none

    if each(false, true) { write_file("in/half.keys", key_set(seen, [key_a])) }
    wait(30s)
    expect read_file("in/moved.keys") is none and anchors() == [key_a]
  })
}

test "a file that takes minutes to write holds back trust in just the keys that it may lack"
    with scenarios {
  on_machine(() => {
    _ = start_on_day_3()
    noon = day(3) + 12h
    (so_far, is_trusted) = each(
      (without_end(noon, [key_a]), false),
      (without_end(day(4), [key_a]), false),
      (without_end(noon, [key_a]) + key_b, false),  // Its last line may yet grow.
      (without_end(noon, [key_b]) + key_b.replace("257", "385"), false),  // Or it may not.
      ("seen 2020-01", false),
      (without_end(noon, [key_a, key_b]), true),
      (without_end(noon, [key_b]) + "257 1", true),
      (without_end(day(5), [key_a]), true),
    )

    write_file("in/half.keys", so_far)
    observe_day(4, [key_a, key_b])
    for _ in 0..4 {
      wait(30s)
      write_file("in/half.keys", so_far)
    }

    expect read_file("in/day4.keys") is none and anchors().has(key_b) == is_trusted
  })
}

test "a key gets no trust ahead of an unfinished file that revokes it" with scenarios {
  on_machine(() => {
    adopt_keys([key_a])
    process = start(daily)
    for number in 0..=1 { observe_day(number, [key_a, key_c]) }
    noon = day(1) + 12h
    write_file("in/slow.keys", "seen {noon}\n")
    observe_day(2, [key_a, key_c])
    wait(30s)

    keys: List<Str> = each([key_a, key_c_revoked], [key_a, key_c, key_c_revoked])
    write_file("in/slow.keys", without_end(noon, keys))
    wait(44s)
    expect read_file("in/day2.keys") is none and anchors() == [key_a]

    is_finished = each(true, false)
    if is_finished { write_file("in/slow.keys", key_set(noon, keys)) }
    wait(1m)
    expect (read_file("in/rejected/slow.keys") is none) == is_finished
    expect has_comment("key 13376: revoked") == is_finished
    expect anchors() == [key_a] and not process.stderr().contains(`to="valid"`)
  })
}

test "a file waits for little over a minute from when it's found, whatever else arrives"
    with scenarios {
  on_machine(() => {
    _ = start_on_day_3()
    observe_day(4, [key_a, key_b])
    write_file("in/half.keys", "")
    revocation = key_set(day(5), [key_a_revoked, key_b])
    move_in("moved.keys", revocation, date() - 1h)
    move_clock(each(0s, -1h))

    meanwhile = each(0..4)
    for round in 0..15 {
      write_file("in/half.keys", "")
      match meanwhile {
        0 => move_in("{round}.keys", key_set(day(4) + 1m * round, [key_b]), date())
        1 => move_in("{round}.keys", key_set(day(5), [key_b]), date())
        2 => if round < 12 { move_in("moved.keys", revocation, date()) }
        else => {}
      }

      wait(5s)
      if round == 10 { expect read_file("in/moved.keys") is not none }
    }

    expect anchors() == [key_b]
  })
}
