// These tests run the real main on a simulated machine. A hold-down there is three hours.
import file_details
import io
import sim
import server/scenarios { power_loss, read_file, run_command, start_command, wait, write_file }
import ./end_to_end/machine {
  add_line, adopt, adopt_keys, anchor_text, anchors, apply_day, daily, date, day, expect_adoption,
  expect_forgotten, expect_refusal, forget, has_comment, hourly, key_a, key_a_revoked, key_b, key_c,
  key_d, key_set, mentions, observe_day, observe_hourly, old_key, paths, record, silence_alarm,
  start, start_on_day_3, state_text, stop,
}

pub fn on_machine(scene: fn()) {
  files: List<(Str, [u8])> = [("in/README", "Not a key set."), ("anchors", "; The operator's own.")]
  scenarios.run(main, autostart: false, files: files, scene)
}

test "the anchor file is for the zone that was named, and no other zone gets its keys"
    with scenarios {
  on_machine(() => {
    process = start_command("{hourly} --zone example.")
    observe_hourly(4, [old_key])
    stop(process)
    expect run_command(hourly).exit_code == 1
    expect (read_file("anchors") else "").ends_with(
      "\nexample. IN DNSKEY 257 3 8 AAE= ; key 1034\n"
    )
  })
}

test "a wrong command line is refused" with scenarios {
  on_machine(() => {
    for (wrong, message) in [
      (paths, "--query-interval"),
      ("{paths} --query-interval 0s", "longer than 0s"),
      ("{paths} --query-interval 1h --hold-down -1h", "has to be a length of time"),
      ("{hourly} --zone example", "ends with a dot"),
    ] {
      result = run_command(wrong)
      expect result.exit_code == 2 and result.stderr.contains(message)
    }

    for anchor_path in ["in/root.keys", "state/state.json"] {
      result = run_command(hourly.replace("--anchors anchors", "--anchors {anchor_path}"))
      expect result.exit_code == 2 and result.stderr.contains("--anchors can't be")
    }
  })
}

test "a forgotten key leaves the anchor file, and stays out of it" with scenarios {
  on_machine(() => {
    adopt_keys([key_a, key_b])
    expect expect_forgotten(9264).contains(
      `key changed state key=9264 from="valid" to="start" reason="the operator forgot it"`
    )
    expect anchors() == [key_a] and has_comment("key 5152: valid (adopted)")
    expect_refusal("--forget 9264", "holddown: can't forget key 9264: no key has that tag\n")

    _ = start(daily)
    for number in 0..=3 { observe_day(number, [key_a]) }
    expect anchors() == [key_a] and not mentions(9264)
  })
}

test "a forgotten key that's still published is followed afresh" with scenarios {
  on_machine(() => {
    adopt_keys([key_a, key_b])
    process = start(daily)
    for number in 0..=2 { observe_day(number, [key_a, key_b]) }
    stop(process)
    _ = expect_forgotten(9264)

    _ = start(daily)
    for number in 3..=4 {
      observe_day(number, [key_a, key_b])
      expect anchors() == [key_a] and has_comment("key 9264: add_pending since {day(3)}")
    }

    observe_day(5, [key_a, key_b])
    expect anchors() == [key_a, key_b] and has_comment("key 9264: valid")
  })
}

test "a missing key is forgotten, and another goes on waiting" with scenarios {
  on_machine(() => {
    io.remove("anchors")
    process = start(daily)
    for number in 0..=2 { observe_day(number, [key_a, key_b]) }
    observe_day(3, [key_a, key_c])
    stop(process)
    expect has_comment("key 9264: missing")
    _ = expect_forgotten(9264)
    expect anchors() == [key_a] and has_comment("key 13376: add_pending since {day(3)}")

    _ = start(daily)
    for number in 4..=5 { observe_day(number, [key_a, key_c]) }
    expect anchors() == [key_a, key_c]
  })
}

test "a waiting key is forgotten, and a waiting file begins its new hold-down" with scenarios {
  on_machine(() => {
    io.remove("anchors")
    process = start(daily)
    for number in 0..=2 { observe_day(number, [key_a]) }
    for number in 3..=4 { observe_day(number, [key_a, key_c]) }
    stop(process)
    observe_day(5, [key_a, key_c])
    expect expect_forgotten(13376).contains(`key changed state key=13376 from="add_pending"`)
    expect read_file("in/day5.keys") is not none

    expect not start(daily).stderr().contains("late observation")
    expect has_comment("key 13376: add_pending since {day(5)}")
    observe_day(6, [key_a, key_c])
    expect anchors() == [key_a]
    observe_day(7, [key_a, key_c])
    expect anchors() == [key_a, key_c]
  })
}

test "a forgotten key can be adopted anew" with scenarios {
  on_machine(() => {
    adopt_keys([key_a, key_b])
    _ = expect_forgotten(9264)
    add_line(record(key_b))
    expect_adoption(["key 5152: trusted already", "key 9264: adopted"])
  })
}

test "a shared or unknown tag, a wrong command line or a running copy stops forgetting"
    with scenarios {
  on_machine(() => {
    adopt_keys([key_a, key_b, key_d])
    expect_refusal("--forget 5152", "two keys have that tag")
    for tag in ["0", "1", "65535"] { expect_refusal("--forget {tag}", "no key has that tag") }
    for words in ["x", "65536", "-1", "9264.0", "9264 --adopt"] {
      expect_refusal("--forget {words}", "--forget", exit_code: 2)
    }

    _ = start(daily)
    expect_refusal("--forget 9264", "another holddown is using state")
    expect anchors() == [key_a, key_b, key_d]
  })
}

test "giving --forget twice is a wrong command line" with scenarios {
  on_machine(() => {
    adopt_keys([key_a, key_b, key_c])
    expect_refusal("--forget 9264 --forget {each(13376, 9264)}", "--forget", exit_code: 2)
  })
}

test "however the tags are given, success leaves nothing about any of them" with scenarios {
  on_machine(() => {
    adopt_keys([key_a, key_b, key_c])
    tags = List.filled_by(each(1..=3), _ => each(9264, 13376))
    words = match each(0..4) {
      0 => tags.map(tag => "--forget {tag}").join(" ")
      1 => tags.map(tag => "--forget={tag} --zone .").join(" ")
      2 => "--forget {tags.map(tag => "{tag}").join(" ")}"
      else => "--forget {tags.map(tag => "{tag}").join(",")}"
    }

    before = (state_text(), anchor_text())
    result = run_command("{daily} --zone . {words}")
    if result.exit_code == 0 {
      expect not tags.any(tag => mentions(tag))
    } else {
      expect tags.size > 1 and result.exit_code == 2 and (state_text(), anchor_text()) == before
    }
  })
}

test "a revoked key that's forgotten loses its comment, and is never trusted again" with scenarios {
  on_machine(() => {
    adopt_keys([key_a, key_b])
    process = start(daily)
    observe_day(0, [key_a_revoked, key_b])
    observe_day(each(1, 2), [key_b])  // On day 2, it's removed.
    stop(process)
    expect expect_forgotten(5152).contains("it can never be trusted again")
    expect_refusal("--forget 5152", "no key has that tag")

    add_line(record(key_a))
    expect_adoption(["key 9264: trusted already", "key 5152: revoked"])
    _ = start(daily)
    observe_day(3, [key_b])
    expect not mentions(5152)
    for number in 4..=8 { observe_day(number, [key_a, key_b]) }
    expect anchors() == [key_b] and has_comment("key 5152: removed")
  })
}

test "a forgotten key's waiting revocation still counts" with scenarios {
  on_machine(() => {
    adopt_keys([key_a, key_b])
    observe_day(0, [key_a_revoked, key_b])
    _ = expect_forgotten(5152)
    if each(false, true) {
      add_line(record(key_a))
      expect_adoption(["key 9264: trusted already", "key 5152: revoked"])
    }

    _ = start(daily)
    for number in 1..=4 { observe_day(number, [key_a, key_b]) }
    expect anchors() == [key_b] and has_comment("key 5152: revoked")
  })
}

test "nothing is forgotten if no key would be trusted" with scenarios {
  on_machine(() => {
    expect_refusal("--forget 5152", "no key has that tag")
    stop(start_on_day_3())
    expect_refusal("--forget 5152", "no key would be trusted")
    observe_day(4, [key_a_revoked, key_c])
    stop(start(daily))
    for tag in ["5152", "13376"] { expect_refusal("--forget {tag}", "no key would be trusted") }
  })
}

test "forgetting restarts no other wait, touches no waiting file, and doesn't end a silence"
    with scenarios {
  on_machine(() => {
    stop(start_on_day_3())
    add_line(record(key_c))
    expect adopt().exit_code == 0
    write_file("in/other.keys", each("", "nonsense\nend", key_set(day(4), [key_a_revoked])))
    waiting = io.list("in")
    _ = expect_forgotten(13376)
    expect anchors() == [key_a] and has_comment("key 9264: add_pending since {day(2)}")
    expect io.list("in") == waiting

    io.remove("in/other.keys")
    expect start(daily).stderr().contains("{silence_alarm} latest_observation={day(3)}")
  })
}

test "a missing anchor file is written again, and one that can't be read stops forgetting"
    with scenarios {
  on_machine(() => {
    stop(start_on_day_3())
    file_details.chmod("anchors", 0o200)
    expect_refusal("--forget 9264", "denied")
    io.remove("anchors")
    _ = expect_forgotten(9264)
    expect anchors() == [key_a]
  })
}

test "of two keys that are forgotten at once, one stays trusted" with scenarios {
  on_machine(() => {
    adopt_keys([key_a, key_b])
    rival = each(daily, "{daily} --adopt", "{daily} --forget 5152")
    operation = each(1..=80)
    (first, second) = sim.pause_at_file_operation(
      operation,
      1m,
      () => forget(9264),
      _ => {
        process = start_command(rival)
        wait(1s)
        stop(process)
        process.stdout()
      },
    )

    // The last choice is past the end, so no operation is left out.
    if operation == 80 { expect second is none }
    is_beaten = second == "key 5152: forgotten\n"
    expect first.exit_code == if is_beaten { 1 } else { 0 }
    expect anchors() == [if is_beaten { key_b } else { key_a }]
    left = anchor_text()
    _ = start(daily)
    expect anchor_text() == left
  })
}

test "whatever fails, forgetting is all or nothing, and the state comes first" with scenarios {
  on_machine(() => {
    stop(start_on_day_3())
    add_line(record(key_c))
    expect adopt().exit_code == 0
    io.sync("in")  // Or a power cut would bring back the files that the daemon deleted.
    (old_state, old_anchors) = (read_file("state/state.json"), anchor_text())
    result = simulate(() => forget(13376))
    (left_state, left_anchors) = (read_file("state/state.json"), anchor_text())

    // Running it again finishes it, wherever it stopped. Once it's saved, so does a normal start.
    if left_state == old_state {
      expect left_anchors == old_anchors
      _ = expect_forgotten(13376)
    } else {
      if left_anchors == old_anchors and each(true, false) {
        _ = expect_forgotten(13376)
      } else {
        stop(start(daily))
      }

      expect read_file("state/state.json") == left_state
    }

    others = old_anchors.lines().filter(line => not line.contains("; key 13376"))
    expect anchor_text().lines() == others
    is_written = left_anchors == anchor_text()
    expect is_written or left_anchors == old_anchors
    if result.exit_code == 0 or not result.stdout.is_empty() { expect is_written }
  })
}

test "a forget that was killed is finished by running it again" with scenarios {
  on_machine(() => {
    adopt_keys([key_a, key_b])
    behind = anchor_text()
    _ = expect_forgotten(9264)
    write_file("anchors", behind)
    _ = expect_forgotten(9264)
    expect anchors() == [key_a]
    expect_refusal("--forget 9264", "no key has that tag")
  })
}

test "a key whose tag changed just before a kill isn't taken to have been forgotten"
    with scenarios {
  on_machine(() => {
    adopt_keys([key_a, key_b])
    behind = anchor_text()
    apply_day(0, [key_a, key_b.replace("257", "259")])
    write_file("anchors", behind)
    expect_refusal("--forget 9264", "no key has that tag")
    _ = expect_forgotten(9266)
    expect anchors() == [key_a]
  })
}

test "it can't be finished if no key is trusted, and nothing is promised" with scenarios {
  on_machine(() => {
    adopt_keys([key_a])
    apply_day(0, [key_a, key_c])
    apply_day(1, [key_a_revoked])
    expect_refusal("--forget 13376", "no key would be trusted")
    expect not forget(13376).stderr.contains("normal start")
  })
}

// What a generated file says about a key. A revocation ends its story, so it's the rarest.
type Roll = Int where 0 <= it < 12

type Hours = Int where 1 <= it <= 4

type Action =
  | observe_for_hours(count: Hours, first: Roll, second: Roll)
  | observe_late(minutes_ago: u8, first: Roll, second: Roll)
  | observe_ahead(extra_hours: u16, first: Roll, second: Roll)
  | adopt(first: Roll, second: Roll)
  | forget(is_first: Bool)
  | drop_bad_file
  | miss_a_query
  | restart
  | lose_power

type Actions = List<Action> where it.size <= 10

// One key, by the words of SPEC.md and NOTES.md. `streak` is when it has been seen without a break.
data ModelKey {
  bytes: Text,
  streak: List<Moment> = [],
  has_waited: Bool = false,
  is_adopted: Bool = false,
  is_revoked: Bool = false,
  is_forgotten: Bool = false,  // since it was revoked
}

// Returns the key's line in the observation, which may be blank.
fn ModelKey.see(edit self, roll: Roll, seen: Moment, is_late: Bool) -> Text {
  if roll < 9 and not is_late { @is_forgotten = false }
  if roll == 7 {
    @is_revoked = true
    return "385 8 {@bytes}"
  }

  if roll >= 9 {
    if @streak.any(time => time <= seen) { @streak.clear() }
    return if roll == 9 { "256 8 {@bytes}" } else { "" }
  }

  if not is_late {
    if @streak.last() is some(previous) and seen - previous > 70m { @streak.clear() }
    @streak.push(seen)
    if seen - @streak[0] >= 3h { @has_waited = true }
  }

  "257 8 {@bytes}"
}

fn ModelKey.is_trusted(self) -> Bool { (@has_waited or @is_adopted) and not @is_revoked }

fn ModelKey.has_comment(self) -> Bool {
  if @is_revoked { not @is_forgotten } else { @is_trusted() or not @streak.is_empty() }
}

// Adds the key's record to the anchor file, or not, and returns what adopting should print for it.
fn ModelKey.adopt(edit self, roll: Roll, is_in_file: Bool) -> Text? {
  if roll >= 10 and not is_in_file { return none }
  if roll < 10 {
    add_line(
      record(
        "{if roll == 7 { 385 } else { 257 }} 8 {@bytes} ; {if roll >= 8 { "ADDPEND" } else { "" }}"
      )
    )
  }

  if roll == 7 { @is_revoked = true }
  if @is_revoked { return "revoked" }
  if @is_trusted() { return "trusted already" }
  if roll is 8 | 9 { return "not adopted" }
  @is_adopted = true
  "adopted"
}

data Model { keys: List<ModelKey>, newest: Moment = Moment.epoch(), anchors: List<Text> = [] }

fn Model.observe(edit self, seen: Moment, first: Roll, second: Roll) {
  is_late = seen <= @newest
  lines = [@keys[0].see(first, seen, is_late), @keys[1].see(second, seen, is_late)]
  write_file("in/{date().ms()}.keys", key_set(seen, lines))
  wait(1s)

  @newest = max(@newest, seen)
  @check_anchors()
}

// The file is rejected, so only its revocations count.
fn Model.observe_ahead(edit self, seen: Moment, first: Roll, second: Roll) {
  lines = [@keys[0].see(first, seen, is_late: true), @keys[1].see(second, seen, is_late: true)]
  write_file("in/ahead.keys", key_set(seen, lines))
  wait(1s)

  for edit key in @keys { key.streak.clear() }
  @check_anchors()
}

// If it's refused, the operator takes the new records out again.
fn Model.adopt(edit self, rolls: [Roll]) {
  (keys_before, text_before) = (@keys, anchor_text())
  if not text_before.ends_with("\n") { add_line("") }
  var lines = List<Text>()
  for at, roll in rolls {
    is_in_file = @anchors.has("257 8 {@keys[at].bytes}")
    if @keys[at].adopt(roll, is_in_file) is some(outcome) {
      lines.push("key {1034 + at}: {outcome}")
    }
  }

  result = run_command("{hourly} --adopt")
  if @keys.any(key => key.is_trusted()) {
    expect result.exit_code == 0 and result.stdout.lines().sorted().join("\n") == lines.join("\n")
  } else {
    expect result.exit_code == 1 and result.stdout.is_empty()
    @keys = keys_before
    write_file("anchors", text_before)
  }

  @check_anchors()
}

fn Model.forget(edit self, at: Int) {
  result = run_command("{hourly} --forget {1034 + at}")
  if @keys[at].has_comment() and @keys[1 - at].is_trusted() {
    expect result.exit_code == 0 and result.stdout == "key {1034 + at}: forgotten\n"
    ModelKey { bytes, is_revoked, .. } = @keys[at]
    @keys[at] = ModelKey { bytes, is_revoked, is_forgotten: is_revoked }
  } else {
    expect result.exit_code == 1 and result.stdout.is_empty()
  }

  @check_anchors()
}

fn Model.check_anchors(edit self) {
  trusted = @keys.filter(key => key.is_trusted())
  if not trusted.is_empty() {
    @anchors = trusted.map(key => "257 8 {key.bytes}")
    expect anchor_text().count("(adopted)") == trusted.count(key => key.is_adopted)
    for at, key in @keys { expect mentions(1034 + at) == key.has_comment() }
  }

  expect anchors().sorted() == @anchors
}

test "the anchor file agrees with a plain model, whatever happens" (actions: Actions)
    with scenarios {
  on_machine(() => {
    var model = Model { keys: [ModelKey { bytes: "AAE=" }, ModelKey { bytes: "AAI=" }] }
    var process = start(hourly)

    // The last action shows what was left of each wait, and which keys are still remembered.
    for action in actions + [:observe_for_hours(4, 0, 0)] {
      match action {
        :observe_for_hours(count, first, second) => for _ in 0..count {
          wait(1h)
          model.observe(date(), first, second)
        }
        :observe_late(minutes_ago, first, second) =>
          model.observe(date() - 1m * Int(minutes_ago), first, second)
        :observe_ahead(extra_hours, first, second) =>
          model.observe_ahead(date() + 6m + 1h * Int(extra_hours), first, second)
        :adopt(first, second) => {
          stop(process)
          model.adopt([first, second])
          process = start(hourly)
        }
        :forget(is_first) => {
          stop(process)
          model.forget(if is_first { 0 } else { 1 })
          process = start(hourly)
        }
        :drop_bad_file => {
          write_file("in/bad.keys", "nonsense\nend")
          wait(1s)
          for edit key in model.keys { key.streak.clear() }
        }
        :miss_a_query => wait(1h)
        :restart => {
          stop(process)
          process = start(hourly)
        }
        :lose_power => {
          power_loss()
          process = start(hourly)
        }
      }
    }
  })
}
