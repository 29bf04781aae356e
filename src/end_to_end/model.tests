// The program as a whole against a plain model, on generated runs.
import server/scenarios { power_loss, run_command, wait, write_file }
import ../main { on_machine }
import ./machine {
  add_line, anchor_text, anchors, date, hourly, key_set, mentions, record, start, stop,
}

// What a generated file says about a key. A revocation ends its story, so it's the rarest.
type Roll = Int where 0 <= it < 12
type Hours = Int where 1 <= it <= 4

type Action =
  | observe_for_hours(count: Hours, first: Roll, second: Roll)
  | observe_late(minutes_ago: u8, first: Roll, second: Roll)
  | observe_ahead(extra_hours: u16, first: Roll, second: Roll)
  | adopt(first: Roll, second: Roll)
  | forget(is_first: Bool)
  | drop_bad_file
  | miss_a_query
  | restart
  | lose_power

type Actions = List<Action> where it.size <= 10

// One key, by the words of SPEC.md and NOTES.md. `streak` is when it has been seen without a break.
data ModelKey {
  bytes: Text,
  streak: List<Moment> = [],
  has_waited: Bool = false,
  is_adopted: Bool = false,
  is_revoked: Bool = false,
  is_forgotten: Bool = false,  // since it was revoked
}

// Returns the key's line in the observation, which may be blank.
fn ModelKey.see(edit self, roll: Roll, seen: Moment, is_late: Bool) -> Text {
  if roll < 9 and not is_late { @is_forgotten = false }
  if roll == 7 {
    @is_revoked = true
    return "385 8 {@bytes}"
  }

  if roll >= 9 {
    if @streak.any(time => time <= seen) { @streak.clear() }
    return if roll == 9 { "256 8 {@bytes}" } else { "" }
  }

  if not is_late {
    if @streak.last() is some(previous) and seen - previous > 70m { @streak.clear() }
    @streak.push(seen)
    if seen - @streak[0] >= 3h { @has_waited = true }
  }

  "257 8 {@bytes}"
}

fn ModelKey.is_trusted(self) -> Bool { (@has_waited or @is_adopted) and not @is_revoked }

fn ModelKey.has_comment(self) -> Bool {
  if @is_revoked { not @is_forgotten } else { @is_trusted() or not @streak.is_empty() }
}

// Adds the key's record to the anchor file, or not, and returns what adopting should print for it.
fn ModelKey.adopt(edit self, roll: Roll, is_in_file: Bool) -> Text? {
  if roll >= 10 and not is_in_file { return none }
  if roll < 10 {
    add_line(
      record(
        "{if roll == 7 { 385 } else { 257 }} 8 {@bytes} ; {if roll >= 8 { "ADDPEND" } else { "" }}"
      )
    )
  }

  if roll == 7 { @is_revoked = true }
  if @is_revoked { return "revoked" }
  if @is_trusted() { return "trusted already" }
  if roll is 8 | 9 { return "not adopted" }
  @is_adopted = true
  "adopted"
}

data Model { keys: List<ModelKey>, newest: Moment = Moment.epoch(), anchors: List<Text> = [] }

fn Model.observe(edit self, seen: Moment, first: Roll, second: Roll) {
  is_late = seen <= @newest
  lines = [@keys[0].see(first, seen, is_late), @keys[1].see(second, seen, is_late)]
  write_file("in/{date().ms()}.keys", key_set(seen, lines))
  wait(1s)

  @newest = max(@newest, seen)
  @check_anchors()
}

// The file is rejected, so only its revocations count.
fn Model.observe_ahead(edit self, seen: Moment, first: Roll, second: Roll) {
  lines = [@keys[0].see(first, seen, is_late: true), @keys[1].see(second, seen, is_late: true)]
  write_file("in/ahead.keys", key_set(seen, lines))
  wait(1s)

  for edit key in @keys { key.streak.clear() }
  @check_anchors()
}

// If it's refused, the operator takes the new records out again.
fn Model.adopt(edit self, rolls: [Roll]) {
  (keys_before, text_before) = (@keys, anchor_text())
  if not text_before.ends_with("\n") { add_line("") }
  var lines = List<Text>()
  for at, roll in rolls {
    is_in_file = @anchors.has("257 8 {@keys[at].bytes}")
    if @keys[at].adopt(roll, is_in_file) is some(outcome) {
      lines.push("key {1034 + at}: {outcome}")
    }
  }

  result = run_command("{hourly} --adopt")
  if @keys.any(key => key.is_trusted()) {
    expect result.exit_code == 0 and result.stdout.lines().sorted().join("\n") == lines.join("\n")
  } else {
    expect result.exit_code == 1 and result.stdout.is_empty()
    @keys = keys_before
    write_file("anchors", text_before)
  }

  @check_anchors()
}

fn Model.forget(edit self, at: Int) {
  result = run_command("{hourly} --forget {1034 + at}")
  if @keys[at].has_comment() and @keys[1 - at].is_trusted() {
    expect result.exit_code == 0 and result.stdout == "key {1034 + at}: forgotten\n"
    ModelKey { bytes, is_revoked, .. } = @keys[at]
    @keys[at] = ModelKey { bytes, is_revoked, is_forgotten: is_revoked }
  } else {
    expect result.exit_code == 1 and result.stdout.is_empty()
  }

  @check_anchors()
}

fn Model.check_anchors(edit self) {
  trusted = @keys.filter(key => key.is_trusted())
  if not trusted.is_empty() {
    @anchors = trusted.map(key => "257 8 {key.bytes}")
    expect anchor_text().count("(adopted)") == trusted.count(key => key.is_adopted)
    for at, key in @keys { expect mentions(1034 + at) == key.has_comment() }
  }

  expect anchors().sorted() == @anchors
}

test "the anchor file agrees with a plain model, whatever happens" (actions: Actions)
    with scenarios {
  on_machine(() => {
    var model = Model { keys: [ModelKey { bytes: "AAE=" }, ModelKey { bytes: "AAI=" }] }
    var process = start(hourly)

    // The last action shows what was left of each wait, and which keys are still remembered.
    for action in actions + [:observe_for_hours(4, 0, 0)] {
      match action {
        :observe_for_hours(count, first, second) => for _ in 0..count {
          wait(1h)
          model.observe(date(), first, second)
        }
        :observe_late(minutes_ago, first, second) =>
          model.observe(date() - 1m * Int(minutes_ago), first, second)
        :observe_ahead(extra_hours, first, second) =>
          model.observe_ahead(date() + 6m + 1h * Int(extra_hours), first, second)
        :adopt(first, second) => {
          stop(process)
          model.adopt([first, second])
          process = start(hourly)
        }
        :forget(is_first) => {
          stop(process)
          model.forget(if is_first { 0 } else { 1 })
          process = start(hourly)
        }
        :drop_bad_file => {
          write_file("in/bad.keys", "nonsense\nend")
          wait(1s)
          for edit key in model.keys { key.streak.clear() }
        }
        :miss_a_query => wait(1h)
        :restart => {
          stop(process)
          process = start(hourly)
        }
        :lose_power => {
          power_loss()
          process = start(hourly)
        }
      }
    }
  })
}
