// What the end-to-end tests do on the simulated machine, and how they look at its files.
import io
import server/scenarios {
  CommandResult, HostProcess, checkpoint, read_file, run_command, start_command, wait, write_file,
}
import ../samples { day }

pub const paths = "--observations in --state state --anchors anchors"

// The options for observations that are made as the test runs, an hour apart.
pub const hourly = "{paths} --query-interval 70m --hold-down 3h"

// The options for observations that are dated by `day`, long before the machine's clock.
pub const daily = "{paths} --query-interval 25h --hold-down 2d"

// What to add to the options for a normal start, an adoption and forgetting.
pub const every_mode = ["", "--adopt", "--forget 9264"]

// Keys as an observation lists them.
pub const old_key = "257 8 AAE="
pub const old_key_revoked = "385 8 AAE="
pub const new_key = "257 8 AAI="

// A has the tag 5152, B has 9264, C has 13376, and D shares A's.
pub const key_a = "257 15 AQEBAQEBAQEBAQEBAQEBAQEBAQEBAQEBAQEBAQEBAQE="
pub const key_a_revoked = "385 15 AQEBAQEBAQEBAQEBAQEBAQEBAQEBAQEBAQEBAQEBAQE="
pub const key_b = "257 15 AgICAgICAgICAgICAgICAgICAgICAgICAgICAgICAgI="
pub const key_c = "257 15 AwMDAwMDAwMDAwMDAwMDAwMDAwMDAwMDAwMDAwMDAwM="
pub const key_c_revoked = "385 15 AwMDAwMDAwMDAwMDAwMDAwMDAwMDAwMDAwMDAwMDAwM="
pub const key_d = "257 15 AgEAAQEBAQEBAQEBAQEBAQEBAQEBAQEBAQEBAQEBAQE="

pub const silence_alarm = "error: ALARM: observations have stopped"

pub fn start(options: Str) -> HostProcess {
  process = start_command(options)
  wait(1s)
  process
}

pub fn stop(process: HostProcess) {
  process.signal(:kill)
  _ = process.wait_for_exit(1s)
}

pub fn date() -> Moment { Moment.from_ms(checkpoint().at) }

pub fn key_set(seen: Moment, keys: [Str]) -> Text { "seen {seen}\n{keys.join("\n")}\nend\n" }

// Returns the file's path.
pub fn drop_observation(keys: [Str]) -> Text {
  path = "in/{date().ms()}.keys"
  write_file(path, key_set(date(), keys))
  path
}

pub fn observe_hourly(count: Int, keys: [Str]) {
  for _ in 0..count {
    _ = drop_observation(keys)
    wait(1h + 1s)
  }
}

pub fn observe_day(number: Int, keys: [Str]) {
  write_file("in/day{number}.keys", key_set(day(number), keys))
  wait(1s)
}

pub fn apply_day(number: Int, keys: [Str]) {
  observe_day(number, keys)
  stop(start(daily))
}

// Afterward A is trusted, and B's wait would end on day 4.
pub fn start_on_day_3() -> HostProcess {
  process = start(daily)
  for number in 0..=1 { observe_day(number, [key_a]) }
  for number in 2..=3 { observe_day(number, [key_a, key_b]) }
  expect anchors() == [key_a]
  process
}

pub fn state_text() -> Text {
  read_file("state/state.json") else panic("the state is gone")
}

pub fn anchor_text() -> Text { read_file("anchors") else panic("the anchor file is gone") }

// The keys in the anchor file's records, as an observation would list them.
pub fn anchors() -> List<Text> {
  anchor_text().lines().filter(line => not line.starts_with(";")).map(line => {
    [".", "IN", "DNSKEY", flags, "3", algorithm, key, ..] = line.words().list() else {
      panic("{line} isn't a record")
    }

    "{flags} {algorithm} {key}"
  })
}

pub fn has_comment(comment: Str) -> Bool { anchor_text().contains("\n; {comment}\n") }

pub fn mentions(tag: Int) -> Bool { anchor_text().contains("; key {tag}") }

pub fn record(key: Str) -> Text {
  ". IN DNSKEY {key.replace(" 15 ", " 3 15 ").replace(" 8 ", " 3 8 ")}"
}

pub fn write_records(keys: [Str]) {
  write_file("anchors", keys.map(key => "{record(key)}\n").join(""))
}

pub fn add_line(line: Str) { write_file("anchors", "{anchor_text()}{line}\n") }

pub fn remove_first_line() { write_file("anchors", anchor_text().lines()[1..].join("\n")) }

pub fn adopt() -> CommandResult { run_command("{daily} --adopt") }

pub fn expect_adoption(lines: [Str]) {
  result = adopt()
  expect result.exit_code == 0 and result.stdout.lines() == lines
}

pub fn adopt_keys(keys: [Str]) {
  write_records(keys)
  expect adopt().exit_code == 0 and anchors().size == keys.size
}

pub fn forget(tag: Int) -> CommandResult { run_command("{daily} --forget {tag}") }

// Returns the log.
pub fn expect_forgotten(tag: Int) -> Text {
  result = forget(tag)
  expect result.exit_code == 0 and result.stdout == "key {tag}: forgotten\n" and not mentions(tag)
  result.stderr
}

// Runs the program with `words` after the daily options. It has to stop at once, give that reason,
// and change nothing.
pub fn expect_refusal(words: Str, reason: Str, exit_code: Int = 1) {
  files = (read_file("state/state.json"), read_file("anchors"), io.list("in"))
  process = start_command("{daily} {words}")
  expect process.wait_for_exit(1s) == exit_code and process.stdout().is_empty()
  expect process.stderr().contains(reason) and not process.stderr().contains("key changed state")
  expect (read_file("state/state.json"), read_file("anchors"), io.list("in")) == files
}
