import system { FakeLog }
import ./samples { day }

with Log = FakeLog.new()

const noon = day(0) + 12h

fn after(time: Duration) -> Time {
  Time { wall: noon + time, steady: MonotonicTime.distant_past() + time }
}

// Checks at that long after noon, and returns how many alarms there have been.
fn Silence.alarms_by(edit self, time: Duration, latest: Moment) -> Int {
  @check(latest, false, after(time))
  Log.lines.size
}

test "a silence has to be longer than the query interval, by the observation's own time" {
  var silence = Silence.new(1h, after(0s))
  ahead = each(-30m, 0s, 5m)
  expect silence.alarms_by(0s, noon + ahead) == 0
  expect silence.alarms_by(ahead + 1h, noon + ahead) == 0
  expect silence.alarms_by(ahead + 1h + 1us, noon + ahead) == 1
}

test "a newer observation that's still too old doesn't hurry or end the alarm" {
  var silence = Silence.new(1h, after(0s))
  expect silence.alarms_by(0s, noon - 3h) == 1
  expect silence.alarms_by(59m, noon - 2h) == 1
  expect silence.alarms_by(60m, noon - 2h) == 2
}

test "a second silence has its own alarm, however soon it follows the first" {
  var silence = Silence.new(1h, after(0s))
  expect silence.alarms_by(0s, noon - 3h) == 1
  expect silence.alarms_by(1m, noon - 50m) == 1
  expect silence.alarms_by(11m, noon - 50m) == 2
}

test "a state from a time when the clock was far ahead doesn't hide a silence" {
  var silence = Silence.new(1h, after(0s))
  expect silence.alarms_by(0s, noon + 9000h) == 0
  expect silence.alarms_by(66m, noon + 9000h) == 1
}
