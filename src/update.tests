import io
import system { FakeLog, FileTime }
import ./dnskey { Dnskey }
import ./inbox { Accepted, File, Rejected }
import ./observation { Observation }
import ./samples { day, key, on_day, policy, revoked }

with Log = FakeLog.new()

fn file(name: Str) -> File {
  modified = FileTime.from_seconds(0)
  File { name, stat: io.Stat { kind: :file, size: 0, modified, device: 0, inode: 0 } }
}

fn batch_of(observations: [Observation]) -> Batch {
  Batch {
    accepted: observations.map(observation => Accepted { file: file("a.keys"), observation }),
  }
}

fn daily(first: Int, last: Int, keys: List<Dnskey>) -> Batch {
  batch_of(List.filled_by(last - first + 1, at => on_day(first + at, keys)))
}

fn with_rejected(take batch: Batch, keys: List<Dnskey> = []) -> Batch {
  Batch { ..batch, rejected: [Rejected { file: file("bad.keys"), reason: "it's bad", keys }] }
}

fn tracker_after(batches: [Batch]) -> Tracker {
  var tracker = Tracker.new()
  for batch in batches { apply(edit tracker, batch, day(100), policy) }
  tracker
}

fn logged(text: Str) -> Text { Log.lines.filter(line => line.contains(text)).join("\n") }

test "every change of state is logged" {
  _ = tracker_after([
    daily(0, 3, [key(1)]),
    daily(4, 4, []),
    daily(5, 5, [key(1)]),
    daily(6, 7, [revoked(1)]),
    daily(8, 12, []),
  ])
  changed = "key changed state key=1034"
  expect logged("key=") == """
    info: {changed} from="start" to="add_pending" reason="a new key was seen"
    info: {changed} from="add_pending" to="valid" reason="it was present for a full hold-down"
    warn: {changed} from="valid" to="missing" reason="it was absent from an observation"
    info: {changed} from="missing" to="valid" reason="it's present again"
    warn: {changed} from="valid" to="revoked" reason="its revoke bit is set" revoked_tag=1162
    info: {changed} from="revoked" to="removed" reason="it was absent for a full hold-down"
    """
}

test "a key that's revoked with other flags than it had is logged with the tag that it has now" {
  _ = tracker_after([daily(0, 3, [key(1)]), daily(4, 4, [key(1, 384)])])
  expect logged("revoked_tag").ends_with("revoked_tag=1161")
}

test "a revocation is logged with the tag of the record that revoked the key" (
  earlier_flags: u16,
  flags: u16,
  days_seen: Day,
  revoked_on: Day,
) {
  record = key(1, flags | 128)
  _ = tracker_after([
    daily(1, days_seen, [key(1, (earlier_flags | 257) & ~128)]),
    daily(revoked_on, revoked_on, [record]),
  ])
  expect logged("revoked_tag").ends_with("revoked_tag={record.tag()}")
}

test "every restart of a hold-down is logged with its reason" {
  _ = tracker_after([
    daily(0, 0, [key(1)]),
    daily(2, 2, [key(1)]),
    daily(3, 3, []),
    daily(4, 6, [key(1)]),
    daily(5, 5, []),
    daily(7, 7, [key(1)]),
    with_rejected(Batch {}),
  ])
  restarted = `warn: hold-down restarted key=1034 from="add_pending"`
  expect logged("warn: ") == """
    {restarted} to="add_pending" reason="a gap of 48h0m0s exceeded the query interval"
    {restarted} to="start" reason="it was absent from an observation"
    warn: late observation file="a.keys" seen=2020-01-06T00:00:00.000Z
    {restarted} to="start" reason="it was absent from an observation that came late"
    {restarted} to="start" reason="it may have been absent from an observation that was rejected"
    """
  expect logged("error: ") == `error: rejected a file file="bad.keys" reason="it's bad"`
}

test "no wait ends in a batch that has a rejected file, but a revocation still counts" {
  tracker = tracker_after([
    daily(0, 3, [key(1), key(2)]),
    daily(4, 6, [key(1), key(2), key(3)]),
    with_rejected(daily(7, 20, [key(1), revoked(2), key(3)])),
  ])
  expect tracker.state_of(key(1).id) == :valid
  expect tracker.state_of(key(2).id).is_retired()
  expect tracker.state_of(key(3).id) == :start
}

test "a file that's dated ahead revokes keys and restarts waits, and does nothing else" {
  var tracker = tracker_after([
    daily(0, 3, [key(1), key(2)]),
    daily(4, 4, [key(1), key(2), key(3)]),
    with_rejected(Batch {}, [key(1), key(1, 384), key(3), revoked(4), key(5)]),
  ])
  expect [1, 2, 3, 4, 5].map(number => tracker.state_of(key(u8(number)).id))
    == [:revoked(day(4)), :valid, :start, :revoked(day(4)), :start]
  expect logged("key=1034").ends_with(`reason="its revoke bit is set" revoked_tag=1161`)

  apply(edit tracker, daily(5, 7, [key(2)]), day(100), policy)
  expect logged("late").is_empty() and tracker.state_of(key(1).id) == :removed
}

test "after the date was far in the future, waits begin again and the rest is kept" {
  var tracker = tracker_after([daily(0, 3, [key(1), revoked(2)])])
  apply(edit tracker, daily(9000, 9000, [key(1), key(3)]), day(9000), policy)
  apply(edit tracker, daily(4, 4, [key(1), key(2), key(3)]), day(4), policy)
  expect tracker.state_of(key(1).id) == :valid
  expect tracker.state_of(key(2).id).is_retired()
  expect tracker.state_of(key(3).id) == :add_pending(day(4))
  expect logged("restarted").contains("the clock was set back")
}

test "a clock that's briefly wrong doesn't end a wait" {
  var tracker = tracker_after([daily(1, 2, [key(1)])])
  apply(edit tracker, Batch {}, Moment.epoch(), policy)
  apply(edit tracker, daily(1, 1, [key(1)]), day(1), policy)
  expect tracker.state_of(key(1).id) == :add_pending(day(1))
}

test "of two files with the same time, either can end a wait or revoke the key" {
  waited = daily(0, 2, [key(1)])
  (has_key, lacks_key) = (on_day(3, [key(1)]), on_day(3, []))
  expect tracker_after([waited, batch_of([lacks_key, has_key])]).state_of(key(1).id) == :start
  expect tracker_after([waited, batch_of([has_key, lacks_key])]).state_of(key(1).id) == :start
  expect tracker_after([waited, batch_of([has_key, on_day(3, [revoked(1)])])]).state_of(key(1).id)
    == :revoked(day(3))
}

test "each key is judged by all the files of one time, and one that comes afterward is too late" {
  // With flags of 256, a key doesn't count as present.
  files = List.filled_by(3, _ => on_day(3, [key(1, each(257, 256)), key(2, each(257, 256))]))
  tracker = tracker_after([daily(0, 2, [key(1), key(2)]), batch_of(files), daily(3, 3, [])])
  for waiting in [key(1), key(2)] {
    is_in_all = files.all(observation => observation.keys.has(waiting))
    expect tracker.state_of(waiting.id) == if is_in_all { :valid } else { :start }
  }
}

test "a key that an unfinished file held back goes on waiting, and is trusted next time" {
  contested = Batch { ..daily(3, 3, [key(1), key(2)]), unsettled: [on_day(2, [key(2)])] }
  var tracker = tracker_after([daily(0, 2, [key(1), key(2)]), contested])
  expect tracker.state_of(key(1).id) == :add_pending(day(0))
  expect tracker.state_of(key(2).id) == :valid
  apply(edit tracker, daily(4, 4, [key(1)]), day(100), policy)
  expect tracker.state_of(key(1).id) == :valid
}

test "however an unsettled file lists a key, it lets it be trusted only by vouching for it" {
  listed = List.filled_by(each(0..=2), _ => key(1, each(257, 256, 385, 384)))
  last = Batch { ..daily(3, 3, [key(1)]), unsettled: [on_day(each(0..=3), listed)] }
  is_vouched_for =
    listed.has(key(1)) and not listed.has(key(1, 385)) and not listed.has(key(1, 384))
  expect tracker_after([daily(0, 2, [key(1)]), last]).state_of(key(1).id)
    == if is_vouched_for { :valid } else { :add_pending(day(0)) }
}

type Day = Int where 0 <= it <= 8
data Round { first: Day, last: Day, flags: Listing, has_rejected: Bool, now: Day }

table Listing | bits: u16 {
  present     | 257
  zone_only   | 256
  revoked     | 385
}

test "whatever is applied, the log alone tells each state that a key went through" (
  rounds: List<Round>,
) {
  var tracker = Tracker.new()
  for round in rounds {
    batch = daily(round.first, max(round.last, round.first - 1), [key(1, round.flags.bits)])
    apply(
      edit tracker,
      if round.has_rejected { with_rejected(batch) } else { batch },
      day(round.now),
      policy,
    )

    var state = "start"
    for line in logged("key=1034").lines() {
      [_, from, _, to, ..] = line.split('"').list() else panic("{line} has no states")
      expect from == state
      state = to
    }

    expect state == tracker.state_of(key(1).id).label()
  }
}
