import ./dnskey { Dnskey, KeyId }
import ./observation { Observation }
import ./samples { after_hold_down, day, in_every_state, key, on_day, policy, revoked, see, twin }

fn Tracker.state(self, number: u8) -> State { @state_of(key(number).id) }

test "a whole rollover" {
  var tracker = after_hold_down([key(1)])
  see(edit tracker, 4, 6, [key(1), key(2)])
  expect tracker.state(1) == :valid and tracker.state(2) == :add_pending(day(4))
  expect tracker.observe(on_day(7, [revoked(1), key(2)]), policy) == [
    Change {
      key: key(1),
      from: :valid,
      to: :revoked(day(7)),
      reason: :revoke_bit,
      revoked_as: revoked(1),
    },
    Change { key: key(2), from: :add_pending(day(4)), to: :valid, reason: :hold_down_passed },
  ]

  see(edit tracker, 8, 10, [key(2)])
  expect tracker.state(1) == :removed

  see(edit tracker, 11, 20, [key(1), key(2), key(1, 0x8101)])
  expect tracker.state(1) == :removed and tracker.state(2) == :valid
}

test "a key that's listed with and without the revoke bit is revoked" {
  tracker = after_hold_down([key(1), revoked(1), revoked(2), key(2)])
  expect tracker.state(1).is_retired() and tracker.state(2).is_retired()
}

test "only key-signing keys are followed, but any key can be revoked" {
  var tracker = after_hold_down([key(1, 256), key(2, 1), key(3)])
  expect tracker.keys.keys() == [key(3).id]
  see(edit tracker, 4, 4, [key(3, 128)])
  expect tracker.state(3) == :revoked(day(4))
}

test "keys that share a tag are followed separately" {
  expect twin.tag() == key(1).tag()
  var tracker = after_hold_down([key(1)])
  see(edit tracker, 4, 4, [twin])
  expect tracker.state(1) == :missing and tracker.state_of(twin.id) == :add_pending(day(4))
}

test "a revoked public key under another algorithm number is another key" {
  other = Dnskey { ..key(1), id: KeyId { ..key(1).id, algorithm: 10 } }
  tracker = after_hold_down([revoked(1), other])
  expect tracker.state(1).is_retired() and tracker.state_of(other.id) == :valid
}

test "a key has the flags that it was last seen with" {
  var tracker = after_hold_down([key(1)])
  see(edit tracker, 4, 4, [key(1, 0x8101)])
  see(edit tracker, 2, 2, [key(1)])
  expect tracker.keys[key(1).id] == Entry { flags: 0x8101, state: :valid }
}

test "an adopted key goes missing, comes back and is revoked like any other" {
  var tracker = Tracker.new()
  expect tracker.adopt(key(1)) == Change { key: key(1), from: :start, to: :valid, reason: :adopted }
  see(edit tracker, 0, 9, [])
  expect tracker.state(1) == :missing
  see(edit tracker, 10, 10, [key(1)])
  expect tracker.keys[key(1).id] == Entry { flags: 257, state: :valid, is_adopted: true }
  see(edit tracker, 11, 11, [revoked(1)])
  expect tracker.state(1) == :revoked(day(11))
}

test "adopting a key ends its own wait and no other, and isn't an observation" {
  var tracker = Tracker.new()
  see(edit tracker, 0, 1, [key(1), key(2)])
  expect tracker.adopt(key(1))?.from == :add_pending(day(0))
  expect tracker.state(1) == :valid and tracker.state(2) == :add_pending(day(0))
  expect tracker.latest == day(1)
}

test "adopting doesn't change a key that's valid, missing, revoked or removed" {
  var tracker = after_hold_down([key(1), key(2), revoked(4)])
  see(edit tracker, 4, 6, [key(1), revoked(3)])
  before = tracker
  expect tracker.adopt(key(u8(each(1..=4)), 0x8101)) is none and tracker == before
}

test "forgetting a key leaves the others as they were, in order, and isn't an observation" {
  var tracker = in_every_state()
  id = key(u8(each(1..=6))).id
  others = tracker.keys.entry_list().filter(one => one.key != id)
  _ = tracker.forget(id)
  expect tracker.keys.entry_list().filter(one => one.value.is_shown()) == others
  expect tracker.latest == day(6)
}

test "a forgotten key waits out a whole new hold-down, which no late observation begins" {
  var tracker = in_every_state()
  number = u8(each(1, 2, 5, 6))
  from = tracker.state(number)
  expect tracker.forget(key(number).id)
    == Change { key: key(number), from, to: :start, reason: :forgotten }
  see(edit tracker, 0, 9, [key(number)])
  expect tracker.state(number) == :add_pending(day(7))
  see(edit tracker, 10, 10, [key(number)])
  expect tracker.keys[key(number).id] == Entry { flags: 257, state: :valid }
}

test "a revoked key that's forgotten stays revoked, and is hidden until it's listed again" {
  var tracker = in_every_state()
  number = u8(each(3, 4))
  id = key(number).id
  expect tracker.forget(id).reason == :forgotten_while_revoked
  expect tracker.adopt(key(number)) is none

  listed = each(key(number), revoked(number))
  see(edit tracker, 0, 6, [listed])
  see(edit tracker, 7, 10, [])
  expect not tracker.keys[id].is_shown()
  see(edit tracker, 11, 20, [listed])
  expect tracker.keys[id].is_shown() and tracker.state(number).is_retired()
}

// The generated histories have two keys, which are mostly present and mostly seen on time.
type Roll = Int where 0 <= it < 20
data Query { delay: Roll, first: Roll, second: Roll }

fn listing(number: u8, roll: Roll) -> List<Dnskey> {
  match roll {
    17 | 18 => []
    13 => [revoked(number)]
    else => [key(number)]
  }
}

fn history(queries: [Query]) -> List<Observation> {
  var seen = day(0)
  queries.map(query => {
    seen += if query.delay == 15 { 25h } else if query.delay > 15 { 12h } else { 24h }
    Observation { seen, keys: listing(1, query.first) + listing(2, query.second) }
  })
}

// The spec's words, tried on every stretch of the history.
fn deserves_trust(observations: [Observation], number: u8) -> Bool {
  if observations.any(each => each.keys.has(revoked(number))) { return false }
  for first in 0..observations.size {
    for last in first..observations.size {
      if not observations[last].keys.has(key(number)) { break }
      if last > first and observations[last].seen - observations[last - 1].seen > 24h { break }
      if observations[last].seen - observations[first].seen >= 72h { return true }
    }
  }

  false
}

test "the trusted keys are those that the spec says" (queries: List<Query>) {
  observations = history(queries)
  var tracker = Tracker.new()
  for at, observation in observations {
    _ = tracker.observe(observation, policy)
    expect tracker.state(1).is_trusted() == deserves_trust(observations[..at + 1], 1)
    expect tracker.state(2).is_trusted() == deserves_trust(observations[..at + 1], 2)
  }
}

test "applying observations a second time changes nothing" (queries: List<Query>) {
  var tracker = Tracker.new()
  for observation in history(queries) { _ = tracker.observe(observation, policy) }
  before = tracker
  for observation in history(queries) { expect tracker.observe(observation, policy).is_empty() }
  expect tracker == before
}
