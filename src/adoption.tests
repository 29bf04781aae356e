import ./samples { day, key, on_day, policy, revoked }

// Key 1 is valid, 2 is missing, 3 is revoked, 4 is removed, 5 is waiting, and 6 is unknown.
fn in_every_state() -> Tracker {
  var tracker = Tracker.new()
  for number in 0..=3 {
    _ = tracker.observe(on_day(number, [key(1), key(2), revoked(4)]), policy)
  }

  for number in 4..=6 {
    _ = tracker.observe(on_day(number, [key(1), revoked(3)]), policy)
  }

  _ = tracker.observe(on_day(7, [key(1), revoked(3), key(5)]), policy)
  tracker
}

const numbers: List<u8> = [1, 2, 3, 4, 5, 6]

fn states(tracker: Tracker) -> List<State> {
  numbers.map(number => tracker.state_of(key(number).id))
}

fn outcomes(adoption: Adoption) -> List<Outcome> {
  adoption.fates.values().map(fate => fate.outcome)
}

fn plain_records() -> List<Record> { numbers.map(number => Record { key: key(number) }) }

test "a key is adopted unless it's revoked or trusted already" {
  var tracker = in_every_state()
  adoption = apply(edit tracker, plain_records(), Map())
  expect outcomes(adoption)
    == [:trusted_already, :trusted_already, :revoked, :revoked, :adopted, :adopted]
  expect states(tracker) == [:valid, :missing, :revoked(day(7)), :removed, :valid, :valid]
  expect adoption.changes.map(change => (change.key, change.reason))
    == [(key(5), :adopted), (key(6), :adopted)]
}

test "one pending record, first or last, leaves a key's state as it was" {
  var tracker = in_every_state()
  pending = numbers.map(number => Record { key: key(number), is_pending: true })
  listed = each(plain_records() + pending, pending + plain_records())
  expect outcomes(apply(edit tracker, listed, Map()))
    == [:trusted_already, :trusted_already, :revoked, :revoked, :not_adopted, :not_adopted]
  expect tracker == in_every_state()
}

test "a revocation comes first, wherever it is and whatever the key's state" {
  var tracker = in_every_state()
  revocations = numbers.map(number => Record { key: revoked(number), is_pending: true })
  adoption = match each(0..3) {
    0 => apply(edit tracker, plain_records() + revocations, Map())
    1 => apply(edit tracker, revocations + plain_records(), Map())
    else => apply(edit tracker, plain_records(), Map.of(revocations, one => (one.key.id, one.key)))
  }

  expect adoption.fates.values()
    == numbers.map(number => Fate { key: key(number), outcome: :revoked })
  expect states(tracker).all(state => state.is_retired())
  expect adoption.changes.map(change => change.revoked_as)
    == [revoked(1), revoked(2), revoked(5), revoked(6)]
}

test "keys that aren't in the file keep their state" {
  var tracker = in_every_state()
  expect outcomes(apply(edit tracker, [Record { key: key(7) }], Map())) == [:adopted]
  expect states(tracker) == states(in_every_state()) and tracker.latest == day(7)
}

test "a waiting revocation counts for a key that isn't in the file only if it's trusted" {
  var tracker = in_every_state()
  waiting = Map.of(numbers, number => (key(number).id, revoked(number)))
  adoption = apply(edit tracker, [Record { key: key(7) }], waiting)
  expect outcomes(adoption) == [:adopted]
  expect adoption.changes.filter_map(change => change.revoked_as) == [revoked(1), revoked(2)]
  expect states(tracker)[..2] == [:revoked(day(7)), :revoked(day(7))]
  expect states(tracker)[2..] == states(in_every_state())[2..] and tracker.latest == day(7)
}

test "keys are told apart by their bytes, and reported once each by their first records" {
  twin = Dnskey { ..key(1), id: KeyId { algorithm: 8, public_key: [0, 0, 0, 1] } }
  listed = [key(2, 0x8101), key(1), twin, key(2), revoked(1)].map(one => Record { key: one })
  var tracker = Tracker.new()
  expect apply(edit tracker, listed, Map()).fates.values() == [
    Fate { key: key(2, 0x8101), outcome: :adopted },
    Fate { key: key(1), outcome: :revoked },
    Fate { key: twin, outcome: :adopted },
  ]
  expect tracker.keys[key(2).id].flags == 0x8101
}
