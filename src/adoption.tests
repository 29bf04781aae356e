import ./samples { day, in_every_state, key, revoked, twin }

const numbers: List<u8> = [1, 2, 3, 4, 5, 6, 7]

fn states(tracker: Tracker) -> List<State> {
  numbers.map(number => tracker.state_of(key(number).id))
}

fn outcomes(adoption: Adoption) -> List<Outcome> {
  adoption.fates.values().map(fate => fate.outcome)
}

fn plain_records() -> List<Record> { numbers.map(number => Record { key: key(number) }) }

test "a key is adopted unless it's revoked or trusted already" {
  var tracker = in_every_state()
  adoption = apply(edit tracker, plain_records(), Map())
  expect outcomes(adoption) == [
    :trusted_already,
    :trusted_already,
    :revoked,
    :revoked,
    :adopted,
    :trusted_already,
    :adopted,
  ]
  expect states(tracker) == [:valid, :missing, :revoked(day(6)), :removed, :valid, :valid, :valid]
  expect adoption.changes.map(change => (change.key, change.reason))
    == [(key(5), :adopted), (key(7), :adopted)]
}

test "one pending record, first or last, leaves a key's state as it was" {
  var tracker = in_every_state()
  pending = numbers.map(number => Record { key: key(number), is_pending: true })
  listed = each(plain_records() + pending, pending + plain_records())
  expect outcomes(apply(edit tracker, listed, Map())) == [
    :trusted_already,
    :trusted_already,
    :revoked,
    :revoked,
    :not_adopted,
    :trusted_already,
    :not_adopted,
  ]
  expect tracker == in_every_state()
}

test "a revocation comes first, wherever it is and whatever the key's state" {
  var tracker = in_every_state()
  revocations = numbers.map(number => Record { key: revoked(number), is_pending: true })
  adoption = match each(0..3) {
    0 => apply(edit tracker, plain_records() + revocations, Map())
    1 => apply(edit tracker, revocations + plain_records(), Map())
    else => apply(edit tracker, plain_records(), Map.of(revocations, one => (one.key.id, one.key)))
  }

  expect adoption.fates.values()
    == numbers.map(number => Fate { key: key(number), outcome: :revoked })
  expect states(tracker).all(state => state.is_retired())
  expect adoption.changes.map(change => change.revoked_as)
    == [revoked(1), revoked(2), revoked(5), revoked(6), revoked(7)]
}

test "keys that aren't in the file keep their state" {
  var tracker = in_every_state()
  expect outcomes(apply(edit tracker, [Record { key: key(8) }], Map())) == [:adopted]
  expect states(tracker) == states(in_every_state()) and tracker.latest == day(6)
}

test "a waiting revocation counts for a key that isn't in the file only if it's trusted" {
  var tracker = in_every_state()
  waiting = Map.of(numbers, number => (key(number).id, revoked(number)))
  adoption = apply(edit tracker, [Record { key: key(8) }], waiting)
  expect outcomes(adoption) == [:adopted]
  expect adoption.changes.filter_map(change => change.revoked_as)
    == [revoked(1), revoked(2), revoked(6)]
  expect tracker.latest == day(6)
  for at, was in states(in_every_state()) {
    expect states(tracker)[at] == if numbers[at] is 1 | 2 | 6 { :revoked(day(6)) } else { was }
  }
}

test "keys are told apart by their bytes, and reported once each by their first records" {
  listed = [key(2, 0x8101), key(1), twin, key(2), revoked(1)].map(one => Record { key: one })
  var tracker = Tracker.new()
  expect apply(edit tracker, listed, Map()).fates.values() == [
    Fate { key: key(2, 0x8101), outcome: :adopted },
    Fate { key: key(1), outcome: :revoked },
    Fate { key: twin, outcome: :adopted },
  ]
  expect tracker.keys[key(2).id].flags == 0x8101
}
