import ./samples { day }

const thirty_days = Policy { hold_down: 720h, query_interval: 24h }

// The state after an observation that comes a day after the one before.
fn on_time(number: Int, state: State, sighting: Sighting) -> State {
  state.step(sighting, day(number), day(number - 1), thirty_days).state
}

test "every transition in the RFC's table" {
  expect on_time(1, :start, :present) == :add_pending(day(1))
  expect on_time(1, :add_pending(day(0)), :absent) == :start
  expect on_time(30, :add_pending(day(0)), :present) == :valid
  expect on_time(1, :valid, :absent) == :missing
  expect on_time(1, :missing, :present) == :valid
  expect on_time(1, each(State.valid, :missing), :revoked) == :revoked(day(1))
  expect on_time(30, :revoked(day(0)), :absent) == :removed
}

test "a key that isn't trusted yet can be revoked too" {
  expect on_time(30, each(State.start, :add_pending(day(0))), :revoked) == :revoked(day(30))
}

test "a revoked key that comes back without the bit stays retired" {
  expect on_time(40, :revoked(day(0)), :present) == :revoked(day(40))
  expect on_time(40, :removed, each(Sighting.all)) == :removed
}

test "a hold-down isn't over a microsecond early" {
  expect on_time(30, :add_pending(day(0) + 1us), :present) == :add_pending(day(0) + 1us)
  expect on_time(30, :revoked(day(0) + 1us), :absent) == :revoked(day(0) + 1us)
}

test "a gap a microsecond too long restarts the wait, even on its last day" {
  expect State.add_pending(day(0)).step(:present, day(30), day(29) - 1us, thirty_days)
    == Step { state: :add_pending(day(30)), reason: :gap(24h + 1us) }
}

test "a contested key is like one that's present, except that its hold-down can't end" {
  expect on_time(30, :add_pending(day(0)), :contested) == :add_pending(day(0))
  state = each(State.start, :add_pending(day(1)), :valid, :missing, :revoked(day(0)), :removed)
  expect on_time(30, state, :contested) == on_time(30, state, :present)
}

test "a gap doesn't affect a trusted key" {
  expect State.valid.step(:present, day(400), day(1), thirty_days) == Step { state: :valid }
}

fn late(number: Int, state: State, sighting: Sighting) -> State {
  state.step(sighting, day(number), day(50), thirty_days).state
}

test "a late observation can revoke a key, or end a wait that it falls in" {
  expect late(5, :valid, :revoked) == :revoked(day(5))
  expect late(each(40, 45, 50), :add_pending(day(40)), :absent) == :start
  expect late(39, :add_pending(day(40)), :absent) == :add_pending(day(40))
}

test "a late observation does nothing else" {
  state = each(State.start, :add_pending(day(0)), :valid, :missing, :revoked(day(0)))
  expect late(each(45, 50), state, :present) == state
  expect late(45, :valid, :absent) == :valid
}
