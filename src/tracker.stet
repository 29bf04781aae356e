// The state of every key of one zone.
import json { Json }
import ./dnskey { Dnskey, Flags, KeyId, OtherBits }
import ./history { Event, Report, Standing }
import ./observation { Observation }
import ./rollover { Policy, Reason, Sighting, State }

// What a tracker has for the time of its newest observation, until there is one. Saved states hold
// this value, so it can't change.
pub const no_observation_yet = Moment.epoch()

pub data Entry {
  flags: OtherBits,
  state: State,
  is_adopted: Bool = false,    // It got its trust without a hold-down.
  is_forgotten: Bool = false,  // It's only kept so that its revocation is remembered.
}

pub type Tracker {
  // The time of the newest observation, or `no_observation_yet`.
  pub readonly latest: Moment,
  // A removed key stays here forever, so that it can't come back as a new one.
  pub readonly keys: Map<KeyId, Entry>,
}
  // A revoked key is never trusted again.
  claim every method {
    every id: KeyId {
      if (old self).state_of(id).is_retired() { @state_of(id).is_retired() }
    }
  }

pub Tracker is Json

pub data Change {
  key: Dnskey,
  from: State,
  to: State,
  reason: Reason,
  revoked_as: Dnskey? = none,  // the record that revoked the key, if that's the change
}

pub fn Tracker.new() -> Tracker {
  claim every id: KeyId { result.standing(id) == history.outcome([]) }

  Tracker { latest: no_observation_yet, keys: Map() }
}

pub fn Tracker.state_of(self, id: KeyId) -> State { state_in(@keys, id) }

pub spec fn Tracker.standing(self, id: KeyId) -> Standing {
  Standing { state: @state_of(id), latest: @latest }
}

// What an observation is in the history of one key.
pub spec fn event_of(
  observation: Observation,
  id: KeyId,
  is_contested: Bool,
  policy: Policy,
) -> Event {
  listed = sighting_in(observation.keys, id)
  sighting: Sighting = if listed == :present and is_contested { :contested } else { listed }
  :observed(Report { seen: observation.seen, sighting, policy })
}

fn state_in(keys: Map<KeyId, Entry>, id: KeyId) -> State { keys.get(id)?.state else :start }

// The key's record as it is without the revoke bit, so that its tag is the same all its life.
pub fn Entry.key(self, id: KeyId) -> Dnskey {
  Dnskey { flags: Flags { is_revoked: false, other_bits: @flags }, id }
}

// Whether the key has a comment in the anchor file, and so a tag that the operator can name it by.
pub fn Entry.is_shown(self) -> Bool {
  // No key that's trusted or waiting is ever out of the operator's sight.
  claim result or @state is :revoked(_) | :removed

  not (@is_forgotten and @state.is_retired())
}

// `waiting` are the observations that are no newer, and are yet to be applied. A key that one of
// them lacks or revokes can't gain trust.
pub fn Tracker.observe(
  edit self,
  observation: Observation,
  policy: Policy,
  waiting: [Observation] = [],
) -> List<Change> {
  // Every key takes one step, whether or not it's in the observation.
  claim every id: KeyId {
    spec is_contested = any other in waiting { lacks_or_revokes(other, id) }
    @standing(id)
      == (old self).standing(id).after_one(event_of(observation, id, is_contested, policy))
  }

  listed = listed_flags(observation.keys)
  add_new_keys(edit @keys, listed)
  contested = contested_keys(listed, waiting)
  changes = step_keys(edit @keys, listed, contested, observation.seen, @latest, policy)
  @keys.retain((_, entry) => entry.state != :start)
  @latest = max(@latest, observation.seen)
  changes
}

// Sends every waiting key back to the start. Its hold-down begins again when it's next seen.
pub fn Tracker.end_waits(edit self, reason: Reason) -> List<Change> {
  claim every id: KeyId {
    @standing(id) == (old self).standing(id).after_one(:rejected_file)
  }

  changes = @keys.filter_map((id, entry) => {
    if entry.state is not :add_pending(_) { return none }
    Change { key: entry.key(id), from: entry.state, to: :start, reason }
  })

  @keys.retain((_, entry) => entry.state is not :add_pending(_))
  changes
}

// Retires the keys that have the revoke bit, for a rejected file or an adoption. Neither has a date
// that can be used, so they count as last seen at the newest observation.
pub fn Tracker.revoke(edit self, keys: [Dnskey]) -> List<Change> {
  claim every id: KeyId {
    spec was = (old self).standing(id)
    @standing(id)
      == if is_revoked_in(keys, id) { was.after_one(:revoked_without_date) } else { was }
  }

  var changes = List<Change>()
  for record in keys {
    from = @state_of(record.id)
    if not record.flags.is_revoked or from.is_retired() { continue }
    known = @keys.get(record.id) else Entry { flags: record.flags.other_bits, state: :start }
    entry = Entry { ..known, state: :revoked(@latest) }
    changes.push(Change {
      key: entry.key(record.id),
      from,
      to: entry.state,
      reason: :revoke_bit,
      revoked_as: record,
    })

    @keys[record.id] = entry
  }

  changes
}

// Trusts a key at once, unless it's revoked. One that's trusted already stays as it is.
pub fn Tracker.adopt(edit self, key: Dnskey) -> Change? {
  claim every id: KeyId {
    spec was = (old self).standing(id)
    @standing(id) == if id == key.id { was.after_one(:adopted) } else { was }
  }

  from = @state_of(key.id)
  if from.is_retired() or from.is_trusted() { return none }
  entry = Entry { flags: key.flags.other_bits, state: :valid, is_adopted: true }
  @keys[key.id] = entry
  Change { key: entry.key(key.id), from, to: entry.state, reason: :adopted }
}

// Takes a key off the books. A revoked one is only hidden, or it could come back as a new one.
pub fn Tracker.forget(edit self, id: KeyId) -> Change {
  proved require @keys.has(id)
  claim @standing(id) == (old self).standing(id).after_one(:forgotten)
  claim if @keys.get(id) is some(entry) { not entry.is_shown() }
  claim @latest == old @latest
  claim every other: KeyId { other == id or @keys.get(other) == (old @keys).get(other) }

  entry = @keys[id]
  (key, from) = (entry.key(id), entry.state)
  if from.is_retired() {
    @keys[id].is_forgotten = true
    return Change { key, from, to: from, reason: :forgotten_while_revoked }
  }

  @keys.retain((other, _) => other != id)
  Change { key, from, to: :start, reason: :forgotten }
}

// Accepts observations from after `time` again. No wait survives it, since a wait's times would be
// from two different clocks.
pub fn Tracker.rewind(edit self, time: Moment) -> List<Change> {
  claim every id: KeyId {
    @standing(id) == (old self).standing(id).after_one(:clock_set_back(time))
  }

  @latest = time
  @end_waits(:clock_set_back)
}

fn add_new_keys(edit keys: Map<KeyId, Entry>, listed: Map<KeyId, Flags>) {
  claim every id: KeyId { state_in(keys, id) == state_in(old keys, id) }
  claim every id, _ in listed { keys.has(id) }

  for id, flags in listed {
    if not keys.has(id) { keys[id] = Entry { flags: flags.other_bits, state: :start } }
  }
}

fn step_keys(
  edit keys: Map<KeyId, Entry>,
  listed: Map<KeyId, Flags>,
  contested: Set<KeyId>,
  seen: Moment,
  latest: Moment,
  policy: Policy,
) -> List<Change> {
  claim every id: KeyId { keys.has(id) == (old keys).has(id) }
  claim every id, entry in keys {
    spec sighting = sighting_of(listed.get(id), contested.has(id))
    entry.state == state_in(old keys, id).step(sighting, seen, latest, policy).state
  }

  var changes = List<Change>()
  for id, edit entry in keys {
    // The prover finds this by itself, but only after a long search.
    invariant every other: KeyId { keys.has(other) == (old keys).has(other) }
    invariant every other, was in old keys {
      spec sighting = sighting_of(listed.get(other), contested.has(other))
      state_in(keys, other)
        == if _rest.has(other) {
          was.state
        } else {
          was.state.step(sighting, seen, latest, policy).state
        }
    }

    flags = listed.get(id)
    if flags is some(newest) and seen > latest {
      entry.is_forgotten = false
      if not newest.is_revoked { entry.flags = newest.other_bits }
    }

    step = entry.state.step(sighting_of(flags, contested.has(id)), seen, latest, policy)
    if step.reason is some(reason) {
      revoked_as = if reason is :revoke_bit {
        flags.map(newest => Dnskey { flags: newest, id })
      } else {
        none
      }

      changes.push(Change {
        key: entry.key(id),
        from: entry.state,
        to: step.state,
        reason,
        revoked_as,
      })
    }

    entry.state = step.state
  }

  changes
}

// The flags of each key that's revoked or could be a trust anchor. If a key is listed both with and
// without the revoke bit, it's revoked.
fn listed_flags(keys: [Dnskey]) -> Map<KeyId, Flags> {
  claim every id: KeyId { sighting_of(result.get(id), false) == sighting_in(keys, id) }

  var listed = Map<KeyId, Flags>()
  for key in keys {
    if key.flags.is_revoked or (key.flags.is_key_signing() and not listed.has(key.id)) {
      listed[key.id] = key.flags
    }
  }

  listed
}

// The listed keys that one of the waiting observations lacks or revokes.
fn contested_keys(listed: Map<KeyId, Flags>, waiting: [Observation]) -> Set<KeyId> {
  claim every id, _ in listed {
    result.has(id) == any other in waiting { lacks_or_revokes(other, id) }
  }

  if waiting.is_empty() { return Set() }
  var in_all = listed
  for at, other in waiting {
    invariant every id, _ in listed {
      in_all.has(id) == every earlier in waiting[..at] { not lacks_or_revokes(earlier, id) }
    }

    in_other = listed_flags(other.keys)
    in_all.retain((id, _) => sighting_of(in_other.get(id), false) == :present)
  }

  Set.of(listed.keys().filter(id => not in_all.has(id)))
}

fn sighting_of(listed: Flags?, is_contested: Bool) -> Sighting {
  flags = listed else return :absent
  if flags.is_revoked { :revoked } else if is_contested { :contested } else { :present }
}

spec fn sighting_in(keys: [Dnskey], id: KeyId) -> Sighting {
  if is_revoked_in(keys, id) {
    :revoked
  } else if any key in keys { key.id == id and key.flags.is_key_signing() } {
    :present
  } else {
    :absent
  }
}

pub spec fn is_revoked_in(keys: [Dnskey], id: KeyId) -> Bool {
  any key in keys { key.id == id and key.flags.is_revoked }
}

pub spec fn lacks(observation: Observation, id: KeyId) -> Bool {
  sighting_in(observation.keys, id) == :absent
}

// This is false only if it lists the key as a trust anchor, and nowhere with the revoke bit.
pub spec fn lacks_or_revokes(observation: Observation, id: KeyId) -> Bool {
  lacks(observation, id) or is_revoked_in(observation.keys, id)
}
