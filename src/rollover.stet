// The state machine of RFC 5011, section 4, for one key.
import time

pub type Period = Duration where it > 0s, "has to be longer than 0s"

pub data Policy {
  hold_down: Period,       // for adding a key, and for removing a revoked one
  query_interval: Period,  // the longest gap between observations that a wait survives
}

pub type State =
  | start
  | add_pending(since: Moment)
  | valid
  | missing
  | revoked(last_seen: Moment)
  | removed

// What one observation says about a key.
pub type Sighting =
  | absent
  | present
  | contested  // It's present, but a file that's no newer and is still waiting lacks or revokes it.
  | revoked

pub type Reason =
  | new_key
  | hold_down_passed
  | absent
  | present_again
  | revoke_bit
  | absent_for_hold_down
  | gap(Duration)
  | absent_from_late_observation
  | rejected_file
  | clock_set_back
  | adopted
  | forgotten
  | forgotten_while_revoked

pub Reason is Shown {
  fn text(self) -> LogLine {
    match self {
      :new_key => "a new key was seen"
      :hold_down_passed => "it was present for a full hold-down"
      :absent => "it was absent from an observation"
      :present_again => "it's present again"
      :revoke_bit => "its revoke bit is set"
      :absent_for_hold_down => "it was absent for a full hold-down"
      :gap(length) => "a gap of {time.format_duration(length)} exceeded the query interval"
      :absent_from_late_observation => "it was absent from an observation that came late"
      :rejected_file => "it may have been absent from an observation that was rejected"
      :clock_set_back => "the clock was set back"
      :adopted => "it was adopted from the anchor file"
      :forgotten => "the operator forgot it"
      :forgotten_while_revoked => "the operator forgot it, but it can never be trusted again"
    }
  }
}

// `reason` is none if the key stays as it was.
pub data Step { state: State, reason: Reason? = none }

pub fn State.is_trusted(self) -> Bool { self is :valid | :missing }
pub fn State.is_retired(self) -> Bool { self is :revoked(_) | :removed }

pub fn State.label(self) -> Str {
  match self {
    :start => "start"
    :add_pending(_) => "add_pending"
    :valid => "valid"
    :missing => "missing"
    :revoked(_) => "revoked"
    :removed => "removed"
  }
}

// Returns the state after an observation that was made at `seen`. `latest` is the time of the
// newest observation before this one.
pub fn State.step(self, sighting: Sighting, seen: Moment, latest: Moment, policy: Policy) -> Step {
  // The revoke bit retires a key, nothing else does, and there's no way back.
  claim result.state.is_retired() == (@is_retired() or sighting == :revoked)
  claim if @is_trusted() { result.state.is_trusted() == (sighting != :revoked) }

  // A key gains trust exactly when an unbroken wait reaches the hold-down, and isn't contested.
  claim if not @is_trusted() {
    result.state.is_trusted()
      == (self is :add_pending(since)
        and sighting == :present
        and 0s < seen - latest <= policy.query_interval
        and seen - since >= policy.hold_down)
  }

  // A new key begins to wait as soon as it's seen.
  claim if self == :start and sighting is :present | :contested and seen > latest {
    result.state == :add_pending(seen)
  }

  // A gap restarts the wait.
  claim if self is :add_pending(_) and sighting is :present | :contested {
    if seen - latest > policy.query_interval { result.state == :add_pending(seen) }
  }

  // A trusted key is noted as missing for as long as the newest observation lacks it.
  claim if @is_trusted() and sighting != :revoked {
    (result.state == :missing) == if seen > latest { sighting == :absent } else { self == :missing }
  }

  // Only a revoked key's last sighting changes without a reason to log.
  claim result.reason is not none
    or result.state == self
    or (self is :revoked(_) and result.state is :revoked(_))

  if sighting == :revoked and not @is_retired() {
    return Step { state: :revoked(seen), reason: :revoke_bit }
  }

  gap = seen - latest
  if gap > 0s { @step_in_order(sighting, seen, gap, policy) } else { @step_late(sighting, seen) }
}

fn State.step_in_order(
  self,
  sighting: Sighting,
  seen: Moment,
  gap: Duration,
  policy: Policy,
) -> Step {
  is_listed = sighting != :absent
  match self {
    :start if is_listed => Step { state: :add_pending(seen), reason: :new_key }
    :add_pending(_) if not is_listed => Step { state: :start, reason: :absent }
    :add_pending(_) if gap > policy.query_interval => {
      Step { state: :add_pending(seen), reason: :gap(gap) }
    }
    :add_pending(since) if sighting == :present and seen - since >= policy.hold_down => {
      Step { state: :valid, reason: :hold_down_passed }
    }
    :valid if not is_listed => Step { state: :missing, reason: :absent }
    :missing if is_listed => Step { state: :valid, reason: :present_again }
    :revoked(_) if is_listed => Step { state: :revoked(seen) }
    :revoked(last_seen) if seen - last_seen >= policy.hold_down => {
      Step { state: :removed, reason: :absent_for_hold_down }
    }
    else => Step { state: self }
  }
}

// A late observation can count against a key but never for it. That makes it harmless to apply one
// a second time, as happens after a crash.
fn State.step_late(self, sighting: Sighting, seen: Moment) -> Step {
  if self is :add_pending(since) and since <= seen and sighting == :absent {
    return Step { state: :start, reason: :absent_from_late_observation }
  }

  Step { state: self }
}
