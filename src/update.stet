// Applies a batch of files to the tracker, and logs all that happens to its keys.
import logging
import ./batching { Batch }
import ./dnskey { KeyId }
import ./history { Event }
import ./inbox { Accepted, Rejected }
import ./key_log { log_changes, log_observation, log_rejection }
import ./observation { Observation }
import ./rollover { Policy, State }
import ./tracker { Tracker, event_of, is_revoked_in, lacks, lacks_or_revokes }

pub fn apply(edit tracker: Tracker, batch: Batch, now: Moment, policy: Policy) {
  proved require inbox.is_in_order(batch.accepted)

  // Every key goes through all of the batch's events, so the rules in history.stet hold for it.
  claim every id: KeyId {
    tracker.standing(id)
      == (old tracker).standing(id).after(events_of(batch, id, old tracker.latest, now, policy))
  } by {
    spec was = (old tracker).standing(id)
    spec opening = opening_events(batch, old tracker.latest, now, policy)
    spec files = file_events(batch.accepted, batch, id, policy)
    history.histories_join(was, opening, files)
    history.histories_join(was, opening + files, closing_events(batch.rejected, id))
  }

  // These are the harms, stated without the state machine. No revocation is missed or forgotten,
  // however late it comes, and a key loses its trust in no other way.
  claim every id: KeyId {
    follows_revocation((old tracker).state_of(id), tracker.state_of(id), revokes(batch, id))
  }

  // No wait goes on past a file that lacks the key.
  claim every id: KeyId {
    if tracker.state_of(id) is :add_pending(since) { is_listed_since(batch.accepted, id, since) }
  }

  // No key is trusted ahead of a file that's dated within its hold-down and lacks or revokes it.
  claim every id: KeyId {
    has_no_early_trust((old tracker).state_of(id), tracker.state_of(id), batch, id, policy)
  }

  // A rejected file may have lacked any key, so no key gains trust or goes on waiting.
  claim if not batch.rejected.is_empty() {
    every id: KeyId {
      tracker.state_of(id) is not :add_pending(_)
        and if tracker.state_of(id).is_trusted() { (old tracker).state_of(id).is_trusted() }
    }
  }

  for rejected in batch.rejected { log_rejection(rejected) }
  begin_batch(edit tracker, batch, now, policy)
  observe_all(edit tracker, batch, policy)
  revoke_undated(edit tracker, batch.rejected)
}

// Deals with what interrupts the waits before any of the batch's observations counts.
fn begin_batch(edit tracker: Tracker, batch: Batch, now: Moment, policy: Policy) {
  claim every id: KeyId {
    tracker.standing(id)
      == (old tracker).standing(id).after(opening_events(batch, old tracker.latest, now, policy))
  }

  // After a spell with the date far in the future, every observation would otherwise be late.
  is_ahead = tracker.latest - now > policy.query_interval + inbox.max_clock_skew
  if is_ahead and not batch.accepted.is_empty() {
    logging.warn("the clock was set back", [("from", "{tracker.latest}"), ("to", "{now}")])
    log_changes(tracker.rewind(now - policy.query_interval))
  }

  end_waits_if_rejected(edit tracker, batch)
}

// A rejected file may have been seen at any time, so no wait can span any part of its batch.
fn end_waits_if_rejected(edit tracker: Tracker, batch: Batch) {
  if not batch.rejected.is_empty() { log_changes(tracker.end_waits(:rejected_file)) }
}

// The invariants are `apply`'s claims, for the files so far.
fn observe_all(edit tracker: Tracker, batch: Batch, policy: Policy) {
  proved require inbox.is_in_order(batch.accepted)
  claim every id: KeyId {
    tracker.standing(id)
      == (old tracker).standing(id).after(file_events(batch.accepted, batch, id, policy))
  }

  claim every id: KeyId {
    spec is_revoked = is_revoked_by(batch.accepted, id)
    follows_revocation((old tracker).state_of(id), tracker.state_of(id), is_revoked)
  }

  for at in 0..batch.accepted.size {
    invariant every file in batch.accepted[..at] { file.observation.seen <= tracker.latest }
    invariant every id: KeyId {
      tracker.standing(id)
        == (old tracker).standing(id).after(file_events(batch.accepted[..at], batch, id, policy))
    }

    invariant every id: KeyId {
      spec is_revoked = is_revoked_by(batch.accepted[..at], id)
      follows_revocation((old tracker).state_of(id), tracker.state_of(id), is_revoked)
    }

    invariant every id: KeyId {
      if tracker.state_of(id) is :add_pending(since) {
        is_listed_since(batch.accepted[..at], id, since)
          and ((old tracker).state_of(id) == :add_pending(since)
            or any first in batch.accepted { first.observation.seen == since })
      }
    }

    invariant every id: KeyId {
      has_no_early_trust((old tracker).state_of(id), tracker.state_of(id), batch, id, policy)
    }

    observe_file(edit tracker, batch, at, policy)
  }
}

fn observe_file(edit tracker: Tracker, batch: Batch, at: Int, policy: Policy) {
  proved require 0 <= at < batch.accepted.size and inbox.is_in_order(batch.accepted)
  proved require every file in batch.accepted[..at] { file.observation.seen <= tracker.latest }
  claim every id: KeyId {
    spec event = file_event(batch.accepted[at], batch, id, policy)
    spec observed = (old tracker).standing(id).after_one(event)
    tracker.standing(id)
      == if batch.rejected.size > 0 { observed.after_one(:rejected_file) } else { observed }
  }

  accepted = batch.accepted[at]
  log_observation(accepted, tracker.latest)

  // A late file gives no trust, so only the first file of each time has to look ahead.
  is_new = accepted.observation.seen > tracker.latest
  waiting = if is_new { still_waiting(batch, at) } else { [] }
  log_changes(tracker.observe(accepted.observation, policy, waiting))
  end_waits_if_rejected(edit tracker, batch)
}

// A file that was rejected only for its date still revokes keys.
fn revoke_undated(edit tracker: Tracker, files: [Rejected]) {
  claim every id: KeyId {
    tracker.standing(id) == (old tracker).standing(id).after(closing_events(files, id))
  }

  for rejected in files { log_changes(tracker.revoke(rejected.keys)) }
}

// The observations that are no newer than the one at `at`, but come after it or are unsettled.
fn still_waiting(batch: Batch, at: Int) -> List<Observation> {
  proved require 0 <= at < batch.accepted.size and inbox.is_in_order(batch.accepted)
  proved require every file in batch.accepted[..at] {
    file.observation.seen < batch.accepted[at].observation.seen
  }

  claim every id: KeyId {
    spec first = batch.accepted[at].observation
    (lacks_or_revokes(first, id) or any other in result { lacks_or_revokes(other, id) })
      == is_contested(batch, id, first.seen)
  }

  seen = batch.accepted[at].observation.seen
  var waiting = batch.unsettled.filter(so_far => so_far.seen <= seen)
  for file in batch.accepted[at + 1..] {
    if file.observation.seen > seen { break }
    waiting.push(file.observation)
  }

  waiting
}

// What a batch adds to the history of one key. `latest` is the newest observation before it.
spec fn events_of(batch: Batch, id: KeyId, latest: Moment, now: Moment, policy: Policy) -> [Event] {
  opening_events(batch, latest, now, policy)
    + file_events(batch.accepted, batch, id, policy)
    + closing_events(batch.rejected, id)
}

spec fn opening_events(batch: Batch, latest: Moment, now: Moment, policy: Policy) -> [Event] {
  is_set_back = batch.accepted.size > 0 and latest - now > policy.query_interval + 5m
  event_if(is_set_back, :clock_set_back(now - policy.query_interval))
    + event_if(batch.rejected.size > 0, :rejected_file)
}

spec fn file_events(files: [Accepted], batch: Batch, id: KeyId, policy: Policy) -> [Event] {
  files.flat_map(
    file => [file_event(file, batch, id, policy)]
      + event_if(batch.rejected.size > 0, :rejected_file)
  )
}

spec fn file_event(file: Accepted, batch: Batch, id: KeyId, policy: Policy) -> Event {
  event_of(file.observation, id, is_contested(batch, id, file.observation.seen), policy)
}

spec fn is_contested(batch: Batch, id: KeyId, seen: Moment) -> Bool {
  (any file in batch.accepted {
    file.observation.seen == seen and lacks_or_revokes(file.observation, id)
  }) or any so_far in batch.unsettled { so_far.seen <= seen and lacks_or_revokes(so_far, id) }
}

spec fn closing_events(files: [Rejected], id: KeyId) -> [Event] {
  event_if(any file in files { is_revoked_in(file.keys, id) }, :revoked_without_date)
}

spec fn event_if(has_happened: Bool, event: Event) -> [Event] {
  if has_happened { [event] } else { [] }
}

pub spec fn revokes(batch: Batch, id: KeyId) -> Bool {
  is_revoked_by(batch.accepted, id) or any file in batch.rejected { is_revoked_in(file.keys, id) }
}

spec fn is_revoked_by(files: [Accepted], id: KeyId) -> Bool {
  any file in files { is_revoked_in(file.observation.keys, id) }
}

// A revocation retires the key for good, and nothing else retires it or ends its trust.
spec fn follows_revocation(was: State, state: State, is_revoked: Bool) -> Bool {
  state.is_retired() == (was.is_retired() or is_revoked)
    and if was.is_trusted() and not is_revoked { state.is_trusted() }
}

// If the key has gained trust, one of the batch's files ended its hold-down.
spec fn has_no_early_trust(
  was: State,
  state: State,
  batch: Batch,
  id: KeyId,
  policy: Policy,
) -> Bool {
  if state.is_trusted() and not was.is_trusted() {
    any last in batch.accepted {
      ends_hold_down(last.observation.seen, batch, id, was, policy)
    }
  }
}

// The key could have been waiting for a hold-down by `end`, and no file from that time lacks it. An
// unsettled file's revocation may never be applied, so such a file mustn't revoke the key either.
spec fn ends_hold_down(end: Moment, batch: Batch, id: KeyId, was: State, policy: Policy) -> Bool {
  ((was is :add_pending(since) and end - since >= policy.hold_down)
      or any first in batch.accepted { end - first.observation.seen >= policy.hold_down })
    and (every file in batch.accepted {
      if 0s <= end - file.observation.seen <= policy.hold_down { not lacks(file.observation, id) }
    })
    and every so_far in batch.unsettled { so_far.seen > end or not lacks_or_revokes(so_far, id) }
}

spec fn is_listed_since(files: [Accepted], id: KeyId, since: Moment) -> Bool {
  every file in files {
    file.observation.seen < since or not lacks(file.observation, id)
  }
}
