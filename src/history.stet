// Proves what the steps of the state machine add up to, over any series of observations in any
// order. The rules are in the spec's words, and don't mention waits or states. None of this runs.
import ./rollover { Policy, Sighting, State }

// What one observation said about the key in question.
pub data Report { seen: Moment, sighting: Sighting }

pub proof fn trust_takes_a_full_hold_down(history: [Report], policy: Policy) {
  claim if state_after(history, policy).is_trusted() {
    any count in 0..=history.size { ends_with_hold_down(history[..count], policy) }
  }

  if not history.is_empty() {
    earlier = history[..history.size - 1]
    trust_takes_a_full_hold_down(earlier, policy)
    if state_after(earlier, policy) is :add_pending(since)
        and state_after(history, policy).is_trusted() {
      waits_are_unbroken(earlier, policy)
      extend_wait(history, since, policy)
    }
  }
}

pub proof fn revocation_is_final(history: [Report], policy: Policy) {
  claim state_after(history, policy).is_retired()
    == any report in history { report.sighting == :revoked }

  if not history.is_empty() { revocation_is_final(history[..history.size - 1], policy) }
}

spec fn ends_with_hold_down(history: [Report], policy: Policy) -> Bool {
  any first in history {
    latest(history) - first.seen >= policy.hold_down and is_unbroken(history, first.seen, policy)
  }
}

// From `since` until the latest observation, the key was in every one, and no moment was more than
// a query interval before the next.
spec fn is_unbroken(history: [Report], since: Moment, policy: Policy) -> Bool {
  (every report in history { report.seen < since or report.sighting == :present })
    and every moment: Moment {
      if since <= moment < latest(history) {
        any next in history { 0s < next.seen - moment <= policy.query_interval }
      }
    }
}

// These two follow what `Tracker.observe` claims to do for each key.
spec fn state_after(history: [Report], policy: Policy) -> State {
  report = history.last() else return :start
  earlier = history[..history.size - 1]
  state_after(earlier, policy).step(report.sighting, report.seen, latest(earlier), policy).state
}

spec fn latest(history: [Report]) -> Moment {
  claim every report in history { report.seen <= result }

  last = history.last() else return Moment.epoch()
  max(latest(history[..history.size - 1]), last.seen)
}

proof fn waits_are_unbroken(history: [Report], policy: Policy) {
  claim if state_after(history, policy) is :add_pending(since) {
    is_unbroken(history, since, policy) and any first in history { first.seen == since }
  }

  if not history.is_empty() {
    earlier = history[..history.size - 1]
    waits_are_unbroken(earlier, policy)
  }
}

proof fn extend_wait(history: [Report], since: Moment, policy: Policy) {
  require history.size > 0

  spec earlier = history[..history.size - 1]
  spec last = history[history.size - 1]

  require is_unbroken(earlier, since, policy)
  require last.seen < since or last.sighting == :present
  require last.seen - latest(earlier) <= policy.query_interval

  claim is_unbroken(history, since, policy)
}
