// Proves what the steps of the state machine add up to, over any series of events. The rules are in
// the spec's words, and don't mention waits or states. None of this runs, but each method that
// changes a `Tracker` claims to do to every key just what `Standing.after` says.
import ./rollover { Policy, Sighting, State }

// What one observation said about the key in question, and the settings that it was applied under.
pub data Report { seen: Moment, sighting: Sighting, policy: Policy }

pub type Event = observed(Report) | rejected_file | clock_set_back(to: Moment)

// All that a tracker remembers that bears on one key.
pub data Standing { state: State, latest: Moment }

pub spec fn Standing.after(self, history: [Event]) -> Standing {
  event = history.last() else return self
  @after(history[..history.size - 1]).after_one(event)
}

pub spec fn Standing.after_one(self, event: Event) -> Standing {
  without_wait: State = if @state is :add_pending(_) { :start } else { @state }
  match event {
    :observed(report) => Standing {
      state: @state.step(report.sighting, report.seen, @latest, report.policy).state,
      latest: max(@latest, report.seen),
    }
    :rejected_file => Standing { state: without_wait, latest: @latest }
    :clock_set_back(to) => Standing { state: without_wait, latest: to }
  }
}

// Where a key stands if this is all that has ever happened.
pub spec fn outcome(history: [Event]) -> Standing {
  Standing { state: :start, latest: Moment.epoch() }.after(history)
}

pub proof fn trust_takes_a_full_hold_down(history: [Event]) {
  claim if outcome(history).state.is_trusted() {
    any count in 0..=history.size { ends_with_hold_down(history[..count]) }
  }

  if not history.is_empty() {
    earlier = history[..history.size - 1]
    trust_takes_a_full_hold_down(earlier)
    if outcome(earlier).state is :add_pending(since) and outcome(history).state.is_trusted() {
      waits_are_unbroken(earlier, since)
      extend_wait(history, last_change(earlier), since)
      prove ends_with_hold_down(history)
    }
  }
}

pub proof fn revocation_is_final(history: [Event]) {
  claim outcome(history).state.is_retired()
    == any event in history { event is :observed(report) and report.sighting == :revoked }

  if not history.is_empty() { revocation_is_final(history[..history.size - 1]) }
}

spec fn ends_with_hold_down(history: [Event]) -> Bool {
  history.last() is some(:observed(last)) and any start in 0..history.size {
    history[start] is :observed(first)
      and last.seen - first.seen >= last.policy.hold_down
      and is_newest(history, start, first.seen)
      and is_always_present(history, start, first.seen)
      and has_no_gap(history, start, first.seen, last.seen)
  }
}

// What came before `start` was seen before `since`, unless the clock has been set back after it.
spec fn is_newest(history: [Event], start: Int, since: Moment) -> Bool {
  require 0 <= start <= history.size

  every at in 0..start {
    if history[at] is :observed(report) and report.seen >= since {
      any later in at..start { history[later] is :clock_set_back(_) }
    }
  }
}

// From `start` on, no file was rejected and the clock wasn't set back, and the key was in every
// observation that was made at `since` or later.
spec fn is_always_present(history: [Event], start: Int, since: Moment) -> Bool {
  require 0 <= start <= history.size

  every at in start..history.size {
    history[at] is :observed(report) and (report.seen < since or report.sighting == :present)
  }
}

// No moment from `since` to `until` was more than a query interval before the next observation.
spec fn has_no_gap(history: [Event], start: Int, since: Moment, until: Moment) -> Bool {
  require 0 <= start <= history.size

  every moment: Moment {
    if since <= moment < until {
      any at in start..history.size {
        history[at] is :observed(next) and 0s < next.seen - moment <= next.policy.query_interval
      }
    }
  }
}

spec fn is_wait(history: [Event], start: Int, since: Moment) -> Bool {
  0 <= start < history.size
    and history[start] is :observed(first)
    and first.seen == since
    and since <= outcome(history).latest
    and is_newest(history, start, since)
    and is_always_present(history, start, since)
    and has_no_gap(history, start, since, outcome(history).latest)
}

// The position of the event that last changed the key's state.
spec fn last_change(history: [Event]) -> Int {
  if history.is_empty() { return 0 }
  earlier = history[..history.size - 1]
  if outcome(earlier).state == outcome(history).state { last_change(earlier) } else { earlier.size }
}

proof fn waits_are_unbroken(history: [Event], since: Moment) {
  require outcome(history).state == :add_pending(since)
  claim is_wait(history, last_change(history), since)

  earlier = history[..history.size - 1]
  if outcome(earlier).state == :add_pending(since) {
    waits_are_unbroken(earlier, since)
    extend_wait(history, last_change(earlier), since)
  } else {
    latest_is_newest(earlier, since)
  }
}

proof fn latest_is_newest(history: [Event], time: Moment) {
  require time > outcome(history).latest
  claim is_newest(history, history.size, time)

  if history.last() is some(event) and event is not :clock_set_back(_) {
    latest_is_newest(history[..history.size - 1], time)
  }
}

proof fn extend_wait(history: [Event], start: Int, since: Moment) {
  require history.size > 0

  spec earlier = history[..history.size - 1]

  require is_wait(earlier, start, since)
  require history[history.size - 1] is :observed(last)
    and (last.seen < since or last.sighting == :present)
    and last.seen - outcome(earlier).latest <= last.policy.query_interval

  claim is_wait(history, start, since)
}
