// Proves what the steps of the state machine add up to, over any series of events. The rules are in
// the spec's words, and don't mention waits or states. None of this runs, but each method that
// changes a `Tracker` claims to do to every key just what `Standing.after` says.
import ./rollover { Policy, Sighting, State }

// What one observation said about the key in question, and the settings that it was applied under.
pub data Report { seen: Moment, sighting: Sighting, policy: Policy }

pub type Event =
  | observed(Report)
  | rejected_file
  | revoked_without_date  // by a rejected file, or by an adoption
  | clock_set_back(to: Moment)
  | adopted
  | forgotten

// All that a tracker remembers that bears on one key.
pub data Standing { state: State, latest: Moment }

pub spec fn Standing.after(self, history: [Event]) -> Standing {
  event = history.last() else return self
  @after(history[..history.size - 1]).after_one(event)
}

pub spec fn Standing.after_one(self, event: Event) -> Standing {
  without_wait: State = if @state is :add_pending(_) { :start } else { @state }
  match event {
    :observed(report) => Standing {
      state: @state.step(report.sighting, report.seen, @latest, report.policy).state,
      latest: max(@latest, report.seen),
    }
    :rejected_file => Standing { state: without_wait, latest: @latest }
    :revoked_without_date => Standing {
      state: if @state.is_retired() { @state } else { :revoked(@latest) },
      latest: @latest,
    }
    :clock_set_back(to) => Standing { state: without_wait, latest: to }
    :adopted => Standing {
      state: if @state.is_retired() or @state.is_trusted() { @state } else { :valid },
      latest: @latest,
    }
    :forgotten => Standing {
      state: if @state.is_retired() { @state } else { :start },
      latest: @latest,
    }
  }
}

// Where a key stands if this is all that has ever happened. `Tracker.new` claims to begin the same
// way, which pins its `no_observation_yet` to the epoch.
pub spec fn outcome(history: [Event]) -> Standing {
  Standing { state: :start, latest: Moment.epoch() }.after(history)
}

pub proof fn trust_takes_a_full_hold_down(history: [Event]) {
  claim if outcome(history).state.is_trusted() and not history.has(:adopted) {
    any count in 0..=history.size { ends_with_hold_down(history[..count], 0) }
  }

  if not history.is_empty() {
    earlier = history[..history.size - 1]
    trust_takes_a_full_hold_down(earlier)
    if outcome(earlier).state is :add_pending(since) and outcome(history).state.is_trusted() {
      waits_are_unbroken(earlier, since)
    }
  }
}

// Nothing from before a key was forgotten counts toward its trust, not even an adoption.
pub proof fn forgetting_starts_afresh(history: [Event], at: Int) {
  require history.get(at) == :forgotten
  claim if outcome(history).state.is_trusted() and not history[at..].has(:adopted) {
    any count in at..=history.size { ends_with_hold_down(history[..count], at) }
  }

  if at < history.size - 1 {
    earlier = history[..history.size - 1]
    forgetting_starts_afresh(earlier, at)
    if outcome(earlier).state is :add_pending(since) and outcome(history).state.is_trusted() {
      waits_are_unbroken(earlier, since)
    }
  }
}

pub proof fn revocation_is_final(history: [Event]) {
  claim outcome(history).state.is_retired() == has_revocation(history)

  if not history.is_empty() { revocation_is_final(history[..history.size - 1]) }
}

pub proof fn only_revoking_or_forgetting_ends_trust(before: Standing, events: [Event]) {
  require before.state.is_trusted()
  claim if not events.has(:forgotten) {
    before.after(events).state.is_trusted() == not has_revocation(events)
  }

  claim before.after(events).state.is_retired() == has_revocation(events)

  if not events.is_empty() {
    only_revoking_or_forgetting_ends_trust(before, events[..events.size - 1])
  }
}

// Whatever came before, a key that was never revoked is trusted after a hold-down of observations
// that have it and are on time. Without this, a tracker that trusted nothing would keep the rules.
pub proof fn a_full_hold_down_gives_trust(past: [Event], run: [Report]) {
  require not has_revocation(past)
  require is_steady(run) and run[0].seen > outcome(past).latest

  spec last = run[run.size - 1]

  claim if last.seen - run[0].seen >= last.policy.hold_down {
    outcome(past + as_events(run)).state.is_trusted()
  }

  revocation_is_final(past)
  if outcome(past).state is :add_pending(since) { waits_are_unbroken(past, since) }
  steady_runs_count(outcome(past), run)
  histories_join(outcome([]), past, as_events(run))
}

// So what's proved of each batch, or of each run of the program, holds for them all together.
pub proof fn histories_join(before: Standing, first: [Event], second: [Event]) {
  claim before.after(first).after(second) == before.after(first + second)

  if not second.is_empty() { histories_join(before, first, second[..second.size - 1]) }
}

spec fn has_revocation(history: [Event]) -> Bool {
  any event in history {
    event is :revoked_without_date or (event is :observed(report) and report.sighting == :revoked)
  }
}

spec fn as_events(run: [Report]) -> [Event] { run.map(report => Event.observed(report)) }

spec fn is_steady(run: [Report]) -> Bool {
  run.size > 0
    and (every report in run { report.sighting == :present })
    and every at in 1..run.size {
      0s < run[at].seen - run[at - 1].seen <= run[at].policy.query_interval
    }
}

// The hold-down begins at position `from` or later.
spec fn ends_with_hold_down(history: [Event], from: Int) -> Bool {
  history.last() is some(:observed(last)) and any start in 0..history.size {
    start >= from
      and history[start] is :observed(first)
      and last.seen - first.seen >= last.policy.hold_down
      and last.sighting == :present
      and is_newest(history, start, first.seen)
      and is_always_present(history, start, first.seen)
      and has_no_gap(history, start, first.seen, last.seen)
  }
}

// What came before `start` was seen before `since`, unless the clock has been set back after it.
spec fn is_newest(history: [Event], start: Int, since: Moment) -> Bool {
  require 0 <= start <= history.size

  every at in 0..start {
    if history[at] is :observed(report) and report.seen >= since {
      any later in at..start { history[later] is :clock_set_back(_) }
    }
  }
}

// From `start` on, no file was rejected and the clock wasn't set back, and the key was in every
// observation that was made at `since` or later.
spec fn is_always_present(history: [Event], start: Int, since: Moment) -> Bool {
  require 0 <= start <= history.size

  every at in start..history.size {
    history[at] is :observed(report)
      and (report.seen < since or report.sighting is :present | :contested)
  }
}

// No moment from `since` to `until` was more than a query interval before the next observation.
spec fn has_no_gap(history: [Event], start: Int, since: Moment, until: Moment) -> Bool {
  require 0 <= start <= history.size

  every moment: Moment {
    if since <= moment < until {
      any at in start..history.size {
        history[at] is :observed(next) and 0s < next.seen - moment <= next.policy.query_interval
      }
    }
  }
}

spec fn is_wait(history: [Event], start: Int, since: Moment) -> Bool {
  0 <= start < history.size
    and history[start] is :observed(first)
    and first.seen == since
    and since <= outcome(history).latest
    and is_newest(history, start, since)
    and is_always_present(history, start, since)
    and has_no_gap(history, start, since, outcome(history).latest)
}

// The position of the event that last changed the key's state.
spec fn last_change(history: [Event]) -> Int {
  if history.is_empty() { return 0 }
  earlier = history[..history.size - 1]
  if outcome(earlier).state == outcome(history).state { last_change(earlier) } else { earlier.size }
}

proof fn waits_are_unbroken(history: [Event], since: Moment) {
  require outcome(history).state == :add_pending(since)
  claim is_wait(history, last_change(history), since)

  earlier = history[..history.size - 1]
  if outcome(earlier).state == :add_pending(since) {
    waits_are_unbroken(earlier, since)
  } else {
    latest_is_newest(earlier, since)
  }
}

proof fn latest_is_newest(history: [Event], time: Moment) {
  require time > outcome(history).latest
  claim is_newest(history, history.size, time)

  if history.last() is some(event) and event is not :clock_set_back(_) {
    latest_is_newest(history[..history.size - 1], time)
  }
}

proof fn steady_runs_count(before: Standing, run: [Report]) {
  require is_steady(run) and run[0].seen > before.latest
  require not before.state.is_retired()
  require if before.state is :add_pending(since) { since <= before.latest }

  spec now = before.after(as_events(run))
  spec last = run[run.size - 1]

  claim now.latest == last.seen
  claim now.state.is_trusted()
    or (now.state is :add_pending(since)
      and since <= run[0].seen
      and last.seen - run[0].seen < last.policy.hold_down)

  if run.size > 1 { steady_runs_count(before, run[..run.size - 1]) }
}
