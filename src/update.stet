// Applies a batch of files to the tracker, and logs all that happens to its keys.
import logging
import ./dnskey { Dnskey, Flags }
import ./inbox { Batch }
import ./rollover { Policy }
import ./tracker { Change, Tracker }

pub fn apply(edit tracker: Tracker, batch: Batch, now: Moment, policy: Policy) {
  for rejected in batch.rejected {
    logging.error("rejected a file", [
      ("file", "{rejected.file.name}"),
      reason_field(rejected.reason),
    ])
  }

  // After a spell with the date far in the future, every observation would otherwise be late.
  is_ahead = tracker.latest - now > policy.query_interval + inbox.max_clock_skew
  if is_ahead and not batch.accepted.is_empty() {
    logging.warn("the clock was set back", [("from", "{tracker.latest}"), ("to", "{now}")])
    log_changes(tracker.rewind(now - policy.query_interval))
  }

  // A rejected file may have been seen at any time, so no wait can span any part of its batch.
  has_rejected = not batch.rejected.is_empty()
  if has_rejected { log_changes(tracker.end_waits(:rejected_file)) }
  for accepted in batch.accepted {
    log_observation(accepted, tracker.latest)
    log_changes(tracker.observe(accepted.observation, policy))
    if has_rejected { log_changes(tracker.end_waits(:rejected_file)) }
  }
}

fn log_observation(accepted: inbox.Accepted, latest: Moment) {
  seen = accepted.observation.seen
  fields: List<(LogLine, LogLine)> = [("file", "{accepted.file.name}"), ("seen", "{seen}")]
  if seen > latest {
    logging.info("observation", fields)
  } else {
    logging.warn("late observation", fields)
  }
}

fn log_changes(changes: [Change]) {
  for change in changes {
    var fields: List<(LogLine, LogLine)> = [
      ("key", "{change.key.tag()}"),
      ("from", "{change.from.label()}"),
      ("to", "{change.to.label()}"),
      reason_field(change.reason.text()),
    ]

    // From now on, other tools will show the key by this tag.
    if change.to is :revoked(_) { fields.push(("revoked_tag", "{revoked_tag(change.key)}")) }

    match (change.from, change.to) {
      (:add_pending(_), :start | :add_pending(_)) => logging.warn("hold-down restarted", fields)
      (_, :missing | :revoked(_)) => logging.warn("key changed state", fields)
      else => logging.info("key changed state", fields)
    }
  }
}

// Going by way of Text puts the sentence in quotes, so that the log reads it as one value.
fn reason_field(reason: LogLine) -> (LogLine, LogLine) { ("reason", "{reason.unquoted()}") }

fn revoked_tag(key: Dnskey) -> u16 {
  Dnskey { ..key, flags: Flags { ..key.flags, is_revoked: true } }.tag()
}
