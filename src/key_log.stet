// The log's lines about keys, and about the files that bear on them.
import logging
import ./inbox { Accepted, Rejected }
import ./tracker { Change }

pub fn log_changes(changes: [Change]) {
  for change in changes {
    var fields: List<(LogLine, LogLine)> = [
      ("key", "{change.key.tag()}"),
      ("from", "{change.from.label()}"),
      ("to", "{change.to.label()}"),
      reason_field(change.reason.text()),
    ]

    // From now on, other tools will show the key by this tag.
    if change.revoked_as is some(record) { fields.push(("revoked_tag", "{record.tag()}")) }

    match (change.from, change.to) {
      (:add_pending(_), :start | :add_pending(_)) if change.reason != :forgotten =>
        logging.warn("hold-down restarted", fields)
      (_, :missing | :revoked(_)) => logging.warn("key changed state", fields)
      else => logging.info("key changed state", fields)
    }
  }
}

pub fn log_observation(accepted: Accepted, latest: Moment) {
  seen = accepted.observation.seen
  fields: List<(LogLine, LogLine)> = [("file", "{accepted.file.name}"), ("seen", "{seen}")]
  if seen > latest {
    logging.info("observation", fields)
  } else {
    logging.warn("late observation", fields)
  }
}

pub fn log_rejection(rejected: Rejected) {
  logging.error("rejected a file", [
    ("file", "{rejected.file.name}"),
    reason_field(rejected.reason),
  ])
}

// Going by way of Text puts the sentence in quotes, so that the log reads it as one value.
fn reason_field(reason: LogLine) -> (LogLine, LogLine) { ("reason", "{reason.unquoted()}") }
