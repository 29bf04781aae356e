// The file that the resolver reads, which has a DNSKEY record for each trusted key, in the format
// of a zone file. Comments above the records give the state of each key, trusted or not,
// unless the operator has forgotten it.
import codec
import ./dnskey { Dnskey }
import ./tracker { Tracker }

pub type Zone = Text where is_zone(it), "has to be a lower-case domain name that ends with a dot"

// Every anchor file that this program writes begins with this.
pub const mark = "; Written by holddown"

const label_bytes = ascii_set_where(c => c is 'a'..='z' | '0'..='9' | '-' | '_')

fn is_zone(name: Str) -> Bool {
  labels = name.strip_suffix(".") else return false
  name == "." or (name.size <= 254 and labels.split('.').all(label => is_label(label)))
}

fn is_label(label: Str) -> Bool {
  1 <= label.size <= 63 and label.bytes.all(byte => label_bytes.has(byte))
}

// Returns none if no key is trusted.
pub fn render(zone: Zone, tracker: Tracker) -> Text? {
  claim (result is none) == every _, entry in tracker.keys { not entry.state.is_trusted() }

  // This is how a later start can tell that there was a state.
  claim if result is some(text) { text.starts_with("; Written by holddown") }

  // The file ends with the trusted keys' records, and no record is made for any other key.
  claim if result is some(text) { text.ends_with(records(zone, trusted_keys(tracker))) }
  claim before record(_, key) {
    tracker.state_of(key.id).is_trusted() and not key.flags.is_revoked
  }

  trusted = trusted_keys(tracker)
  if trusted.is_empty() { return none }
  "{mark}. Edits will be lost.\n{states(tracker)}{records(zone, trusted)}"
}

pub fn has_comment(contents: [u8], tag: u16) -> Bool { contents.contains("\n; key {tag}: ") }

fn trusted_keys(tracker: Tracker) -> List<Dnskey> {
  claim every key in result {
    tracker.state_of(key.id).is_trusted() and not key.flags.is_revoked
  }

  claim every id, entry in tracker.keys {
    not entry.state.is_trusted() or result.has(entry.key(id))
  }

  var trusted = List<Dnskey>()
  for id, entry in tracker.keys {
    if entry.state.is_trusted() { trusted.push(entry.key(id)) }
  }

  trusted
}

fn records(zone: Zone, keys: [Dnskey]) -> Text { keys.map(key => record(zone, key)).join("") }

fn record(zone: Zone, key: Dnskey) -> Text {
  fields = "{key.flags.bits()} {dnskey.protocol} {key.id.algorithm}"
  "{zone} IN DNSKEY {fields} {codec.base64(key.id.public_key)} ; key {key.tag()}\n"
}

fn states(tracker: Tracker) -> Text {
  var comments = ""
  for id, entry in tracker.keys {
    if not entry.is_shown() { continue }
    comments.add("; key {entry.key(id).tag()}: {entry.state.label()}")
    if entry.state is :add_pending(since) { comments.add(" since {since}") }
    if entry.is_adopted and entry.state.is_trusted() { comments.add(" (adopted)") }
    comments.add("\n")
  }

  comments
}
