// The file that the resolver reads, which has a DNSKEY record for each trusted key, in the format
// of a zone file. Comments above the records give the state of each key, trusted or not,
// unless the operator has forgotten it.
//
// Keys can share a tag, and a tag changes with the flags. So where a later run could mistake which
// key a comment is about, the next line gives the key's digest.
//
// This module only writes. comments.stet and records.stet read the two halves back.
import codec
import sha256
import ./dnskey { Dnskey, KeyId }
import ./tracker { Tracker }

pub type Zone = Text where is_zone(it), "has to be a lower-case domain name that ends with a dot"

// Every anchor file that this program writes begins with this.
pub const mark = "; Written by holddown"

// The zone and SEP flags alone, which nearly every trust anchor has.
pub const usual_flags: u16 = 257

const label_bytes = ascii_set_where(c => c is 'a'..='z' | '0'..='9' | '-' | '_')

fn is_zone(name: Str) -> Bool {
  labels = name.strip_suffix(".") else return false
  name == "." or (name.size <= 254 and labels.split('.').all(label => is_label(label)))
}

fn is_label(label: Str) -> Bool {
  1 <= label.size <= 63 and label.bytes.all(byte => label_bytes.has(byte))
}

// Returns none if no key is trusted.
pub fn render(zone: Zone, tracker: Tracker) -> Text? {
  claim (result is none) == every _, entry in tracker.keys { not entry.state.is_trusted() }

  // This is how a later start can tell that there was a state.
  claim if result is some(text) { text.starts_with("; Written by holddown") }

  // The file ends with the trusted keys' records, and no record is made for any other key.
  claim if result is some(text) { text.ends_with(render_records(zone, trusted_keys(tracker))) }
  claim before render_record(_, key) {
    tracker.state_of(key.id).is_trusted() and not key.flags.is_revoked
  }

  trusted = trusted_keys(tracker)
  if trusted.is_empty() { return none }
  "{mark}. Edits will be lost.\n{render_comments(tracker)}{render_records(zone, trusted)}"
}

fn trusted_keys(tracker: Tracker) -> List<Dnskey> {
  claim every key in result {
    tracker.state_of(key.id).is_trusted() and not key.flags.is_revoked
  }

  claim every id, entry in tracker.keys {
    not entry.state.is_trusted() or result.has(entry.key(id))
  }

  var trusted = List<Dnskey>()
  for id, entry in tracker.keys {
    if entry.state.is_trusted() { trusted.push(entry.key(id)) }
  }

  trusted
}

fn render_comments(tracker: Tracker) -> Text {
  has_hidden = tracker.keys.any((_, entry) => not entry.is_shown())
  var tag_counts = Map<u16, Int>()
  for id, entry in tracker.keys { tag_counts.increment(entry.key(id).tag()) }

  var comments = ""
  for id, entry in tracker.keys {
    if not entry.is_shown() { continue }
    tag = entry.key(id).tag()
    comments.add("; key {tag}: {entry.state.label()}")
    if entry.state is :add_pending(since) { comments.add(" since {since}") }
    if entry.is_adopted and entry.state.is_trusted() { comments.add(" (adopted)") }
    comments.add("\n")

    // A revocation that has no comment could otherwise be taken for this one.
    is_unclear = entry.state.is_retired() and (has_hidden or tag_counts[tag] > 1)
    if is_unclear or entry.flags != usual_flags { comments.add(";   sha256 {digest_of(id)}\n") }
  }

  comments
}

pub fn digest_of(id: KeyId) -> Text { codec.hex(sha256.sha256([id.algorithm] + id.public_key)) }

fn render_records(zone: Zone, keys: [Dnskey]) -> Text {
  keys.map(key => render_record(zone, key)).join("")
}

fn render_record(zone: Zone, key: Dnskey) -> Text {
  fields = "{key.flags.bits()} {dnskey.protocol} {key.id.algorithm}"
  "{zone} IN DNSKEY {fields} {codec.base64(key.id.public_key)} ; key {key.tag()}\n"
}
