// The file that the resolver reads, which has a DNSKEY record for each trusted key, in the format
// of a zone file. Comments above the records give the state of each key, trusted or not,
// unless the operator has forgotten it.
//
// Keys can share a tag, and a tag changes with the flags. So where a later run could mistake which
// key a comment is about, the next line gives the key's digest.
import codec
import sha256
import ./dnskey { Dnskey, Flags, KeyId }
import ./tracker { Tracker }

pub type Zone = Text where is_zone(it), "has to be a lower-case domain name that ends with a dot"

// Every anchor file that this program writes begins with this.
pub const mark = "; Written by holddown"

// The zone and SEP flags alone, which nearly every trust anchor has.
const usual_flags: u16 = 257

const label_bytes = ascii_set_where(c => c is 'a'..='z' | '0'..='9' | '-' | '_')

fn is_zone(name: Str) -> Bool {
  labels = name.strip_suffix(".") else return false
  name == "." or (name.size <= 254 and labels.split('.').all(label => is_label(label)))
}

fn is_label(label: Str) -> Bool {
  1 <= label.size <= 63 and label.bytes.all(byte => label_bytes.has(byte))
}

// Returns none if no key is trusted.
pub fn render(zone: Zone, tracker: Tracker) -> Text? {
  claim (result is none) == every _, entry in tracker.keys { not entry.state.is_trusted() }

  // This is how a later start can tell that there was a state.
  claim if result is some(text) { text.starts_with("; Written by holddown") }

  // The file ends with the trusted keys' records, and no record is made for any other key.
  claim if result is some(text) { text.ends_with(records(zone, trusted_keys(tracker))) }
  claim before record(_, key) {
    tracker.state_of(key.id).is_trusted() and not key.flags.is_revoked
  }

  trusted = trusted_keys(tracker)
  if trusted.is_empty() { return none }
  "{mark}. Edits will be lost.\n{states(tracker)}{records(zone, trusted)}"
}

data Comment { tag: u16, is_revocation: Bool, digest: Text? = none }

fn read_comments(contents: [u8]) -> List<Comment> {
  var comments = List<Comment>()
  for line in contents.utf8_lossy().lines() {
    match line.words().list() {
      [";", "key", name, label, ..] => {
        tag = u16.of(name.trim_suffix(":").parse_digits(10) else continue) else continue
        comments.push(Comment { tag, is_revocation: label is "revoked" | "removed" })
      }
      [";", "sha256", digest] if not comments.is_empty() =>
        comments[comments.size - 1].digest = digest
      else => {}
    }
  }

  comments
}

// The tags of the keys that the file shows as revoked, and the tracker doesn't have as revoked.
pub fn lost_revocations(contents: [u8], tracker: Tracker) -> List<u16> {
  shown = read_comments(contents).filter(comment => comment.is_revocation)
  revoked = tracker.keys.filter_map((id, entry) => {
    if entry.state.is_retired() { entry.key(id) } else { none }
  })

  // A comment with no digest is for a key with the usual flags, unless an earlier release wrote it.
  by_usual_flags = unmatched_tags(shown, revoked.map(key => with_usual_flags(key.id)))
  by_own_flags = unmatched_tags(shown, revoked)
  if by_own_flags.size < by_usual_flags.size { by_own_flags } else { by_usual_flags }
}

// The tags of the comments that are left when each key has accounted for one.
fn unmatched_tags(comments: [Comment], keys: [Dnskey]) -> List<u16> {
  var by_digest = Map<Text, u16>(), tag_counts = Map<u16, Int>()
  for comment in comments {
    if comment.digest is some(digest) {
      by_digest[digest] = comment.tag
    } else {
      tag_counts.increment(comment.tag)
    }
  }

  for key in keys {
    if by_digest.swap_remove(digest_of(key.id)) is not none { continue }
    if edit tag_counts.get(key.tag()) is some(count) { count -= 1 }
  }

  by_digest.values() + tag_counts.keys().filter(tag => tag_counts[tag] > 0)
}

// Whether the file has a comment with this tag, and only for keys that the tracker no longer shows.
// A key whose flags have changed since the file was written is still shown, under another tag.
pub fn is_left_over(contents: [u8], tracker: Tracker, tag: u16) -> Bool {
  comments = read_comments(contents)
  if not comments.any(comment => comment.tag == tag) { return false }
  by_digest = Map.of_pairs(comments.filter_map(comment => (try comment.digest, comment.tag)))
  not tracker.keys.any((id, entry) => {
    entry.is_shown() and (by_digest.get(digest_of(id)) else with_usual_flags(id).tag()) == tag
  })
}

fn with_usual_flags(id: KeyId) -> Dnskey { Dnskey { flags: Flags.parse(usual_flags), id } }

fn digest_of(id: KeyId) -> Text { codec.hex(sha256.sha256([id.algorithm] + id.public_key)) }

fn trusted_keys(tracker: Tracker) -> List<Dnskey> {
  claim every key in result {
    tracker.state_of(key.id).is_trusted() and not key.flags.is_revoked
  }

  claim every id, entry in tracker.keys {
    not entry.state.is_trusted() or result.has(entry.key(id))
  }

  var trusted = List<Dnskey>()
  for id, entry in tracker.keys {
    if entry.state.is_trusted() { trusted.push(entry.key(id)) }
  }

  trusted
}

fn records(zone: Zone, keys: [Dnskey]) -> Text { keys.map(key => record(zone, key)).join("") }

fn record(zone: Zone, key: Dnskey) -> Text {
  fields = "{key.flags.bits()} {dnskey.protocol} {key.id.algorithm}"
  "{zone} IN DNSKEY {fields} {codec.base64(key.id.public_key)} ; key {key.tag()}\n"
}

fn states(tracker: Tracker) -> Text {
  has_hidden = tracker.keys.any((_, entry) => not entry.is_shown())
  var tag_counts = Map<u16, Int>()
  for id, entry in tracker.keys { tag_counts.increment(entry.key(id).tag()) }

  var comments = ""
  for id, entry in tracker.keys {
    if not entry.is_shown() { continue }
    tag = entry.key(id).tag()
    comments.add("; key {tag}: {entry.state.label()}")
    if entry.state is :add_pending(since) { comments.add(" since {since}") }
    if entry.is_adopted and entry.state.is_trusted() { comments.add(" (adopted)") }
    comments.add("\n")

    // A revocation that has no comment could otherwise be taken for this one.
    is_unclear = entry.state.is_retired() and (has_hidden or tag_counts[tag] > 1)
    if is_unclear or entry.flags != usual_flags { comments.add(";   sha256 {digest_of(id)}\n") }
  }

  comments
}
