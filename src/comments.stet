// Reads back the comments that anchor_file.stet writes, to compare an anchor file with a state that
// may be from another time.
import ./anchor_file { digest_of, usual_flags }
import ./dnskey { Dnskey, Flags, KeyId }
import ./tracker { Tracker }

data Comment { tag: u16, is_revocation: Bool, digest: Text? = none }

// The tags of the keys that the file shows as revoked, and the tracker doesn't have as revoked.
pub fn lost_revocations(contents: [u8], tracker: Tracker) -> List<u16> {
  shown = parse(contents).filter(comment => comment.is_revocation)
  revoked = tracker.keys.filter_map((id, entry) => {
    if entry.state.is_retired() { entry.key(id) } else { none }
  })

  // A comment with no digest is for a key with the usual flags, unless an earlier release wrote it.
  by_usual_flags = unmatched_tags(shown, revoked.map(key => with_usual_flags(key.id)))
  by_own_flags = unmatched_tags(shown, revoked)
  if by_own_flags.size < by_usual_flags.size { by_own_flags } else { by_usual_flags }
}

// Whether the file has a comment with this tag, and only for keys that the tracker no longer shows.
// A key whose flags have changed since the file was written is still shown, under another tag.
pub fn is_left_over(contents: [u8], tracker: Tracker, tag: u16) -> Bool {
  comments = parse(contents)
  if not comments.any(comment => comment.tag == tag) { return false }
  by_digest = Map.of_pairs(comments.filter_map(comment => (try comment.digest, comment.tag)))
  not tracker.keys.any((id, entry) => {
    entry.is_shown() and (by_digest.get(digest_of(id)) else with_usual_flags(id).tag()) == tag
  })
}

// The tags of the comments that are left when each key has accounted for one.
fn unmatched_tags(comments: [Comment], keys: [Dnskey]) -> List<u16> {
  var by_digest = Map<Text, u16>(), tag_counts = Map<u16, Int>()
  for comment in comments {
    if comment.digest is some(digest) {
      by_digest[digest] = comment.tag
    } else {
      tag_counts.increment(comment.tag)
    }
  }

  for key in keys {
    if by_digest.swap_remove(digest_of(key.id)) is not none { continue }
    if edit tag_counts.get(key.tag()) is some(count) { count -= 1 }
  }

  by_digest.values() + tag_counts.keys().filter(tag => tag_counts[tag] > 0)
}

fn parse(contents: [u8]) -> List<Comment> {
  var comments = List<Comment>()
  for line in contents.utf8_lossy().lines() {
    match line.words().list() {
      [";", "key", name, label, ..] => {
        tag = u16.of(name.trim_suffix(":").parse_digits(10) else continue) else continue
        comments.push(Comment { tag, is_revocation: label is "revoked" | "removed" })
      }
      [";", "sha256", digest] if not comments.is_empty() =>
        comments[comments.size - 1].digest = digest
      else => {}
    }
  }

  comments
}

fn with_usual_flags(id: KeyId) -> Dnskey { Dnskey { flags: Flags.parse(usual_flags), id } }
