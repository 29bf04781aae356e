// Reads back the comments that anchor_file.stet writes, to compare an anchor file with a state that
// may be from another time.
import ./anchor_file { digest_of, usual_flags }
import ./dnskey { Dnskey, Flags, KeyId }
import ./tracker { Tracker }

// How a comment says which key it's about.
data Label { tag: u16, digest: Text? = none }

data Comment { label: Label, is_revocation: Bool }

// The tags of the keys that the file shows as revoked, and the tracker doesn't have as revoked.
pub fn lost_revocations(contents: [u8], tracker: Tracker) -> List<u16> {
  shown = parse(contents).filter(comment => comment.is_revocation)
  revoked = tracker.keys.filter_map((id, entry) => {
    if entry.state.is_retired() { entry.key(id) } else { none }
  })

  // A comment with no digest has only a tag, which depends on the flags that its key had then. This
  // release leaves the digest out only for the usual flags. Earlier ones always left it out, and
  // then the key's present flags are the best guess. The file doesn't say which release wrote it.
  // A wrong guess leaves comments unmatched that are really about these keys, so the one that
  // leaves fewer is believed, and a state is refused only if neither accounts for them all.
  by_usual_flags = unmatched_tags(shown, revoked.map(key => with_usual_flags(key.id)))
  if by_usual_flags.is_empty() { return [] }
  by_own_flags = unmatched_tags(shown, revoked)
  if by_own_flags.size < by_usual_flags.size { by_own_flags } else { by_usual_flags }
}

// Whether the file has a comment with this tag, and only for keys that the tracker no longer shows.
// A key whose flags have changed since the file was written is still shown, under another tag.
pub fn is_left_over(contents: [u8], tracker: Tracker, tag: u16) -> Bool {
  comments = parse(contents)
  if not comments.any(comment => comment.label.tag == tag) { return false }

  // There's no second guess here, since a key that has this tag under its present flags is simply
  // the one to forget.
  digests = tags_by_digest(comments)
  not tracker.keys.any((id, entry) => {
    entry.is_shown() and label_of(with_usual_flags(id), digests).tag == tag
  })
}

// The one rule for matching a key to a comment. If the file has the key's digest, that comment is
// the key's, whatever its tag. Otherwise it could be any that has the key's tag and no digest.
fn label_of(key: Dnskey, digests: Map<Text, u16>) -> Label {
  digest = digest_of(key.id)
  tag = digests.get(digest) else return Label { tag: key.tag() }
  Label { tag, digest }
}

fn tags_by_digest(comments: [Comment]) -> Map<Text, u16> {
  var digests = Map<Text, u16>()
  for comment in comments {
    if comment.label.digest is some(digest) { digests[digest] = comment.label.tag }
  }

  digests
}

// The tags of the comments that are left when each key has accounted for one.
fn unmatched_tags(comments: [Comment], keys: [Dnskey]) -> List<u16> {
  var digests = tags_by_digest(comments), tag_counts = Map<u16, Int>()
  for comment in comments {
    if comment.label.digest is none { tag_counts.increment(comment.label.tag) }
  }

  for key in keys {
    label = label_of(key, digests)
    if label.digest is some(digest) {
      _ = digests.swap_remove(digest)
    } else if edit tag_counts.get(label.tag) is some(count) {
      count -= 1
    }
  }

  digests.values() + tag_counts.keys().filter(tag => tag_counts[tag] > 0)
}

fn parse(contents: [u8]) -> List<Comment> {
  var comments = List<Comment>()
  for line in contents.utf8_lossy().lines() {
    match line.words().list() {
      [";", "key", name, state, ..] => {
        tag = u16.of(name.trim_suffix(":").parse_digits(10) else continue) else continue
        comments.push(Comment {
          label: Label { tag },
          is_revocation: state is "revoked" | "removed",
        })
      }
      [";", "sha256", digest] if not comments.is_empty() =>
        comments[comments.size - 1].label.digest = digest
      else => {}
    }
  }

  comments
}

fn with_usual_flags(id: KeyId) -> Dnskey { Dnskey { flags: Flags.parse(usual_flags), id } }
