// Takes one key off the books, when the operator names it by its tag.
import error
import io
import ./comments
import ./dnskey { KeyId }
import ./key_log { log_changes }
import ./store { Store }
import ./tracker { Change, Tracker }

table Refusal  | message: LogLine {
  unknown_tag  | "no key has that tag"
  shared_tag   | "at least two keys have that tag"
  none_trusted | "no key would be trusted, so the anchor file couldn't be rewritten"
}

pub fn run(store: Store, tag: u16) {
  // Its only write is one commit, so it's all or nothing, and no waiting file is touched.
  claim never uses files except [files.read, Store.commit]
  claim Store.commit.calls.size <= 1 and apply.calls.size <= 1
  claim if succeeds { Store.commit returned _ }
  claim before Console.print { Store.commit returned _ }

  // What's saved is the state that was loaded, with that key forgotten, and it has a trusted key.
  claim never uses Store.load except [Store.resume]
  claim never uses Tracker.forget except [apply]
  claim before Store.load(source) { identical(source, store) }
  claim before apply(tracker, named) {
    named == tag and last Store.load returned saved and identical(tracker, saved else Tracker.new())
  }

  claim before apply(tracker, _, is_left_over) {
    any io.read(path) returned contents {
      path == store.anchor_path and is_left_over == comments.is_left_over(contents, tracker, tag)
    } or not is_left_over
  }

  claim before Store.commit(target, tracker) {
    identical(target, store)
      and last apply(updated) returned _
      and identical(updated, tracker)
      and any _, entry in tracker.keys { entry.state.is_trusted() }
  }

  var tracker = store.resume()
  is_left_over = comments.is_left_over(store.read_anchors(), tracker, tag)
  change = apply(edit tracker, tag, is_left_over) catch refusal {
    fail error.other("can't forget key {tag}: {refusal.message}")
  }

  if change is some(made) { log_changes([made]) }
  store.commit(tracker)
  Console.print("key {tag}: forgotten")
}

// A run that's stopped between saving the state and replacing the anchor file leaves the tag over
// in that file. There's then no change to make, and only the file to rewrite.
fn apply(edit tracker: Tracker, tag: u16, is_left_over: Bool) -> Change? {
  // It succeeds exactly if one key has the tag or it's left over, and some other key is trusted.
  spec is_one_key = any id: KeyId {
    every other: KeyId { has_tag(old tracker, other, tag) == (other == id) }
  }

  spec is_no_key = every id: KeyId { not has_tag(old tracker, id, tag) }
  claim succeeds
    == ((is_one_key or (is_no_key and is_left_over)) and any id, entry in (old tracker).keys {
      entry.state.is_trusted() and not has_tag(old tracker, id, tag)
    })

  // That's one event in that key's history, and every other key stays just as it was.
  claim tracker.latest == old tracker.latest
  claim every id: KeyId {
    if succeeds and has_tag(old tracker, id, tag) {
      tracker.standing(id) == (old tracker).standing(id).after_one(:forgotten)
    } else {
      tracker.keys.get(id) == (old tracker).keys.get(id)
    }
  }

  // These are the harms. The tag isn't still in use, no key gains trust, and no revocation is lost.
  claim every id: KeyId {
    spec was = (old tracker).state_of(id)
    not (succeeds and has_tag(tracker, id, tag))
      and (was.is_trusted() or not tracker.state_of(id).is_trusted())
      and tracker.state_of(id).is_retired() == was.is_retired()
  }

  named = find_key(tracker, tag)
  if named is none and not is_left_over { fail Refusal.unknown_tag }

  // Otherwise the old anchor file would stay, and the resolver would go on trusting what it lists.
  if not tracker.keys.any((id, entry) => id != named and entry.state.is_trusted()) {
    fail Refusal.none_trusted
  }

  match named {
    some(id) => tracker.forget(id)
    none => none  // The tag is left over, so the state is right already.
  }
}

fn find_key(tracker: Tracker, tag: u16) -> KeyId? {
  claim if succeeds {
    every id: KeyId { has_tag(tracker, id, tag) == (result == id) }
  }

  claim if fails {
    every id, _ in tracker.keys {
      if has_tag(tracker, id, tag) {
        any other, _ in tracker.keys { other != id and has_tag(tracker, other, tag) }
      }
    }
  }

  var found: KeyId? = none
  for id, entry in tracker.keys {
    invariant every other: KeyId {
      (found == other) == (has_tag(tracker, other, tag) and not _rest.has(other))
    }

    if not entry.is_shown() or entry.key(id).tag() != tag { continue }
    if found is not none { fail Refusal.shared_tag }
    found = id
  }

  found
}

spec fn has_tag(tracker: Tracker, id: KeyId, tag: u16) -> Bool {
  tracker.keys.get(id) is some(entry) and entry.is_shown() and entry.key(id).tag() == tag
}
