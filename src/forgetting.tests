import system { FakeDisk }
import ./samples { after_hold_down, key, on_day, policy, revoked, twin }
import ./tracker_generator { Steps, anchors_of, confusable_ids, trackers_after }

// As when the anchor file is up to date.
fn forget_tag(edit tracker: Tracker, tag: u16) -> Change? {
  apply(edit tracker, tag, is_left_over: false)
}

test "a revoked key goes by the tag in its comment, and only until it's forgotten" {
  var tracker = after_hold_down([key(1), revoked(2)])
  expect forget_tag(edit tracker, revoked(2).tag()) fails :unknown_tag
  expect forget_tag(edit tracker, 1035)?.key == key(2)
  expect forget_tag(edit tracker, 1035) fails :unknown_tag
}

test "a tag that two keys share is refused, even if one is revoked" {
  var tracker = after_hold_down([each(key(1), revoked(1)), twin, key(2)])
  expect forget_tag(edit tracker, 1034) fails :shared_tag
}

test "a revoked key that was forgotten shares its tag with no other" {
  var tracker = after_hold_down([revoked(1), key(2)])
  _ = forget_tag(edit tracker, 1034)
  _ = tracker.adopt(twin)
  expect forget_tag(edit tracker, 1034)?.key == twin
}

test "some other key has to be trusted, though it may be missing" {
  var tracker = after_hold_down([key(1), revoked(2)])
  _ = tracker.observe(on_day(4, [key(3), key(4)]), policy)
  expect forget_tag(edit tracker, 1034) fails :none_trusted
  expect forget_tag(edit tracker, 1037)?.key == key(4)

  _ = tracker.revoke([revoked(1)])
  expect forget_tag(edit tracker, u16(each(1034..=1036))) fails :none_trusted
}

fn is_forgotten(store: Store, tag: u16) -> Bool {
  run(store, tag) catch error.Error(_) { return false }
  true
}

fn is_shown(tracker: Tracker, id: KeyId) -> Bool { tracker.keys.get(id)?.is_shown() == true }

fn shown_with(tracker: Tracker, tag: u16) -> List<KeyId> {
  tracker.keys.filter_map((id, entry) => {
    if entry.is_shown() and entry.key(id).tag() == tag { id } else { none }
  })
}

// Runs that were cut short can leave the anchor file any number of steps behind the state.
test "however far behind the anchor file is, success means that the named key is gone from it" (
  steps: Steps,
) with Fs, Disk, FileInfo, FileControl = FakeDisk.new() {
  store = Store { zone: ".", state_path: "state.json", anchor_path: "anchors" }
  trackers = trackers_after(steps)
  state = trackers[steps.size]
  for writer in trackers {
    for tag in [u16(1034), 1036, 1038] {
      store.commit(state)
      io.save("anchors", anchors_of(writer))
      in_state = shown_with(state, tag)
      named = if in_state.is_empty() { shown_with(writer, tag) } else { in_state }

      if is_forgotten(store, tag) {
        saved = store.resume()
        expect io.read_text("anchors") == anchors_of(saved)
        expect not named.is_empty() and not named.any(id => is_shown(saved, id))
        if in_state.is_empty() { expect saved == state }
      } else {
        expect store.resume() == state and io.read_text("anchors") == anchors_of(writer)

        // The tag is shared or unknown, or else it may be that of a key that's still on the books.
        has_new_key = confusable_ids.any(id => is_shown(state, id) and not is_shown(writer, id))
        expect in_state.size != 1
        expect named.is_empty() or named.any(id => is_shown(state, id)) or has_new_key
      }
    }
  }
}
