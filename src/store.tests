import error
import io
import system { FakeDisk, FakeLog }
import unix { FileIdentity }
import ./samples { after_hold_down, key, on_day, policy, revoked }
import ./tracker_generator { Steps, anchors_of, trackers_after }

with Fs, Disk, FileInfo, FileControl = FakeDisk.new(), Log = FakeLog.new()

fn root_store() -> Store {
  Store { zone: ".", state_path: "state.json", anchor_path: "anchors" }
}

test "the state reads back as it was saved" (tracker: Tracker) {
  expect root_store().load() is none
  root_store().commit(tracker)
  expect root_store().load() == tracker
}

test "a state from before keys could be adopted still loads" {
  io.save("state.json", concat([
    `{"zone":".","tracker":{"latest":"2020-01-04T00:00:00.000Z","keys":[`,
    `[{"algorithm":8,"public_key":"AAE="},{"flags":257,"state":"valid"}]]}}`,
  ]))
  expect root_store().load() == after_hold_down([key(1)])
}

test "a state from before keys could be forgotten still loads, and hides no key" {
  io.save("state.json", concat([
    `{"zone":".","tracker":{"latest":"2020-01-04T00:00:00.000Z","keys":[`,
    `[{"algorithm":8,"public_key":"AAE="},{"flags":257,"state":"removed","is_adopted":true}]]}}`,
  ]))
  expect root_store().resume().keys[key(1).id].is_shown()
}

test "the state is on the disk before the anchor file is touched" {
  root_store().commit(after_hold_down([key(1)]))
  expect Disk.draft.calls.map(call => call.args.name) == ["state.json", "anchors"]

  // A save is durable once it has its name and its folder has been synced.
  expect before Disk.draft(name: name) {
    name != "anchors"
      or (Disk.publish returned :done
        and after Disk.publish returned :done { Disk.sync_yielding returned :done })
  }
}

test "if any step of saving the state fails, the anchor file stays as it was" {
  Fs.files["anchors"] = copy "old".bytes
  match each(0..3) {
    0 => Fs.free_bytes = 0
    1 => Fs.syncs_before_failure = each(0, 1)
    else => Disk.publish.answer_next(:failed(:other))
  }

  expect root_store().commit(after_hold_down([key(1)])) fails io.Error { .. }
  expect Fs.files["anchors"] == "old"
}

test "when the last trusted key is revoked, that's saved and there's an alarm" {
  var tracker = after_hold_down([key(1)])
  root_store().commit(tracker)
  anchors = io.read("anchors")
  _ = tracker.observe(on_day(4, [revoked(1), key(2)]), policy)
  root_store().commit(tracker)
  expect root_store().load() == tracker and io.read("anchors") == anchors
  expect Log.lines.last()
    == "error: ALARM: no key is trusted, so the anchor file was left as it is zone=\".\""
}

test "the anchor file is replaced only if it differs" {
  root_store().commit(after_hold_down([key(1)]))
  anchors = io.read("anchors")
  root_store().commit(after_hold_down([key(1)]))
  expect Log.lines == ["info: replaced the anchor file"]

  Fs.files["anchors"] = copy "edited".bytes
  root_store().commit(after_hold_down([key(1)]))
  expect io.read("anchors") == anchors
}

test "a damaged state is refused" {
  root_store().commit(after_hold_down([key(1)]))
  saved = io.read("state.json")
  Fs.files["state.json"] =
    each(copy saved[..saved.size - 1], [], copy `{"zone":".","tracker":{}}`.bytes)
  expect root_store().load() fails error.Error { .. }
}

test "another zone's state is refused" {
  root_store().commit(after_hold_down([key(1)]))
  expect Store { ..root_store(), zone: "example." }.load() fails error.Error { .. }
}

test "a state is refused just if the anchor file shows a revocation that it lacks" (steps: Steps) {
  trackers = trackers_after(steps)
  for state in trackers {
    root_store().save_state(state)
    for writer in trackers {
      Fs.files["anchors"] = anchors_of(writer).into_bytes()
      is_lost = writer.keys.any(
        (id, entry) => entry.is_shown()
          and entry.state.is_retired()
          and not state.state_of(id).is_retired()
      )

      if is_lost {
        expect root_store().resume() fails error.Error { .. }
      } else {
        expect root_store().resume() == state
      }
    }
  }
}

test "a fresh start is refused only if the anchor file's first line is the program's own" {
  expect root_store().resume() == Tracker.new()
  Fs.files["anchors"] = copy each("", "; Mine.\n; Written by holddown. Edits will be lost.\n").bytes
  expect root_store().resume() == Tracker.new()

  root_store().commit(after_hold_down([key(1)]))
  io.remove("state.json")
  expect root_store().resume() fails error.Error { .. }
}

test "an anchor file that can't be read isn't taken for the operator's own" {
  root_store().commit(after_hold_down([key(1)]))
  if each(false, true) { io.remove("state.json") }
  Fs.denied = ["anchors"]
  expect root_store().resume() fails io.Error { reason: :denied, .. }
}

test "checking the anchor file's path leaves no trace" {
  root_store().check_anchor_path()
  expect io.list_names(".").is_empty()

  Fs.files["anchors"] = copy "old".bytes
  root_store().check_anchor_path()
  expect io.list_names(".") == ["anchors"] and Fs.files["anchors"] == "old"
}

test "an anchor file that couldn't be written is noticed" {
  io.make_folders("folder")
  Fs.denied = ["locked"]
  for path in ["nowhere/anchors", "folder", "locked"] {
    store = Store { ..root_store(), anchor_path: system.any_path(path) }
    expect store.check_anchor_path() fails io.Error { .. }
  }
}

test "so is one that's mounted by itself, as in a container" {
  Fs.files["anchors"] = copy "old".bytes
  for mount in 1..=2 {
    FileInfo.id_of.answer_next(:ok(FileIdentity { mount, created: none }))
  }

  expect root_store().check_anchor_path() fails error.Error { .. }
}
