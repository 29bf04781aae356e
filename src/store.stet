// The two files that the program writes: its own state, and the resolver's anchor file.
import error
import file_details
import io
import json { Json }
import logging
import unix { FileControl, FileInfo }
import ./anchor_file { Zone }
import ./comments
import ./tracker { Tracker }

pub data Store { zone: Zone, state_path: Path, anchor_path: Path }

data Saved { zone: Zone, tracker: Tracker }
Saved is Json { is_saved = true }

// The tracker that a run begins with.
pub fn Store.resume(self) -> Tracker {
  // Revocations are never forgotten while the anchor file says that there was a state.
  claim if succeeds {
    after Store.load returned none {
      io.read(@anchor_path) failed io.Error { reason: :missing, .. }
        or any io.read(path) returned contents {
          path == @anchor_path and not contents.starts_with("; Written by holddown")
        }
    }
  }

  // Nor is a state used that lacks a revocation which that file shows.
  claim if succeeds {
    after Store.load returned some(saved) {
      io.read(@anchor_path) failed io.Error { reason: :missing, .. }
        or any io.read(path) returned contents {
          path == @anchor_path
            and (not contents.starts_with("; Written by holddown")
              or comments.lost_revocations(contents, saved).is_empty())
        }
    }
  }

  state = @load()
  @check_against_anchors(state)
  tracker = state else {
    logging.warn(
      "there's no saved state, so every key begins a hold-down, unless --adopt takes it from the anchor file"
    )
    return Tracker.new()
  }

  logging.info("resumed", [("latest_observation", "{tracker.latest}")])
  tracker
}

// Returns none if nothing has been saved yet. A damaged file is an error, because starting afresh
// would forget which keys were revoked.
pub fn Store.load(self) -> Tracker? {
  // Only a missing file counts as no state, and any tracker is the one that the file held.
  claim never uses files except [io.read]
  claim before io.read(path) { path == @state_path }
  claim io.read.calls.size == 1
  claim (succeeds and result is none) == io.read failed io.Error { reason: :missing, .. }
  claim if succeeds and result is some(tracker) {
    any json.decode_saved<Saved>(contents) returned saved {
      io.read returned contents and saved.zone == @zone and identical(saved.tracker, tracker)
    }
  }

  // Whatever `save_state` wrote for this zone is accepted, and gives back the same tracker.
  claim every io.read(_) returned contents {
    every tracker: Tracker {
      if json.spells(contents, Saved { zone: @zone, tracker }) { succeeds and result == tracker }
    }
  }

  contents = io.read(@state_path) catch io.Error { reason: :missing, .. } { return none }
  saved = json.decode_saved<Saved>(contents) catch e {
    fail error.other("{@state_path.display()} is damaged: {e}")
  }

  if saved.zone != @zone {
    fail error.other("{@state_path.display()} is for the zone {saved.zone}, and not for {@zone}")
  }

  saved.tracker
}

// The anchor file's contents. A missing file reads as an empty one, but an unreadable one fails.
pub fn Store.read_anchors(self) -> List<u8> {
  io.read(@anchor_path) catch io.Error { reason: :missing, .. } { [] }
}

// An anchor file that this program wrote shows that there was a state, and some of the revocations
// that it held. Only the operator may choose to forget them.
fn Store.check_against_anchors(self, state: Tracker?) {
  anchors = @read_anchors()
  if not anchors.starts_with(anchor_file.mark) { return }
  tracker = state else fail error.other(@missing_state_message())

  // The state is saved first, so it can only lack one of them if it's an old copy. Using it would
  // give that key its trust back.
  lost = comments.lost_revocations(anchors, tracker)
  if not lost.is_empty() { fail error.other(@old_state_message(lost)) }
}

fn Store.missing_state_message(self) -> LogLine {
  var message: LogLine = "the state is missing: there's no {@state_path.display()}, "
  message.add("but holddown wrote {@anchor_path.display()}. Removing that file's first line, ")
  message.add("`; Written by holddown`, starts afresh and forgets every revocation")
  message
}

fn Store.old_state_message(self, lost: [u16]) -> LogLine {
  var message: LogLine = "the state is older than the anchor file: {@state_path.display()} lacks "
  message.add("the revocation of key {lost[0]}")
  for tag in lost[1..] { message.add(", key {tag}") }
  message.add(", which {@anchor_path.display()} shows. Restore a newer state, or else remove both ")
  message.add("the state and the anchor file's first line, and use --adopt to start afresh")
  message
}

data Abandoned {}

// The first anchor file may not be due for a month, which is too late to learn that it can't be
// written. So this begins a save and abandons it, which leaves the file as it was.
pub fn Store.check_anchor_path(self) {
  claim never uses files except [files.read, io.save_with, FileControl.remove_folder_in]

  io.save_with(@anchor_path, _ => fail Abandoned {}) catch Abandoned(_) {}
  check_renaming(file_details.resolve_link(@anchor_path))
}

// Fails if the system would refuse the rename that ends a save.
fn check_renaming(path: Path) {
  if io.stat(path)?.kind != :file { return }  // Nothing is renamed over /dev/null.
  file = io.open(path)
  name = path.name() else fail io.error(path, :invalid)
  folder = match FileInfo.open_parent(path, :manage) {
    :ok(folder) => folder
    :failed(reason) => fail io.error(path, reason)
  }

  if FileInfo.id_of(file.handle) is :ok(inner)
      and FileInfo.id_of(folder) is :ok(outer)
      and inner.mount != outer.mount {
    fail error.other("{path.display()} can't be replaced, since it's a mount point")
  }

  // Owners and modes can't tell the rest, since privileges count too. But Linux makes the same
  // checks for rmdir, and only then finds that a file isn't a folder. So this asks it, and removes
  // nothing.
  match FileControl.remove_folder_in(folder, name.bytes) {
    :failed(:not_folder | :missing) | :done => {}
    :failed(:denied) => fail error.other(
      "{path.display()} can't be replaced, since it's another owner's in a sticky folder, or append-only"
    )
    :failed(reason) => fail io.error(path, reason)
  }
}

// Saves the state, and then brings the anchor file into line with it.
pub fn Store.commit(self, tracker: Tracker) {
  // The anchor file only ever gets what a state that has just been saved calls for.
  claim before Store.replace_anchors(_, text) {
    Store.save_state(_, tracker) returned _ and anchor_file.render(@zone, tracker) == text
  }

  claim before Store.save_state(store, saved) {
    identical(store, self) and identical(saved, tracker)
  }

  claim before Store.replace_anchors(store) { identical(store, self) }
  claim never uses files except [Store.save_state, Store.replace_anchors]

  // Whenever it succeeds, there's either an up-to-date anchor file or an alarm.
  claim if succeeds { Store.save_state(_, tracker) returned _ }
  claim if succeeds {
    if anchor_file.render(@zone, tracker) is some(text) {
      Store.replace_anchors(_, text) returned _
    } else {
      raise_alarm called
    }
  }

  // There's no false alarm.
  claim before raise_alarm {
    every _, entry in tracker.keys { not entry.state.is_trusted() }
  }

  @save_state(tracker)
  text = anchor_file.render(@zone, tracker) else return raise_alarm(@zone)
  @replace_anchors(text)
}

fn Store.save_state(self, tracker: Tracker) {
  claim never uses files except [io.save]
  claim before io.save(path, contents, durable) {
    path == @state_path and json.spells(contents, Saved { zone: @zone, tracker }) and durable
  }

  claim if succeeds {
    io.save(@state_path, json.encode(Saved { zone: @zone, tracker }).bytes, true) returned _
  }

  io.save(@state_path, json.encode(Saved { zone: @zone, tracker }))
}

// An unchanged file is left alone, since a resolver may reload whenever it's replaced.
fn Store.replace_anchors(self, text: Str) {
  proved require not text.is_empty()
  claim never uses files except [io.read, io.save]
  claim before io.read(path) { path == @anchor_path }
  claim before io.save(path, contents, durable) {
    path == @anchor_path and contents == text.bytes and durable
  }

  claim if succeeds {
    io.save returned _ or any io.read returned found { found == text.bytes }
  }

  if @read_anchors() == text.bytes { return }
  io.save(@anchor_path, text)
  logging.info("replaced the anchor file")
}

fn raise_alarm(zone: Zone) {
  claim logging.error called

  logging.error("ALARM: no key is trusted, so the anchor file was left as it is", [
    ("zone", "{zone}"),
  ])
}
