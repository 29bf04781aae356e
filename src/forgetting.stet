// Takes one key off the books, when the operator names it by its tag.
import error
import io
import ./anchor_file
import ./inbox
import ./store { Store }
import ./tracker { Change, Tracker }
import ./update

table Refusal  | message: LogLine {
  unknown_tag  | "no key has that tag"
  shared_tag   | "at least two keys have that tag"
  none_trusted | "no key would be trusted, so the anchor file couldn't be rewritten"
}

pub fn run(inbox_path: Path, store: Store, tag: u16) {
  // These would stop a normal start. The anchor file is read now, while nothing has changed.
  _watch = inbox.watch(inbox_path)
  _folder = io.Folder.open_to_read(inbox_path)
  var tracker = store.resume()
  anchors = io.read(store.anchor_path) catch io.Error { reason: :missing, .. } { [] }

  change = apply(edit tracker, tag) catch refusal {
    var message: LogLine = "can't forget key {tag}: {refusal.message}"

    // An earlier run may have been stopped between saving the state and replacing the anchor file.
    if refusal == :unknown_tag and anchor_file.has_comment(anchors, tag) {
      io.sync_parent(store.state_path)  // Or a power cut could still undo that save.
      message.add(". The anchor file still shows it, until a normal start rewrites that file")
    }

    fail error.other(message)
  }

  update.log_changes([change])
  store.commit(tracker)
  Console.print("key {tag}: forgotten")
}

fn apply(edit tracker: Tracker, tag: u16) -> Change {
  named = tracker.keys.filter_map((id, entry) => {
    if entry.is_shown() and entry.key(id).tag() == tag { id } else { none }
  })

  id = named.first() else fail Refusal.unknown_tag
  if named.size > 1 { fail Refusal.shared_tag }

  // Otherwise the old anchor file would stay, and the resolver would go on trusting what it lists.
  if not tracker.keys.any((other, entry) => other != id and entry.state.is_trusted()) {
    fail Refusal.none_trusted
  }

  tracker.forget(id)
}
