// The loop that waits for observations and acts on them.
import error
import file_watch
import io
import logging
import tasks
import ./inbox
import ./rollover { Policy }
import ./store { Store }
import ./tracker { Tracker }
import ./update

// An abandoned file causes no event, so unfinished ones are looked at this often.
const recheck_interval = 10s

// Runs until it's canceled or a file operation fails. It's safe to kill at any point, because an
// observation is only deleted once the state has been saved.
pub fn run(inbox_path: Path, store: Store, policy: Policy) {
  claim before inbox.clear(_, batch) {
    last update.apply(batch: applied) returned _
      and identical(applied, batch)
      and after update.apply returned _ { Store.commit returned _ }
  }

  // The watch begins before the first listing, so that no file can arrive unseen between the two.
  var watch = file_watch.watch_tree(inbox_path, ["/{inbox.rejected_folder}"])
  folder = io.Folder.open_to_edit(inbox_path)
  var tracker = load(store)

  // The last run may have stopped between saving the state and replacing the anchor file.
  var is_first_round = true
  loop {
    batch = inbox.read_batch(folder)
    if is_first_round or not batch.is_empty() {
      update.apply(edit tracker, batch, Clock.now(), policy)
      store.commit(tracker)
      inbox.clear(folder, batch)
    }

    is_first_round = false
    wait_for_change(edit watch, if batch.has_unfinished { recheck_interval } else { forever })
    if tasks.is_canceled() { return }
  }
}

fn load(store: Store) -> Tracker {
  tracker = store.load() else {
    logging.warn("there's no saved state, so every key begins a hold-down")
    return Tracker.new()
  }

  logging.info("resumed", [("latest_observation", "{tracker.latest}")])
  tracker
}

// It doesn't matter what changed, or whether events were lost, since each round lists the folder.
fn wait_for_change(edit watch: file_watch.TreeWatch, limit: Duration) {
  changes = tasks.limit_waits(limit, () => watch.next()) else return
  if changes.any(change => change.kind is :watch_ended) {
    fail error.other("the folder of observations was moved or removed")
  }
}
