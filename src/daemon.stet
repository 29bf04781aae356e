// The loop that waits for observations and acts on them.
import error
import file_watch
import io
import tasks
import ./batching
import ./clearing
import ./dnskey { KeyId }
import ./rollover { Policy }
import ./silence { Silence, Time }
import ./store { Store }
import ./tracker { Tracker }
import ./update

// There's no event when a file is abandoned, or for most ways of replacing the folder, so the
// folder is also looked at this often.
const recheck_interval = 10s

const folder_is_gone = "the folder of observations was moved or removed"

// Runs until it's canceled or a file operation fails. It's safe to kill at any point, because an
// observation is only deleted once the state has been saved. The folder is already being watched,
// so no file can arrive unseen between the first listing and the first wait.
pub fn run(inbox_path: Path, store: Store, policy: Policy, edit watch: file_watch.TreeWatch) {
  // There's one tracker. It begins as the one that was saved, and only batches change it.
  claim Store.load.calls.size <= 1
  claim before update.apply(tracker) {
    if update.apply called {
      last update.apply(previous) returned _ and identical(previous, tracker)
    } else {
      last Store.load returned saved and identical(tracker, saved else Tracker.new())
    }
  }

  claim before Store.commit(_, tracker) {
    last update.apply(updated) returned _ and identical(updated, tracker)
  }

  claim never uses Store.load except [Store.resume]
  claim before Store.load(source) { identical(source, store) }
  claim before Store.commit(target) { identical(target, store) }

  // Each batch is applied as it was read, with the true time and the operator's settings.
  claim before update.apply(_, batch, now, settings) {
    last batching.read_batch returned found
      and identical(found, batch)
      and last Clock.now returned time
      and time == now
      and settings == policy
  }

  // No revocation that was loaded or read is missing from a state that's saved.
  claim before Store.commit(_, tracker) {
    every id: KeyId {
      if was_revoked(id) { tracker.state_of(id).is_retired() }
    }
  }

  // A file is only cleared away once its batch has been applied and the state saved.
  claim before clearing.clear(_, batch) {
    last update.apply(batch: applied) returned _
      and identical(applied, batch)
      and after update.apply returned _ { Store.commit returned _ }
  }

  // It never sits idle with the anchor file unchecked, or with a batch that it hasn't dealt with.
  claim before wait_for_change {
    Store.commit returned _
      and last batching.read_batch returned batch
      and (batch.is_empty()
        or (last clearing.clear(_, cleared) returned _ and identical(cleared, batch)))
  }

  // Nor does it sit idle without having checked for silence, once the batch was dealt with.
  claim Silence.new.calls.size <= 1
  claim before Silence.new(query_interval, started) {
    query_interval == policy.query_interval and last read_clocks returned time and time == started
  }

  claim before wait_for_change(_, limit) {
    limit <= 10s and after batching.read_batch returned _ { Silence.check returned _ }
  }

  claim before Silence.check(_, latest, has_unsettled, now) {
    last Store.commit(_, saved) returned _
      and latest == saved.latest
      and last batching.read_batch returned batch
      and has_unsettled == (batch.unsettled.size > 0)
      and last read_clocks returned time
      and time == now
  }

  folder = io.Folder.open_to_edit(inbox_path)
  var tracker = store.resume()
  var held = batching.HeldSince()
  var silence = Silence.new(policy.query_interval, read_clocks())

  // The last run may have stopped between saving the state and replacing the anchor file.
  var is_first_round = true
  loop {
    invariant is_first_round
      or (last Store.commit(_, saved) returned _ and saved.latest == tracker.latest)

    check_in_place(folder, inbox_path)

    // A silence is only known up to the listing, however long the rest of the round takes.
    listed_at = read_clocks()
    batch = batching.read_batch(folder, edit held, listed_at.steady)
    if is_first_round or not batch.is_empty() {
      update.apply(edit tracker, batch, Clock.now(), policy)
      store.commit(tracker)
      clearing.clear(folder, batch)
    }

    is_first_round = false
    silence.check(tracker.latest, not batch.unsettled.is_empty(), listed_at)
    wait_for_change(edit watch, min(recheck_interval, silence.time_to_alarm(listed_at)))
    if tasks.is_canceled() { return }
  }
}

fn read_clocks() -> Time {
  claim Clock.now returned result.wall and Clock.monotonic returned result.steady

  Time { wall: Clock.now(), steady: Clock.monotonic() }
}

spec fn was_revoked(id: KeyId) -> Bool {
  (any Store.load returned some(saved) { saved.state_of(id).is_retired() })
    or any batching.read_batch returned batch { update.revokes(batch, id) }
}

// The resolver finds the folder by its path, so nothing more will arrive in one that's elsewhere.
fn check_in_place(folder: io.Folder, path: Path) {
  is_in_place =
    io.stat(path) is some(named) and folder.stat() is some(opened) and named.is_same_file(opened)
  if not is_in_place { fail error.other(folder_is_gone) }
}

// It doesn't matter what changed, or whether events were lost, since each round lists the folder.
fn wait_for_change(edit watch: file_watch.TreeWatch, limit: Duration) {
  changes = tasks.limit_waits(limit, () => watch.next()) else return
  if changes.any(change => change.kind is :watch_ended) { fail error.other(folder_is_gone) }
}
