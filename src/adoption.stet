// Takes over the keys that the resolver already trusts, which need no hold-down.
import error
import io
import ./dnskey { Dnskey, Flags, KeyId }
import ./inbox
import ./key_log { log_changes }
import ./records { Record }
import ./rollover { State }
import ./store { Store }
import ./tracker { Change, Tracker }

table Outcome     | label: Str {
  revoked         | "revoked"
  trusted_already | "trusted already"
  not_adopted     | "not adopted"
  adopted         | "adopted"
}

// `key` is the key's first record, without the revoke bit.
data Fate { key: Dnskey, outcome: Outcome }

data Adoption {
  fates: Map<KeyId, Fate>,  // in order of first appearance
  changes: List<Change>,
}

pub fn run(inbox_path: Path, store: Store) {
  // Its only write is one commit, so it's all or nothing, and no waiting file is touched.
  claim never uses files except [files.read, Store.commit]
  claim Store.commit.calls.size <= 1 and apply.calls.size <= 1
  claim if succeeds { Store.commit returned _ }
  claim before Console.print { Store.commit returned _ }

  // It goes by the saved state, the anchor file and the folder of observations.
  claim never uses Store.load except [Store.resume]
  claim before Store.load(source) { identical(source, store) }
  claim before io.Folder.open_to_read(path) { path == inbox_path }
  claim before inbox.waiting_revocations(folder) {
    any io.Folder.open_to_read returned opened { identical(opened, folder) }
  }

  claim before records.parse(zone, contents) {
    zone == store.zone and io.read(store.anchor_path) returned contents
  }

  claim before apply(tracker, listed, waiting) {
    last Store.load returned saved
      and identical(tracker, saved else Tracker.new())
      and last records.parse returned parsed
      and identical(parsed, listed)
      and last inbox.waiting_revocations returned found
      and identical(found, waiting)
  }

  // What's saved is the outcome of that, and it has a trusted key.
  claim before Store.commit(target, tracker) {
    identical(target, store)
      and last apply(updated) returned _
      and identical(updated, tracker)
      and any _, entry in tracker.keys { entry.state.is_trusted() }
  }

  folder = io.Folder.open_to_read(inbox_path)
  var tracker = store.resume()
  listed = records.parse(store.zone, io.read(store.anchor_path)) catch records.BadLine(bad) {
    fail error.other("{store.anchor_path.display()}: {bad}")
  }

  adoption = apply(edit tracker, listed, inbox.waiting_revocations(folder))
  if not tracker.keys.any((_, entry) => entry.state.is_trusted()) {
    fail error.other("no key would be trusted, so nothing was adopted")
  }

  log_changes(adoption.changes)
  store.commit(tracker)
  for _, fate in adoption.fates { Console.print("key {fate.key.tag()}: {fate.outcome.label}") }
}

// `waiting` has a record with the revoke bit for each key that a waiting observation would revoke.
fn apply(edit tracker: Tracker, listed: [Record], waiting: Map<KeyId, Dnskey>) -> Adoption {
  proved require every id, key in waiting { key.id == id and key.flags.is_revoked }

  // Each of the file's keys gets the first outcome that fits, and no other key gets one.
  claim every id: KeyId {
    result.fates.get(id)?.outcome == outcome_of(id, (old tracker).state_of(id), listed, waiting)
  }

  // That's one event in its history at most, so the rules in history.stet go on holding.
  claim every id: KeyId {
    spec was = (old tracker).standing(id)
    tracker.standing(id) == match outcome_of(id, was.state, listed, waiting) {
      some(:revoked) => was.after_one(:revoked_without_date)
      some(:adopted) => was.after_one(:adopted)
      none if was.state.is_trusted() and waiting.has(id) => was.after_one(:revoked_without_date)
      else => was
    }
  }

  // These are the harms. Trust goes only to a key that the file lists and that nothing revokes.
  claim every id: KeyId {
    spec was = (old tracker).state_of(id)
    if tracker.state_of(id).is_trusted() and not was.is_trusted() {
      is_listed(listed, id) and not was.is_retired() and not is_revoked(id, was, listed, waiting)
    }
  }

  // Listed or not, no key is left trusted that a waiting observation would revoke.
  claim every id, _ in waiting { not tracker.state_of(id).is_trusted() }

  // Nothing but a revocation costs a key its trust or its wait, and no file becomes late.
  claim tracker.latest == old tracker.latest
  claim every id: KeyId {
    spec was = (old tracker).state_of(id)
    tracker.state_of(id) == was
      or (tracker.state_of(id).is_trusted() and not was.is_trusted())
      or is_revoked(id, was, listed, waiting)
  }

  of_listed = listed.map(record => waiting.get(record.key.id) else record.key)
  of_trusted = waiting.values().filter(key => tracker.state_of(key.id).is_trusted())
  var changes = tracker.revoke(of_listed + of_trusted)
  pending = Set.of(listed.filter(record => record.is_pending).map(record => record.key.id))
  var fates = Map<KeyId, Fate>()
  spec after_revoking = tracker
  prove every id: KeyId {
    spec was = (old tracker).standing(id)
    tracker.standing(id)
      == if is_revoked(id, was.state, listed, waiting) {
        was.after_one(:revoked_without_date)
      } else {
        was
      }
  }

  prove every id: KeyId {
    pending.has(id) == any record in listed { record.key.id == id and record.is_pending }
  }

  for at, record in listed {
    invariant every id: KeyId { fates.has(id) == is_listed(listed[..at], id) }
    invariant every id, fate in fates {
      fate.outcome == decide(after_revoking.state_of(id), pending.has(id))
    }

    invariant tracker.latest == after_revoking.latest
    invariant every id: KeyId {
      tracker.state_of(id)
        == if fates.get(id)?.outcome == :adopted { :valid } else { after_revoking.state_of(id) }
    }

    id = record.key.id
    if fates.has(id) { continue }
    key = Dnskey { flags: Flags { ..record.key.flags, is_revoked: false }, id }
    outcome = decide(tracker.state_of(id), pending.has(id))
    if outcome == :adopted and tracker.adopt(key) is some(change) { changes.push(change) }
    fates[id] = Fate { key, outcome }
  }

  Adoption { fates, changes }
}

table decide(state: State, is_pending: Bool) -> Outcome {
  :revoked(_) or :removed | _     => :revoked
  :valid or :missing      | _     => :trusted_already
  _                       | true  => :not_adopted
  _                       | false => :adopted
}

spec fn outcome_of(
  id: KeyId,
  was: State,
  listed: [Record],
  waiting: Map<KeyId, Dnskey>,
) -> Outcome? {
  if not is_listed(listed, id) { return none }
  if was.is_retired() or is_revoked(id, was, listed, waiting) { return :revoked }
  if was.is_trusted() { return :trusted_already }
  if any record in listed { record.key.id == id and record.is_pending } { return :not_adopted }
  :adopted
}

spec fn is_listed(listed: [Record], id: KeyId) -> Bool {
  any record in listed { record.key.id == id }
}

spec fn is_revoked(id: KeyId, was: State, listed: [Record], waiting: Map<KeyId, Dnskey>) -> Bool {
  (was.is_trusted() and waiting.has(id)) or any record in listed {
    record.key.id == id and (record.key.flags.is_revoked or waiting.has(id))
  }
}
