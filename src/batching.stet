// Decides which of the inbox's files to deal with now, and which have to wait for others.
import io
import ./dnskey { Dnskey }
import ./inbox {
  Accepted, Findings, Rejected, examine_all, is_in_order, nothing_known, time_to_finish,
}
import ./observation { Observation }

// The files to deal with now.
pub data Batch {
  accepted: List<Accepted> = [],  // in the order in which they were seen
  rejected: List<Rejected> = [],
  // What the files say so far that are unfinished, or that arrived while the batch was being read.
  // They stay in the folder, but may already keep a key from gaining trust.
  unsettled: List<Observation> = [],
}

pub fn Batch.is_empty(self) -> Bool {
  // The daemon skips an empty batch, and even a rejected file has to restart the waits.
  claim result == (@accepted.size + @rejected.size == 0)

  @accepted.is_empty() and @rejected.is_empty()
}

// When the files of each time were first held back. A modified time can't tell that, since a move
// keeps it. Files of one time share a wait, so that none of them gets ahead of the others.
pub type HeldSince = Map<Moment, MonotonicTime>

// What the whole files may have to wait for.
type Obstacle = unfinished_file | bad_arrival | whole_arrivals(oldest: Moment) | nothing

// Reads the observations in the folder, and changes no file. A listing can miss a file that arrives
// meanwhile, and yet find a later one. So once the files have been read, a second listing finds all
// that arrived before any of them.
pub fn read_batch(folder: io.Folder, edit held: HeldSince, now: MonotonicTime) -> Batch {
  claim never uses files except [files.read]
  claim if succeeds { is_in_order(result.accepted) }

  // The batch is what `settle` makes of the folder's files, and of all that have changed since.
  claim never uses inbox.examine except [examine_all]
  claim before examine_all(_, entries) {
    if examine_all called {
      after examine_all returned _ { io.Folder.list(_, "") returned _ }
        and last io.Folder.list returned listed
        and last examine_all(_, earlier) returned _
        and every entry in listed { earlier.has(entry) or entries.has(entry) }
    } else {
      last io.Folder.list(_, "") returned listed and identical(entries, listed)
    }
  }

  claim examine_all.calls.size <= 2 and settle.calls.size <= 1
  claim before settle(found, arrivals, since, time) {
    examine_all.calls.size == 2
      and examine_all.calls[0].result == found
      and last examine_all returned second
      and identical(arrivals, second)
      and identical(since, old held)
      and time == now
  }

  claim if succeeds { last settle returned batch and identical(result, batch) }

  entries = folder.list()
  found = examine_all(folder, entries)
  known = Map.of(entries, entry => (entry.name, entry.stat))
  arrivals = examine_all(folder, folder.list().filter(entry => known.get(entry.name) != entry.stat))
  settle(found, arrivals, edit held, now)
}

// Decides which files to apply now. `arrivals` came while those that were `found` were being read,
// and may themselves have come after files that are still unknown, so they give no trust yet.
fn settle(found: Findings, arrivals: Findings, edit held: HeldSince, now: MonotonicTime) -> Batch {
  proved require is_in_order(found.accepted) and is_in_order(arrivals.accepted)
  spec has_unfinished_file = found.unfinished.size + arrivals.unfinished.size > 0
  spec has_bad_arrival = arrivals.rejected.size > 0
  claim is_in_order(result.accepted) and identical(result.rejected, found.rejected)

  // An arrival is only applied beside a rejected file, and then none waits.
  claim every each in result.accepted {
    found.accepted.has(each) or (found.rejected.size > 0 and arrivals.accepted.has(each))
  }

  claim if found.rejected.size > 0 {
    every each in found.accepted + arrivals.accepted { result.accepted.has(each) }
  }

  // Otherwise the batch tells of every unfinished file and every arrival.
  claim every so_far in found.unfinished + arrivals.unfinished { result.unsettled.has(so_far) }
  claim if found.rejected.is_empty() {
    (arrivals.rejected.is_empty() or result.unsettled.has(nothing_known))
      and every each in arrivals.accepted { stands_for(result.unsettled, each.observation) }
  }

  // It tells of nothing else.
  claim every so_far in result.unsettled {
    found.unfinished.has(so_far)
      or arrivals.unfinished.has(so_far)
      or (so_far == nothing_known and has_bad_arrival)
      or any each in arrivals.accepted { each.observation == so_far }
  }

  // A file that's held back is newer than the rest. It waits a minute for an unfinished file or a
  // bad arrival, and one round for a whole arrival that's no newer.
  claim every each in found.accepted {
    spec seen = each.observation.seen
    result.accepted.has(each)
      or ((every other in result.accepted { other.observation.seen < seen })
        and held.get(seen) == ((old held).get(seen) else now)
        and if has_unfinished_file or has_bad_arrival {
          not has_waited(old held, seen, now)
        } else {
          not (old held).has(seen)
            and any other in arrivals.accepted { other.observation.seen <= seen }
        })
  }

  // Whatever its modified time, a file gets past either only once it or a newer one has waited.
  claim if found.rejected.is_empty() and result.accepted.last() is some(newest) {
    spec seen = newest.observation.seen
    if has_unfinished_file or has_bad_arrival {
      has_waited(old held, seen, now)
    } else {
      (old held).has(seen) or every each in arrivals.accepted { seen < each.observation.seen }
    }
  }

  var batch = Batch {
    accepted: found.accepted,
    rejected: found.rejected,
    unsettled: found.unfinished + arrivals.unfinished,
  }

  // A file that waited beside a rejected one would count toward a hold-down that spans it.
  if not batch.rejected.is_empty() {
    batch.accepted.extend(arrivals.accepted)
    batch.accepted.sort_by(each => each.observation.seen)
    held.clear()
    return batch
  }

  // A bad arrival may lack any key, and is rejected in the next round.
  if not arrivals.rejected.is_empty() { batch.unsettled.push(nothing_known) }
  hold_back(edit batch.accepted, obstacle_of(found, arrivals), edit held, now)
  batch.unsettled.extend(oldest_of_each_key_set(arrivals.accepted))
  batch
}

fn obstacle_of(found: Findings, arrivals: Findings) -> Obstacle {
  if found.unfinished.size + arrivals.unfinished.size > 0 { return :unfinished_file }
  if not arrivals.rejected.is_empty() { return :bad_arrival }
  oldest = arrivals.accepted.first() else return :nothing
  :whole_arrivals(oldest.observation.seen)
}

// Leaves just the files that are due, and any older ones.
fn hold_back(
  edit files: List<Accepted>,
  obstacle: Obstacle,
  edit held: HeldSince,
  now: MonotonicTime,
) {
  proved require is_in_order(files)
  claim is_in_order(files) and every each in files { (old files).has(each) }
  claim if files.last() is some(newest) { is_due(newest.observation.seen, obstacle, old held, now) }

  // A file that's held back is newer than the rest, and its wait never starts over.
  claim every file in old files {
    spec seen = file.observation.seen
    files.has(file)
      or (not is_due(seen, obstacle, old held, now)
        and held.get(seen) == ((old held).get(seen) else now)
        and every each in files { each.observation.seen < seen })
  }

  last_due = files.find_last_where(each => is_due(each.observation.seen, obstacle, held, now))
  waiting = files.split_off(if last_due is some(at) { at + 1 } else { 0 })
  held = Map.of(waiting, each => (each.observation.seen, held.get(each.observation.seen) else now))
}

fn is_due(seen: Moment, obstacle: Obstacle, held: HeldSince, now: MonotonicTime) -> Bool {
  match obstacle {
    // Either may lack a key whose hold-down a newer file would end, so it gets time to be finished
    // or rejected.
    :unfinished_file | :bad_arrival => has_waited(held, seen, now)
    // If an earlier round found the file, this round has found all that arrived before it.
    :whole_arrivals(oldest) => seen < oldest or held.has(seen)
    :nothing => true
  }
}

fn has_waited(held: HeldSince, seen: Moment, now: MonotonicTime) -> Bool {
  claim result == (held.has(seen) and now - held[seen] >= 1m)

  held.get(seen) is some(since) and now - since >= time_to_finish
}

// The others would hold back no more, and each is compared with every file in the batch.
fn oldest_of_each_key_set(files: [Accepted]) -> List<Observation> {
  proved require is_in_order(files)
  claim every each in files { stands_for(result, each.observation) }
  claim every oldest in result {
    any each in files { each.observation == oldest }
  }

  var key_sets = Set<List<Dnskey>>(), oldest = List<Observation>()
  for at, each in files {
    invariant every keys in key_sets {
      any first in oldest { first.keys == keys }
    }

    invariant every first in oldest {
      any file in files[..at] { file.observation == first }
    }

    if key_sets.has(each.observation.keys) { continue }
    key_sets.add(each.observation.keys)
    oldest.push(each.observation)
  }

  oldest
}

spec fn stands_for(unsettled: [Observation], observation: Observation) -> Bool {
  any other in unsettled {
    other.keys == observation.keys and other.seen <= observation.seen
  }
}
