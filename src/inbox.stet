// The folder that the resolver drops observations into.
import file_watch
import io
import ./dnskey { Dnskey, KeyId }
import ./observation { Observation }

const rejected_folder = "rejected"

// A key set has to fit in a DNS message of 64 KiB, so this is generous.
const max_file_bytes = 1 << 20

// How long a file may go unwritten before it's taken to have been abandoned halfway, and so how
// long the others wait for it.
pub const time_to_finish = 1m

// How far the resolver's clock may be ahead of ours.
pub const max_clock_skew = 5m

// `stat` tells whether the file has changed since it was read.
pub data File { name: Text, stat: io.Stat }
pub data Accepted { file: File, observation: Observation }

pub data Rejected {
  file: File,
  reason: LogLine,
  keys: List<Dnskey> = [],  // only if its date was its one fault, since its revocations then count
}

// What some files turned out to be, before anything is decided about them.
pub data Findings {
  accepted: List<Accepted> = [],  // in the order in which they were seen
  rejected: List<Rejected> = [],
  unfinished: List<Observation> = [],  // what each says so far
}

// The files to deal with now.
pub data Batch {
  accepted: List<Accepted> = [],  // in the order in which they were seen
  rejected: List<Rejected> = [],
  // What the files say so far that are unfinished, or that arrived while the batch was being read.
  // They stay in the folder, but may already keep a key from gaining trust.
  unsettled: List<Observation> = [],
}

pub fn Batch.is_empty(self) -> Bool {
  // The daemon skips an empty batch, and even a rejected file has to restart the waits.
  claim result == (@accepted.size + @rejected.size == 0)

  @accepted.is_empty() and @rejected.is_empty()
}

// When the files of each time were first held back. A modified time can't tell that, since a move
// keeps it. Files of one time share a wait, so that none of them gets ahead of the others.
pub type HeldSince = Map<Moment, MonotonicTime>

// What the whole files may have to wait for.
type Obstacle = unfinished_file | bad_arrival | whole_arrivals(oldest: Moment) | nothing

type Verdict =
  | accepted(Observation)
  | ahead(Observation)
  | rejected(LogLine)
  | unfinished(Observation)
  | gone

// An unfinished file that can't be made out yet may be from any time, and may lack any key.
const nothing_known = Observation { seen: Moment.epoch(), keys: [] }

pub fn is_observation(name: Str) -> Bool { name.ends_with(".keys") and not name.starts_with(".") }

pub fn watch(path: Path) -> file_watch.TreeWatch {
  file_watch.watch_tree(path, ["/{rejected_folder}"])
}

// Reads the observations in the folder, and changes no file. A listing can miss a file that arrives
// meanwhile, and yet find a later one. So once the files have been read, a second listing finds all
// that arrived before any of them.
pub fn read_batch(folder: io.Folder, edit held: HeldSince, now: MonotonicTime) -> Batch {
  claim never uses files except [files.read]
  claim if succeeds { is_in_order(result.accepted) }

  // The batch is what `settle` makes of the folder's files, and of all that have changed since.
  claim never uses examine except [examine_all]
  claim before examine_all(_, entries) {
    if examine_all called {
      after examine_all returned _ { io.Folder.list(_, "") returned _ }
        and last io.Folder.list returned listed
        and last examine_all(_, earlier) returned _
        and every entry in listed { earlier.has(entry) or entries.has(entry) }
    } else {
      last io.Folder.list(_, "") returned listed and identical(entries, listed)
    }
  }

  claim examine_all.calls.size <= 2 and settle.calls.size <= 1
  claim before settle(found, arrivals, since, time) {
    examine_all.calls.size == 2
      and examine_all.calls[0].result == found
      and last examine_all returned second
      and identical(arrivals, second)
      and identical(since, old held)
      and time == now
  }

  claim if succeeds { last settle returned batch and identical(result, batch) }

  entries = folder.list()
  found = examine_all(folder, entries)
  known = Map.of(entries, entry => (entry.name, entry.stat))
  arrivals = examine_all(folder, folder.list().filter(entry => known.get(entry.name) != entry.stat))
  settle(found, arrivals, edit held, now)
}

// Passes on one verdict at a time, in the listing's order, so that a caller keeps only what it
// needs.
fn examine_each(folder: io.Folder, entries: [io.Entry], handle: fn(take File, take Verdict)) {
  // It examines the *.keys files, and nothing else.
  claim before examine(_, file) { is_observation(file.name) }
  claim if succeeds {
    every entry in entries {
      if is_observation(entry.name) and entry.stat.kind != :folder {
        examine(_, File { name: entry.name, stat: entry.stat }) returned _
      }
    }
  }

  for entry in entries {
    if not is_observation(entry.name) or entry.stat.kind == :folder { continue }
    file = File { name: entry.name, stat: entry.stat }
    verdict = examine(folder, file)
    handle(file, verdict)
  }
}

fn examine_all(folder: io.Folder, entries: [io.Entry]) -> Findings {
  claim never uses files except [files.read]
  claim if succeeds { is_in_order(result.accepted) }
  claim if succeeds { examine_each(_, entries) returned _ }
  claim never uses examine except [examine_each]

  // Each observation is what `examine` made of its file.
  claim if succeeds {
    every each in result.accepted { examine(_, each.file) returned :accepted(each.observation) }
  }

  // Every file that's still there is reported.
  claim if succeeds {
    every examine(_, file) returned verdict { result.reports(file, verdict) }
  }

  // No file is rejected, and none is unfinished, except on `examine`'s word.
  claim if succeeds {
    every each in result.rejected {
      (examine(_, each.file) returned :rejected(_) and each.keys.is_empty())
        or any examine(_, file) returned :ahead(observation) {
          file == each.file and observation.keys == each.keys
        }
    }
  }

  claim if succeeds {
    every so_far in result.unfinished { examine returned :unfinished(so_far) }
  }

  var found = Findings {}
  examine_each(folder, entries, (file, verdict) => found.add(file, verdict))
  prove every examine(_, file) returned verdict { found.reports(file, verdict) }

  spec unsorted = found.accepted
  found.accepted.sort_by(each => each.observation.seen)

  // This step shortens the search.
  prove every each in unsorted { found.accepted.has(each) }

  found
}

fn Findings.add(edit self, take file: File, take verdict: Verdict) {
  match verdict {
    :accepted(observation) => @accepted.push(Accepted { file, observation })
    :ahead(Observation { seen, keys }) =>
      @rejected.push(Rejected { file, reason: "{seen} is in the future", keys })
    :rejected(reason) => @rejected.push(Rejected { file, reason })
    :unfinished(so_far) => @unfinished.push(so_far)
    :gone => {}
  }
}

spec fn Findings.reports(self, file: File, verdict: Verdict) -> Bool {
  match verdict {
    :accepted(observation) => @accepted.has(Accepted { file, observation })
    :ahead(observation) => any each in @rejected { each.keys == observation.keys }
    :rejected(_) => @rejected.size > 0
    :unfinished(so_far) => @unfinished.has(so_far)
    :gone => true
  }
}

// Decides which files to apply now. `arrivals` came while those that were `found` were being read,
// and may themselves have come after files that are still unknown, so they give no trust yet.
fn settle(found: Findings, arrivals: Findings, edit held: HeldSince, now: MonotonicTime) -> Batch {
  proved require is_in_order(found.accepted) and is_in_order(arrivals.accepted)
  spec has_unfinished_file = found.unfinished.size + arrivals.unfinished.size > 0
  spec has_bad_arrival = arrivals.rejected.size > 0
  claim is_in_order(result.accepted) and identical(result.rejected, found.rejected)

  // An arrival is only applied beside a rejected file, and then none waits.
  claim every each in result.accepted {
    found.accepted.has(each) or (found.rejected.size > 0 and arrivals.accepted.has(each))
  }

  claim if found.rejected.size > 0 {
    every each in found.accepted + arrivals.accepted { result.accepted.has(each) }
  }

  // Otherwise the batch tells of every unfinished file and every arrival.
  claim every so_far in found.unfinished + arrivals.unfinished { result.unsettled.has(so_far) }
  claim if found.rejected.is_empty() {
    (arrivals.rejected.is_empty() or result.unsettled.has(nothing_known))
      and every each in arrivals.accepted { stands_for(result.unsettled, each.observation) }
  }

  // It tells of nothing else.
  claim every so_far in result.unsettled {
    found.unfinished.has(so_far)
      or arrivals.unfinished.has(so_far)
      or (so_far == nothing_known and has_bad_arrival)
      or any each in arrivals.accepted { each.observation == so_far }
  }

  // A file that's held back is newer than the rest. It waits a minute for an unfinished file or a
  // bad arrival, and one round for a whole arrival that's no newer.
  claim every each in found.accepted {
    spec seen = each.observation.seen
    result.accepted.has(each)
      or ((every other in result.accepted { other.observation.seen < seen })
        and held.get(seen) == ((old held).get(seen) else now)
        and if has_unfinished_file or has_bad_arrival {
          not has_waited(old held, seen, now)
        } else {
          not (old held).has(seen)
            and any other in arrivals.accepted { other.observation.seen <= seen }
        })
  }

  // Whatever its modified time, a file gets past either only once it or a newer one has waited.
  claim if found.rejected.is_empty() and result.accepted.last() is some(newest) {
    spec seen = newest.observation.seen
    if has_unfinished_file or has_bad_arrival {
      has_waited(old held, seen, now)
    } else {
      (old held).has(seen) or every each in arrivals.accepted { seen < each.observation.seen }
    }
  }

  var batch = Batch {
    accepted: found.accepted,
    rejected: found.rejected,
    unsettled: found.unfinished + arrivals.unfinished,
  }

  // A file that waited beside a rejected one would count toward a hold-down that spans it.
  if not batch.rejected.is_empty() {
    batch.accepted.extend(arrivals.accepted)
    batch.accepted.sort_by(each => each.observation.seen)
    held.clear()
    return batch
  }

  // A bad arrival may lack any key, and is rejected in the next round.
  if not arrivals.rejected.is_empty() { batch.unsettled.push(nothing_known) }
  hold_back(edit batch.accepted, obstacle_of(found, arrivals), edit held, now)
  batch.unsettled.extend(oldest_of_each_key_set(arrivals.accepted))
  batch
}

fn obstacle_of(found: Findings, arrivals: Findings) -> Obstacle {
  if found.unfinished.size + arrivals.unfinished.size > 0 { return :unfinished_file }
  if not arrivals.rejected.is_empty() { return :bad_arrival }
  oldest = arrivals.accepted.first() else return :nothing
  :whole_arrivals(oldest.observation.seen)
}

// The others would hold back no more, and each is compared with every file in the batch.
fn oldest_of_each_key_set(files: [Accepted]) -> List<Observation> {
  proved require is_in_order(files)
  claim every each in files { stands_for(result, each.observation) }
  claim every oldest in result {
    any each in files { each.observation == oldest }
  }

  var key_sets = Set<List<Dnskey>>(), oldest = List<Observation>()
  for at, each in files {
    invariant every keys in key_sets {
      any first in oldest { first.keys == keys }
    }

    invariant every first in oldest {
      any file in files[..at] { file.observation == first }
    }

    if key_sets.has(each.observation.keys) { continue }
    key_sets.add(each.observation.keys)
    oldest.push(each.observation)
  }

  oldest
}

spec fn stands_for(unsettled: [Observation], observation: Observation) -> Bool {
  any other in unsettled {
    other.keys == observation.keys and other.seen <= observation.seen
  }
}

// A record with the revoke bit for each key that the waiting files would revoke. Unlike a batch, it
// counts the files that an unfinished one is holding up.
pub fn waiting_revocations(folder: io.Folder) -> Map<KeyId, Dnskey> {
  claim never uses files except [files.read]

  // It goes by the whole folder.
  claim never uses examine except [examine_each]
  claim if succeeds { io.Folder.list(_, "") returned _ }
  claim if succeeds {
    after io.Folder.list returned entries { examine_each(_, entries) returned _ }
  }

  // It has the revocations of the files that are well formed, whatever their dates, and no others.
  claim if succeeds {
    every examine(_, _) returned verdict {
      every key in verdict.keys() { not key.flags.is_revoked or result.has(key.id) }
    }
  }

  claim if succeeds {
    every id, key in result {
      key.id == id
        and key.flags.is_revoked
        and any examine(_, _) returned verdict { verdict.keys().has(key) }
    }
  }

  var revocations = Map<KeyId, Dnskey>()
  examine_each(folder, folder.list(), (_, verdict) => {
    if verdict is not :accepted(observation) | :ahead(observation) { return }
    for key in observation.keys {
      if key.flags.is_revoked { revocations[key.id] = key }
    }
  })

  revocations
}

spec fn Verdict.keys(self) -> [Dnskey] {
  if self is :accepted(observation) | :ahead(observation) { observation.keys } else { [] }
}

// Leaves just the files that are due, and any older ones.
fn hold_back(
  edit files: List<Accepted>,
  obstacle: Obstacle,
  edit held: HeldSince,
  now: MonotonicTime,
) {
  proved require is_in_order(files)
  claim is_in_order(files) and every each in files { (old files).has(each) }
  claim if files.last() is some(newest) { is_due(newest.observation.seen, obstacle, old held, now) }

  // A file that's held back is newer than the rest, and its wait never starts over.
  claim every file in old files {
    spec seen = file.observation.seen
    files.has(file)
      or (not is_due(seen, obstacle, old held, now)
        and held.get(seen) == ((old held).get(seen) else now)
        and every each in files { each.observation.seen < seen })
  }

  last_due = files.find_last_where(each => is_due(each.observation.seen, obstacle, held, now))
  waiting = files.split_off(if last_due is some(at) { at + 1 } else { 0 })
  held = Map.of(waiting, each => (each.observation.seen, held.get(each.observation.seen) else now))
}

fn is_due(seen: Moment, obstacle: Obstacle, held: HeldSince, now: MonotonicTime) -> Bool {
  match obstacle {
    // Either may lack a key whose hold-down a newer file would end, so it gets time to be finished
    // or rejected.
    :unfinished_file | :bad_arrival => has_waited(held, seen, now)
    // If an earlier round found the file, this round has found all that arrived before it.
    :whole_arrivals(oldest) => seen < oldest or held.has(seen)
    :nothing => true
  }
}

fn has_waited(held: HeldSince, seen: Moment, now: MonotonicTime) -> Bool {
  claim result == (held.has(seen) and now - held[seen] >= 1m)

  held.get(seen) is some(since) and now - since >= time_to_finish
}

pub spec fn is_in_order(files: [Accepted]) -> Bool {
  every later in 0..files.size {
    every earlier in 0..later {
      files[earlier].observation.seen <= files[later].observation.seen
    }
  }
}

fn File.is_recent(self, now: Moment) -> Bool {
  (now - @stat.modified.moment()).abs() < time_to_finish
}

fn examine(folder: io.Folder, file: File) -> Verdict {
  // An observation is what the file held, and is accepted if it's at most five minutes ahead.
  claim if succeeds and result is :accepted(found) | :ahead(found) {
    (any observation.parse(contents) returned parsed {
      parsed == found and io.Folder.read(_, file.name) returned contents
    })
      and last Clock.now returned now
      and (result is :accepted(_)) == (found.seen - now <= 5m)
  }

  // Whatever its date, a well-formed file's keys are passed on.
  claim if succeeds and observation.parse returned _ { result is :accepted(_) | :ahead(_) }

  // A file that's still there is never passed over in silence.
  claim if succeeds and result is :gone {
    io.Folder.read(_, file.name) failed io.Error { reason: :missing, .. }
  }

  if file.stat.kind != :file { return :rejected("it isn't a regular file") }
  contents = folder.read(file.name, max_file_bytes) catch e {
    return match e.reason {
      :missing => :gone
      :changed => :unfinished(nothing_known)
      :denied => :rejected("permission to read it was denied")
      :too_large => :rejected("it's larger than 1 MiB")
      // Anything else is no fault of the file's.
      else => fail e
    }
  }

  now = Clock.now()
  parsed = observation.parse(contents) catch e {
    if e is not :unfinished or not file.is_recent(now) { return :rejected("{e}") }
    return :unfinished(observation.parse_unfinished(contents) else nothing_known)
  }

  // Otherwise a hold-down could end before its time had passed.
  if parsed.seen - now > max_clock_skew { return :ahead(parsed) }
  :accepted(parsed)
}

// Deletes the accepted files, and sets the rejected ones aside. One that has changed since it was
// read is left for the next batch.
pub fn clear(folder: io.Folder, batch: Batch) {
  claim never uses files except [
    files.read,
    io.Folder.remove,
    io.Folder.rename,
    io.Folder.make_folders,
  ]
  claim before io.Folder.remove(_, name) {
    (any each in batch.accepted { each.file.name == name and is_as_read(each.file) })
      or any each in batch.rejected {
        "rejected/{each.file.name}" == name and is_as_read(each.file)
      }
  }

  claim before io.Folder.rename(_, name, destination) {
    destination == "rejected/{name}"
      and any each in batch.rejected { each.file.name == name and is_as_read(each.file) }
  }

  for rejected in batch.rejected {
    if not is_unchanged(folder, rejected.file) { continue }
    folder.make_folders(rejected_folder)

    // If both names were links to one file, the rename would succeed and leave it where it is.
    destination = "{rejected_folder}/{rejected.file.name}"
    folder.remove(destination, durable: false)
    folder.rename(rejected.file.name, destination)
  }

  // If a power cut brings one back, it's applied again as a late observation, which is harmless.
  for accepted in batch.accepted {
    if is_unchanged(folder, accepted.file) { folder.remove(accepted.file.name, durable: false) }
  }
}

fn is_unchanged(folder: io.Folder, file: File) -> Bool { folder.stat(file.name) == file.stat }

spec fn is_as_read(file: File) -> Bool {
  last io.Folder.stat(_, name) returned stat and name == file.name and stat == file.stat
}
