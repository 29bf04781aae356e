// The folder that the resolver drops observations into, and what its files turn out to be. Nothing
// here changes a file.
import file_watch
import io
import ./dnskey { Dnskey, KeyId }
import ./observation { Observation }

pub const rejected_folder = "rejected"

// A key set has to fit in a DNS message of 64 KiB, so this is generous.
const max_file_bytes = 1 << 20

// How long a file may go unwritten before it's taken to have been abandoned halfway, and so how
// long the others wait for it.
pub const time_to_finish = 1m

// How far the resolver's clock may be ahead of ours.
pub const max_clock_skew = 5m

// `stat` tells whether the file has changed since it was read.
pub data File { name: Text, stat: io.Stat }
pub data Accepted { file: File, observation: Observation }

pub data Rejected {
  file: File,
  reason: LogLine,
  keys: List<Dnskey> = [],  // only if its date was its one fault, since its revocations then count
}

// What some files turned out to be, before anything is decided about them.
pub data Findings {
  accepted: List<Accepted> = [],  // in the order in which they were seen
  rejected: List<Rejected> = [],
  unfinished: List<Observation> = [],  // what each says so far
}

type Verdict =
  | accepted(Observation)
  | ahead(Observation)
  | rejected(LogLine)
  | unfinished(Observation)
  | gone

// An unfinished file that can't be made out yet may be from any time, and may lack any key.
pub const nothing_known = Observation { seen: Moment.epoch(), keys: [] }

pub fn is_observation(name: Str) -> Bool { name.ends_with(".keys") and not name.starts_with(".") }

pub fn watch(path: Path) -> file_watch.TreeWatch {
  file_watch.watch_tree(path, ["/{rejected_folder}"])
}

pub fn examine_all(folder: io.Folder, entries: [io.Entry]) -> Findings {
  claim never uses files except [files.read]
  claim if succeeds { is_in_order(result.accepted) }
  claim if succeeds { examine_each(_, entries) returned _ }
  claim never uses examine except [examine_each]

  // Each observation is what `examine` made of its file.
  claim if succeeds {
    every each in result.accepted { examine(_, each.file) returned :accepted(each.observation) }
  }

  // Every file that's still there is reported.
  claim if succeeds {
    every examine(_, file) returned verdict { result.reports(file, verdict) }
  }

  // No file is rejected, and none is unfinished, except on `examine`'s word.
  claim if succeeds {
    every each in result.rejected {
      (examine(_, each.file) returned :rejected(_) and each.keys.is_empty())
        or any examine(_, file) returned :ahead(observation) {
          file == each.file and observation.keys == each.keys
        }
    }
  }

  claim if succeeds {
    every so_far in result.unfinished { examine returned :unfinished(so_far) }
  }

  var found = Findings {}
  examine_each(folder, entries, (file, verdict) => found.add(file, verdict))
  prove every examine(_, file) returned verdict { found.reports(file, verdict) }

  spec unsorted = found.accepted
  found.accepted.sort_by(each => each.observation.seen)

  // This step shortens the search.
  prove every each in unsorted { found.accepted.has(each) }

  found
}

fn Findings.add(edit self, take file: File, take verdict: Verdict) {
  match verdict {
    :accepted(observation) => @accepted.push(Accepted { file, observation })
    :ahead(Observation { seen, keys }) =>
      @rejected.push(Rejected { file, reason: "{seen} is in the future", keys })
    :rejected(reason) => @rejected.push(Rejected { file, reason })
    :unfinished(so_far) => @unfinished.push(so_far)
    :gone => {}
  }
}

// A record with the revoke bit for each key that the waiting files would revoke. Unlike a batch, it
// counts the files that an unfinished one is holding up.
pub fn waiting_revocations(folder: io.Folder) -> Map<KeyId, Dnskey> {
  claim never uses files except [files.read]

  // It goes by the whole folder.
  claim never uses examine except [examine_each]
  claim if succeeds { io.Folder.list(_, "") returned _ }
  claim if succeeds {
    after io.Folder.list returned entries { examine_each(_, entries) returned _ }
  }

  // It has the revocations of the files that are well formed, whatever their dates, and no others.
  claim if succeeds {
    every examine(_, _) returned verdict {
      every key in verdict.keys() { not key.flags.is_revoked or result.has(key.id) }
    }
  }

  claim if succeeds {
    every id, key in result {
      key.id == id
        and key.flags.is_revoked
        and any examine(_, _) returned verdict { verdict.keys().has(key) }
    }
  }

  var revocations = Map<KeyId, Dnskey>()
  examine_each(folder, folder.list(), (_, verdict) => {
    if verdict is not :accepted(observation) | :ahead(observation) { return }
    for key in observation.keys {
      if key.flags.is_revoked { revocations[key.id] = key }
    }
  })

  revocations
}

// Passes on one verdict at a time, in the listing's order, so a caller keeps only what it needs.
fn examine_each(folder: io.Folder, entries: [io.Entry], handle: fn(take File, take Verdict)) {
  // It examines the *.keys files, and nothing else.
  claim before examine(_, file) { is_observation(file.name) }
  claim if succeeds {
    every entry in entries {
      if is_observation(entry.name) and entry.stat.kind != :folder {
        examine(_, File { name: entry.name, stat: entry.stat }) returned _
      }
    }
  }

  for entry in entries {
    if not is_observation(entry.name) or entry.stat.kind == :folder { continue }
    file = File { name: entry.name, stat: entry.stat }
    verdict = examine(folder, file)
    handle(file, verdict)
  }
}

fn examine(folder: io.Folder, file: File) -> Verdict {
  // An observation is what the file held, and is accepted if it's at most five minutes ahead.
  claim if succeeds and result is :accepted(found) | :ahead(found) {
    (any observation.parse(contents) returned parsed {
      parsed == found and io.Folder.read(_, file.name) returned contents
    })
      and last Clock.now returned now
      and (result is :accepted(_)) == (found.seen - now <= 5m)
  }

  // Whatever its date, a well-formed file's keys are passed on.
  claim if succeeds and observation.parse returned _ { result is :accepted(_) | :ahead(_) }

  // A file that's still there is never passed over in silence.
  claim if succeeds and result is :gone {
    io.Folder.read(_, file.name) failed io.Error { reason: :missing, .. }
  }

  if file.stat.kind != :file { return :rejected("it isn't a regular file") }
  contents = folder.read(file.name, max_file_bytes) catch e {
    return match e.reason {
      :missing => :gone
      :changed => :unfinished(nothing_known)
      :denied => :rejected("permission to read it was denied")
      :too_large => :rejected("it's larger than 1 MiB")
      // Anything else is no fault of the file's.
      else => fail e
    }
  }

  now = Clock.now()
  parsed = observation.parse(contents) catch e {
    if e is not :unfinished or not file.is_recent(now) { return :rejected("{e}") }
    return :unfinished(observation.parse_unfinished(contents) else nothing_known)
  }

  // Otherwise a hold-down could end before its time had passed.
  if parsed.seen - now > max_clock_skew { return :ahead(parsed) }
  :accepted(parsed)
}

fn File.is_recent(self, now: Moment) -> Bool {
  (now - @stat.modified.moment()).abs() < time_to_finish
}

pub spec fn is_in_order(files: [Accepted]) -> Bool {
  every later in 0..files.size {
    every earlier in 0..later {
      files[earlier].observation.seen <= files[later].observation.seen
    }
  }
}

spec fn Findings.reports(self, file: File, verdict: Verdict) -> Bool {
  match verdict {
    :accepted(observation) => @accepted.has(Accepted { file, observation })
    :ahead(observation) => any each in @rejected { each.keys == observation.keys }
    :rejected(_) => @rejected.size > 0
    :unfinished(so_far) => @unfinished.has(so_far)
    :gone => true
  }
}

spec fn Verdict.keys(self) -> [Dnskey] {
  if self is :accepted(observation) | :ahead(observation) { observation.keys } else { [] }
}
