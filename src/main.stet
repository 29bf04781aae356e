// The command line. README.md says how to use it.
import cli
import error
import file_details
import io
import ./adoption
import ./anchor_file { Zone }
import ./clearing
import ./daemon
import ./forgetting
import ./inbox
import ./rollover { Period, Policy }
import ./store { Store }
import ./tracker { Tracker }

// Watches a folder of observed key sets, and keeps a resolver's trust anchors as RFC 5011 says.
data Options {
  observations: cli.File,    // the folder where the resolver drops its *.keys files
  state: cli.File,           // the folder where this program keeps its state
  anchors: cli.File,         // the anchor file that the resolver reads
  query_interval: Period,    // a longer gap between observations restarts a hold-down
  hold_down: Period = 720h,  // how long a new key waits
  zone: Zone = ".",          // the zone whose keys these are
  adopt: Bool,               // trust the keys in the anchor file at once, and exit
  forget: u16?,              // take the key with this tag off the books, and exit
} where not adopt or forget is none, "--forget can't be given with --adopt"

Options is cli.Cli {
  observations as "--observations FOLDER"
  state as "--state FOLDER"
  anchors as "--anchors FILE"
  query_interval as "--query-interval DURATION"
  hold_down as "--hold-down DURATION"
  zone as "--zone NAME"
  forget as "--forget TAG"
}

// Only `Store.commit` writes the anchor file or the state.
claim never uses files except [
  files.read,
  Store.commit,
  Store.check_anchor_path,
  clearing.clear,
  lock_state,
  io.Folder.open_to_edit,
]

// The claims of these three cover every save and every deletion, since nothing else makes one.
claim never uses Store.commit except [daemon.run, adoption.run, forgetting.run]
claim never uses clearing.clear except [daemon.run]

// It runs once, under the lock, with the zone and the periods that the operator gave.
claim before daemon.run(_, store, policy) {
  daemon.run never called and lock_state returned _ and any cli.read<Options> returned options {
    not options.adopt
      and options.forget is none
      and store.zone == options.zone
      and policy.hold_down == options.hold_down
      and policy.query_interval == options.query_interval
  }
}

// A key is adopted only if the operator asked for that, and then the daemon doesn't run.
claim never uses Tracker.adopt except [adoption.run]

claim before adoption.run(_, store) {
  adoption.run never called
    and lock_state returned _
    and any cli.read<Options> returned options { options.adopt and store.zone == options.zone }
}

// Likewise, a key is forgotten only if the operator named its tag.
claim never uses Tracker.forget except [forgetting.run]

claim before forgetting.run(store, tag) {
  forgetting.run never called and lock_state returned _ and any cli.read<Options> returned options {
    options.forget == tag and store.zone == options.zone
  }
}

// The system releases the lock however this process ends, so it's never left stale.
fn lock_state(folder: Path) -> io.Lock {
  io.make_folders(folder)
  io.lock("{folder}/", 0s) catch io.Error { reason: :busy, .. } {
    fail error.other("another holddown is using {folder.display()}")
  }
}

// Whether the anchor file could be taken for an observation and moved away, or overwrite the state.
// A save follows a link even to a file that isn't there yet, which `io.is_within` alone doesn't.
fn is_misplaced(store: Store, inbox_path: Path) -> Bool {
  anchors = file_details.resolve_link(store.anchor_path)
  state = file_details.resolve_link(store.state_path)
  io.is_within(anchors, inbox_path) or io.is_within(anchors, state)
}

fn run(options: Options) -> u8 {
  inbox_path = options.observations.path()
  state_folder = options.state.path()
  store = Store {
    zone: options.zone,
    state_path: "{state_folder}/state.json",
    anchor_path: options.anchors.path(),
  }

  // This makes the state's folder, so that the next check can follow a link to it.
  _lock = lock_state(state_folder)
  if is_misplaced(store, inbox_path) {
    return cli.report(
      cli.invalid("holddown", "--anchors can't be in --observations, or be the state file")
    )
  }

  policy = Policy { hold_down: options.hold_down, query_interval: options.query_interval }
  store.check_anchor_path()

  // This is the daemon's. It begins here, with the other checks, so that a folder that can't be
  // read or watched stops adopting and forgetting too.
  var watch = inbox.watch(inbox_path)
  if options.adopt {
    adoption.run(inbox_path, store)
  } else if options.forget is some(tag) {
    forgetting.run(store, tag)
  } else {
    daemon.run(inbox_path, store, policy, edit watch)
  }

  0
}

// The parser keeps only an option's last value, and for a List its help would invite repeats. It
// takes no abbreviation, and no value that looks like an option, so these are all of the uses.
fn is_forget_repeated() -> Bool {
  Env.args().count(word => word == "--forget" or word.starts_with("--forget=")) > 1
}

fn main() -> u8 {
  options = cli.read<Options>("holddown") catch e { return cli.report(e) }
  if is_forget_repeated() {
    return cli.report(cli.invalid("holddown", "--forget can't be given more than once"))
  }

  run(options) catch e { io.report(1, "holddown: {e}") }
}
