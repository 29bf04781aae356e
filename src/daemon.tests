// These tests run the daemon's rounds on a folder that fills while it's being listed. A listing
// finds each file that was there when it began, and may miss any that arrives before it ends.
import clock { FakeClock }
import codec
import system { FakeDisk, FakeLog }
import ./samples { day }

with Fs, Disk, FileInfo, FileControl = FakeDisk.new(), Clock = FakeClock.new(), Log = FakeLog.new()

const two_hours = Policy { hold_down: 2h, query_interval: 2h }

data Arrival {
  half_hours: HalfHours,
  is_found: Bool,  // by the listing that's under way
  ends_listing: Bool,
  is_revoking: Bool,
}

type HalfHours = Int where 0 <= it <= 5
type Arrivals = List<Arrival> where it.size <= 8

data Dropped {
  name: Text,
  seen: Moment,
  listing: Int,  // the first one that's sure to find it
}

fn hour(number: Int) -> Moment { day(0) + 1h * number }

// There are eight keys, and each file lacks or revokes the one with its own number. Key n has the
// tag 1033 + n.
fn file_against(seen: Moment, number: Int, is_revoking: Bool = false) -> Text {
  var text = "seen {seen}\n"
  for key in u8(0)..8 {
    if key != number or is_revoking { text.add("257 8 {codec.base64([0, key])}\n") }
    if key == number and is_revoking { text.add("385 8 {codec.base64([0, key])}\n") }
  }

  "{text}end\n"
}

// Writes the files, and scripts the listings that find them little by little.
fn drop_files(arrivals: [Arrival], date: fn(Int) -> Moment) -> List<Dropped> {
  folder = io.Folder.open_or_create("in")
  var dropped = List<Dropped>(), present = List<io.Entry>(), found = List<io.Entry>()
  var listing = Fs.list_with_stat.calls.size + 1
  for number, arrival in arrivals {
    (name, seen) = ("{number}.keys", date(number))
    folder.save(name, file_against(seen, number, arrival.is_revoking))
    dropped.push(Dropped { name, seen, listing })

    entry = io.Entry { name, stat: folder.stat(name) else panic("it was just saved") }
    present.push(entry)
    if arrival.is_found { found.push(entry) }
    if arrival.ends_listing or number == arrivals.size - 1 {
      Fs.list_with_stat.answer_next(:ok(found))
      found = present
      listing += 1
    }
  }

  dropped
}

fn run_round(edit tracker: Tracker, edit held: batching.HeldSince) {
  folder = io.Folder.open_to_edit("in")
  batch = batching.read_batch(folder, edit held, Clock.monotonic())
  update.apply(edit tracker, batch, Clock.now(), two_hours)
  clearing.clear(folder, batch)
}

// Every key has been waiting since hour 0, and was last seen at hour 1.
fn halfway() -> Tracker {
  folder = io.Folder.open_or_create("in")
  for number in 0..=1 { folder.save("{number}.keys", file_against(hour(number), -1)) }
  var tracker = Tracker.new(), held = batching.HeldSince()
  run_round(edit tracker, edit held)
  Log.lines.clear()
  tracker
}

// No time passes, and a file is applied within two rounds, whatever goes on arriving.
fn catch_up(edit tracker: Tracker, dropped: [Dropped]) {
  var held = batching.HeldSince()
  while dropped.any(file => io.exists("in/{file.name}")) {
    next_listing = Fs.list_with_stat.calls.size
    for _ in 0..2 { run_round(edit tracker, edit held) }
    expect dropped.all(file => file.listing > next_listing or not io.exists("in/{file.name}"))
  }
}

fn outcome_in_order(arrivals: [Arrival]) -> (Tracker, List<Text>) {
  var tracker = halfway()
  catch_up(edit tracker, drop_files(arrivals, number => hour(2 + number)))
  (tracker, Log.lines)
}

test "files that arrive oldest first give the same answer as if they'd been waiting" (
  arrivals: Arrivals,
) {
  all_at_once = arrivals.map(arrival => Arrival { ..arrival, is_found: true, ends_listing: false })
  expect outcome_in_order(all_at_once) == outcome_in_order(arrivals)
}

// The number of the file that ended the key's hold-down, as the log tells it.
fn giver_of_trust(key: Int, dropped: [Dropped]) -> Int? {
  change = "key={1033 + key} from=\"add_pending\" to=\"valid\""
  end = try Log.lines.find_where(line => line.contains(change))
  line = try Log.lines[..end].last_where(line => line.contains("observation file="))
  dropped.find_where(file => line.contains(file.name))
}

fn expect_no_early_trust(arrivals: [Arrival]) {
  var tracker = halfway()
  dropped = drop_files(arrivals, number => hour(1) + 30m * arrivals[number].half_hours)
  catch_up(edit tracker, dropped)
  for key, against in dropped {
    giver = giver_of_trust(key, dropped) else continue
    expect giver < key or not (0s <= dropped[giver].seen - against.seen <= 2h)
  }
}

test "in any order, no file gives trust ahead of an earlier arrival that lacks or revokes the key" (
  arrivals: Arrivals,
) {
  expect_no_early_trust(arrivals)
}

// The first file is held up by the second, and when its turn comes it takes the fourth with it.
test "nor does one that goes with a file whose wait is up" {
  found = Arrival { half_hours: 0, is_found: true, ends_listing: true, is_revoking: false }
  missed = Arrival { ..found, is_found: false, ends_listing: false, is_revoking: each(false, true) }
  expect_no_early_trust([
    Arrival { ..found, half_hours: 5 },
    found,
    missed,
    Arrival { ..found, half_hours: 2 },
  ])
}
