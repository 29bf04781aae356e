import clock { FakeClock }
import file_details
import io
import system { FakeDisk }
import tasks
import ./samples { revoked }

with Fs, Disk, FileInfo, FileControl = FakeDisk.new(), Clock = FakeClock.new()

fn open_inbox() -> io.Folder { io.Folder.open_or_create("in") }

fn first_batch(folder: io.Folder) -> Batch {
  var held = HeldSince()
  read_batch(folder, edit held, Clock.monotonic())
}

fn seen_in(offset: Duration) -> Text { "seen {Clock.now() + offset}\n257 8 AAE=\nend\n" }

fn accepted_names(batch: Batch) -> List<Text> { batch.accepted.map(each => each.file.name) }

fn reasons(batch: Batch) -> List<Text> { batch.rejected.map(each => each.reason.unquoted()) }

test "observations come in the order in which they were seen, and are then deleted" {
  folder = open_inbox()
  folder.save("a.keys", seen_in(-1h))
  folder.save("b.keys", seen_in(-2h))
  batch = first_batch(folder)
  expect accepted_names(batch) == ["b.keys", "a.keys"]
  clear(folder, batch)
  expect folder.list_names().is_empty()
}

test "observations with the same time come in order of name" {
  folder = open_inbox()
  contents = seen_in(-1h)
  for name in ["b.keys", "c.keys", "a.keys"] { folder.save(name, contents) }
  expect accepted_names(first_batch(folder)) == ["a.keys", "b.keys", "c.keys"]
}

test "other names and folders are left alone" {
  folder = open_inbox()
  folder.make_folders("old.keys")
  for name in ["README", ".a.keys", "a.keys.tmp", "old.keys/a.keys"] {
    folder.save(name, seen_in(0s))
  }

  batch = first_batch(folder)
  expect batch.is_empty() and batch.unsettled.is_empty()
}

test "a file that can't be used is set aside" {
  folder = open_inbox()
  folder.save("1.keys", "seen today\nend")
  folder.save("2.keys", List.filled(max_file_bytes + 1, u8(' ')))
  folder.save("3.keys", seen_in(0s), mode: 0o200)
  file_details.make_symlink("1.keys", "in/4.keys")
  file_details.make_pipe("in/5.keys", 0o600)
  batch = first_batch(folder)
  expect reasons(batch) == [
    "line 1: expected `seen` and an RFC 3339 time",
    "it's larger than 1 MiB",
    "permission to read it was denied",
    "it isn't a regular file",
    "it isn't a regular file",
  ]

  clear(folder, batch)
  expect folder.list_names() == ["rejected"] and folder.list_names("rejected").size == 5
}

test "a hard link to a file that was set aside before is set aside too" {
  folder = open_inbox()
  io.save("spooled", "nonsense\nend")
  for _ in 0..2 {
    file_details.make_hard_link("spooled", "in/a.keys")
    clear(folder, first_batch(folder))
    expect folder.list_names() == ["rejected"]
  }
}

type Arrival = usable | malformed | symlink | pipe
type Namesake = nothing | other_file | same_file | symlink

test "a batch is read only once, whatever is in it and whatever was set aside before" {
  folder = open_inbox()
  arrival = each(Arrival.all)
  match arrival {
    :usable => folder.save("a.keys", seen_in(0s))
    :malformed => folder.save("a.keys", "nonsense\nend")
    :symlink => file_details.make_symlink("nowhere", "in/a.keys")
    :pipe => file_details.make_pipe("in/a.keys", 0o600)
  }

  folder.make_folders("rejected")
  match each(Namesake.all) {
    :nothing => {}
    :other_file => folder.save("rejected/a.keys", "older")
    :same_file => file_details.make_hard_link("in/a.keys", "in/rejected/a.keys")
    :symlink => file_details.make_symlink("../a.keys", "in/rejected/a.keys")
  }

  dropped = folder.stat("a.keys")
  clear(folder, first_batch(folder))
  expect first_batch(folder).is_empty()
  if arrival != :usable { expect folder.stat("rejected/a.keys") == dropped }
}

test "an observation from the future is rejected" {
  folder = open_inbox()
  folder.save("a.keys", seen_in(5m))
  folder.save("b.keys", seen_in(5m + 1s))
  batch = first_batch(folder)
  expect accepted_names(batch) == ["a.keys"] and reasons(batch)[0].ends_with("is in the future")
  expect batch.rejected[0].keys == batch.accepted[0].observation.keys
}

test "a file of the largest size is accepted" {
  folder = open_inbox()
  folder.save("a.keys", seen_in(0s).pad_end(1 << 20))
  expect accepted_names(first_batch(folder)) == ["a.keys"]
}

test "an unfinished file gets a minute" {
  folder = open_inbox()
  folder.save("a.keys", "seen {Clock.now()}\n")
  _ = tasks.sleep(59s)
  expect first_batch(folder).is_empty() and first_batch(folder).unsettled.size == 1
  _ = tasks.sleep(2s)
  expect reasons(first_batch(folder)) == ["its last line isn't `end`"]
}

test "files wait a minute for an unfinished one, and then older ones go with them" {
  folder = open_inbox()
  var held = HeldSince()
  folder.save("second.keys", seen_in(-2h))
  _ = tasks.sleep(61s)
  folder.save("half.keys", "")
  expect read_batch(folder, edit held, Clock.monotonic()).is_empty()

  _ = tasks.sleep(59s)
  folder.save("half.keys", "")
  folder.save("first.keys", seen_in(-3h))
  folder.save("third.keys", seen_in(-1h))
  folder.save("tied.keys", folder.read("second.keys"))
  expect read_batch(folder, edit held, Clock.monotonic()).is_empty()

  _ = tasks.sleep(1s)
  expect accepted_names(read_batch(folder, edit held, Clock.monotonic()))
    == ["first.keys", "second.keys", "tied.keys"]
}

test "no file waits beside a rejected one" {
  folder = open_inbox()
  folder.save("half.keys", "")
  folder.save("whole.keys", seen_in(-1h))
  folder.save("bad.keys", "nonsense\nend")
  expect accepted_names(first_batch(folder)) == ["whole.keys"]
}

// The next listing finds just this file.
fn miss_all_but(folder: io.Folder, name: Str) {
  Fs.list_with_stat.answer_next(:ok(folder.list().filter(entry => entry.name == name)))
}

test "a file waits for one that the listing missed, be it older, unfinished or bad" {
  folder = open_inbox()
  var held = HeldSince()
  folder.save("missed.keys", each(seen_in(-2h), "", "nonsense\nend", seen_in(1h)))
  folder.save("found.keys", seen_in(-1h))
  miss_all_but(folder, "found.keys")
  batch = read_batch(folder, edit held, Clock.monotonic())
  expect batch.is_empty() and batch.unsettled.size == 1

  folder.save("missed.keys", seen_in(-2h))
  expect accepted_names(read_batch(folder, edit held, Clock.monotonic()))
    == ["missed.keys", "found.keys"]
}

test "a file that the listing missed isn't left to outlast a rejected one" {
  folder = open_inbox()
  folder.save("missed.keys", seen_in(-1h))
  folder.save("bad.keys", "nonsense\nend")
  miss_all_but(folder, "bad.keys")
  batch = first_batch(folder)
  expect accepted_names(batch) == ["missed.keys"] and batch.rejected.size == 1
}

test "a file that was still growing when it was listed is applied only once" {
  folder = open_inbox()
  folder.save("a.keys", "")
  miss_all_but(folder, "a.keys")
  folder.save("a.keys", seen_in(-1h))
  expect first_batch(folder).is_empty()
  expect accepted_names(first_batch(folder)) == ["a.keys"]
}

test "a file that's gone by the time it's read isn't held against any key" {
  folder = open_inbox()
  folder.save("a.keys", seen_in(0s))
  file = File { name: "a.keys", stat: folder.list()[0].stat }
  folder.remove("a.keys")
  expect examine(folder, file) is :gone
}

test "a file that was replaced after it was read isn't deleted or set aside" {
  folder = open_inbox()
  folder.save("a.keys", each(seen_in(-1h), "nonsense\nend"))
  batch = first_batch(folder)
  newer = seen_in(0s)
  folder.save("a.keys", newer)
  clear(folder, batch)
  expect folder.read_text("a.keys") == newer
}

fn revoking(offset: Duration) -> Text { seen_in(offset).replace("end", "385 8 AAI=\nend") }

test "a well-formed file's revocation is waiting, whatever its date and whatever is beside it" {
  folder = open_inbox()
  folder.save("a.keys", revoking(each(-1h, 1h)))
  folder.save("b.keys", each(seen_in(0s), "", "nonsense\nend"))
  expect waiting_revocations(folder).values() == [revoked(2)]
  expect folder.list_names() == ["a.keys", "b.keys"]
}

test "no revocation is waiting in a file that's unfinished, malformed, misnamed or set aside" {
  folder = open_inbox()
  folder.make_folders("rejected")
  folder.save("half.keys", revoking(0s).trim_suffix("end\n"))
  folder.save("bad.keys", revoking(0s).replace("AAE=", "!"))
  for name in [".a.keys", "a.keys.tmp", "rejected/a.keys"] { folder.save(name, revoking(0s)) }
  expect waiting_revocations(folder).is_empty()
}
