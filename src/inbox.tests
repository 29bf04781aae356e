import clock { FakeClock }
import file_details
import io
import system { FakeDisk }
import tasks
import ./batching { Batch, HeldSince, read_batch }
import ./clearing { clear }
import ./samples { key, revoked }

with Fs, Disk, FileInfo, FileControl = FakeDisk.new(), Clock = FakeClock.new()

pub fn open_inbox() -> io.Folder { io.Folder.open_or_create("in") }

pub fn first_batch(folder: io.Folder) -> Batch {
  var held = HeldSince()
  read_batch(folder, edit held, Clock.monotonic())
}

pub fn seen_in(offset: Duration) -> Text { "seen {Clock.now() + offset}\n257 8 AAE=\nend\n" }

pub fn accepted_names(batch: Batch) -> List<Text> { batch.accepted.map(each => each.file.name) }

fn reasons(batch: Batch) -> List<Text> { batch.rejected.map(each => each.reason.unquoted()) }

test "observations come in the order in which they were seen, and are then deleted" {
  folder = open_inbox()
  folder.save("a.keys", seen_in(-1h))
  folder.save("b.keys", seen_in(-2h))
  batch = first_batch(folder)
  expect accepted_names(batch) == ["b.keys", "a.keys"]
  clear(folder, batch)
  expect folder.list_names().is_empty()
}

test "observations with the same time come in order of name" {
  folder = open_inbox()
  contents = seen_in(-1h)
  for name in ["b.keys", "c.keys", "a.keys"] { folder.save(name, contents) }
  expect accepted_names(first_batch(folder)) == ["a.keys", "b.keys", "c.keys"]
}

test "other names and folders are left alone" {
  folder = open_inbox()
  folder.make_folders("old.keys")
  for name in ["README", ".a.keys", "a.keys.tmp", "old.keys/a.keys"] {
    folder.save(name, seen_in(0s))
  }

  batch = first_batch(folder)
  expect batch.is_empty() and batch.unsettled.is_empty()
}

test "a file that can't be used is set aside" {
  folder = open_inbox()
  folder.save("1.keys", "seen today\nend")
  folder.save("2.keys", List.filled(max_file_bytes + 1, u8(' ')))
  folder.save("3.keys", seen_in(0s), mode: 0o200)
  file_details.make_symlink("1.keys", "in/4.keys")
  file_details.make_pipe("in/5.keys", 0o600)
  batch = first_batch(folder)
  expect reasons(batch) == [
    "line 1: expected `seen` and an RFC 3339 time",
    "it's larger than 1 MiB",
    "permission to read it was denied",
    "it isn't a regular file",
    "it isn't a regular file",
  ]

  clear(folder, batch)
  expect folder.list_names() == ["rejected"] and folder.list_names("rejected").size == 5
}

test "an observation from the future is rejected" {
  folder = open_inbox()
  folder.save("a.keys", seen_in(5m))
  folder.save("b.keys", seen_in(5m + 1s))
  batch = first_batch(folder)
  expect accepted_names(batch) == ["a.keys"] and reasons(batch)[0].ends_with("is in the future")
  expect batch.rejected[0].keys == batch.accepted[0].observation.keys
}

test "a file of the largest size is accepted" {
  folder = open_inbox()
  folder.save("a.keys", seen_in(0s).pad_end(1 << 20))
  expect accepted_names(first_batch(folder)) == ["a.keys"]
}

test "an unfinished file gets a minute" {
  folder = open_inbox()
  folder.save("a.keys", "seen {Clock.now()}\n")
  _ = tasks.sleep(59s)
  expect first_batch(folder).is_empty() and first_batch(folder).unsettled.size == 1
  _ = tasks.sleep(2s)
  expect reasons(first_batch(folder)) == ["its last line isn't `end`"]
}

test "a file that's gone by the time it's read isn't held against any key" {
  folder = open_inbox()
  folder.save("a.keys", seen_in(0s))
  file = File { name: "a.keys", stat: folder.list()[0].stat }
  folder.remove("a.keys")
  expect examine(folder, file) is :gone
}

fn revoking(offset: Duration) -> Text { seen_in(offset).replace("end", "385 8 AAI=\nend") }

test "a well-formed file's revocation is waiting, whatever its date and whatever is beside it" {
  folder = open_inbox()
  folder.save("a.keys", revoking(each(-1h, 1h)))
  folder.save("b.keys", each(seen_in(0s), "", "nonsense\nend"))
  expect waiting_revocations(folder).values() == [revoked(2)]
  expect folder.list_names() == ["a.keys", "b.keys"]
}

test "waiting revocations go by the files' names, and not by their dates" {
  folder = open_inbox()
  folder.save("a.keys", seen_in(each(-1h, 1h)).replace("257 8 AAE=", "385 8 AAI=\n385 8 AAE="))
  folder.save("b.keys", seen_in(-2h).replace("257", "384"))
  expect waiting_revocations(folder).values() == [revoked(2), key(1, 384)]
}

test "no revocation is waiting in a file that's unfinished, malformed, misnamed or set aside" {
  folder = open_inbox()
  folder.make_folders("rejected")
  folder.save("half.keys", revoking(0s).trim_suffix("end\n"))
  folder.save("bad.keys", revoking(0s).replace("AAE=", "!"))
  for name in [".a.keys", "a.keys.tmp", "rejected/a.keys"] { folder.save(name, revoking(0s)) }
  expect waiting_revocations(folder).is_empty()
}
