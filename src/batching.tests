import clock { FakeClock }
import system { FakeDisk }
import tasks
import ./inbox { accepted_names, first_batch, open_inbox, seen_in }

with Fs, Disk, FileInfo, FileControl = FakeDisk.new(), Clock = FakeClock.new()

test "files wait a minute for an unfinished one, and then older ones go with them" {
  folder = open_inbox()
  var held = HeldSince()
  folder.save("second.keys", seen_in(-2h))
  _ = tasks.sleep(61s)
  folder.save("half.keys", "")
  expect read_batch(folder, edit held, Clock.monotonic()).is_empty()

  _ = tasks.sleep(59s)
  folder.save("half.keys", "")
  folder.save("first.keys", seen_in(-3h))
  folder.save("third.keys", seen_in(-1h))
  folder.save("tied.keys", folder.read("second.keys"))
  expect read_batch(folder, edit held, Clock.monotonic()).is_empty()

  _ = tasks.sleep(1s)
  expect accepted_names(read_batch(folder, edit held, Clock.monotonic()))
    == ["first.keys", "second.keys", "tied.keys"]
}

test "no file waits beside a rejected one" {
  folder = open_inbox()
  folder.save("half.keys", "")
  folder.save("whole.keys", seen_in(-1h))
  folder.save("bad.keys", "nonsense\nend")
  expect accepted_names(first_batch(folder)) == ["whole.keys"]
}

// The next listing finds just this file.
fn miss_all_but(folder: io.Folder, name: Str) {
  Fs.list_with_stat.answer_next(:ok(folder.list().filter(entry => entry.name == name)))
}

test "a file waits for one that the listing missed, be it older, unfinished or bad" {
  folder = open_inbox()
  var held = HeldSince()
  folder.save("missed.keys", each(seen_in(-2h), "", "nonsense\nend", seen_in(1h)))
  folder.save("found.keys", seen_in(-1h))
  miss_all_but(folder, "found.keys")
  batch = read_batch(folder, edit held, Clock.monotonic())
  expect batch.is_empty() and batch.unsettled.size == 1

  folder.save("missed.keys", seen_in(-2h))
  expect accepted_names(read_batch(folder, edit held, Clock.monotonic()))
    == ["missed.keys", "found.keys"]
}

test "a file that the listing missed isn't left to outlast a rejected one" {
  folder = open_inbox()
  folder.save("missed.keys", seen_in(-1h))
  folder.save("bad.keys", "nonsense\nend")
  miss_all_but(folder, "bad.keys")
  batch = first_batch(folder)
  expect accepted_names(batch) == ["missed.keys"] and batch.rejected.size == 1
}

test "a file that was still growing when it was listed is applied only once" {
  folder = open_inbox()
  folder.save("a.keys", "")
  miss_all_but(folder, "a.keys")
  folder.save("a.keys", seen_in(-1h))
  expect first_batch(folder).is_empty()
  expect accepted_names(first_batch(folder)) == ["a.keys"]
}
