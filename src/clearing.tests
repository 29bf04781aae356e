import clock { FakeClock }
import file_details
import system { FakeDisk }
import ./inbox { first_batch, open_inbox, seen_in }

with Fs, Disk, FileInfo, FileControl = FakeDisk.new(), Clock = FakeClock.new()

test "a hard link to a file that was set aside before is set aside too" {
  folder = open_inbox()
  io.save("spooled", "nonsense\nend")
  for _ in 0..2 {
    file_details.make_hard_link("spooled", "in/a.keys")
    clear(folder, first_batch(folder))
    expect folder.list_names() == ["rejected"]
  }
}

type Arrival = usable | malformed | symlink | pipe
type Namesake = nothing | other_file | same_file | symlink

test "a batch is read only once, whatever is in it and whatever was set aside before" {
  folder = open_inbox()
  arrival = each(Arrival.all)
  match arrival {
    :usable => folder.save("a.keys", seen_in(0s))
    :malformed => folder.save("a.keys", "nonsense\nend")
    :symlink => file_details.make_symlink("nowhere", "in/a.keys")
    :pipe => file_details.make_pipe("in/a.keys", 0o600)
  }

  folder.make_folders("rejected")
  match each(Namesake.all) {
    :nothing => {}
    :other_file => folder.save("rejected/a.keys", "older")
    :same_file => file_details.make_hard_link("in/a.keys", "in/rejected/a.keys")
    :symlink => file_details.make_symlink("../a.keys", "in/rejected/a.keys")
  }

  dropped = folder.stat("a.keys")
  clear(folder, first_batch(folder))
  expect first_batch(folder).is_empty()
  if arrival != :usable { expect folder.stat("rejected/a.keys") == dropped }
}

test "a file that was replaced after it was read isn't deleted or set aside" {
  folder = open_inbox()
  folder.save("a.keys", each(seen_in(-1h), "nonsense\nend"))
  batch = first_batch(folder)
  newer = seen_in(0s)
  folder.save("a.keys", newer)
  clear(folder, batch)
  expect folder.read_text("a.keys") == newer
}
