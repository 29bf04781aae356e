// Takes a batch's files out of the inbox, once their effect has been saved.
import io
import ./batching { Batch }
import ./inbox { File, rejected_folder }

// Deletes the accepted files, and sets the rejected ones aside. One that has changed since it was
// read is left for the next batch.
pub fn clear(folder: io.Folder, batch: Batch) {
  claim never uses files except [
    files.read,
    io.Folder.remove,
    io.Folder.rename,
    io.Folder.make_folders,
  ]
  claim before io.Folder.remove(_, name) {
    (any each in batch.accepted { each.file.name == name and is_as_read(each.file) })
      or any each in batch.rejected {
        "rejected/{each.file.name}" == name and is_as_read(each.file)
      }
  }

  claim before io.Folder.rename(_, name, destination) {
    destination == "rejected/{name}"
      and any each in batch.rejected { each.file.name == name and is_as_read(each.file) }
  }

  for rejected in batch.rejected {
    if not is_unchanged(folder, rejected.file) { continue }
    folder.make_folders(rejected_folder)

    // If both names were links to one file, the rename would succeed and leave it where it is.
    destination = "{rejected_folder}/{rejected.file.name}"
    folder.remove(destination, durable: false)
    folder.rename(rejected.file.name, destination)
  }

  // If a power cut brings one back, it's applied again as a late observation, which is harmless.
  for accepted in batch.accepted {
    if is_unchanged(folder, accepted.file) { folder.remove(accepted.file.name, durable: false) }
  }
}

fn is_unchanged(folder: io.Folder, file: File) -> Bool { folder.stat(file.name) == file.stat }

spec fn is_as_read(file: File) -> Bool {
  last io.Folder.stat(_, name) returned stat and name == file.name and stat == file.stat
}
