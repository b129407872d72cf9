// Keeps track of which files in a report's folder were put there by a run.
//
// Each file is written in a hidden subfolder, the record, and then gets its place in the report as
// a hard link. So wherever a run is cut short, a file is a run's just if the record has it too. A
// list of names couldn't tell it from someone's file that took its name, and nor could a list of
// inodes, since a disk reuses those at once.
import cores
import file_details
import io
import ./report

const record_name = ".revcloud"

// Marks a file in the record that was copied to the report, since the disk has no hard links.
const copied_suffix = ".copied"

// Whether there's a file with this name, and a run put it there.
pub fn is_from_a_run(folder: io.Folder, name: Str) -> Bool {
  claim never uses files except [files.read]

  found = folder.stat(name) else return false
  if folder.stat("{record_name}/{name}") is some(linked) { return found.is_same_file(linked) }

  copied = "{record_name}/{name}{copied_suffix}"
  found.kind == :file
    and folder.stat(copied)?.size == found.size
    and folder.read(copied) == folder.read(name)
}

// Removes a file from the report, if a run put it there. It syncs nothing.
pub fn withdraw(folder: io.Folder, name: Str) {
  claim before io.Folder.remove(_, removed) { last is_from_a_run(_, removed) returned true }
  claim never uses files except [files.read, io.Folder.remove]

  if is_from_a_run(folder, name) { folder.remove(name, durable: false) }
}

// Empties the record, whose files have all been withdrawn, and returns it for the new ones.
pub fn renew(folder: io.Folder) -> io.Folder {
  folder.make_folders(record_name, durable: false)

  // Otherwise a power cut could bring back a file that the record has forgotten.
  folder.sync()
  drafts = folder.subfolder(record_name)
  names = drafts.list_names().filter(name => report.is_own_name(name.trim_suffix(copied_suffix)))

  // Each removal may wait for the disk. The overlay's takes longest, and its name comes late.
  _ = cores.map(names.reversed(), name => drafts.remove(name, durable: false))
  drafts
}

// Gives a file that's been synced in the record its place in the report. It fails if that's taken.
pub fn publish(folder: io.Folder, name: Str) {
  draft = "{record_name}/{name}"
  file_details.make_hard_link_in(folder, draft, name) catch e {
    if e.reason is not :unsupported | :denied { fail e }

    copied = "{draft}{copied_suffix}"
    folder.rename_new(draft, copied)
    folder.save_new(name, folder.read(copied))
  }
}
