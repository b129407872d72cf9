// Keeps track of which files in a report's folder are just as a run left them.
//
// Each file is written in a hidden subfolder, the record, and then gets its place in the report as
// a hard link. So wherever a run is cut short, a file is a run's just if the record has it too. A
// list of names couldn't tell it from someone's file that took its name, and nor could a list of
// inodes, since a disk reuses those at once.
//
// An edit in place changes both links. So a file's name in the record ends with a checksum of what
// the run wrote, and an edited file is no longer found there.
import cores
import crc
import file_details
import io
import ./report

const record_name = ".revcloud"

// Marks a file in the record that was copied to the report, since the disk has no hard links.
const copied_suffix = ".copied"

const checksum_digits = 16

// One of a report's names, and a checksum of the bytes that go with it.
pub type Stamp { pub readonly name: Text, checksum: u64 }

pub fn Stamp.new(name: Str, contents: [u8]) -> Stamp {
  Stamp { name, checksum: crc.crc64(0, contents) }
}

// Takes in the file's next bytes.
pub fn Stamp.add(edit self, more: [u8]) { @checksum = crc.crc64(@checksum, more) }

pub fn Stamp.name_in_record(self) -> Text { "{@name}-{@checksum.hex(checksum_digits)}" }

// Whether there's a file with this name, a run put it there, and it still has that run's bytes.
pub fn is_from_a_run(folder: io.Folder, name: Str) -> Bool {
  claim never uses files except [files.read]

  found = folder.stat(name) else return false
  if found.kind != :file { return false }

  var stamp = Stamp(name, [])
  folder.open(name).read_with(chunk => stamp.add(chunk))
  draft = "{record_name}/{stamp.name_in_record()}"
  is_recorded = if folder.stat(draft) is some(linked) {
    found.is_same_file(linked)
  } else {
    folder.exists("{draft}{copied_suffix}")
  }

  // It may have been edited or replaced while it was read.
  is_recorded and folder.stat(name) == found
}

// Removes a file from the report, if it's as a run left it. It syncs nothing.
pub fn withdraw(folder: io.Folder, name: Str) {
  claim before io.Folder.remove(_, removed) { last is_from_a_run(_, removed) returned true }
  claim never uses files except [files.read, io.Folder.remove]

  if is_from_a_run(folder, name) { folder.remove(name, durable: false) }
}

// Empties the record, whose files have all been withdrawn, and returns it for the new ones.
pub fn renew(folder: io.Folder) -> io.Folder {
  folder.make_folders(record_name, durable: false)

  // Otherwise a power cut could bring back a file that the record has forgotten.
  folder.sync()
  drafts = folder.subfolder(record_name)
  names = drafts.list_names().filter(is_draft_name)

  // Each removal may wait for the disk. The overlay's takes longest, and its name comes late.
  _ = cores.map(names.reversed(), name => drafts.remove(name, durable: false))
  drafts
}

// A draft may have no checksum yet.
fn is_draft_name(listed: Str) -> Bool {
  draft = listed.trim_suffix(copied_suffix)
  if report.is_own_name(draft) { return true }
  (name, some(checksum)) = draft.cut_last('-') else return false
  report.is_own_name(name)
    and checksum.size == checksum_digits
    and checksum.bytes.all(digit => digit.to_digit(16) is not none)
}

// Adds the checksum to the name of a draft that was written without it. It syncs nothing.
pub fn seal(drafts: io.Folder, stamp: Stamp) {
  drafts.rename_new(stamp.name, stamp.name_in_record(), durable: false)
}

// Gives a file that's been synced in the record its place in the report. It fails if that's taken.
pub fn publish(folder: io.Folder, stamp: Stamp) {
  draft = "{record_name}/{stamp.name_in_record()}"
  file_details.make_hard_link_in(folder, draft, stamp.name) catch e {
    if e.reason is not :unsupported | :denied { fail e }

    copied = "{draft}{copied_suffix}"
    folder.rename_new(draft, copied)
    folder.save_new(stamp.name, folder.read(copied))
  }
}
