// Keeps track of which files in a report's folder are just as a run left them.
//
// The record is a hidden subfolder of the report's. Each file is written there, under a name that
// ends with a checksum of its bytes, and then gets its place in the report as a hard link. A file
// is a run's just if the record has that same file, under the checksum of its present bytes.
//
// - The link tells a run's file from someone's that took its name, wherever the run was cut short.
//   A list of names couldn't, and nor could a list of inodes, since a disk reuses those at once.
// - The checksum shows an edit in place, which changes both links. On a disk with no hard links,
//   the report gets a copy, and the checksum is all that there is to go by.
import cores
import crc
import file_details
import io
import ./report

const record_name = ".revcloud"

// Marks a file in the record that was copied to the report, since the disk has no hard links.
const copied_suffix = ".copied"

const checksum_digits = 16

// One of a report's names, and a checksum of the bytes that go with it.
pub type Fingerprint { pub readonly name: Text, checksum: u64 }

pub fn Fingerprint.new(name: Str, contents: [u8]) -> Fingerprint {
  Fingerprint { name, checksum: crc.crc64(0, contents) }
}

// Takes in the file's next bytes.
pub fn Fingerprint.add(edit self, more: [u8]) { @checksum = crc.crc64(@checksum, more) }

fn Fingerprint.name_in_record(self) -> Text { "{@name}-{@checksum.hex(checksum_digits)}" }

// The path starts at the report's folder.
fn Fingerprint.path_in_record(self) -> Text { "{record_name}/{@name_in_record()}" }

// Whether there's a file with this name, a run put it there, and it still has that run's bytes.
pub fn is_from_a_run(report_folder: io.Folder, name: Str) -> Bool {
  claim never uses files except [files.read]

  found = report_folder.stat(name) else return false
  if found.kind != :file { return false }

  var fingerprint = Fingerprint(name, [])
  report_folder.open(name).read_with(chunk => fingerprint.add(chunk))
  recorded = fingerprint.path_in_record()
  is_recorded = if report_folder.stat(recorded) is some(linked) {
    found.is_same_file(linked)
  } else {
    report_folder.exists("{recorded}{copied_suffix}")
  }

  // It may have been edited or replaced while it was read.
  is_recorded and report_folder.stat(name) == found
}

// Removes a file from the report, if it's as a run left it. It syncs nothing.
pub fn withdraw(report_folder: io.Folder, name: Str) {
  claim before io.Folder.remove(_, removed) { last is_from_a_run(_, removed) returned true }
  claim never uses files except [files.read, io.Folder.remove]

  if is_from_a_run(report_folder, name) { report_folder.remove(name, durable: false) }
}

// Empties the record, whose files have all been withdrawn, and returns its folder for the new ones.
pub fn renew(report_folder: io.Folder) -> io.Folder {
  report_folder.make_folders(record_name, durable: false)

  // Otherwise a power cut could bring back a file that the record has forgotten.
  report_folder.sync()
  record_folder = report_folder.subfolder(record_name)
  names = record_folder.list_names().filter(is_recorded_name)

  // Each removal may wait for the disk. The overlay's takes longest, and its name comes late.
  _ = cores.map(names.reversed(), name => record_folder.remove(name, durable: false))
  record_folder
}

// A run that was cut short may have left a file that isn't sealed, and so has no checksum.
fn is_recorded_name(listed: Str) -> Bool {
  stem = listed.trim_suffix(copied_suffix)
  if report.is_own_name(stem) { return true }
  (name, some(checksum)) = stem.cut_last('-') else return false
  report.is_own_name(name)
    and checksum.size == checksum_digits
    and checksum.bytes.all(digit => digit.to_digit(16) is not none)
}

// A file is usually written under its plain name, since a large picture's checksum isn't known
// until its end. This then adds the checksum to that name. It syncs nothing.
pub fn seal(record_folder: io.Folder, fingerprint: Fingerprint) {
  record_folder.rename_new(fingerprint.name, fingerprint.name_in_record(), durable: false)
}

// Writes a file that needs no `seal`. This is for small pictures, of which a dirty scan can have
// thousands, so that renaming or syncing each would be slow. Pass them all to `sync_sealed`.
pub fn add_sealed(record_folder: io.Folder, name: Str, contents: [u8]) -> Fingerprint {
  fingerprint = Fingerprint(name, contents)
  file = record_folder.create_new(fingerprint.name_in_record(), replacing: none)
  file.write_at(0, contents)
  file.close()
  fingerprint
}

pub fn sync_sealed(record_folder: io.Folder, fingerprints: [Fingerprint]) {
  record_folder.sync_all(fingerprints.map(fingerprint => fingerprint.name_in_record()))
}

// Gives a file that's been synced in the record its place in the report. It fails if that's taken.
pub fn publish(report_folder: io.Folder, fingerprint: Fingerprint) {
  recorded = fingerprint.path_in_record()
  file_details.make_hard_link_in(report_folder, recorded, fingerprint.name) catch e {
    if e.reason is not :unsupported | :denied { fail e }

    copied = "{recorded}{copied_suffix}"
    report_folder.rename_new(recorded, copied)
    report_folder.save_new(fingerprint.name, report_folder.read(copied))
  }
}
