// Saves the overlay, the close-ups and the page that lists them.
//
// Each is saved in the record's folder, and is then published in the report's. See src/record.stet.
import cores
import file_details
import io
import tasks
import ./overlay { Overlay, png_start }
import ./png
import ./record { Fingerprint }
import ./rect { Rect }
import ./report
import ./revision { Revision }
import ./zlib { Checksum }

// These have a report's names, but no run put them there, or they've been changed since.
pub data InTheWay { paths: List<Text> }

// The page is removed first and comes last, so if it's there, every picture beside it is its own.
pub fn save(found: Revision, title: Str, report_folder: io.Folder) {
  claim before earlier_files(_) { io.Folder.lock returned _ }
  claim before remove_report(_, _) { refuse_others returned _ }
  claim before record.renew(_) { remove_report returned _ }
  claim before save_pictures(_, _) { record.renew returned _ }
  claim before publish_pictures(_, _) {
    save_pictures returned _ and after save_pictures(_, _) returned _ { io.Folder.sync returned _ }
  }

  claim before publish_page(_, _) {
    save_page returned _ and after save_page(_, _) returned _ { io.Folder.sync returned _ }
  }

  claim before publish_page(_, _) {
    publish_pictures returned _
      and after publish_pictures(_, _) returned _ { io.Folder.sync returned _ }
  }

  // Nothing is ever replaced, and only the record removes anything.
  claim never uses files except [
    files.read,
    io.Folder.lock,
    io.Folder.make_folders,
    io.Folder.create_new,
    io.Folder.save_new,
    io.Folder.rename_new,
    file_details.make_hard_link_in,
    io.File.write_at,
    io.File.close,
    io.File.sync,
    io.Folder.sync,
    io.Folder.sync_all,
    record.withdraw,
    record.renew,
  ]

  _lock = report_folder.lock()
  earlier = earlier_files(report_folder)
  refuse_others(report_folder, earlier)
  remove_report(report_folder, earlier)

  record_folder = record.renew(report_folder)
  pictures = save_pictures(found, record_folder)
  page = save_page(report.page(found, title).text(), record_folder)
  record_folder.sync()

  publish_pictures(report_folder, pictures)
  report_folder.sync()
  publish_page(report_folder, page)
}

// Lists those of a report's names that are taken. On some disks, Index.html takes index.html.
pub fn earlier_files(report_folder: io.Folder) -> List<Text> {
  var taken = Set<Text>()
  for listed in report_folder.list_names() {
    name = listed.lower_ascii()
    if report.is_own_name(name) and (name == listed or report_folder.exists(name)) {
      taken.add(name)
    }
  }

  taken.keys()
}

fn refuse_others(report_folder: io.Folder, names: [Text]) {
  claim never uses files except [files.read]

  paths = cores
    .map(names, name => {
      if record.is_from_a_run(report_folder, name) {
        none
      } else {
        some(report_folder.name_of(name))
      }
    })
    .filter_map(path => path)
  if not paths.is_empty() { fail InTheWay { paths } }
}

fn remove_report(report_folder: io.Folder, names: [Text]) {
  claim before record.withdraw(_, name) {
    name == report.page_name
      or (record.withdraw(_, report.page_name) returned _ and io.Folder.sync returned _)
  }

  if names.is_empty() { return }
  record.withdraw(report_folder, report.page_name)
  report_folder.sync()
  for name in names { record.withdraw(report_folder, name) }
}

fn publish_pictures(report_folder: io.Folder, pictures: [Fingerprint]) {
  for picture in pictures { record.publish(report_folder, picture) }
}

fn publish_page(report_folder: io.Folder, page: Fingerprint) {
  record.publish(report_folder, page)
  report_folder.sync()
}

fn save_page(contents: Str, record_folder: io.Folder) -> Fingerprint {
  fingerprint = Fingerprint(report.page_name, contents)
  record_folder.save_new(fingerprint.name, contents)
  record.seal(record_folder, fingerprint)
  fingerprint
}

// `pieces` has the area of each piece of its PNG.
data Picture { name: Text, area: Rect, pieces: List<Rect> }

// A picture with more pieces than this is shared among the cores. Each of the others goes to one.
const most_pieces_for_one_core = 6

fn save_pictures(found: Revision, record_folder: io.Folder) -> List<Fingerprint> {
  overlay = found.draw()
  var areas: List<(Text, Rect)> = [(report.overlay_name, overlay.bounds())]
  for entry in report.entries(found) + report.shading_entries(found) {
    areas.push((report.close_up_name(entry.kind, entry.number), entry.close_up))
  }

  var small = List<Picture>(), large = List<Picture>()
  for (name, area) in areas {
    picture = Picture { name, area, pieces: overlay.split(area) }
    if picture.pieces.size <= most_pieces_for_one_core {
      small.push(picture)
    } else {
      large.push(picture)
    }
  }

  // The largest go first, so that the cores finish together.
  small.sort_by_int(picture => -picture.area.width * picture.area.height)
  small_fingerprints = cores.map(small, picture => {
    record.add_sealed(record_folder, picture.name, overlay.to_png(picture.area))
  })

  // The cores go on with the large pictures while the disk is busy syncing the small ones.
  (large_fingerprints, _) = tasks.all(
    () => large.map(picture => save_large(overlay, picture, record_folder)),
    () => record.sync_sealed(record_folder, small_fingerprints),
  )

  large_fingerprints + small_fingerprints
}

shared port Writing = Flag { finish, is_finished }

type Flag { is_set: Bool = false }

fn Flag.finish(edit self) { @is_set = true }
fn Flag.is_finished(self) -> Bool { @is_set }

// The file is synced over and over while it's written, so there's little to wait for at the end.
fn save_large(overlay: Overlay, picture: Picture, record_folder: io.Folder) -> Fingerprint {
  file = record_folder.create_new(picture.name, replacing: none)
  with Writing = Flag {} {
    (fingerprint, _) = tasks.all(
      () => {
        written = write_pieces(overlay, picture, file)
        Writing.finish()
        file.sync()
        written
      },
      () => {
        while tasks.sleep(1ms) is :woke and not Writing.is_finished() { file.sync() }
      },
    )

    record.seal(record_folder, fingerprint)
    fingerprint
  }
}

data Progress { size: Int, checksum: Checksum, fingerprint: Fingerprint }

// Each piece is written as soon as those before it are, so the file is never held whole.
fn write_pieces(overlay: Overlay, picture: Picture, file: io.File) -> Fingerprint {
  start = png_start(picture.area)
  file.write_at(0, start)
  var written = cores.fold(
    picture.pieces,
    :in_order,
    Progress {
      size: start.size,
      checksum: Checksum(),
      fingerprint: Fingerprint(picture.name, start),
    },
    area => overlay.png_piece(area),
    (edit progress, take piece) => {
      file.write_at(progress.size, piece.bytes)
      progress.size += piece.bytes.size
      progress.checksum.append(piece.checksum)
      progress.fingerprint.add(piece.bytes)
    },
  )

  end = png.end(written.checksum)
  file.write_at(written.size, end)
  written.fingerprint.add(end)
  written.fingerprint
}
