// Saves the overlay, the close-ups and the page that lists them.
import cores
import file_details
import io
import tasks
import ./overlay { Overlay, png_start }
import ./png
import ./record { Stamp }
import ./rect { Rect }
import ./report
import ./revision { Revision }
import ./zlib { Checksum }

// These have a report's names, but no run put them there, or they've been changed since.
pub data InTheWay { paths: List<Text> }

// The page is removed first and comes last, so if it's there, every picture beside it is its own.
pub fn save(found: Revision, title: Str, folder: io.Folder) {
  claim before earlier_files(_) { io.Folder.lock returned _ }
  claim before remove_report(_, _) { refuse_others returned _ }
  claim before record.renew(_) { remove_report returned _ }
  claim before save_pictures(_, _) { record.renew returned _ }
  claim before publish_pictures(_, _) {
    save_pictures returned _ and after save_pictures(_, _) returned _ { io.Folder.sync returned _ }
  }

  claim before publish_page(_, _) {
    save_page returned _ and after save_page(_, _) returned _ { io.Folder.sync returned _ }
  }

  claim before publish_page(_, _) {
    publish_pictures returned _
      and after publish_pictures(_, _) returned _ { io.Folder.sync returned _ }
  }

  // Nothing is ever replaced, and only the record removes anything.
  claim never uses files except [
    files.read,
    io.Folder.lock,
    io.Folder.make_folders,
    io.Folder.create_new,
    io.Folder.save_new,
    io.Folder.rename_new,
    file_details.make_hard_link_in,
    io.File.write_at,
    io.File.close,
    io.File.sync,
    io.Folder.sync,
    io.Folder.sync_all,
    record.withdraw,
    record.renew,
  ]

  _lock = folder.lock()
  earlier = earlier_files(folder)
  refuse_others(folder, earlier)
  remove_report(folder, earlier)

  drafts = record.renew(folder)
  pictures = save_pictures(found, drafts)
  page = save_page(report.page(found, title).text(), drafts)
  drafts.sync()

  publish_pictures(folder, pictures)
  folder.sync()
  publish_page(folder, page)
}

// Lists those of a report's names that are taken. On some disks, Index.html takes index.html.
pub fn earlier_files(folder: io.Folder) -> List<Text> {
  var taken = Set<Text>()
  for listed in folder.list_names() {
    name = listed.lower_ascii()
    if report.is_own_name(name) and (name == listed or folder.exists(name)) { taken.add(name) }
  }

  taken.keys()
}

fn refuse_others(folder: io.Folder, names: [Text]) {
  claim never uses files except [files.read]

  paths = cores
    .map(names, name => {
      if record.is_from_a_run(folder, name) { none } else { some(folder.name_of(name)) }
    })
    .filter_map(path => path)
  if not paths.is_empty() { fail InTheWay { paths } }
}

fn remove_report(folder: io.Folder, names: [Text]) {
  claim before record.withdraw(_, name) {
    name == report.page_name
      or (record.withdraw(_, report.page_name) returned _ and io.Folder.sync returned _)
  }

  if names.is_empty() { return }
  record.withdraw(folder, report.page_name)
  folder.sync()
  for name in names { record.withdraw(folder, name) }
}

fn publish_pictures(folder: io.Folder, pictures: [Stamp]) {
  for picture in pictures { record.publish(folder, picture) }
}

fn publish_page(folder: io.Folder, page: Stamp) {
  record.publish(folder, page)
  folder.sync()
}

fn save_page(contents: Str, folder: io.Folder) -> Stamp {
  stamp = Stamp(report.page_name, contents)
  folder.save_new(stamp.name, contents)
  record.seal(folder, stamp)
  stamp
}

// `pieces` has the area of each piece of its PNG.
data Picture { name: Text, area: Rect, pieces: List<Rect> }

// A picture with more pieces than this is shared among the cores. Each of the others goes to one.
const most_pieces_for_one_core = 6

fn save_pictures(found: Revision, folder: io.Folder) -> List<Stamp> {
  overlay = found.draw()
  var areas: List<(Text, Rect)> = [(report.overlay_name, overlay.bounds())]
  for entry in report.entries(found) + report.shading_entries(found) {
    areas.push((report.close_up_name(entry.kind, entry.number), entry.close_up))
  }

  var small = List<Picture>(), large = List<Picture>()
  for (name, area) in areas {
    picture = Picture { name, area, pieces: overlay.split(area) }
    if picture.pieces.size <= most_pieces_for_one_core {
      small.push(picture)
    } else {
      large.push(picture)
    }
  }

  // The largest go first, so that the cores finish together.
  small.sort_by_int(picture => -picture.area.width * picture.area.height)
  small_stamps = cores.map(small, picture => save_small(overlay, picture, folder))

  // A dirty scan can have thousands of close-ups, so they're synced together. The cores go on
  // while the disk is busy with that.
  names = small_stamps.map(stamp => stamp.name_in_record())
  (large_stamps, _) = tasks.all(
    () => large.map(picture => save_large(overlay, picture, folder)),
    () => folder.sync_all(names),
  )

  large_stamps + small_stamps
}

fn save_small(overlay: Overlay, picture: Picture, folder: io.Folder) -> Stamp {
  contents = overlay.to_png(picture.area)
  stamp = Stamp(picture.name, contents)
  file = folder.create_new(stamp.name_in_record(), replacing: none)
  file.write_at(0, contents)
  file.close()
  stamp
}

shared port Writing = Flag { finish, is_finished }

type Flag { is_set: Bool = false }

fn Flag.finish(edit self) { @is_set = true }
fn Flag.is_finished(self) -> Bool { @is_set }

// The file is synced over and over while it's written, so there's little to wait for at the end.
fn save_large(overlay: Overlay, picture: Picture, folder: io.Folder) -> Stamp {
  file = folder.create_new(picture.name, replacing: none)
  with Writing = Flag {} {
    (stamp, _) = tasks.all(
      () => {
        written = write_pieces(overlay, picture, file)
        Writing.finish()
        file.sync()
        written
      },
      () => {
        while tasks.sleep(1ms) is :woke and not Writing.is_finished() { file.sync() }
      },
    )

    record.seal(folder, stamp)
    stamp
  }
}

data Progress { size: Int, checksum: Checksum, stamp: Stamp }

// Each piece is written as soon as those before it are, so the file is never held whole.
fn write_pieces(overlay: Overlay, picture: Picture, file: io.File) -> Stamp {
  start = png_start(picture.area)
  file.write_at(0, start)
  var written = cores.fold(
    picture.pieces,
    :in_order,
    Progress { size: start.size, checksum: Checksum(), stamp: Stamp(picture.name, start) },
    area => overlay.png_piece(area),
    (edit progress, take piece) => {
      file.write_at(progress.size, piece.bytes)
      progress.size += piece.bytes.size
      progress.checksum.append(piece.checksum)
      progress.stamp.add(piece.bytes)
    },
  )

  end = png.end(written.checksum)
  file.write_at(written.size, end)
  written.stamp.add(end)
  written.stamp
}
