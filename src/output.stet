// Saves the overlay, the close-ups and the page that lists them.
import cores
import io
import tasks
import ./overlay { Overlay, png_start }
import ./png
import ./rect { Rect }
import ./report
import ./revision { Revision }
import ./zlib { Checksum }

// The page is removed first and saved last, so if it's there, every picture beside it is its own.
pub fn save(found: Revision, title: Str, folder: io.Folder) {
  claim before earlier_files(_) {
    io.Folder.lock returned _ and io.Folder.remove(_, report.page_name) returned _
  }

  claim before save_pictures(_, _) { earlier_files returned _ }
  claim before io.Folder.save(_, _, _) {
    save_pictures returned _ and after save_pictures(_, _) returned _ { io.Folder.sync returned _ }
  }

  _lock = folder.lock()
  folder.remove(report.page_name)

  // Each removal may wait for the disk. The overlay's takes longest, and its name comes last.
  _ = cores.map(earlier_files(folder).reversed(), name => folder.remove(name, durable: false))
  save_pictures(found, folder)
  folder.sync()
  folder.save(report.page_name, report.page(found, title).text())
}

// Lists the files that `save` would remove or replace.
pub fn earlier_files(folder: io.Folder) -> List<Text> {
  folder.list_names().filter(name => report.is_own_name(name))
}

// `pieces` has the area of each piece of its PNG.
data Picture { name: Text, area: Rect, pieces: List<Rect> }

// A picture with more pieces than this is shared among the cores. Each of the others goes to one.
const most_pieces_for_one_core = 6

fn save_pictures(found: Revision, folder: io.Folder) {
  overlay = found.draw()
  var areas: List<(Text, Rect)> = [(report.overlay_name, overlay.bounds())]
  for entry in report.entries(found) {
    areas.push((report.close_up_name(entry.number), entry.close_up))
  }

  var small = List<Picture>(), large = List<Picture>()
  for (name, area) in areas {
    picture = Picture { name, area, pieces: overlay.split(area) }
    if picture.pieces.size <= most_pieces_for_one_core {
      small.push(picture)
    } else {
      large.push(picture)
    }
  }

  // The largest go first, so that the cores finish together.
  small.sort_by_int(picture => -picture.area.width * picture.area.height)
  _ = cores.map(small, picture => save_small(overlay, picture, folder))

  // A dirty scan can have thousands of close-ups, so they're synced together. The cores go on
  // while the disk is busy with that.
  names = small.map(picture => copy picture.name)
  _ = tasks.all(
    () => {
      for picture in large { save_large(overlay, picture, folder) }
    },
    () => folder.sync_all(names),
  )
}

fn save_small(overlay: Overlay, picture: Picture, folder: io.Folder) {
  contents = overlay.to_png(picture.area)
  file = folder.create_new(picture.name, replacing: none)
  file.write_at(0, contents)
  file.close()
}

shared port Writing = Flag { finish, is_finished }

type Flag { is_set: Bool = false }

fn Flag.finish(edit self) { @is_set = true }
fn Flag.is_finished(self) -> Bool { @is_set }

// The file is synced over and over while it's written, so there's little to wait for at the end.
fn save_large(overlay: Overlay, picture: Picture, folder: io.Folder) {
  file = folder.create_new(picture.name, replacing: none)
  with Writing = Flag {} {
    _ = tasks.all(
      () => {
        write_pieces(overlay, picture, file)
        Writing.finish()
        file.sync()
      },
      () => {
        while tasks.sleep(1ms) is :woke and not Writing.is_finished() { file.sync() }
      },
    )
  }
}

data Progress { size: Int, checksum: Checksum }

// Each piece is written as soon as those before it are, so the file is never held whole.
fn write_pieces(overlay: Overlay, picture: Picture, file: io.File) {
  start = png_start(picture.area)
  file.write_at(0, start)
  written = cores.fold(
    picture.pieces,
    :in_order,
    Progress { size: start.size, checksum: Checksum() },
    area => overlay.png_piece(area),
    (edit progress, take piece) => {
      file.write_at(progress.size, piece.bytes)
      progress.size += piece.bytes.size
      progress.checksum.append(piece.checksum)
    },
  )

  file.write_at(written.size, png.end(written.checksum))
}
