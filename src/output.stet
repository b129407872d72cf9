// Saves the overlay, the close-ups and the page that lists them.
import io
import ./report
import ./revision { Revision }
import ./rect { Rect }

// The page is removed first and saved last, so if it's there, every picture beside it is its own.
pub fn save(found: Revision, title: Str, folder: io.Folder) {
  _lock = folder.lock()
  folder.remove(report.page_name)
  for name in earlier_files(folder) { folder.remove(name, durable: false) }
  save_pictures(found, folder)
  folder.sync()
  folder.save(report.page_name, report.page(found, title).text())
}

// Lists the files that `save` would remove or replace.
pub fn earlier_files(folder: io.Folder) -> List<Text> {
  folder.list_names().filter(name => report.is_own_name(name))
}

fn save_pictures(found: Revision, folder: io.Folder) {
  overlay = found.draw()
  var areas: List<(Text, Rect)> = [(report.overlay_name, overlay.bounds())]
  for entry in report.entries(found) {
    areas.push((report.close_up_name(entry.number), entry.close_up))
  }

  // A dirty scan can have thousands of close-ups, so they're synced together.
  for (name, area) in areas { folder.save(name, overlay.to_png(area), durable: false) }
  folder.sync_all(areas.map(((name, _)) => name))
}
