// Saves the overlay, the close-ups and the page that lists them.
import io
import ./report
import ./revision { Revision }
import ./bitmap

pub fn save(found: Revision, title: Str, folder: io.Folder) {
  save_pictures(found, folder)
  folder.save(report.page_name, report.page(found, title).text())
}

fn save_pictures(found: Revision, folder: io.Folder) {
  overlay = found.draw()
  var areas: List<(Text, bitmap.Rect)> = [(report.overlay_name, overlay.bounds())]
  for entry in report.entries(found) {
    areas.push((report.close_up_name(entry.number), entry.close_up))
  }

  // A dirty scan can have thousands of close-ups, so they're synced together.
  for (name, area) in areas { folder.save(name, overlay.to_png(area), durable: false) }
  folder.sync_all(areas.map(((name, _)) => name))
}
