// Reads sheets from files.
import cores
import io
import ./pbm
import ./sheet { Sheet }

// This is enough for any header that has no long comments.
const usual_header_size = 4096

pub fn read_sheet(path: Path) -> Sheet {
  // A sheet that's plain, damaged, still being written or in a pipe is read whole.
  read_in_parts(path) else pbm.decode(io.read(path))
}

// Reads a raw file on all cores, and never holds more than a few rows of it.
fn read_in_parts(path: Path) -> Sheet? {
  if io.stat(path)?.kind != :file { return none }

  file = io.open(path)
  file.fail_if_changed(() => read_raw(file)) catch failure {
    match failure {
      pbm.Damaged(_) => none
      io.Error(e) => if e.reason is :changed { none } else { fail e }
    }
  }
}

fn read_raw(file: io.File) -> Sheet? {
  var start = [u8(0); usual_header_size]
  start_size = file.read_at(0, edit start)
  header = pbm.read_header(start[..start_size])
  if not header.is_raw { return none }

  end = header.start + header.raster_size(file.size() - header.start)
  file.read_with(at: end, rest => pbm.check_ending(rest))

  numbers = List.filled_by(sheet.part_count(header.height), number => number)
  shares = cores.map(numbers, number => {
    sheet.make_share(header.bounds(), number, (first_band, end_band, edit part) => {
      header.decode_bands(first_band, end_band, edit part, (at, edit buffer) => {
        if file.read_at(header.start + at, edit buffer) < buffer.size { fail file.error(:changed) }
      })
    })
  })

  Sheet.join(header.bounds(), shares)
}
