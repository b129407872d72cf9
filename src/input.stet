// Reads sheets from files.
import cores
import io
import ./band { Part }
import ./pbm { Header }
import ./sheet { Sheet }

// This is enough for any header that has no long comments.
const usual_header_size = 4096

pub fn read_sheet(path: Path) -> Sheet {
  // A sheet that's plain, damaged, still being written or in a pipe is read whole.
  read_in_parts(path) else pbm.decode(io.read(path))
}

// Reads a raw file on all cores, and never holds more than a few rows of it.
fn read_in_parts(path: Path) -> Sheet? {
  if io.stat(path)?.kind != :file { return none }

  file = io.open(path)
  file.fail_if_changed(() => read_raw(file)) catch failure {
    match failure {
      pbm.Damaged(_) => none
      io.Error(e) => if e.reason is :changed { none } else { fail e }
    }
  }
}

fn read_raw(file: io.File) -> Sheet? {
  var start = [u8(0); usual_header_size]
  start_size = file.read_at(0, edit start)
  header = pbm.read_header(start[..start_size])
  if not header.is_raw { return none }

  end = header.start + header.raster_size(file.size() - header.start)
  file.read_with(at: end, rest => pbm.check_ending(rest))

  read_pixels(file, header)
}

fn read_pixels(file: io.File, header: Header) -> Sheet {
  claim never uses files except [files.read]

  // No ink is lost, moved or made up, if nothing changes the file meanwhile.
  claim every contents: List<u8> {
    if succeeds and io.holds(file.name, contents) {
      header.is_read_from(result, header.pixels_in(contents))
    }
  }

  numbers = List.filled_by(sheet.part_count(header.height), number => number)
  shares = cores.map(numbers, number => read_share(file, header, number))
  prove every contents: List<u8> {
    if io.holds(file.name, contents) {
      every number in 0..shares.size { is_share(shares[number], header, number, contents) }
    }
  }

  joined = Sheet.join(header.bounds(), shares)
  prove every contents: List<u8> {
    if io.holds(file.name, contents) { header.is_read_from(joined, header.pixels_in(contents)) }
  } by {
    pbm.bands_make_a_sheet(header, joined, header.pixels_in(contents))
  }

  joined
}

spec fn is_share(share: sheet.Share, header: Header, number: Int, contents: [u8]) -> Bool {
  first = number * sheet.bands_per_part
  header.has_bands(
    share.part,
    first,
    min(first + sheet.bands_per_part, header.height.ceil_div(8)),
    header.pixels_in(contents),
  )
}

fn read_share(file: io.File, header: Header, number: Size) -> sheet.Share {
  claim never uses files except [files.read]
  claim every contents: List<u8> {
    if succeeds and io.holds(file.name, contents) { is_share(result, header, number, contents) }
  }

  sheet.make_share(
    header.bounds(),
    number,
    (first, end, edit part) => read_bands(file, header, first, end, edit part),
  )
}

// Fills one part.
fn read_bands(file: io.File, header: Header, first: Size, end: Size, edit part: Part) {
  require part.band_count == 0, first <= end <= header.height.ceil_div(8)
  claim never uses files except [files.read]
  claim every contents: List<u8> {
    if succeeds and io.holds(file.name, contents) {
      header.has_bands(part, first, end, header.pixels_in(contents))
    }
  }

  var fetch = header.new_fetch(end - first), next = first
  while next < end {
    invariant first <= next <= end, part.band_count == next - first
    invariant every contents: List<u8> {
      if io.holds(file.name, contents) {
        header.has_bands(part, first, next, header.pixels_in(contents))
      }
    }

    stop = min(next + fetch.bands, end)
    (start, size) = (header.start_of(next), header.start_of(stop) - header.start_of(next))
    if file.read_at(header.start + start, edit fetch.buffer[..size]) < size {
      fail file.error(:changed)
    }

    header.cut_bands(next, stop, edit fetch, edit part)
    next = stop
  }
}
