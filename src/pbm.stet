// Reads Netpbm's one-bit format, in both its raw (P4) and plain (P1) forms. A 1 is ink.
import ./band { Part }
import ./draft { Cutter }
import ./rect { Rect }
import ./sheet { Sheet }

pub table Damaged | message: Str {
  not_pbm         | "it isn't a one-bit PBM picture (P1 or P4)"
  bad_size        | "its header needs a width and a height of at least 1"
  truncated       | "it ends before its last pixel"
  bad_pixel       | "it has a pixel that isn't 0 or 1"
  extra_data      | "it goes on after its last pixel (give each page its own file)"
}

const whitespace = ascii_set_where(c => c is ' ' | '\t'..='\r')
const line_ends = ascii_set("\r\n")
const digits = ascii_set("0123456789")

// A core fetches about this many bytes of pixels at once, which stay in its cache.
const fetch_size = 100_000

// The pixels begin at `start` in the file.
pub data Header { is_raw: Bool, width: Size, height: Size, start: Size }

pub fn decode(file: [u8]) -> Sheet {
  header = read_header(file)
  raster = file[header.start..]
  if not header.is_raw {
    return header.decode_rows(pack_plain(raster, header.width, header.height))
  }

  check_ending(raster[header.raster_size(raster.size)..])
  header.decode_rows(raster)
}

// If this succeeds on the start of a file, it gives the same answer as on all of it.
pub fn read_header(file: [u8]) -> Header {
  is_raw = file.starts_with("P4")
  if not is_raw and not file.starts_with("P1") { fail Damaged.not_pbm }

  var at = 2
  width = read_size(file, edit at)
  height = read_size(file, edit at)

  // Exactly one byte ends the header, since raw pixels can look like whitespace or a comment.
  skip_comment(file, edit at)
  separator = file.get(at) else fail Damaged.truncated
  if not whitespace.has(separator) { fail Damaged.bad_size }

  Header { is_raw, width, height, start: at + 1 }
}

fn read_size(file: [u8], edit at: Int) -> Size {
  skip_blanks(file, edit at)
  end = file.skip(at, digits)
  number = file[at..end].parse_digits(10) else fail Damaged.bad_size
  if number == 0 { fail Damaged.bad_size }
  at = end
  Size.of(number) else fail Damaged.bad_size
}

fn skip_comment(file: [u8], edit at: Int) {
  if file.get(at) == '#' { at += file[at..].find_in_or_end(line_ends) }
}

fn skip_blanks(file: [u8], edit at: Int) {
  at = file.skip(at, whitespace)
  while file.get(at) == '#' {
    skip_comment(file, edit at)
    at = file.skip(at, whitespace)
  }
}

// Returns how many bytes the raw pixels take, if that's no more than the file has left.
pub fn Header.raster_size(self, available: Int) -> Size {
  row_size = @width.ceil_div(8)
  if @height > available / row_size { fail Damaged.truncated }
  @height * row_size
}

// A second page must not be skipped, or its changes would go unreported.
pub fn check_ending(rest: [u8]) {
  if rest.skip(0, whitespace) < rest.size { fail Damaged.extra_data }
}

pub fn Header.bounds(self) -> Rect { Rect { left: 0, top: 0, width: @width, height: @height } }

// Adds the bands `first..end` to a part. `fetch` fills a buffer with raw pixels, from a position
// that's counted from the first of them.
pub fn Header.decode_bands<E>(
  self,
  first: Size,
  end: Size,
  edit part: Part,
  fetch: fn(Int, edit [u8]) fails E,
) {
  row_size = @width.ceil_div(8)
  (top, bottom) = (8 * first, min(8 * end, @height))
  step = min(fetch_size.ceil_div(row_size), bottom - top).round_up(8)

  var buffer = List.filled(step * row_size + draft.slack, u8(0)), cutter = Cutter(@width)
  for start in top..bottom by step {
    rows = min(step, bottom - start)
    fetch(start * row_size, edit buffer[..rows * row_size])
    buffer[rows * row_size..rows.round_up(8) * row_size].fill(0)
    for y in 0..rows by 8 { cutter.cut(buffer[y * row_size..], edit part) }
  }
}

fn Header.decode_rows(self, raster: [u8]) -> Sheet {
  Sheet.build(@bounds(), (first, end, edit part) => {
    @decode_bands(first, end, edit part, (at, edit buffer) => {
      buffer.copy_from(raster[at..at + buffer.size])
    })
  })
}

// Turns plain pixels into raw ones.
fn pack_plain(raster: [u8], width: Size, height: Size) -> List<u8> {
  var packed = List<u8>(), at = 0
  skip_blanks(raster, edit at)
  for _ in 0..height {
    for x in 0..width {
      digit = raster.get(at) else fail Damaged.truncated
      if digit is not '0' | '1' { fail Damaged.bad_pixel }
      if x % 8 == 0 { packed.push(0) }
      packed[packed.size - 1] |= (digit - '0') << (7 - x % 8)
      at += 1
      skip_blanks(raster, edit at)
    }
  }

  if at < raster.size { fail Damaged.extra_data }
  packed
}
