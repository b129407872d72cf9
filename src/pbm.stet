// Reads Netpbm's one-bit format, in both its raw (P4) and plain (P1) forms. A 1 is ink.
import ./band { Part }
import ./draft { Cutter, is_set }
import ./rect { Rect }
import ./sheet { Sheet }

pub table Damaged | message: Str {
  not_pbm         | "it isn't a one-bit PBM picture (P1 or P4)"
  bad_size        | "its header needs a width and a height of at least 1"
  truncated       | "it ends before its last pixel"
  bad_pixel       | "it has a pixel that isn't 0 or 1"
  extra_data      | "it goes on after its last pixel (give each page its own file)"
}

const whitespace = ascii_set_where(c => c is ' ' | '\t'..='\r')
const line_ends = ascii_set("\r\n")
const digits = ascii_set("0123456789")

// A core fetches about this many bytes of pixels at once, which stay in its cache.
const fetch_size = 100_000

// The pixels begin at `start` in the file.
pub data Header { is_raw: Bool, width: Size, height: Size, start: Size }

pub fn decode(file: [u8]) -> Sheet {
  // No ink of a raw file is lost, moved or made up.
  claim if succeeds and read_header(file) returns header and header.is_raw {
    header.is_read_from(result, header.pixels_in(file))
  }

  header = read_header(file)
  raster = file[header.start..]
  if not header.is_raw {
    return header.decode_rows(pack_plain(raster, header.width, header.height))
  }

  check_ending(raster[header.raster_size(raster.size)..])
  header.decode_rows(raster)
}

// If this succeeds on the start of a file, it gives the same answer as on all of it.
pub fn read_header(file: [u8]) -> Header {
  is_raw = file.starts_with("P4")
  if not is_raw and not file.starts_with("P1") { fail Damaged.not_pbm }

  var at = 2
  width = read_size(file, edit at)
  height = read_size(file, edit at)

  // Exactly one byte ends the header, since raw pixels can look like whitespace or a comment.
  skip_comment(file, edit at)
  separator = file.get(at) else fail Damaged.truncated
  if not whitespace.has(separator) { fail Damaged.bad_size }

  Header { is_raw, width, height, start: at + 1 }
}

fn read_size(file: [u8], edit at: Int) -> Size {
  skip_blanks(file, edit at)
  end = file.skip(at, digits)
  number = file[at..end].parse_digits(10) else fail Damaged.bad_size
  if number == 0 { fail Damaged.bad_size }
  at = end
  Size.of(number) else fail Damaged.bad_size
}

fn skip_comment(file: [u8], edit at: Int) {
  if file.get(at) == '#' { at += file[at..].find_in_or_end(line_ends) }
}

fn skip_blanks(file: [u8], edit at: Int) {
  at = file.skip(at, whitespace)
  while file.get(at) == '#' {
    skip_comment(file, edit at)
    at = file.skip(at, whitespace)
  }
}

// Returns how many bytes the raw pixels take, if that's no more than the file has left.
pub fn Header.raster_size(self, available: Int) -> Size {
  row_size = @width.ceil_div(8)
  if @height > available / row_size { fail Damaged.truncated }
  @height * row_size
}

// A second page must not be skipped, or its changes would go unreported.
pub fn check_ending(rest: [u8]) {
  if rest.skip(0, whitespace) < rest.size { fail Damaged.extra_data }
}

pub fn Header.bounds(self) -> Rect { Rect { left: 0, top: 0, width: @width, height: @height } }

pub spec fn Header.pixels_in(self, file: [u8]) -> [u8] { file[min(@start, file.size)..] }

// Whether a sheet has just the pixels that are set in the raw rows.
pub spec fn Header.is_read_from(self, sheet: Sheet, raster: [u8]) -> Bool {
  sheet.bounds == @bounds()
    and every x in 0..@width, y in 0..@height { sheet.has(x, y) == is_set(raster, @width, x, y) }
}

// Whether a part has the bands `first..end` of the raw rows.
pub spec fn Header.has_bands(self, part: Part, first: Int, end: Int, raster: [u8]) -> Bool {
  every i in 0..end - first { @is_band(part.listed(i), first + i, raster) }
}

pub spec fn Header.is_band(self, tiles: [(Int, u64)], index: Int, raster: [u8]) -> Bool {
  opaque
  every x in 0..@width, y in 0..min(@height - 8 * index, 8) {
    band.has(tiles, x, y) == is_set(raster, @width, x, 8 * index + y)
  }
}

pub proof fn bands_make_a_sheet(header: Header, sheet: Sheet, raster: [u8]) {
  require sheet.bounds == header.bounds()
  require every index in 0..sheet.band_count() {
    header.is_band(sheet.listed(index), index, raster)
  }

  claim header.is_read_from(sheet, raster)
}

// A few bands' raw rows, on their way from a file to a part.
pub data Fetch { bands: Size, buffer: List<u8>, cutter: Cutter }

// Makes room to fetch no more than `most_bands` at a time.
pub fn Header.new_fetch(self, most_bands: Size) -> Fetch {
  claim result.cutter.width == @width

  row_size = @width.ceil_div(8)
  bands = min(fetch_size.ceil_div(8 * row_size), most_bands)
  Fetch {
    bands,
    buffer: List.filled(8 * bands * row_size + draft.slack, u8(0)),
    cutter: Cutter(@width),
  }
}

// Returns where a band starts in the raw pixels, or their size if it's past the last.
pub fn Header.start_of(self, index: Size) -> Size { min(8 * index, @height) * @width.ceil_div(8) }

// Adds the bands `first..end` to a part. Their raw rows are at the start of the buffer.
pub fn Header.cut_bands(self, first: Size, end: Size, edit fetch: Fetch, edit part: Part) {
  require first <= end <= @height.ceil_div(8), fetch.cutter.width == @width
  spec start = @start_of(first)
  spec size = @start_of(end) - start
  claim fetch.cutter.width == @width, fetch.bands == old fetch.bands
  claim part.band_count == old part.band_count + end - first
  claim every i in 0..old part.band_count { part.listed(i) == (old part).listed(i) }
  claim every raster: List<u8> {
    if is_fetched(old fetch.buffer, raster, start, size) {
      every index in first..end {
        @is_band(part.listed(old part.band_count + index - first), index, raster)
      }
    }
  }

  band_size = 8 * @width.ceil_div(8)
  fetch.buffer[@start_of(end) - @start_of(first)..(end - first) * band_size].fill(0)
  for index in first..end {
    invariant fetch.cutter.width == @width, part.band_count == old part.band_count + index - first
    invariant every raster: List<u8> {
      if is_fetched(old fetch.buffer, raster, start, size) {
        every i in first..index {
          @is_band(part.listed(old part.band_count + i - first), i, raster)
        }
      }
    }

    rows = fetch.buffer[(index - first) * band_size..]
    fetch.cutter.cut(rows, edit part)
    prove every raster: List<u8> {
      if is_fetched(old fetch.buffer, raster, start, size) {
        @is_band(part.listed(part.band_count - 1), index, raster)
      }
    } by {
      a_band_is_cut(self, part.listed(part.band_count - 1), fetch.buffer, raster, first, index, end)
    }
  }
}

// Whether a buffer starts with `size` bytes of the raw pixels, from `start` on.
pub spec fn is_fetched(buffer: [u8], raster: [u8], start: Int, size: Int) -> Bool {
  0 <= size <= buffer.size and every i in 0..size { raster.get(start + i) == buffer[i] }
}

proof fn a_band_is_cut(
  header: Header,
  tiles: [(Int, u64)],
  buffer: [u8],
  raster: [u8],
  first: Size,
  index: Size,
  end: Size,
) {
  spec (width, row_size) = (header.width, header.width.ceil_div(8))
  spec skipped = (index - first) * (8 * row_size)

  require first <= index < end <= header.height.ceil_div(8), 0 <= skipped <= buffer.size
  require is_fetched(
    buffer,
    raster,
    8 * first * row_size,
    min(8 * end, header.height) * row_size - 8 * first * row_size,
  )
  require every x in 0..width, y in 0..8 {
    band.has(tiles, x, y) == is_set(buffer[skipped..], width, x, y)
  }

  claim header.is_band(tiles, index, raster)
}

fn Header.decode_rows(self, raster: [u8]) -> Sheet {
  claim @is_read_from(result, raster)

  decoded =
    Sheet.build(@bounds(), (first, end, edit part) => @copy_bands(raster, first, end, edit part))
  proof bands_make_a_sheet(self, decoded, raster)
  decoded
}

// Fills one part.
fn Header.copy_bands(self, raster: [u8], first: Size, end: Size, edit part: Part) {
  require part.band_count == 0, first <= end
  claim @has_bands(part, first, end, raster)

  var fetch = @new_fetch(end - first), next = first
  while next < end {
    invariant first <= next <= end,
      part.band_count == next - first,
      @has_bands(part, first, next, raster)

    stop = min(next + fetch.bands, end)
    rows = raster[@start_of(next)..@start_of(stop)]
    fetch.buffer[..rows.size].copy_from(rows)
    @cut_bands(next, stop, edit fetch, edit part)
    next = stop
  }
}

// Turns plain pixels into raw ones.
fn pack_plain(raster: [u8], width: Size, height: Size) -> List<u8> {
  var packed = List<u8>(), at = 0
  skip_blanks(raster, edit at)
  for _ in 0..height {
    for x in 0..width {
      digit = raster.get(at) else fail Damaged.truncated
      if digit is not '0' | '1' { fail Damaged.bad_pixel }
      if x % 8 == 0 { packed.push(0) }
      packed[packed.size - 1] |= (digit - '0') << (7 - x % 8)
      at += 1
      skip_blanks(raster, edit at)
    }
  }

  if at < raster.size { fail Damaged.extra_data }
  packed
}
