// Reads Netpbm's one-bit format, in both its raw (P4) and plain (P1) forms. A 1 is ink.
import ./bitmap { Bitmap }

pub table Damaged | message: Str {
  not_pbm         | "it isn't a one-bit PBM picture (P1 or P4)"
  bad_size        | "its header needs a width and a height of at least 1"
  truncated       | "it ends before its last pixel"
  bad_pixel       | "it has a pixel that isn't 0 or 1"
  extra_data      | "it goes on after its last pixel (give each page its own file)"
}

const whitespace = ascii_set_where(c => c is ' ' | '\t'..='\r')
const line_ends = ascii_set("\r\n")
const digits = ascii_set("0123456789")

pub fn decode(file: [u8]) -> Bitmap {
  is_raw = file.starts_with("P4")
  if not is_raw and not file.starts_with("P1") { fail Damaged.not_pbm }

  var at = 2
  width = read_size(file, edit at)
  height = read_size(file, edit at)

  // Exactly one byte ends the header, since raw pixels can look like whitespace or a comment.
  skip_comment(file, edit at)
  separator = file.get(at) else fail Damaged.truncated
  if not whitespace.has(separator) { fail Damaged.bad_size }

  raster = file[at + 1..]
  if is_raw { decode_raw(raster, width, height) } else { decode_plain(raster, width, height) }
}

fn read_size(file: [u8], edit at: Int) -> Size {
  skip_blanks(file, edit at)
  end = file.skip(at, digits)
  number = file[at..end].parse_digits(10) else fail Damaged.bad_size
  if number == 0 { fail Damaged.bad_size }
  at = end
  Size.of(number) else fail Damaged.bad_size
}

fn skip_comment(file: [u8], edit at: Int) {
  if file.get(at) == '#' { at += file[at..].find_in_or_end(line_ends) }
}

fn skip_blanks(file: [u8], edit at: Int) {
  at = file.skip(at, whitespace)
  while file.get(at) == '#' {
    skip_comment(file, edit at)
    at = file.skip(at, whitespace)
  }
}

fn decode_raw(raster: [u8], width: Size, height: Size) -> Bitmap {
  row_size = width.ceil_div(8)
  if height > raster.size / row_size { fail Damaged.truncated }

  // A second page must not be skipped, or its changes would go unreported.
  if raster.skip(height * row_size, whitespace) < raster.size { fail Damaged.extra_data }

  Bitmap.from_rows(width, height, (y, edit row) => {
    bytes = raster[y * row_size..(y + 1) * row_size]
    whole_words = row_size / 8
    for i in 0..whole_words { row[i] = bytes.load_be64(8 * i) }
    for i, byte in bytes[8 * whole_words..] { row[whole_words] |= u64(byte) << (56 - 8 * i) }
  })
}

fn decode_plain(raster: [u8], width: Size, height: Size) -> Bitmap {
  var pixels = List<Bool>(), at = 0
  skip_blanks(raster, edit at)
  while pixels.size / width < height {
    digit = raster.get(at) else fail Damaged.truncated
    if digit is not '0' | '1' { fail Damaged.bad_pixel }
    pixels.push(digit == '1')
    at += 1
    skip_blanks(raster, edit at)
  }

  if at < raster.size { fail Damaged.extra_data }

  Bitmap.from_rows(width, height, (y, edit row) => {
    for x in 0..width {
      if pixels[y * width + x] { bitmap.set_span(edit row, x, x + 1) }
    }
  })
}
