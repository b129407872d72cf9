// Writes PNG pictures of up to 16 colors, a band of rows at a time on all cores. The whole picture
// is never held uncompressed.
import crc
import parallel
import ./zlib

pub data Color { red: u8, green: u8, blue: u8 }

const signature: [u8] = [0x89, 'P', 'N', 'G', '\r', '\n', 0x1a, '\n']
const band_height = 64

// `paint` fills in a row with palette indexes, two to a byte, with the left one in the high half.
pub fn encode(
  width: Size,
  height: Size,
  palette: [Color],
  paint: pure fn(Int, edit [u8]),
) -> List<u8> {
  require 0 < width < 1 << 31, 0 < height < 1 << 31, palette.size <= 16

  bands = parallel.filled_by(height.ceil_div(band_height), band => {
    top = band * band_height
    zlib.compress(filtered_rows(top, min(top + band_height, height), width.ceil_div(2), paint))
  })

  var header = List<u8>()
  header.put_be32(u32(width))
  header.put_be32(u32(height))
  header.extend([4, 3, 0, 0, 0])  // Four bits a pixel, with a palette, and not interlaced.

  var file = copy signature
  add_chunk(edit file, "IHDR", header)
  add_chunk(edit file, "PLTE", palette.flat_map(color => [color.red, color.green, color.blue]))
  add_chunk(edit file, "IDAT", zlib.header)
  for band in bands { add_chunk(edit file, "IDAT", band.bytes) }
  add_chunk(edit file, "IDAT", zlib.trailer(bands))
  add_chunk(edit file, "IEND", [])
  file
}

fn filtered_rows(
  top: Int,
  bottom: Int,
  row_size: Size,
  paint: pure fn(Int, edit [u8]),
) -> List<u8> {
  // Each row follows a zero, which says that it has no filter. A scan's edges are ragged, so the
  // row above would predict little.
  var filtered = List.filled((bottom - top) * (row_size + 1), u8(0))
  for y in top..bottom { paint(y, edit filtered.chunk(y - top, row_size + 1)[1..]) }
  filtered
}

fn add_chunk(edit file: List<u8>, kind: Str, contents: [u8]) {
  file.put_be32(u32(contents.size))
  file.extend(kind)
  file.extend(contents)
  file.put_be32(crc.crc32(crc.crc32(0, kind), contents))
}
