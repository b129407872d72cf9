// Writes PNG pictures of up to 16 colors. A file is its start, a piece for each band of rows, and
// its end. The pieces can be made on separate cores, and saved one by one.
import crc
import ./zlib { Checksum, Sums, Writer }

pub data Color { red: u8, green: u8, blue: u8 }

const signature: [u8] = [0x89, 'P', 'N', 'G', '\r', '\n', 0x1a, '\n']

pub fn start(width: Size, height: Size, palette: [Color]) -> List<u8> {
  require 0 < width < 1 << 31, 0 < height < 1 << 31, palette.size <= 16

  var header = List<u8>()
  header.put_be32(u32(width))
  header.put_be32(u32(height))
  header.extend([4, 3, 0, 0, 0])  // Four bits a pixel, with a palette, and not interlaced.

  var file = copy signature
  add_chunk(edit file, "IHDR", header)
  add_chunk(edit file, "PLTE", palette.flat_map(color => [color.red, color.green, color.blue]))
  add_chunk(edit file, "IDAT", zlib.header)
  file
}

// A row's palette indexes go two to a byte, with the left one in the high half. They follow a zero,
// which says that there's no filter. A scan's edges are ragged, so the row above would predict
// little.
pub fn row_size(width: Size) -> Size { 1 + width.ceil_div(2) }

// Returns where a row's palette indexes start in its piece.
pub fn row_start(width: Size, row: Size) -> zlib.Position { row * row_size(width) + 1 }

pub data Piece { bytes: List<u8>, checksum: Checksum }

// `paint` writes the bytes of `height` rows that aren't zero, and adds them to the sums.
pub fn piece(width: Size, height: Size, paint: fn(edit Writer, edit Sums)) -> Piece {
  var writer = Writer.append_to(concat(["size", "IDAT"])), sums = Sums()
  paint(edit writer, edit sums)

  size = height * row_size(width)
  var bytes = writer.finish(size)
  bytes.store_be32(0, u32(bytes.size - 8))
  bytes.put_be32(crc.crc32(0, bytes[4..]))
  Piece { bytes, checksum: sums.checksum(size) }
}

// `checksum` has had each piece's appended to it.
pub fn end(checksum: Checksum) -> List<u8> {
  var file = List<u8>()
  add_chunk(edit file, "IDAT", checksum.trailer())
  add_chunk(edit file, "IEND", [])
  file
}

fn add_chunk(edit file: List<u8>, kind: Str, contents: [u8]) {
  file.put_be32(u32(contents.size))
  file.extend(kind)
  file.extend(contents)
  file.put_be32(crc.crc32(crc.crc32(0, kind), contents))
}
