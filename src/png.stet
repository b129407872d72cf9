// Writes PNG pictures of up to 16 colors. A file is its start, a piece for each band of rows, and
// its end. The pieces can be made on separate cores, and saved one by one.
import crc
import ./zlib { Checksum, Writer }

pub data Color { red: u8, green: u8, blue: u8 }

const signature: [u8] = [0x89, 'P', 'N', 'G', '\r', '\n', 0x1a, '\n']

pub fn start(width: Size, height: Size, palette: [Color]) -> List<u8> {
  require 0 < width < 1 << 31, 0 < height < 1 << 31, palette.size <= 16

  var header = List<u8>()
  header.put_be32(u32(width))
  header.put_be32(u32(height))
  header.extend([4, 3, 0, 0, 0])  // Four bits a pixel, with a palette, and not interlaced.

  var file = copy signature
  add_chunk(edit file, "IHDR", header)
  add_chunk(edit file, "PLTE", palette.flat_map(color => [color.red, color.green, color.blue]))
  add_chunk(edit file, "IDAT", zlib.header)
  file
}

// Returns where a row's palette indexes start in its piece. They go two to a byte, with the left
// one in the high half. Each row follows a zero, which says that it has no filter. A scan's edges
// are ragged, so the row above would predict little.
pub fn row_start(width: Size, row: Size) -> zlib.Position { row * (1 + width.ceil_div(2)) + 1 }

pub data Piece { bytes: List<u8>, checksum: Checksum }

// `paint` writes the bytes of `height` rows that aren't zero.
pub fn piece(width: Size, height: Size, paint: fn(edit Writer)) -> Piece {
  var writer = Writer.append_to(concat(["size", "IDAT"]))
  paint(edit writer)

  var (bytes, checksum) = writer.finish(row_start(width, height) - 1)
  bytes.store_be32(0, u32(bytes.size - 8))
  bytes.put_be32(crc.crc32(0, bytes[4..]))
  Piece { bytes, checksum }
}

// `checksum` has had each piece's appended to it.
pub fn end(checksum: Checksum) -> List<u8> {
  var file = List<u8>()
  add_chunk(edit file, "IDAT", checksum.trailer())
  add_chunk(edit file, "IEND", [])
  file
}

fn add_chunk(edit file: List<u8>, kind: Str, contents: [u8]) {
  file.put_be32(u32(contents.size))
  file.extend(kind)
  file.extend(contents)
  file.put_be32(crc.crc32(crc.crc32(0, kind), contents))
}
