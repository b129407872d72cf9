// Writes zlib streams (RFC 1950 and 1951) in pieces that can be compressed on separate cores.
//
// It only looks for runs of one byte. That suits a drawing, which is mostly blank paper.
import cursor/low_bits
import ./huffman { Code, longest_run, shortest_run }

const adler_modulus = 65521
const start_stored_block = Code { bits: 0b000, size: 3 }

pub const header: [u8] = [0x78, 0x01]

// The Adler-32 sums of `size` bytes. They start from 0 and not 1, so that pieces can be joined.
data Checksum { size: Int = 0, sum: Int = 0, sum_of_sums: Int = 0 }

fn Checksum.append(edit self, next: Checksum) {
  @size += next.size
  @sum_of_sums = (@sum_of_sums + next.size * @sum + next.sum_of_sums) % adler_modulus
  @sum = (@sum + next.sum) % adler_modulus
}

fn Checksum.of_run(byte: u8, size: Int) -> Checksum {
  Checksum { size, sum: size * byte, sum_of_sums: size * (size + 1) / 2 * byte }
}

// A stream is the header, each piece's bytes, and the trailer.
pub type Piece { pub readonly bytes: List<u8>, checksum: Checksum }

pub fn compress(input: [u8]) -> Piece {
  var writer = low_bits.Writer.append_to(huffman.block_start.bytes), checksum = Checksum {}, at = 0
  put(edit writer, huffman.block_start.rest)
  while at < input.size {
    byte = input[at]
    run = if at > 0 and input[at - 1] == byte { run_length(input[at..], byte) } else { 1 }
    size = if run >= shortest_run { run } else { 1 }
    put(edit writer, if size == 1 { huffman.literal(byte) } else { huffman.run(size) })
    checksum.append(Checksum.of_run(byte, size))
    at += size
  }

  // An empty stored block brings the piece to the end of a byte.
  put(edit writer, huffman.end_block)
  put(edit writer, start_stored_block)
  Piece { bytes: writer.finish() + [0, 0, 0xff, 0xff], checksum }
}

// Returns an empty last block, and the checksum of all the pieces.
pub fn trailer(pieces: [Piece]) -> List<u8> {
  var checksum = Checksum { sum: 1 }
  for piece in pieces { checksum.append(piece.checksum) }

  var bytes: List<u8> = [0x03, 0x00]
  bytes.put_be16(u16(checksum.sum_of_sums))
  bytes.put_be16(u16(checksum.sum))
  bytes
}

// Counts the copies of `byte` at the start of the input, up to the most that one code can hold.
fn run_length(input: [u8], byte: u8) -> Int {
  limit = min(input.size, longest_run)
  eight_copies = u64(byte) * 0x0101_0101_0101_0101
  var run = 0
  while run + 8 <= limit and input.load_le64(run) == eight_copies { run += 8 }
  while run < limit and input[run] == byte { run += 1 }
  run
}

fn put(edit writer: low_bits.Writer, code: Code) { writer.put(Int(code.bits), code.size) }
