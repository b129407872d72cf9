// Writes zlib streams (RFC 1950 and 1951) in pieces that can be compressed on separate cores.
//
// A drawing is mostly blank paper, so its bytes are never laid out. A writer is only told about
// the ones that aren't zero, and where they go.
import masks { Lane64 }
import ./huffman { Code, longest_run, shortest_run }

const adler_modulus = 65521
const start_stored_block = Code { bits: 0b000, size: 3 }

// With up to seven bits waiting, this many more fit in a word.
const longest_code = 56
const room_for_phrases = 64 * longest_code / 8

pub const header: [u8] = [0x78, 0x01]

// A byte's place in its piece. That's enough for eight of the longest rows that a PNG can have.
pub type Position = Int where 0 <= it < 1 << 34

// The Adler-32 sums of `size` bytes. They start from 0 and not 1, so that pieces can be joined.
pub type Checksum { size: Int = 0, sum: Int = 0, sum_of_sums: Int = 0 }

// Returns the checksum with which a stream starts.
pub fn Checksum.new() -> Checksum { Checksum { sum: 1 } }

pub fn Checksum.append(edit self, next: Checksum) {
  @size += next.size
  @sum_of_sums = (@sum_of_sums + next.size * @sum + next.sum_of_sums) % adler_modulus
  @sum = (@sum + next.sum) % adler_modulus
}

// Returns an empty last block, and the checksum. A stream is the header, its pieces and this.
pub fn Checksum.trailer(self) -> List<u8> {
  var bytes: List<u8> = [0x03, 0x00]
  bytes.put_be16(u16(@sum_of_sums))
  bytes.put_be16(u16(@sum))
  bytes
}

// Adds up bytes, and each byte times its position, which is all that a checksum depends on.
pub type Sums { sum: Int = 0, moment: Int = 0 }

pub fn Sums.new() -> Sums { Sums {} }

// Adds some bytes whose positions, in `moment`, are counted from `origin`.
pub fn Sums.add(edit self, origin: Position, sum: Int, moment: Int) {
  @sum = (@sum + sum) % adler_modulus
  @moment = (@moment + origin * sum + moment) % adler_modulus
}

pub fn Sums.checksum(self, size: Position) -> Checksum {
  Checksum { size, sum: @sum, sum_of_sums: (size * @sum - @moment).floor_mod(adler_modulus) }
}

// Four bytes with their code worked out. It leaves out the zeros before `start` and from `end` on.
pub type Phrase { bits: u32, size: u8, start: u8, end: u8 }

// The bytes must be common enough for their codes to fit in 32 bits.
pub fn Phrase.of(bytes: [u8; 4]) -> Phrase {
  start = bytes.find_where(byte => byte != 0) else 0
  end = (bytes.find_last_where(byte => byte != 0) else 0) + 1
  var code = Code {}
  for byte in bytes[start..end] { code = code.then(huffman.literal(byte)) }
  if code.size > 32 { panic("a phrase's code is too long") }
  Phrase { bits: u32(code.bits), size: u8(code.size), start: u8(start), end: u8(end) }
}

// The codes for short stretches of zeros.
data Gaps { bits: [u64; gap_count], sizes: [u8; gap_count] }

const gap_count = 1536
const gaps = make_gaps()

fn make_gaps() -> Gaps {
  var made = Gaps { bits: [0; gap_count], sizes: [0; gap_count] }
  for length in 1..gap_count {
    var code = huffman.literal(0)
    each_repeat_code(0, length - 1, next => { code = code.then(next) })
    (made.bits[length], made.sizes[length]) = (code.bits, u8(code.size))
  }

  made
}

// Visits the codes that repeat a byte `count` more times.
inline fn each_repeat_code(byte: u8, count: Size, visit: fn(Code)) {
  for _ in 0..count / longest_run { visit(huffman.run(longest_run)) }

  (rest, literal) = (count % longest_run, huffman.literal(byte))
  if rest >= shortest_run and huffman.run(rest).size < rest * literal.size {
    visit(huffman.run(rest))
  } else {
    for _ in 0..rest { visit(literal) }
  }
}

// Compresses one piece. Bytes have to be given in order, and any that are passed over are zeros.
// The caller adds up their sums, since it can do that many bytes at a time.
pub type Writer {
  output: List<u8>,
  used: Size,  // The rest of `output` is room to write in.
  waiting_bits: u64,
  waiting_count: BitCount,
  position: Position = 0,
}

// How many bits are waiting to make a whole byte.
type BitCount = Int where 0 <= it < 8

// The piece will follow what's in `output`.
pub fn Writer.append_to(take output: List<u8>) -> Writer {
  output.extend(huffman.block_start.bytes)
  rest = huffman.block_start.rest
  Writer { used: output.size, output, waiting_bits: rest.bits, waiting_count: rest.size }
}

pub fn Writer.put_byte(edit self, position: Position, byte: u8) {
  @skip_to(position)
  @put(huffman.literal(byte))
  @position += 1
}

// `byte` has to be the last one that was written.
pub simd fn Writer.repeat(edit self, byte: u8, count: Size) {
  @make_room(count / longest_run + 16)
  each_repeat_code(byte, count, code => @put_in_room(code))
  @position += count
}

// Writes a phrase for each bit of a mask. Its four bytes start at its offset from `origin`.
pub inline fn Writer.put_phrases(
  edit self,
  mask: u64,
  origin: Position,
  offsets: [u32; 64],
  phrase_of: fn(Lane64) -> Phrase,
) {
  var left = mask
  while left != 0 {
    @make_room(room_for_phrases)
    edit output = @output[@used..@used + room_for_phrases + 8]
    var used: Size = 0, bits = @waiting_bits, count: BitCount = @waiting_count
    var written = @position - origin
    while left != 0 {
      k = masks.first_set_bit(left)
      phrase = phrase_of(k)
      gap = Int(offsets[k]) + phrase.start - written
      if not 0 <= gap < gap_count { break }
      size = Int(gaps.sizes[gap]) + phrase.size
      if size > longest_code { break }

      bits |= (gaps.bits[gap] | (u64(phrase.bits) <<% gaps.sizes[gap])) <<% count
      total = count + size
      output.store_le64(used, bits)
      used += total >> 3
      bits >>= total & 56
      count = total & 7
      written = Int(offsets[k]) + phrase.end
      left = masks.clear_first_set_bit(left)
    }

    (@used, @waiting_bits, @waiting_count) = (@used + used, bits, count)
    @position = origin + written

    // A long gap is written by itself.
    if left != 0 {
      k = masks.first_set_bit(left)
      @skip_to(origin + offsets[k] + phrase_of(k).start)
    }
  }
}

// Returns the output, for a piece that has `size` bytes in all.
pub fn Writer.finish(take self, size: Position) -> List<u8> {
  @skip_to(size)

  // An empty stored block brings the piece to the end of a byte.
  @put(huffman.end_block.then(start_stored_block))
  @output.truncate(@used + Int(@waiting_count > 0))
  @output.extend([0, 0, 0xff, 0xff])
  take @output
}

simd fn Writer.skip_to(edit self, position: Position) {
  require position >= @position

  if position - @position < gap_count {
    gap = position - @position
    @put(Code { bits: gaps.bits[gap], size: gaps.sizes[gap] })
    @position = position
  } else {
    @put(huffman.literal(0))
    @position += 1
    @repeat(0, position - @position)
  }
}

// Makes room for this many bytes, and for the word that's stored along with the last of them.
inline fn Writer.make_room(edit self, size: Size) {
  if @output.size < @used + size + 8 { @output.grow_to(@used + size + 4096, 0) }
}

inline fn Writer.put(edit self, code: Code) {
  @make_room(8)
  @put_in_room(code)
}

inline fn Writer.put_in_room(edit self, code: Code) {
  all = Code { bits: @waiting_bits, size: @waiting_count }.then(code)
  @output.store_le64(@used, all.bits)
  @used += all.size >> 3
  (@waiting_bits, @waiting_count) = (all.bits >> (all.size & 56), all.size & 7)
}
