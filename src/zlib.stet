// Writes zlib streams (RFC 1950 and 1951) in pieces that can be compressed on separate cores.
//
// A drawing is mostly blank paper, so its bytes are never laid out. A writer is only told about
// the ones that aren't zero, and where they go.
import masks { Lane64 }
import ./huffman { Code, longest_run, shortest_run }

const adler_modulus = 65521
const start_stored_block = Code { bits: 0b000, size: 3 }

// With up to seven bits waiting, this many more fit in a word.
const longest_code = 56

pub const header: [u8] = [0x78, 0x01]

// A byte's place in its piece. That's enough for eight of the longest rows that a PNG can have.
pub type Position = Int where 0 <= it < 1 << 34

// The Adler-32 sums of `size` bytes. They start from 0 and not 1, so that pieces can be joined.
pub type Checksum { size: Int = 0, sum: Int = 0, sum_of_sums: Int = 0 }

// Returns the checksum with which a stream starts.
pub fn Checksum.new() -> Checksum { Checksum { sum: 1 } }

pub fn Checksum.append(edit self, next: Checksum) {
  @size += next.size
  @sum_of_sums = (@sum_of_sums + next.size * @sum + next.sum_of_sums) % adler_modulus
  @sum = (@sum + next.sum) % adler_modulus
}

// Returns an empty last block, and the checksum. A stream is the header, its pieces and this.
pub fn Checksum.trailer(self) -> List<u8> {
  var bytes: List<u8> = [0x03, 0x00]
  bytes.put_be16(u16(@sum_of_sums))
  bytes.put_be16(u16(@sum))
  bytes
}

// Four bytes with their code worked out, apart from the zeros at either end. What's left starts at
// `start`, and `moment` adds up each of its bytes times its distance from there.
pub type Phrase { bits: u32, size: u8, start: u8, length: u8, sum: u16, moment: u16 }

// The bytes must be common enough for their codes to fit in 32 bits.
pub fn Phrase.of(bytes: [u8; 4]) -> Phrase {
  start = bytes.find_where(byte => byte != 0) else 0
  end = (bytes.find_last_where(byte => byte != 0) else 0) + 1
  var code = Code {}, sum = 0, moment = 0
  for i, byte in bytes[start..end] {
    code = code.then(huffman.literal(byte))
    sum += byte
    moment += i * byte
  }

  if code.size > 32 { panic("a phrase's code is too long") }
  Phrase {
    bits: u32(code.bits),
    size: u8(code.size),
    start: u8(start),
    length: u8(end - start),
    sum: u16(sum),
    moment: u16(moment),
  }
}

// The codes for short stretches of zeros.
data Gaps { bits: [u64; gap_count], sizes: [u8; gap_count] }

const gap_count = 1536
const gaps = make_gaps()

fn make_gaps() -> Gaps {
  var made = Gaps { bits: [0; gap_count], sizes: [0; gap_count] }
  for length in 1..gap_count {
    var code = huffman.literal(0)
    each_repeat_code(0, length - 1, next => { code = code.then(next) })
    (made.bits[length], made.sizes[length]) = (code.bits, u8(code.size))
  }

  made
}

// Visits the codes that repeat a byte `count` more times.
inline fn each_repeat_code(byte: u8, count: Size, visit: fn(Code)) {
  for _ in 0..count / longest_run { visit(huffman.run(longest_run)) }

  (rest, literal) = (count % longest_run, huffman.literal(byte))
  if rest >= shortest_run and huffman.run(rest).size < rest * literal.size {
    visit(huffman.run(rest))
  } else {
    for _ in 0..rest { visit(literal) }
  }
}

// Compresses one piece. Bytes have to be given in order, and any that are passed over are zeros.
pub type Writer {
  output: List<u8>,
  used: Size,     // The rest of `output` is room to write in.
  waiting: Code,  // These bits don't yet make a whole byte.
  position: Position = 0,
  sum: Int = 0,
  moment: Int = 0,  // This adds up each byte times its position.
}

// The piece will follow what's in `output`.
pub fn Writer.append_to(take output: List<u8>) -> Writer {
  output.extend(huffman.block_start.bytes)
  Writer { used: output.size, output, waiting: huffman.block_start.rest }
}

pub fn Writer.put_byte(edit self, position: Position, byte: u8) {
  @skip_to(position)
  @put(huffman.literal(byte))
  @tally(byte, 1)
}

// `byte` has to be the last one that was written.
pub fn Writer.repeat(edit self, byte: u8, count: Size) {
  @make_room(count / longest_run + 16)
  each_repeat_code(byte, count, code => @put_in_room(code))
  @tally(byte, count)
}

// Writes a phrase for each bit of a mask. `position_of` says where its four bytes start.
pub inline fn Writer.put_phrases(
  edit self,
  mask: u64,
  position_of: fn(Lane64) -> Position,
  phrase_of: fn(Lane64) -> Phrase,
) {
  var left = mask
  while left != 0 {
    @make_room(64 * 8)
    edit output = @output[..]
    var used = @used, bits = @waiting.bits, count = @waiting.size, written = @position
    var sum = 0, moment = 0, start = written
    while left != 0 {
      k = masks.first_set_bit(left)
      phrase = phrase_of(k)
      start = position_of(k) + phrase.start
      gap = start - written
      if not 0 <= gap < gap_count { break }
      size = Int(gaps.sizes[gap]) + phrase.size
      if size > longest_code { break }

      bits |= (gaps.bits[gap] | (u64(phrase.bits) <<% gaps.sizes[gap])) <<% count
      count += size
      output.store_le64(used, bits)
      used += count >> 3
      bits >>= count & 56
      count &= 7

      written = start + phrase.length
      sum += phrase.sum
      moment += start * phrase.sum + phrase.moment
      left = masks.clear_first_set_bit(left)
    }

    (@used, @waiting, @position) = (used, Code { bits, size: count }, written)
    @add_to_sums(sum, moment)
    if left != 0 { @skip_to(start) }
  }
}

// Returns the output, and the checksum of a piece that has `size` bytes in all.
pub fn Writer.finish(take self, size: Position) -> (List<u8>, Checksum) {
  @skip_to(size)

  // An empty stored block brings the piece to the end of a byte.
  @put(huffman.end_block.then(start_stored_block))
  @output.truncate(@used + Int(@waiting.size > 0))
  @output.extend([0, 0, 0xff, 0xff])

  sum_of_sums = (size * @sum - @moment).floor_mod(adler_modulus)
  (take @output, Checksum { size, sum: @sum, sum_of_sums })
}

fn Writer.skip_to(edit self, position: Position) {
  require position >= @position

  if position == @position { return }
  @put(huffman.literal(0))
  count = position - @position - 1
  @make_room(count / longest_run + 16)
  each_repeat_code(0, count, code => @put_in_room(code))
  @position = position
}

fn Writer.tally(edit self, byte: u8, count: Size) {
  @add_to_sums(count * byte, (count * @position + count * (count - 1) / 2) * byte)
  @position += count
}

inline fn Writer.add_to_sums(edit self, sum: Int, moment: Int) {
  @sum = (@sum + sum) % adler_modulus
  @moment = (@moment + moment) % adler_modulus
}

// Makes room for this many bytes, and for the word that's stored along with the last of them.
inline fn Writer.make_room(edit self, size: Size) {
  if @output.size < @used + size + 8 { @output.grow_to(@used + size + 4096, 0) }
}

fn Writer.put(edit self, code: Code) {
  @make_room(8)
  @put_in_room(code)
}

inline fn Writer.put_in_room(edit self, code: Code) {
  all = @waiting.then(code)
  @output.store_le64(@used, all.bits)
  @used += all.size >> 3
  @waiting = Code { bits: all.bits >> (all.size & 56), size: all.size & 7 }
}
