// A plain reader for the kind of PNG that the program writes. It works a bit at a time, from the
// RFCs' own tables, and panics at anything that's wrong.
import crc

const length_bases = [
  3, 4, 5, 6, 7, 8, 9, 10, 11, 13, 15, 17, 19, 23, 27, 31, 35, 43, 51, 59, 67, 83, 99, 115, 131,
  163, 195, 227, 258,
]

const length_extras = [
  0, 0, 0, 0, 0, 0, 0, 0, 1, 1, 1, 1, 2, 2, 2, 2, 3, 3, 3, 3, 4, 4, 4, 4, 5, 5, 5, 5, 0,
]

const size_order = [16, 17, 18, 0, 8, 7, 9, 6, 10, 5, 11, 4, 12, 3, 13, 2, 14, 1, 15]

type Bits { bytes: [u8], at: Int }

// Reads a number whose lowest bit comes first.
fn Bits.number(edit self, size: Int) -> Int {
  var value = 0
  for i in 0..size {
    value += ((Int(@bytes[@at / 8]) >> (@at % 8)) & 1) << i
    @at += 1
  }

  value
}

// For each size of code, the symbols that have it.
type Alphabet = List<List<Int>>

fn alphabet_of(sizes: [Int]) -> Alphabet {
  if sizes.sum(size => if size == 0 { 0 } else { 1 << (15 - size) }) != 1 << 15 {
    panic("a set of codes isn't complete")
  }

  var alphabet = List.filled(16, List<Int>())
  for symbol, size in sizes { alphabet[size].push(symbol) }
  alphabet
}

fn Bits.symbol(edit self, alphabet: Alphabet) -> Int {
  var code = 0, first = 0
  for symbols in alphabet[1..] {
    code = 2 * code + @number(1)
    if code - first < symbols.size { return symbols[code - first] }
    first = 2 * (first + symbols.size)
  }

  panic("a code has no symbol")
}

// Reads the alphabets for literals and lengths, and for distances.
fn Bits.alphabets(edit self) -> (Alphabet, Alphabet) {
  literal_count = 257 + @number(5)
  distance_count = 1 + @number(5)
  var size_sizes = [0; 19]
  for symbol in size_order[..4 + @number(4)] { size_sizes[symbol] = @number(3) }

  size_alphabet = alphabet_of(size_sizes)
  sizes = List.filled_by(literal_count + distance_count, _ => @symbol(size_alphabet))
  (alphabet_of(sizes[..literal_count]), alphabet_of(sizes[literal_count..]))
}

pub fn inflate(stream: [u8]) -> List<u8> {
  require stream[0] == 0x78, stream.load_be16(0) % 31 == 0

  var bits = Bits { bytes: stream, at: 16 }, output = List<u8>(), is_last = false
  while not is_last {
    is_last = bits.number(1) == 1
    match bits.number(2) {
      0 => {
        bits.at = bits.at.round_up(8)
        if bits.number(32) != 0xffff_0000 { panic("a stored block isn't empty") }
      }
      1 => if bits.number(7) != 0 { panic("a block with the fixed codes isn't empty") }
      2 => inflate_block(edit bits, edit output)
      else => panic("a block is of an unexpected kind")
    }
  }

  var low = 1, high = 0
  for byte in output {
    low = (low + byte) % 65521
    high = (high + low) % 65521
  }

  if stream[bits.at.ceil_div(8)..] != u32(high * 65536 + low).be_bytes() { panic("bad Adler-32") }
  output
}

fn inflate_block(edit bits: Bits, edit output: List<u8>) {
  (literals, distances) = bits.alphabets()
  loop {
    symbol = bits.symbol(literals)
    if symbol == 256 { return }
    if symbol < 256 {
      output.push(u8(symbol))
      continue
    }

    length = length_bases[symbol - 257] + bits.number(length_extras[symbol - 257])
    if bits.symbol(distances) != 0 { panic("a distance isn't 1") }
    output.grow_by(length, output[output.size - 1])
  }
}

// Returns each row's palette indexes.
pub fn read_png(file: [u8]) -> List<List<u8>> {
  var stream = List<u8>(), at = 8
  while at < file.size {
    end = at + 8 + file.load_be32(at)
    if file.load_be32(end) != crc.crc32(0, file[at + 4..end]) { panic("bad CRC") }
    if file[at + 4..].starts_with("IDAT") { stream.extend(file[at + 8..end]) }
    at = end + 4
  }

  (width, height) = (Int(file.load_be32(16)), Int(file.load_be32(20)))
  line = 1 + width.ceil_div(2)
  bytes = inflate(stream)
  if bytes.size != height * line { panic("the pixels don't match the header") }
  for y in 0..height {
    if bytes[y * line] != 0 { panic("a row has an unexpected filter") }
  }

  List.filled_by(height, y => {
    List.filled_by(width, x => (bytes[y * line + 1 + x / 2] >> (4 - 4 * (x % 2))) & 15)
  })
}
