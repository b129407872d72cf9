// A plain reader for the kind of PNG that the program writes. It works a bit at a time, from the
// RFCs' own tables, and panics at anything that's wrong.
import crc

const length_bases = [
  3, 4, 5, 6, 7, 8, 9, 10, 11, 13, 15, 17, 19, 23, 27, 31, 35, 43, 51, 59, 67, 83, 99, 115, 131,
  163, 195, 227, 258,
]

const length_extras = [
  0, 0, 0, 0, 0, 0, 0, 0, 1, 1, 1, 1, 2, 2, 2, 2, 3, 3, 3, 3, 4, 4, 4, 4, 5, 5, 5, 5, 0,
]

type Bits { bytes: [u8], at: Int }

// Reads a number whose lowest bit comes first.
fn Bits.number(edit self, size: Int) -> Int {
  var value = 0
  for i in 0..size {
    value += ((Int(@bytes[@at / 8]) >> (@at % 8)) & 1) << i
    @at += 1
  }

  value
}

fn Bits.symbol(edit self) -> Int {
  var code = 0
  for _ in 0..7 { code = 2 * code + @number(1) }
  if code <= 23 { return 256 + code }
  code = 2 * code + @number(1)
  if code <= 191 { return code - 48 }
  if code <= 199 { return 280 + code - 192 }
  144 + 2 * code + @number(1) - 400
}

pub fn inflate(stream: [u8]) -> List<u8> {
  require stream[0] == 0x78, stream.load_be16(0) % 31 == 0

  var bits = Bits { bytes: stream, at: 16 }, output = List<u8>(), is_last = false
  while not is_last {
    is_last = bits.number(1) == 1
    match bits.number(2) {
      0 => {
        bits.at = bits.at.round_up(8)
        if bits.number(32) != 0xffff_0000 { panic("a stored block isn't empty") }
      }
      1 => inflate_block(edit bits, edit output)
      else => panic("a block is of an unexpected kind")
    }
  }

  var low = 1, high = 0
  for byte in output {
    low = (low + byte) % 65521
    high = (high + low) % 65521
  }

  if stream[bits.at.ceil_div(8)..] != u32(high * 65536 + low).be_bytes() { panic("bad Adler-32") }
  output
}

fn inflate_block(edit bits: Bits, edit output: List<u8>) {
  loop {
    symbol = bits.symbol()
    if symbol == 256 { return }
    if symbol < 256 {
      output.push(u8(symbol))
      continue
    }

    length = length_bases[symbol - 257] + bits.number(length_extras[symbol - 257])
    if bits.number(5) != 0 { panic("a distance isn't 1") }
    output.grow_by(length, output[output.size - 1])
  }
}

// Returns each row's palette indexes.
pub fn read_png(file: [u8]) -> List<List<u8>> {
  var stream = List<u8>(), at = 8
  while at < file.size {
    end = at + 8 + file.load_be32(at)
    if file.load_be32(end) != crc.crc32(0, file[at + 4..end]) { panic("bad CRC") }
    if file[at + 4..].starts_with("IDAT") { stream.extend(file[at + 8..end]) }
    at = end + 4
  }

  (width, height) = (Int(file.load_be32(16)), Int(file.load_be32(20)))
  line = 1 + width.ceil_div(2)
  var bytes = inflate(stream)
  if bytes.size != height * line { panic("the pixels don't match the header") }
  for i in 0..bytes.size {
    if i % line == 0 and bytes[i] != 2 { panic("a row has an unexpected filter") }
    if i >= line { bytes[i] = bytes[i] +% bytes[i - line] }
  }

  List.filled_by(height, y => {
    List.filled_by(width, x => (bytes[y * line + 1 + x / 2] >> (4 - 4 * (x % 2))) & 15)
  })
}
