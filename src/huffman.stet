// The Huffman codes for compressing an overlay (RFC 1951, section 3.2). They're chosen once for all
// drawings, so a picture needs only one pass. Every run repeats the byte just before it.
import cursor/low_bits

pub const shortest_run = 3
pub const longest_run = 258

const end_symbol = 256
const longest_run_symbol = 285

// Bits in the order that they're written, lowest first.
pub data Code { bits: u64 = 0, size: Int = 0 }

pub fn Code.then(self, next: Code) -> Code {
  Code { bits: @bits | (next.bits << @size), size: @size + next.size }
}

const code_sizes = sizes_for(List.filled_by(longest_run_symbol + 1, weight_of))
const symbol_codes = codes_for(code_sizes)

const run_codes =
  List.filled_by(longest_run - shortest_run + 1, i => make_run_code(shortest_run + i))

pub const end_block = symbol_codes[end_symbol]

pub fn literal(byte: u8) -> Code { symbol_codes[byte] }

pub fn run(length: Int) -> Code { run_codes[length - shortest_run] }

// Roughly how often a symbol comes up in 20,000. Each hex digit of a byte is a pixel's paint, in
// the order of src/overlay.stet.
table weight_of(symbol: Int) -> Int {
  0x33                                         => 7000
  0x00                                         => 3000
  0x44                                         => 1200
  huffman.longest_run_symbol                   => 800
  0x01..=0x03 or 0x10 or 0x20 or 0x30          => 400
  0x13 or 0x23 or 0x31 or 0x32 or 0x04 or 0x40 => 300
  0x11 or 0x12 or 0x21 or 0x22 or 257..=284    => 100
  0x55 or 0x05 or 0x50 or 0x66 or 0x06 or 0x60 => 100
  else                                         => 1
}

// Joins the two lightest groups of symbols until there's only one. Each join adds a bit to them.
fn sizes_for(weights: [Int]) -> List<Int> {
  var sizes = List.filled(weights.size, 0)
  var groups = List.filled_by(weights.size, symbol => (weights[symbol], List.filled(1, symbol)))
  for _ in 1..weights.size {
    groups.sort_by_int(group => group.0)
    (first, second) = (groups.remove(0), groups.remove(0))
    symbols = first.1 + second.1
    for symbol in symbols { sizes[symbol] += 1 }
    groups.push((first.0 + second.0, symbols))
  }

  sizes
}

fn codes_for(sizes: [Int]) -> List<Code> {
  var codes = List.filled(sizes.size, Code {}), next = u64(0)
  for size in 1..=15 {
    next <<= 1
    for symbol in 0..sizes.size {
      if sizes[symbol] != size { continue }
      codes[symbol] = Code { bits: next.reverse_bits() >> (64 - size), size }
      next += 1
    }
  }

  codes
}

// A length's symbol and extra bits (section 3.2.5), and then a zero for a distance of 1.
fn make_run_code(length: Int) -> Code {
  excess = length - shortest_run
  extra_size = if length == longest_run { 0 } else { max(u32(excess).bit_width() - 3, 0) }
  extra = Code { bits: u64(excess % (1 << extra_size)), size: extra_size }
  symbol = 257 + 4 * extra_size + (excess >> extra_size)
  symbol_codes[if length == longest_run { longest_run_symbol } else { symbol }]
    .then(extra)
    .then(Code { size: 1 })
}

// What starts a block that has these codes (section 3.2.7), as whole bytes and then some bits.
pub data BlockStart { bytes: List<u8>, rest: Code }

pub const block_start = describe_codes()

fn describe_codes() -> BlockStart {
  var writer = low_bits.Writer.new()
  writer.put(0b100, 3)  // It has codes of its own, and isn't the last block.
  writer.put(code_sizes.size - 257, 5)
  writer.put(1, 5)  // There are two distances, since some readers refuse just one.
  writer.put(19 - 4, 4)

  // The codes' sizes are written in four bits each, with none of the three symbols for repeats.
  for i in 0..19 {
    writer.put(if i < 3 { 0 } else { 4 }, 3)
  }

  sizes = code_sizes + [1, 1]
  for size in sizes { writer.put(u8(size).reverse_bits() >> 4, 4) }

  rest_size = (17 + 19 * 3 + 4 * sizes.size) % 8
  var bytes = writer.finish()
  rest = bytes.split_off(bytes.size - Int(rest_size > 0))
  BlockStart { bytes, rest: Code { bits: rest.load_le64_padded(), size: rest_size } }
}
