// Compresses eight rows of an overlay, straight from the tiles that aren't blank.
//
// A pixel's palette index has a bit from each of three planes: old ink, new ink and accents. One
// row of a tile makes four bytes of the picture, and a table has the code for nearly all of those.
import masks { Lane64 }
import ./zlib { Phrase, Position, Writer }

// A row with no accents is found by its old and new ink. The table goes on with the rows whose
// pixels all have accents and the same paint, which are found by their accents.
const accented_keys = 1 << 16
const key_count = accented_keys + 3 * 256

const phrases = List.filled_by(key_count, key => {
  (low, high) = (u8.wrap(key), u8.wrap(key >> 8))
  if key < accented_keys { return Phrase.of(indexes_of(low, high, 0)) }
  Phrase.of(indexes_of(if high == 1 { low } else { 0 }, if high == 2 { low } else { 0 }, low))
})

// Turns eight pixels of each plane into their palette indexes, two to a byte.
fn indexes_of(old_ink: u8, new_ink: u8, accents: u8) -> [u8; 4] {
  (spread(old_ink) | (spread(new_ink) << 1) | (spread(accents) << 2)).be_bytes()
}

// Gives each of a byte's pixels four bits.
fn spread(pixels: u8) -> u32 {
  var bits = u32(pixels)
  bits = (bits | (bits << 12)) & 0x000f_000f
  bits = (bits | (bits << 6)) & 0x0303_0303
  (bits | (bits << 3)) & 0x1111_1111
}

// A plane has a byte for each row of each tile. It starts with a spare tile, which stays blank.
type Plane = [u8; 8 + 512]

// Up to 64 tiles. A mask has a bit for each of them, and there's one for each row.
data Chunk {
  size: Int where 0 <= it <= 64 = 0,
  columns: [u32; 64] = [0; 64],
  old_ink: Plane = [0; 520],
  new_ink: Plane = [0; 520],
  accents: Plane = [0; 520],
  keys: [u32; 512] = [0; 512],
  painted: [u64; 8] = [0; 8],
  unlisted: [u64; 8] = [0; 8],  // The table doesn't have these.
  repeated: [u64; 8] = [0; 8],  // These have one paint all over, as does the tile just before.
}

// Chunks after the first `count` are only kept to be used again.
pub type Strip { chunks: List<Chunk> = [], count: Size = 0 }

pub fn Strip.new() -> Strip { Strip {} }

// Adds tiles from left to right. `next` fills a chunk by calling `add`, which says if it has room.
pub inline fn Strip.add(edit self, column: Size, old_ink: u64, new_ink: u64, accents: u64) {
  if @count == 0 or @chunks[@count - 1].size == 64 { @start_chunk() }

  edit chunk = @chunks[@count - 1]
  at = chunk.size
  chunk.columns[at] = u32(column)
  chunk.old_ink.store_le64(8 + 8 * at, old_ink)
  chunk.new_ink.store_le64(8 + 8 * at, new_ink)
  chunk.accents.store_le64(8 + 8 * at, accents)
  chunk.size += Int(old_ink | new_ink | accents != 0)
}

fn Strip.start_chunk(edit self) {
  if @count == @chunks.size { @chunks.push(Chunk {}) }
  @chunks[@count].size = 0
  @count += 1
}

// Writes the rows `first..end`, and empties the strip. `start_of` gives each row's position.
pub fn Strip.write(
  edit self,
  first: Int,
  end: Int,
  edit writer: Writer,
  start_of: fn(Int) -> Position,
) {
  for edit chunk in @chunks[..@count] { chunk.classify() }
  for row in first..end {
    write_row(@chunks[..@count], row, start_of(row), edit writer)
  }

  @count = 0
}

// Works out the keys and the masks.
simd fn Chunk.classify(edit self) {
  // These have a byte for each tile, with a bit for each of its rows.
  var painted = [u8(0); 64], unlisted = [u8(0); 64], repeated = [u8(0); 64]
  for group in 0..@size.ceil_div(8) {
    at = 64 * group
    var old_ink = [u8(0); 64], new_ink = [u8(0); 64], accents = [u8(0); 64]
    for k in 0..64 { old_ink[k] = @old_ink[8 + at + k] }
    for k in 0..64 { new_ink[k] = @new_ink[8 + at + k] }
    for k in 0..64 { accents[k] = @accents[8 + at + k] }

    for k in 0..64 { @keys[at + k] = key_of(old_ink[k], new_ink[k], accents[k]) }
    painted.store_le64(8 * group, masks.bitmask_x64(k => old_ink[k] | new_ink[k] | accents[k] != 0))
    unlisted.store_le64(
      8 * group,
      masks.bitmask_x64(k => is_unlisted(old_ink[k], new_ink[k], accents[k])),
    )
    repeated.store_le64(8 * group, masks.bitmask_x64(k => {
      unevenness(old_ink[k], @old_ink[at + k])
          | unevenness(new_ink[k], @new_ink[at + k])
          | unevenness(accents[k], @accents[at + k])
        == 0
    }))
  }

  in_use = if @size == 64 { u64.max_value() } else { (u64(1) << @size) - 1 }
  adjacent = masks.bitmask_x64(k => k > 0 and @columns[k] == @columns[max(k - 1, 0)] +% 1)
  for row in 0..8 {
    @painted[row] = masks.bitmask_x64(k => painted[k] & (1 << row) != 0) & in_use
    @unlisted[row] = masks.bitmask_x64(k => unlisted[k] & (1 << row) != 0)
    @repeated[row] = masks.bitmask_x64(k => repeated[k] & (1 << row) != 0) & adjacent
  }
}

inline fn key_of(old_ink: u8, new_ink: u8, accents: u8) -> u32 {
  low = if accents == 0 { old_ink } else { accents }
  high = if accents == 0 { new_ink } else { min(old_ink, 1) | (min(new_ink, 1) << 1) }
  u32(low) | (u32(high) << 8) | (u32(min(accents, 1)) << 16)
}

inline fn is_unlisted(old_ink: u8, new_ink: u8, accents: u8) -> Bool {
  (accents != 0)
    & (old_ink | new_ink != 0)
    & ((old_ink | new_ink != accents) | (min(old_ink, new_ink) != 0))
}

// This is 0 if a plane's eight pixels, and the eight before them, are all set or all clear.
inline fn unevenness(pixels: u8, before: u8) -> u8 {
  (pixels ^ before) | (if pixels == 0xff { 0 } else { pixels })
}

simd fn write_row(chunks: [Chunk], row: Int, start: Position, edit writer: Writer) {
  require 0 <= row < 8

  for chunk in chunks {
    var left = chunk.painted[row]
    repeated = chunk.repeated[row] & left
    exceptions = chunk.unlisted[row] | long_runs(repeated)
    while left != 0 {
      stops = exceptions & left
      before_stop = (stops -% 1) & ~stops
      writer.put_phrases(
        left & before_stop,
        k => start + 4 * chunk.columns[k],
        k => phrases[chunk.keys[8 * k + row]],
      )

      if stops == 0 { break }
      left &= ~before_stop
      left &= ~write_exception(chunk, row, masks.first_set_bit(stops), start, edit writer)
    }
  }
}

// Keeps the bits at which at least eight in a row start. Fewer are quicker to write as phrases.
inline fn long_runs(mask: u64) -> u64 {
  twos = mask & (mask >> 1)
  fours = twos & (twos >> 2)
  fours & (fours >> 4)
}

// Writes a run, or one tile's row a byte at a time. Returns a mask of the tiles that it wrote.
fn write_exception(chunk: Chunk, row: Int, k: Lane64, start: Position, edit writer: Writer) -> u64 {
  at = 8 + 8 * k + row
  bytes = indexes_of(chunk.old_ink[at], chunk.new_ink[at], chunk.accents[at])
  count = (~((chunk.repeated[row] & chunk.painted[row]) >> k)).trailing_zeros()
  if count > 0 {
    writer.repeat(bytes[0], 4 * count)
    return ((u64(1) << count) - 1) << k
  }

  for i, byte in bytes {
    if byte != 0 { writer.put_byte(start + 4 * chunk.columns[k] + i, byte) }
  }

  u64(1) << k
}
