// Compresses eight rows of an overlay, straight from the tiles that aren't blank.
//
// A pixel's palette index has a bit from each of three planes: old ink, new ink and accents. One
// row of a tile makes four bytes of the picture, and a table has the code for nearly all of those.
import masks { Lane64 }
import ./tile
import ./zlib { Phrase, Position, Sums, Writer }

// A row with no accents is found by its old and new ink. The table goes on with the rows whose
// pixels all have accents and the same paint, which are found by their accents.
const accented_keys = 1 << 16
const key_count = accented_keys + 3 * 256

type Key = u32 where it < key_count

const phrases = List.filled_by(key_count, key => Phrase.of(row_with_key(Key(key))))

fn row_with_key(key: Key) -> [u8; 4] {
  (low, high) = (u8.wrap(key), u8.wrap(key >> 8))
  if key < accented_keys { return indexes_of(low, high, 0) }
  indexes_of(if high == 1 { low } else { 0 }, if high == 2 { low } else { 0 }, low)
}

// A tile's old ink, new ink and accents.
pub type Planes = (u64, u64, u64)

// Returns a pixel's palette index.
pub spec fn index_in(planes: Planes, x: Int, y: Int) -> Int {
  Int(tile.is_ink(planes.0, x, y))
    + 2 * Int(tile.is_ink(planes.1, x, y))
    + 4 * Int(tile.is_ink(planes.2, x, y))
}

// Turns eight pixels of each plane into their palette indexes, two to a byte.
fn indexes_of(old_ink: u8, new_ink: u8, accents: u8) -> [u8; 4] {
  (spread(old_ink) | (spread(new_ink) << 1) | (spread(accents) << 2)).be_bytes()
}

// The four bytes that a tile's row makes have its pixels' palette indexes, as a PNG packs them.
pub proof fn a_row_has_its_indexes(planes: Planes) {
  claim every x in 0..8, y in 0..8 {
    bytes = indexes_of(
      u8.wrap(planes.0 >> (8 * y)),
      u8.wrap(planes.1 >> (8 * y)),
      u8.wrap(planes.2 >> (8 * y)),
    )
    (if x % 2 == 0 { bytes[x / 2] >> 4 } else { bytes[x / 2] & 15 }) == index_in(planes, x, y)
  } by bits
}

// A row that's looked up in the table is found there.
pub proof fn a_key_finds_its_row(old_ink: u8, new_ink: u8, accents: u8) {
  require not is_unlisted(old_ink, new_ink, accents)
  claim row_with_key(key_of(old_ink, new_ink, accents)) == indexes_of(old_ink, new_ink, accents)
}

// Gives each of a byte's pixels four bits.
fn spread(pixels: u8) -> u32 {
  var bits = u32(pixels)
  bits = (bits | (bits << 12)) & 0x000f_000f
  bits = (bits | (bits << 6)) & 0x0303_0303
  (bits | (bits << 3)) & 0x1111_1111
}

// A plane has a byte for each row of each tile. It starts with a spare tile, which stays blank.
type Plane = [u8; 8 + 512]

// Up to 64 tiles. A mask has a bit for each of them, and there's one for each row.
data Chunk {
  size: Int where 0 <= it <= 64 = 0,
  offsets: [u32; 64] = [0; 64],  // Where each tile's four bytes are in a row.
  old_ink: Plane = [0; 520],
  new_ink: Plane = [0; 520],
  accents: Plane = [0; 520],
  keys: [Key; 512] = [0; 512],
  painted: [u64; 8] = [0; 8],
  repeated: [u64; 8] = [0; 8],    // These have one paint all over, as does the tile just before.
  exceptions: [u64; 8] = [0; 8],  // These start a long run, or aren't in the table.
}

spec fn Chunk.planes(self, k: Lane64) -> Planes {
  (@old_ink.load_le64(8 + 8 * k), @new_ink.load_le64(8 + 8 * k), @accents.load_le64(8 + 8 * k))
}

// Whether any of the first `count` tiles is in this column, and has these planes.
spec fn Chunk.has(self, count: Int, column: Int, planes: Planes) -> Bool {
  any k in 0..min(count, 64) { @offsets[k] == 4 * column and @planes(k) == planes }
}

// Puts a tile after the first `count`, and returns the new count, which leaves out a blank one.
inline fn Chunk.put(edit self, count: Lane64, column: Int, planes: Planes) -> Int {
  claim count <= result <= count + 1
  claim every c: Int, p: Planes {
    @has(result, c, p)
      == ((old self).has(count, c, p) or (c == column and p == planes and p != blank))
  }

  @offsets[count] = u32(4 * column)
  @old_ink.store_le64(8 + 8 * count, planes.0)
  @new_ink.store_le64(8 + 8 * count, planes.1)
  @accents.store_le64(8 + 8 * count, planes.2)
  prove @planes(count) == planes, every k in 0..count { @planes(k) == (old self).planes(k) }
  count + Int(planes.0 | planes.1 | planes.2 != 0)
}

pub const blank: Planes = (0, 0, 0)

// Chunks after the first `count` are only kept to be used again.
pub type Strip { chunks: List<Chunk> = [], pub readonly count: Size = 0 }
  claim @count <= @chunks.size

// Whether one of its tiles is in this column, and has these planes.
pub spec fn Strip.has(self, column: Int, planes: Planes) -> Bool {
  any i in 0..@count { @chunks[i].has(@chunks[i].size, column, planes) }
}

// Whether a pixel has this palette index and no other. Where there's no tile, it's 0.
pub spec fn Strip.shows(self, x: Int, y: Int, index: Int) -> Bool {
  opaque
  (every planes: Planes {
    if @has(x / 8, planes) { index_in(planes, x % 8, y) == index }
  }) and (index == 0 or any planes: Planes { @has(x / 8, planes) })
}

pub fn Strip.new() -> Strip { Strip {} }

// Takes a tile for each bit of a mask, whose lowest bit is for `first_column`, and leaves its
// layers blank. Tiles have to come from left to right. `planes_of` may give a blank tile.
pub inline fn Strip.take_each(
  edit self,
  mask: u64,
  first_column: Int,
  edit tiles: [[u64; 4]],
  planes_of: pure fn([u64; 4]) -> Planes,
) {
  require -1 <= first_column < 1 << 29, tiles.size == 64
  claim every k in 0..64 {
    tiles[k] == if has_bit(mask, k) { [0; 4] } else { (old tiles)[k] }
  }

  claim every column: Int, planes: Planes {
    k = column - first_column
    @has(column, planes)
      == ((old self).has(column, planes)
        or (0 <= k < 64
          and has_bit(mask, k)
          and planes != blank
          and planes == planes_of((old tiles)[k])))
  }

  var left = mask
  while left != 0 {
    invariant @count <= @chunks.size, every k in 0..64 { has_bit(mask, k) or not has_bit(left, k) }
    invariant every k in 0..64 {
      tiles[k] == if is_taken(mask, left, k) { [0; 4] } else { (old tiles)[k] }
    }

    invariant every column: Int, planes: Planes {
      k = column - first_column
      @has(column, planes)
        == ((old self).has(column, planes)
          or (is_taken(mask, left, k) and planes != blank and planes == planes_of((old tiles)[k])))
    }

    if @count == 0 or @chunks[@count - 1].size == 64 { @start_chunk() }
    spec (started, waiting) = (@chunks[@count - 1], left)
    edit chunk = @chunks[@count - 1]
    var at: Int = chunk.size
    while left != 0 and at < 64 {
      invariant every k in 0..64 { has_bit(waiting, k) or not has_bit(left, k) }

      invariant every column: Int, planes: Planes {
        k = column - first_column
        chunk.has(at, column, planes)
          == (started.has(started.size, column, planes)
            or (is_taken(waiting, left, k)
              and planes != blank
              and planes == planes_of((old tiles)[k])))
      }

      k = masks.first_set_bit(left)
      at = chunk.put(at, first_column + k, planes_of(tiles[k]))
      tiles[k] = [0; 4]
      left = masks.clear_first_set_bit(left)
    }

    chunk.size = at
  }
}

spec fn is_taken(mask: u64, left: u64, k: Int) -> Bool {
  0 <= k < 64 and has_bit(mask, k) and not has_bit(left, k)
}

fn Strip.start_chunk(edit self) {
  claim @count > 0,
    every column: Int, planes: Planes { @has(column, planes) == (old self).has(column, planes) }

  if @count == @chunks.size { @chunks.push(Chunk {}) }
  @chunks[@count].size = 0
  @count += 1
}

// Writes the rows `first..end`, and empties the strip. The first of them goes at `start`, and each
// is `row_size` bytes after the one before.
pub fn Strip.write(
  edit self,
  first: Int,
  end: Int,
  start: Position,
  row_size: Int,
  edit writer: Writer,
  edit sums: Sums,
) {
  require 0 <= first <= end <= 8
  claim @count == 0

  for edit chunk in @chunks[..@count] {
    chunk.classify()
    (row_sums, row_moments) = chunk.add_up()
    var sum = 0, moment = 0
    for row in first..end {
      sum += row_sums[row]
      moment += row_moments[row] + (row - first) * row_size * row_sums[row]
    }

    sums.add(start, sum, moment)
  }

  write_rows(@chunks[..@count], first, end, start, row_size, edit writer)
  @count = 0
}

// What four pixels of the lowest plane add to their two bytes, and to just the second.
type Addend = u8 where it <= 0x22

const both_bytes: [Addend; 16] = [0, 1, 16, 17, 1, 2, 17, 18, 16, 17, 32, 33, 17, 18, 33, 34]
const second_byte: [Addend; 16] = [0, 1, 16, 17, 0, 1, 16, 17, 0, 1, 16, 17, 0, 1, 16, 17]

inline fn addend_of(addends: [Addend; 16], old_ink: u8, new_ink: u8, accents: u8) -> u8 {
  addends[old_ink & 15] + 2 * addends[new_ink & 15] + 4 * addends[accents & 15]
}

// For each row, adds up its bytes, and each byte times its offset.
simd fn Chunk.add_up(self) -> ([Int; 8], [Int; 8]) {
  var sums = [u16(0); 512], moments = [u16(0); 512]
  for group in 0..@size.ceil_div(8) {
    var left = [u8(0); 64], right = [u8(0); 64], odd = [u8(0); 64]
    at = 64 * group
    for k in 0..64 {
      (old_ink, new_ink, accents) =
        (@old_ink[8 + at + k], @new_ink[8 + at + k], @accents[8 + at + k])
      left[k] = addend_of(both_bytes, old_ink >> 4, new_ink >> 4, accents >> 4)
      right[k] = addend_of(both_bytes, old_ink, new_ink, accents)
      odd[k] = addend_of(second_byte, old_ink >> 4, new_ink >> 4, accents >> 4)
        + addend_of(second_byte, old_ink, new_ink, accents)
    }

    for k in 0..64 { sums[at + k] = u16(left[k]) + right[k] }
    for k in 0..64 { moments[at + k] = u16(odd[k]) + 2 * u16(right[k]) }
  }

  var row_sums = [0; 8], row_moments = [0; 8]
  for i in 0..@size {
    for row in 0..8 {
      sum = sums[8 * i + row]
      row_sums[row] += sum
      row_moments[row] += Int(u64(sum) * u64(@offsets[i])) + moments[8 * i + row]
    }
  }

  (row_sums, row_moments)
}

// Works out the keys and the masks.
simd fn Chunk.classify(edit self) {
  // These have a byte for each tile, with a bit for each of its rows.
  var painted = [u8(0); 64], unlisted = [u8(0); 64], repeated = [u8(0); 64]
  for group in 0..@size.ceil_div(8) {
    at = 64 * group
    var old_ink = [u8(0); 64], new_ink = [u8(0); 64], accents = [u8(0); 64]
    for k in 0..64 { old_ink[k] = @old_ink[8 + at + k] }
    for k in 0..64 { new_ink[k] = @new_ink[8 + at + k] }
    for k in 0..64 { accents[k] = @accents[8 + at + k] }

    for k in 0..64 { @keys[at + k] = key_of(old_ink[k], new_ink[k], accents[k]) }
    painted.store_le64(8 * group, masks.bitmask_x64(k => old_ink[k] | new_ink[k] | accents[k] != 0))
    unlisted.store_le64(
      8 * group,
      masks.bitmask_x64(k => is_unlisted(old_ink[k], new_ink[k], accents[k])),
    )
    repeated.store_le64(8 * group, masks.bitmask_x64(k => {
      unevenness(old_ink[k], @old_ink[at + k])
          | unevenness(new_ink[k], @new_ink[at + k])
          | unevenness(accents[k], @accents[at + k])
        == 0
    }))
  }

  in_use = if @size == 64 { u64.max_value() } else { (u64(1) << @size) - 1 }
  var before = [u32(0); 65]
  for k in 0..64 { before[k + 1] = @offsets[k] }
  adjacent = masks.bitmask_x64(k => @offsets[k] -% before[k] == 4) & ~1
  for row in 0..8 {
    @painted[row] = masks.bitmask_x64(k => painted[k] & (1 << row) != 0) & in_use
    @exceptions[row] = masks.bitmask_x64(k => unlisted[k] & (1 << row) != 0)
    @repeated[row] = masks.bitmask_x64(k => repeated[k] & (1 << row) != 0)
  }

  for row in 0..8 {
    @repeated[row] &= @painted[row] & adjacent
    @exceptions[row] |= long_runs(@repeated[row])
  }
}

inline fn key_of(old_ink: u8, new_ink: u8, accents: u8) -> Key {
  low = if accents == 0 { old_ink } else { accents }
  high = if accents == 0 { new_ink } else if old_ink != 0 { 1 } else { 2 * min(new_ink, 1) }
  u32(low) | (u32(high) << 8) | (u32(min(accents, 1)) << 16)
}

inline fn is_unlisted(old_ink: u8, new_ink: u8, accents: u8) -> Bool {
  (accents != 0)
    & (old_ink | new_ink != 0)
    & ((old_ink | new_ink != accents) | (min(old_ink, new_ink) != 0))
}

// This is 0 if a plane's eight pixels, and the eight before them, are all set or all clear.
inline fn unevenness(pixels: u8, before: u8) -> u8 {
  (pixels ^ before) | (if pixels == 0xff { 0 } else { pixels })
}

simd fn write_rows(
  chunks: [Chunk],
  first: Int,
  end: Int,
  start: Position,
  row_size: Int,
  edit writer: Writer,
) {
  require 0 <= first <= end <= 8

  for row in first..end {
    origin: Position = start + (row - first) * row_size
    for chunk in chunks {
      var left = chunk.painted[row]
      while left != 0 {
        stops = chunk.exceptions[row] & left
        before_stop = if stops == 0 { left } else { left & (stops - 1) & ~stops }
        writer.put_phrases(
          before_stop,
          origin,
          chunk.offsets,
          k => phrases[chunk.keys[8 * k + row]],
        )
        if stops == 0 { break }
        left &= ~(before_stop
          | write_exception(chunk, row, masks.first_set_bit(stops), origin, edit writer))
      }
    }
  }
}

// Keeps the bits at which at least eight in a row start. Fewer are quicker to write as phrases.
inline fn long_runs(mask: u64) -> u64 {
  twos = mask & (mask >> 1)
  fours = twos & (twos >> 2)
  fours & (fours >> 4)
}

// Writes a run, or one tile's row a byte at a time. Returns a mask of the tiles that it wrote.
fn write_exception(chunk: Chunk, row: Int, k: Lane64, start: Position, edit writer: Writer) -> u64 {
  at = 8 + 8 * k + row
  bytes = indexes_of(chunk.old_ink[at], chunk.new_ink[at], chunk.accents[at])
  count = (~(chunk.repeated[row] >> k)).trailing_zeros()
  if count > 0 {
    writer.repeat(bytes[0], 4 * count)
    return ((u64(1) << count) - 1) << k
  }

  for i, byte in bytes {
    if byte != 0 { writer.put_byte(start + chunk.offsets[k] + i, byte) }
  }

  u64(1) << k
}
