// The two ways to make a band: by drawing on it, or by cutting it from rows of pixels.
import masks
import ./band { Group, Part }
import ./surface { Surface }
import ./tile

// A band in which every tile has its place, to draw on.
pub type Draft { groups: List<Group>, inked: List<u64> }

pub spec fn Draft.width(self) -> Int { 64 * tile.side * @groups.size }

pub spec fn Draft.has(self, x: Int, y: Int) -> Bool {
  tile.is_ink(@tile_at(x.floor_div(8)), x.floor_mod(8), y)
}

pub spec fn Draft.is_blank(self) -> Bool {
  every column in 0..64 * @groups.size { @tile_at(column) == 0 }
}

pub fn Draft.new(width: Size) -> Draft {
  claim result.is_blank(), result.width() >= width

  count = width.ceil_div(64 * tile.side)
  Draft { groups: List.filled(count, [u64(0); 64]), inked: List.filled(count, u64(0)) }
}

pub inline fn Draft.add_tile(edit self, column: Size, pixels: u64) {
  @groups[column / 64][column % 64] |= pixels
}

pub Draft is Surface {
  spec fn tile_at(self, column: Int) -> u64 {
    if 0 <= column < 64 * @groups.size { @groups[column / 64][column % 64] } else { 0 }
  }

  spec fn is_like(self, earlier: Draft) -> Bool { @groups.size == earlier.groups.size }

  // A blank tile may be off either end.
  inline fn add(edit self, column: Int, pixels: u64) {
    if pixels != 0 { @add_tile(column, pixels) }
  }
}

// Inks or clears the pixels `left..right` in one of the band's rows.
pub fn Draft.set_span(edit self, row: Int, left: Size, right: Size, is_ink: Bool) {
  claim @width() == old @width()
  claim every x in 0..@width(), y in 0..8 {
    @has(x, y) == if y == row and left <= x < right { is_ink } else { (old self).has(x, y) }
  }

  for column in left / 8..right.ceil_div(8) {
    invariant every x in 0..@width(), y in 0..8 {
      @has(x, y)
        == if y == row and left <= x < min(right, 8 * column) {
          is_ink
        } else {
          (old self).has(x, y)
        }
    }

    edit pixels = @groups[column / 64][column % 64]
    pixels = tile.with_span(pixels, row, left - 8 * column, right - 8 * column, is_ink)
  }
}

// Adds what was drawn to a part, and leaves the draft blank.
pub simd fn Draft.move_to(edit self, edit part: Part) {
  claim @width() == old @width(), @is_blank(), part.follows(old part)
  claim every x in 0..@width(), y in 0..8 {
    band.has(part.listed(old part.band_count), x, y) == (old self).has(x, y)
  }

  for i, group in @groups {
    invariant i <= @inked.size,
      every j in 0..i, k in 0..64 { has_bit(@inked[j], k) == (@groups[j][k] != 0) }

    @inked[i] = masks.bitmask_x64(k => group[k] != 0)
  }

  part.add_groups(@groups, @inked)
  for i, mask in @inked {
    if mask != 0 { @groups[i] = [u64(0); 64] }
  }
}

// Whether a pixel is set in rows of bytes, which have eight pixels each, from the highest bit down.
pub spec fn is_set(rows: [u8], width: Int, x: Int, y: Int) -> Bool {
  opaque
  0 <= x < width and y >= 0 and has_pixel(rows.get(y * width.ceil_div(8) + x / 8) else 0, x % 8)
}

pub spec fn has_pixel(byte: u8, x: Int) -> Bool { 0 <= x < 8 and (byte >> (7 - x)) & 1 == 1 }

// Turns rows of bytes, with eight pixels to a byte, into bands.
pub type Cutter { pub readonly width: Size, groups: List<Group>, inked: List<u64> }
  claim @groups.size == @width.ceil_div(64 * tile.side), @inked.size == @groups.size

// A cutter looks at this many bytes past its last row, and ignores what they hold.
pub const slack = 64

pub fn Cutter.new(width: Size) -> Cutter {
  claim result.width == width

  count = width.ceil_div(64 * tile.side)
  Cutter { width, groups: List.filled(count, [u64(0); 64]), inked: List.filled(count, u64(0)) }
}

// `rows` starts with eight rows, each a whole number of bytes. Bits past the width aren't ink.
pub fn Cutter.cut(edit self, rows: [u8], edit part: Part) {
  require @width > 0, rows.size >= 8 * @width.ceil_div(8) + slack
  claim @width == old @width, part.follows(old part)
  claim every x in 0..@width, y in 0..8 {
    band.has(part.listed(old part.band_count), x, y) == is_set(rows, @width, x, y)
  }

  row_size = @width.ceil_div(8)
  gather_tiles(rows, row_size, edit @groups, edit @inked)

  spec (groups, inked) = (@groups, @inked)
  (group, k) = ((row_size - 1) / 64, (row_size - 1) % 64)
  last = tile.left_of(@groups[group][k], @width - 8 * (row_size - 1))
  @groups[group][k] = last
  @inked[group] = ending_at(@inked[group], k, last != 0)
  prove every x in 0..@width, y in 0..8 {
    tile.is_ink(band.chosen_tile(@groups, @inked, x / 8), x % 8, y) == is_set(rows, @width, x, y)
  } by {
    prove is_gathered(groups[x / 512], inked[x / 512], x / 512 == group, rows, row_size, x / 512)
    prove tile.is_ink(band.chosen_tile(@groups, @inked, x / 8), x % 8, y)
      == has_pixel(byte_at(rows, row_size, x / 8, y), x % 8)
  }

  part.add_groups(@groups, @inked)
}

// Keeps a mask's bits below `k`, and sets that one or not.
inline fn ending_at(mask: u64, k: masks.Lane64, is_on: Bool) -> u64 {
  claim every i in 0..64 {
    has_bit(result, i) == if i == k { is_on } else { i < k and has_bit(mask, i) }
  } by bits

  (mask & ((u64(1) << k) - 1)) | (u64(is_on) << k)
}

spec fn byte_at(rows: [u8], row_size: Int, column: Int, y: Int) -> u8 {
  rows.get(y * row_size + column) else 0
}

// Whether a mask has a bit for each of a group's tiles with ink, and those tiles are right. If the
// group `is_whole`, so are the others.
spec fn is_gathered(
  group: Group,
  mask: u64,
  is_whole: Bool,
  rows: [u8],
  row_size: Int,
  number: Int,
) -> Bool {
  every k in 0..64, x in 0..8, y in 0..8 {
    is_ink = has_pixel(byte_at(rows, row_size, 64 * number + k, y), x)
    (has_bit(mask, k) or not is_ink)
      and if has_bit(mask, k) or is_whole { tile.is_ink(group[k], x, y) == is_ink } else { true }
  }
}

simd fn gather_tiles(rows: [u8], row_size: Size, edit groups: [Group], edit inked: [u64]) {
  require inked.size == groups.size, 7 * row_size + 64 * groups.size <= rows.size
  claim every i in 0..groups.size {
    is_gathered(groups[i], inked[i], i + 1 == groups.size, rows, row_size, i)
  }

  for i in 0..groups.size {
    is_last = i + 1 == groups.size
    inked[i] = gather_group(rows, row_size, i, is_last, edit groups[i])
  }
}

// Returns a mask of the tiles that have ink. If none has, the group needn't be filled in.
inline fn gather_group(
  rows: [u8],
  row_size: Size,
  number: Size,
  is_whole: Bool,
  edit group: Group,
) -> u64 {
  require 7 * row_size + 64 * number + 64 <= rows.size
  claim is_gathered(group, result, is_whole, rows, row_size, number)

  var bytes = [[u8(0); 64]; 8], any_row = [u8(0); 64]
  for y in 0..8 {
    invariant every row in 0..y, k in 0..64 {
      bytes[row][k] == byte_at(rows, row_size, 64 * number + k, row)
        and (any_row[k] != 0 or bytes[row][k] == 0)
    }

    for k in 0..64 { bytes[y][k] = rows[y * row_size + 64 * number + k] }
    for k in 0..64 { any_row[k] |= bytes[y][k] }
  }

  mask = masks.bitmask_x64(k => any_row[k] != 0)
  if mask == 0 and not is_whole { return mask }
  for k in 0..64 {
    group[k] = tile_of([
      bytes[0][k],
      bytes[1][k],
      bytes[2][k],
      bytes[3][k],
      bytes[4][k],
      bytes[5][k],
      bytes[6][k],
      bytes[7][k],
    ])
  }

  mask
}

inline fn tile_of(rows: [u8; 8]) -> u64 {
  claim every x in 0..8, y in 0..8 { tile.is_ink(result, x, y) == has_pixel(rows[y], x) } by bits

  stack_rows(rows)
}

inline fn stack_rows(rows: [u8; 8]) -> u64 {
  var pixels = u64(0)
  for y in 0..8 { pixels |= u64(rows[y]) << (8 * y) }
  pixels
}
