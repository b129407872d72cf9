// The two ways to make a band: by drawing on it, or by cutting it from rows of pixels.
import masks
import ./band { Group, Part }
import ./surface { Surface }
import ./tile

// A band in which every tile has its place, to draw on.
pub type Draft { groups: List<Group>, inked: List<u64> }

pub spec fn Draft.width(self) -> Int { 64 * tile.side * @groups.size }

pub spec fn Draft.has(self, x: Int, y: Int) -> Bool {
  tile.is_ink(@tile_at(x.floor_div(8)), x.floor_mod(8), y)
}

pub spec fn Draft.is_blank(self) -> Bool {
  every column in 0..64 * @groups.size { @tile_at(column) == 0 }
}

pub fn Draft.new(width: Size) -> Draft {
  claim result.is_blank(), result.width() >= width

  count = width.ceil_div(64 * tile.side)
  Draft { groups: List.filled(count, [u64(0); 64]), inked: List.filled(count, u64(0)) }
}

pub inline fn Draft.add_tile(edit self, column: Size, pixels: u64) {
  @groups[column / 64][column % 64] |= pixels
}

pub Draft is Surface {
  spec fn tile_at(self, column: Int) -> u64 {
    if 0 <= column < 64 * @groups.size { @groups[column / 64][column % 64] } else { 0 }
  }

  spec fn is_like(self, earlier: Draft) -> Bool { @groups.size == earlier.groups.size }

  // A blank tile may be off either end.
  inline fn add(edit self, column: Int, pixels: u64) {
    if pixels != 0 { @add_tile(column, pixels) }
  }
}

// Inks or clears the pixels `left..right` in one of the band's rows.
pub fn Draft.set_span(edit self, row: Int, left: Size, right: Size, is_ink: Bool) {
  claim @width() == old @width()
  claim every x in 0..@width(), y in 0..8 {
    @has(x, y) == if y == row and left <= x < right { is_ink } else { (old self).has(x, y) }
  }

  for column in left / 8..right.ceil_div(8) {
    invariant @width() == old @width()
    invariant every x in 0..@width(), y in 0..8 {
      @has(x, y)
        == if y == row and left <= x < min(right, 8 * column) {
          is_ink
        } else {
          (old self).has(x, y)
        }
    }

    edit pixels = @groups[column / 64][column % 64]
    pixels = tile.with_span(pixels, row, left - 8 * column, right - 8 * column, is_ink)
  }
}

// Adds what was drawn to a part, and leaves the draft blank.
pub simd fn Draft.move_to(edit self, edit part: Part) {
  claim @width() == old @width(), @is_blank(), part.follows(old part)
  claim every x in 0..@width(), y in 0..8 {
    band.has(part.listed(old part.band_count), x, y) == (old self).has(x, y)
  }

  for i, group in @groups {
    invariant @inked.size == old @inked.size
    invariant i <= @inked.size,
      every j in 0..i, k in 0..64 { has_bit(@inked[j], k) == (@groups[j][k] != 0) }

    @inked[i] = masks.bitmask_x64(k => group[k] != 0)
  }

  part.add_groups(@groups, @inked)
  for i, mask in @inked {
    invariant @groups.size == old @groups.size
    invariant every j in 0..@groups.size, k in 0..64 {
      @groups[j][k] == if j < i { 0 } else { (old @groups)[j][k] }
    }

    if mask != 0 { @groups[i] = [u64(0); 64] }
  }
}

// Turns rows of bytes, with eight pixels to a byte, into bands.
pub type Cutter { width: Size, groups: List<Group>, inked: List<u64> }

// A cutter looks at this many bytes past its last row, and ignores what they hold.
pub const slack = 64

pub fn Cutter.new(width: Size) -> Cutter {
  count = width.ceil_div(64 * tile.side)
  Cutter { width, groups: List.filled(count, [u64(0); 64]), inked: List.filled(count, u64(0)) }
}

// `rows` starts with eight rows, each a whole number of bytes. Bits past the width aren't ink.
pub fn Cutter.cut(edit self, rows: [u8], edit part: Part) {
  row_size = @width.ceil_div(8)
  gather_tiles(rows, row_size, edit @groups, edit @inked)

  (group, k) = ((row_size - 1) / 64, (row_size - 1) % 64)
  @groups[group][k] &= tile.columns(0, @width - 8 * (row_size - 1))
  @inked[group] &= (u64(1) << k) - 1
  @inked[group] |= u64(@groups[group][k] != 0) << k
  part.add_groups(@groups, @inked)
}

simd fn gather_tiles(rows: [u8], row_size: Size, edit groups: [Group], edit inked: [u64]) {
  require inked.size == groups.size, 7 * row_size + 64 * groups.size <= rows.size

  for i in 0..groups.size {
    var bytes = [[u8(0); 64]; 8], any_row = [u8(0); 64]
    for y in 0..8 {
      for k in 0..64 { bytes[y][k] = rows[y * row_size + 64 * i + k] }
      for k in 0..64 { any_row[k] |= bytes[y][k] }
    }

    inked[i] = masks.bitmask_x64(k => any_row[k] != 0)
    if inked[i] == 0 and i + 1 < groups.size { continue }
    for k in 0..64 {
      var pixels = u64(0)
      for y in 0..8 { pixels |= u64(bytes[y][k]) << (8 * y) }
      groups[i][k] = pixels
    }
  }
}
