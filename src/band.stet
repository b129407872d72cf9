// Eight rows of a picture, as the tiles that have any ink. On a drawing that's about one in ten.
import masks
import ./tile

// A tile's column is stored in 16 bits, which start again from 0 after each lap.
const lap_size = 1 << 16

// The tiles go from left to right. `laps` has the index at which each lap after the first begins.
pub type Band { pub readonly tiles: List<u64> = [], columns: List<u16> = [], laps: List<Int> = [] }

// Makes a band from its tiles and their columns, from left to right. Blank ones are left out.
pub fn Band.filled_by(count: Size, tile_at: fn(Int) -> (Int, u64)) -> Band {
  var band = Band {}
  band.tiles.reserve_exact(count)
  band.columns.reserve_exact(count)
  for i in 0..count {
    (column, pixels) = tile_at(i)
    if pixels == 0 { continue }
    band.laps.grow_to(column / lap_size, band.tiles.size)
    band.tiles.push(pixels)
    band.columns.push(u16.wrap(column))
  }

  band
}

pub fn Band.column_of(self, index: Int) -> Int {
  @laps.count(start => start <= index) * lap_size + @columns[index]
}

// Keeps the pixels that are in the mask for their column.
pub fn Band.masked(self, mask_at: fn(Int) -> u64) -> Band {
  Band.filled_by(@tiles.size, i => (@column_of(i), @tiles[i] & mask_at(@column_of(i))))
}

// The tiles of 64 columns, which are searched for ink together.
pub type Group = [u64; 64]

// Keeps the tiles that `inked` has a bit for, with one word for each group.
simd fn Band.select(groups: [Group], inked: [u64]) -> Band {
  require inked.size == groups.size

  count = inked.sum(mask => mask.count_ones())
  var tiles = List.filled(count, u64(0)), columns = List.filled(count, u16(0))
  var laps = List<Int>(), at = 0
  for i, mask in inked {
    if i > 0 and 64 * i % lap_size == 0 and at < count { laps.push(at) }
    var left = mask
    while left != 0 {
      k = masks.first_set_bit(left)
      tiles[at] = groups[i][k]
      columns[at] = u16.wrap(64 * i + k)
      at += 1
      left = masks.clear_first_set_bit(left)
    }
  }

  Band { tiles, columns, laps }
}

// A band in which every tile has its place, to draw on.
pub type Draft { groups: List<Group>, inked: List<u64> }

pub fn Draft.new(width: Size) -> Draft {
  count = width.ceil_div(64 * tile.side)
  Draft { groups: List.filled(count, [u64(0); 64]), inked: List.filled(count, u64(0)) }
}

pub inline fn Draft.add(edit self, column: Size, pixels: u64) {
  @groups[column / 64][column % 64] |= pixels
}

// Inks or clears the pixels `left..right` in one of the band's rows.
pub fn Draft.set_span(edit self, row: Int, left: Size, right: Size, is_ink: Bool) {
  for column in left / 8..right.ceil_div(8) {
    span = tile.columns(left - 8 * column, right - 8 * column) & tile.rows(row, row + 1)
    edit pixels = @groups[column / 64][column % 64]
    pixels = if is_ink { pixels | span } else { pixels & ~span }
  }
}

// Returns what was drawn, and leaves the draft blank.
pub simd fn Draft.finish(edit self) -> Band {
  for i, group in @groups { @inked[i] = masks.bitmask_x64(k => group[k] != 0) }
  band = Band.select(@groups, @inked)
  for i, mask in @inked {
    if mask != 0 { @groups[i] = [u64(0); 64] }
  }

  band
}

// Turns rows of bytes, with eight pixels to a byte, into bands.
pub type Cutter { width: Size, groups: List<Group>, inked: List<u64> }

// A cutter looks at this many bytes past its last row, and ignores what they hold.
pub const slack = 64

pub fn Cutter.new(width: Size) -> Cutter {
  count = width.ceil_div(64 * tile.side)
  Cutter { width, groups: List.filled(count, [u64(0); 64]), inked: List.filled(count, u64(0)) }
}

// `rows` starts with eight rows, each a whole number of bytes. Bits past the width aren't ink.
pub fn Cutter.cut(edit self, rows: [u8]) -> Band {
  row_size = @width.ceil_div(8)
  gather_tiles(rows, row_size, edit @groups, edit @inked)

  (group, k) = ((row_size - 1) / 64, (row_size - 1) % 64)
  @groups[group][k] &= tile.columns(0, @width - 8 * (row_size - 1))
  @inked[group] &= (u64(1) << k) - 1
  @inked[group] |= u64(@groups[group][k] != 0) << k
  Band.select(@groups, @inked)
}

simd fn gather_tiles(rows: [u8], row_size: Size, edit groups: [Group], edit inked: [u64]) {
  require inked.size == groups.size, 7 * row_size + 64 * groups.size <= rows.size

  for i in 0..groups.size {
    var bytes = [[u8(0); 64]; 8], any_row = [u8(0); 64]
    for y in 0..8 {
      for k in 0..64 { bytes[y][k] = rows[y * row_size + 64 * i + k] }
      for k in 0..64 { any_row[k] |= bytes[y][k] }
    }

    inked[i] = masks.bitmask_x64(k => any_row[k] != 0)
    if inked[i] == 0 and i + 1 < groups.size { continue }
    for k in 0..64 {
      var pixels = u64(0)
      for y in 0..8 { pixels |= u64(bytes[y][k]) << (8 * y) }
      groups[i][k] = pixels
    }
  }
}

pub simd fn Band.count(self) -> Int {
  var lanes = [u64(0); 8], at: Size = 0
  while at + 8 <= @tiles.size {
    for k in 0..8 { lanes[k] = lanes[k] +% u64(@tiles[at + k].count_ones()) }
    at += 8
  }

  Int(lanes.sum()) + @tiles[at..].sum(pixels => pixels.count_ones())
}

// Visits the tiles in the columns `from..to`, a lap at a time. A tile's column is the first
// argument plus its own number in the second.
pub inline fn Band.each_lap(self, from: Int, to: Int, visit: fn(Int, [u16], [u64])) {
  for lap in 0..=@laps.size {
    base = lap * lap_size
    lap_start = if lap == 0 { 0 } else { @laps[lap - 1] }
    columns = @columns[lap_start..@laps.get(lap) else @columns.size]
    (start, end) = (count_below(columns, from - base), count_below(columns, to - base))
    if start < end {
      visit(base, columns[start..end], @tiles[lap_start + start..lap_start + end])
    }
  }
}

// Visits each tile in the columns `from..to`, with its column.
pub inline fn Band.each_tile(self, from: Int, to: Int, visit: fn(Int, u64)) {
  @each_lap(from, to, (base, columns, tiles) => {
    for i, column in columns { visit(base + column, tiles[i]) }
  })
}

inline fn count_below(columns: [u16], limit: Int) -> Int {
  if columns.is_empty() or limit <= columns[0] { return 0 }
  if limit > columns[columns.size - 1] { return columns.size }
  columns.partition_point(column => column < limit)
}

// Moves the band's pixels left by `shift`, and visits the ones that land in the columns `0..count`.
// Each of its tiles becomes the right part of one column and the left part of the next, so `visit`
// gets the second's column, from 0 to `count`, and both parts. A part may be blank, or lie one
// column out of the range.
pub inline fn Band.each_shifted(self, shift: Int, count: Size, visit: fn(Size, u64, u64)) {
  (skip, rest) = (shift.floor_div(8), shift.floor_mod(8))
  spill_mask = tile.columns_from(tile.side - rest)
  @each_lap(skip, skip + count + 1, (base, columns, tiles) => {
    first = base - skip
    for i, column in columns {
      turned = tiles[i].rotate_left(rest)
      visit(first + column, turned.rotate_right(8) & spill_mask, turned & ~spill_mask)
    }
  })
}
