// A band is eight rows of a picture, as the tiles that have any ink. On a drawing that's about one
// in ten. Bands are stored several to a part, end to end.
import masks
import ./tile

// A tile's column is stored in 16 bits, which start again from 0 after each lap.
const lap_size = 1 << 16

// A sheet doesn't fit in a core's cache, so a loop asks for the tile that's this far ahead.
pub const read_ahead = 192

// The tiles are in reading order. `starts` has the index at which each lap of each band begins, and
// then the number of tiles.
pub type Part {
  laps_per_band: Size,
  pub readonly tiles: List<u64> = [],
  pub readonly columns: List<u16> = [],
  starts: List<Size> = [0],
}

pub fn Part.new(width: Size) -> Part {
  var part = Part { laps_per_band: width.ceil_div(tile.side * lap_size) }
  part.tiles.reserve(width / 2)
  part.columns.reserve(width / 2)
  part
}

// Adds a band from its inked tiles and their columns, from left to right.
pub fn Part.add_tiles(edit self, tiles: [(Int, u64)]) {
  laps_end = @starts.size + @laps_per_band
  for (column, pixels) in tiles {
    @starts.grow_to(laps_end - @laps_per_band + column / lap_size, @tiles.size)
    @tiles.push(pixels)
    @columns.push(u16.wrap(column))
  }

  @starts.grow_to(laps_end, @tiles.size)
}

// The tiles of 64 columns, which are searched for ink together.
pub type Group = [u64; 64]

// Adds a band with the tiles that `inked` has a bit for. It has one word for each group.
pub simd fn Part.add_groups(edit self, groups: [Group], inked: [u64]) {
  require inked.size == groups.size

  var at = @tiles.size
  end = at + count_ink(inked)
  @tiles.grow_to(end, 0)
  @columns.grow_to(end, 0)
  edit tiles = @tiles[..end]
  edit columns = @columns[..end]
  for i, mask in inked {
    if i > 0 and 64 * i % lap_size == 0 { @starts.push(at) }
    first_column = u16.wrap(64 * i)
    var left = mask
    while left != 0 {
      k = masks.first_set_bit(left)
      tiles[at] = groups[i][k]
      columns[at] = first_column | u16(k)
      at += 1
      left = masks.clear_first_set_bit(left)
    }
  }

  @starts.push(end)
}

// Frees the room that was kept for more bands.
pub fn Part.close(edit self) {
  @tiles.shrink_to_fit()
  @columns.shrink_to_fit()
}

pub simd fn count_ink(words: [u64]) -> Int {
  var lanes = [u64(0); 8], at: Size = 0
  while at + 8 <= words.size {
    for k in 0..8 { lanes[k] += u64(words[at + k].count_ones()) }
    at += 8
  }

  Int(lanes.sum()) + words[at..].sum(word => word.count_ones())
}

pub type Band { pub readonly part: read Part, starts: [Size] }

pub inline fn Part.band(self, index: Int) -> Band {
  Band { part: self, starts: @starts[index * @laps_per_band..=(index + 1) * @laps_per_band] }
}

// Returns the index in its part of the tile after the band's last.
pub fn Band.end(self) -> Size { @starts[@starts.size - 1] }

// Returns the column of one of the band's tiles, by its index in the part.
pub fn Band.column_of(self, index: Int) -> Int {
  @starts[1..].count(start => start <= index) * lap_size + @part.columns[index]
}

// Visits the tiles in the columns `from..to`, a lap at a time. `visit` gets the lap's first column,
// and the range of the tiles' indexes in the part.
pub inline fn Band.each_lap(self, from: Int, to: Int, visit: fn(Int, Size, Size)) {
  for lap in 0..@starts.size - 1 {
    (base, lap_start, lap_end) = (lap * lap_size, @starts[lap], @starts[lap + 1])
    if lap_start == lap_end { continue }
    columns = @part.columns[lap_start..lap_end]
    (start, end) = (count_below(columns, from - base), count_below(columns, to - base))
    if start < end { visit(base, lap_start + start, lap_start + end) }
  }
}

inline fn count_below(columns: [u16], limit: Int) -> Size {
  if limit <= columns[0] { return 0 }
  if limit > columns[columns.size - 1] { return columns.size }
  columns.partition_point(column => column < limit)
}

// Visits each tile in the columns `from..to`, with its column counted from `from`.
pub inline fn Band.each_tile(self, from: Int, to: Int, visit: fn(Int, u64)) {
  @each_lap(from, to, (base, start, end) => {
    (tiles, columns) = (@part.tiles[start..end], @part.columns[start..end])
    first = i32(base - from)
    for i, column in columns {
      tiles.prefetch(i + read_ahead)
      columns.prefetch(i + read_ahead)
      visit(Int(first) + column, tiles[i])
    }
  })
}

// Moves the band's pixels left by `shift`, and visits the ones that land in the columns `0..count`.
// Each of its tiles becomes the right part of one column and the left part of the next, so `visit`
// gets the second's column, from 0 to `count`, and both parts. A part may be blank, or lie one
// column out of the range. Each is also rotated up by `lift` rows, and then cut down to `rows`.
pub inline fn Band.each_shifted(
  self,
  shift: Int,
  count: Size,
  lift: Int,
  rows: u64,
  visit: fn(Int, u64, u64),
) {
  (skip, rest) = (shift.floor_div(8), shift.floor_mod(8))
  spilled = tile.columns_from(tile.side - rest) & rows
  kept = ~spilled & rows
  turn = (rest - 8 * lift).floor_mod(64)
  @each_tile(skip, skip + count + 1, (column, pixels) => {
    turned = pixels.rotate_left(turn)
    visit(column, turned.rotate_right(8) & spilled, turned & kept)
  })
}

// Starts to fetch the band's columns from memory.
pub fn Band.prefetch_columns(self) {
  for i in @starts[0]..@end() by 32 { @part.columns.prefetch(i) }
}

// Starts to fetch the tiles in the columns `from..to`.
pub fn Band.prefetch_tiles(self, from: Int, to: Int) {
  @each_lap(from, to, (_, start, end) => {
    for i in start..end + 7 by 8 { @part.tiles.prefetch(i) }
  })
}
