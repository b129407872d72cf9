// A band is eight rows of a picture, as the tiles that have any ink. On a drawing that's about one
// in ten. Bands are stored several to a part, end to end.
import masks
import ./tile

// A tile's column is stored in 16 bits, which start again from 0 after each lap.
const lap_size = 1 << 16

// A sheet doesn't fit in a core's cache, so a loop asks for the tile that's this far ahead.
pub const read_ahead = 192

// The tiles are in reading order. `starts` has the index at which each lap of each band begins, and
// then the number of tiles.
pub type Part {
  laps_per_band: Size,
  pub readonly tiles: List<u64> = [],
  pub readonly columns: List<u16> = [],
  starts: List<Size> = [0],
}

pub fn Part.new(width: Size) -> Part {
  var part = Part { laps_per_band: width.ceil_div(tile.side * lap_size) }
  part.tiles.reserve(width / 2)
  part.columns.reserve(width / 2)
  part
}

// Adds a band from its inked tiles and their columns, from left to right.
pub fn Part.add_tiles(edit self, tiles: [(Int, u64)]) {
  laps_end = @starts.size + @laps_per_band
  for (column, pixels) in tiles {
    @starts.grow_to(laps_end - @laps_per_band + column / lap_size, @tiles.size)
    @tiles.push(pixels)
    @columns.push(u16.wrap(column))
  }

  @starts.grow_to(laps_end, @tiles.size)
}

// The tiles of 64 columns, which are searched for ink together.
pub type Group = [u64; 64]

// Adds a band with the tiles that `inked` has a bit for. It has one word for each group.
pub simd fn Part.add_groups(edit self, groups: [Group], inked: [u64]) {
  require inked.size == groups.size

  var at = @tiles.size
  end = at + count_ink(inked)
  @tiles.grow_to(end, 0)
  @columns.grow_to(end, 0)
  edit tiles = @tiles[..end]
  edit columns = @columns[..end]
  for i, mask in inked {
    if i > 0 and 64 * i % lap_size == 0 { @starts.push(at) }
    first_column = u16.wrap(64 * i)
    var left = mask
    while left != 0 {
      k = masks.first_set_bit(left)
      tiles[at] = groups[i][k]
      columns[at] = first_column | u16(k)
      at += 1
      left = masks.clear_first_set_bit(left)
    }
  }

  @starts.push(end)
}

// Frees the room that was kept for more bands.
pub fn Part.close(edit self) {
  @tiles.shrink_to_fit()
  @columns.shrink_to_fit()
}

pub simd fn count_ink(words: [u64]) -> Int {
  var lanes = [u64(0); 8], at: Size = 0
  while at + 8 <= words.size {
    for k in 0..8 { lanes[k] += u64(words[at + k].count_ones()) }
    at += 8
  }

  Int(lanes.sum()) + words[at..].sum(word => word.count_ones())
}

pub type Band { pub readonly part: read Part, starts: [Size] }

pub inline fn Part.band(self, index: Int) -> Band {
  Band { part: self, starts: @starts[index * @laps_per_band..=(index + 1) * @laps_per_band] }
}

// Returns the index in its part of the tile after the band's last.
pub fn Band.end(self) -> Size { @starts[@starts.size - 1] }

// Returns the column of one of the band's tiles, by its index in the part.
pub fn Band.column_of(self, index: Int) -> Int {
  @starts[1..].count(start => start <= index) * lap_size + @part.columns[index]
}

pub fn Band.laps(self) -> Size { @starts.size - 1 }

// Some tiles of one lap, from `start` in their part. A tile's column is `first` plus its number in
// `columns`.
pub data Span { start: Size, first: i32, columns: [u16], tiles: [u64] }

// Returns a lap's tiles in the columns `from..to`, with their columns counted from `from`.
pub inline fn Band.span(self, lap: Size, from: Int, to: Int) -> Span? {
  (base, lap_start, lap_end) = (lap * lap_size, @starts[lap], @starts[lap + 1])
  if lap_start == lap_end { return none }

  columns = @part.columns[lap_start..lap_end]
  (start, end) = (count_below(columns, from - base), count_below(columns, to - base))
  if start >= end { return none }

  tiles = @part.tiles[lap_start + start..lap_start + end]
  Span { start: lap_start + start, first: i32(base - from), columns: columns[start..end], tiles }
}

inline fn count_below(columns: [u16], limit: Int) -> Size {
  if limit <= columns[0] { return 0 }
  if limit > columns[columns.size - 1] { return columns.size }
  columns.partition_point(column => column < limit)
}

pub inline fn Band.each_span(self, from: Int, to: Int, visit: fn(Span)) {
  for lap in 0..@laps() {
    if @span(lap, from, to) is some(span) { visit(span) }
  }
}

pub inline fn Span.each_tile(self, visit: fn(Int, u64)) {
  (first, tiles, columns) = (Int(@first), @tiles, @columns[..@tiles.size])
  for i, column in columns {
    tiles.prefetch(i + read_ahead)
    columns.prefetch(i + read_ahead)
    visit(first + column, tiles[i])
  }
}

// Visits each tile in the columns `from..to`, with its column counted from `from`.
pub inline fn Band.each_tile(self, from: Int, to: Int, visit: fn(Int, u64)) {
  @each_span(from, to, span => span.each_tile(visit))
}

// Starts to fetch the band's columns from memory.
pub fn Band.prefetch_columns(self) {
  for i in @starts[0]..@end() by 32 { @part.columns.prefetch(i) }
}
