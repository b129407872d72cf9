// A band is eight rows of a picture, as the tiles that have any ink. On a drawing that's about one
// in ten. Bands are stored several to a part, end to end.
part proofs/band

import masks
import ./tile

// A tile's column is stored in 16 bits, which start again from 0 after each lap.
pub const lap_size = 1 << 16

// A sheet doesn't fit in a core's cache, so a loop asks for the tile that's this far ahead.
pub const read_ahead = 192

// To a proof, a band is a list of tiles with their columns. This says whether one has a pixel.
pub spec fn has(tiles: [(Int, u64)], x: Int, y: Int) -> Bool {
  any i in 0..tiles.size { tile.is_ink(tiles[i].1, x - 8 * tiles[i].0, y) }
}

// Whether tiles go from left to right, in the columns `0..end`.
pub spec fn are_in_order(tiles: [(Int, u64)], end: Int) -> Bool {
  (every i in 0..tiles.size { 0 <= tiles[i].0 < end })
    and every j in 0..tiles.size, i in 0..j { tiles[i].0 < tiles[j].0 }
}

// The tiles are in reading order. `starts` has the index at which each lap of each band begins, and
// then the number of tiles.
pub type Part {
  pub readonly laps_per_band: Size,
  pub readonly band_count: Size = 0,
  pub readonly tiles: List<u64> = [],
  pub readonly columns: List<u16> = [],
  starts: List<Size> = [0],
}
  claim @columns.size == @tiles.size, @starts.size == @band_count * @laps_per_band + 1
  claim are_laps(@starts, @columns), @starts[0] == 0, @starts[@starts.size - 1] == @tiles.size

// Returns the index of a band's first tile.
pub spec fn Part.start_of(self, index: Int) -> Int {
  claim if index == 0 { result == 0 }

  @starts.get(index * @laps_per_band) else 0
}

// Lists a band's tiles, with their columns.
pub spec fn Part.listed(self, index: Int) -> [(Int, u64)] {
  opaque
  (first, last) = (index * @laps_per_band, (index + 1) * @laps_per_band)
  if 0 <= first <= last < @starts.size {
    list_of(@starts[first..last + 1], @columns, @tiles)
  } else {
    []
  }
}

// A part's tiles are those of its bands, end to end.
pub proof fn a_band_adds_its_ink(part: Part, index: Int) {
  require 0 <= index < part.band_count

  spec (start, end) = (part.start_of(index), part.start_of(index + 1))
  claim 0 <= start <= end <= part.tiles.size, index + 1 < part.band_count or end == part.tiles.size
  claim part.tiles[..end].sum(pixels => pixels.count_ones())
    == part.tiles[..start].sum(pixels => pixels.count_ones())
      + part.listed(index).sum(found => found.1.count_ones())

  prove part.listed(index).map(found => found.1) == part.tiles[start..end]
}

// Whether this is an earlier part with one more band.
pub spec fn Part.follows(self, earlier: Part) -> Bool {
  @laps_per_band == earlier.laps_per_band
    and @band_count == earlier.band_count + 1
    and every index in 0..earlier.band_count { @listed(index) == earlier.listed(index) }
}

pub fn Part.new(width: Size) -> Part {
  claim result.band_count == 0, result.laps_per_band == width.ceil_div(tile.side * lap_size)

  var part = Part { laps_per_band: width.ceil_div(tile.side * lap_size) }
  part.tiles.reserve(width / 2)
  part.columns.reserve(width / 2)
  part
}

// Adds a band from its inked tiles and their columns, from left to right.
pub fn Part.add_tiles(edit self, tiles: [(Int, u64)]) {
  proved require are_in_order(tiles, @laps_per_band * lap_size)
  claim @follows(old self), @listed(old @band_count) == tiles

  spec before = self
  first_lap = @starts.size - 1
  for done, (column, pixels) in tiles {
    invariant is_filling(before, @starts, @columns, @tiles, tiles[..done])
    invariant @starts.size - first_lap - 1
      == if done == 0 { 0 } else { tiles[done - 1].0 / lap_size }

    @starts.grow_to(first_lap + 1 + column / lap_size, @tiles.size)
    @tiles.push(pixels)
    @columns.push(u16.wrap(column))
  }

  @starts.grow_to(first_lap + 1 + @laps_per_band, @tiles.size)
  @band_count += 1
  proof filling_keeps_laps(before, @starts, @columns, @tiles, tiles)
  proof filling_adds_a_band(before, self, tiles)
}

// The tiles of 64 columns, which are searched for ink together.
pub type Group = [u64; 64]

// Returns the tile in a column, or a blank one if `inked` has no bit for it.
pub spec fn chosen_tile(groups: [Group], inked: [u64], column: Int) -> u64 {
  (i, k) = (column / 64, column % 64)
  if column >= 0 and i < groups.size and i < inked.size and has_bit(inked[i], k) {
    groups[i][k]
  } else {
    0
  }
}

// Adds a band with the tiles that `inked` has a bit for. It has one word for each group.
pub simd fn Part.add_groups(edit self, groups: [Group], inked: [u64]) {
  require inked.size == groups.size, 0 < @laps_per_band == (64 * groups.size).ceil_div(lap_size)
  claim @follows(old self)
  claim every x in 0..512 * groups.size, y in 0..8 {
    has(@listed(old @band_count), x, y) == tile.is_ink(chosen_tile(groups, inked, x / 8), x % 8, y)
  }

  spec before = self
  spec var added: [(Int, u64)] = []
  var at = @tiles.size
  end = at + count_ink(inked)
  @tiles.grow_to(end, 0)
  @columns.grow_to(end, 0)
  edit tiles = @tiles[..end]
  edit columns = @columns[..end]
  for i, mask in inked {
    invariant at <= end, is_filling(before, @starts, columns[..at], tiles[..at], added)
    invariant @starts.size - before.starts.size == if i == 0 { 0 } else { (i - 1) / 1024 }
    invariant are_chosen(added, groups, inked, 64 * i)

    if i > 0 and 64 * i % lap_size == 0 { @starts.push(at) }
    first_column = u16.wrap(64 * i)
    var left = mask
    spec var done = 0
    while left != 0 {
      invariant at <= end, is_filling(before, @starts, columns[..at], tiles[..at], added)
      invariant 0 <= done <= 64, are_chosen(added, groups, inked, 64 * i + done)
      invariant every k in 0..64 { has_bit(left, k) == (k >= done and has_bit(mask, k)) }

      k = masks.first_set_bit(left)
      tiles[at] = groups[i][k]
      columns[at] = first_column + u16(k)
      at += 1
      left = masks.clear_first_set_bit(left)
      spec added = added + [(64 * i + k, groups[i][k])]
      spec done = k + 1
    }
  }

  if at != end { panic("the tiles were miscounted") }
  @starts.push(end)
  @band_count += 1
  prove is_filling(before, @starts, @columns, @tiles, added)
  proof filling_keeps_laps(before, @starts, @columns, @tiles, added)
  proof filling_adds_a_band(before, self, added)
  proof chosen_tiles_have_the_ink(added, groups, inked)
}

// Frees the room that was kept for more bands.
pub fn Part.close(edit self) {
  claim identical(self, old self)

  @tiles.shrink_to_fit()
  @columns.shrink_to_fit()
}

// Whether a part has the bands of a picture of this size, and no ink outside it.
pub spec fn Part.fits(self, width: Int, height: Int) -> Bool {
  @laps_per_band == width.ceil_div(8 * lap_size)
    and @band_count == height.ceil_div(8)
    and every index in 0..@band_count { are_within(@listed(index), width, height - 8 * index) }
}

pub spec fn are_within(tiles: [(Int, u64)], width: Int, height: Int) -> Bool {
  are_in_order(tiles, width.ceil_div(8))
    and every i in 0..tiles.size { tile.is_within(tiles[i].1, width - 8 * tiles[i].0, height) }
}

// Only the last tile of each band, and the last band, have to be looked at.
pub fn Part.is_within(self, width: Size, height: Size) -> Bool {
  claim if result { @fits(width, height) }

  @laps_per_band == width.ceil_div(8 * lap_size)
    and @band_count == height.ceil_div(8)
    and every index in 0..@band_count { @band(index).is_within(width, height - 8 * index) }
}

fn Band.is_within(self, width: Size, height: Int) -> Bool {
  claim if result { are_within(@listed(), width, height) }

  proof tiles_are_in_order(self)
  tiles = @part.tiles[@start()..@end()]
  prove every i in 0..tiles.size { tiles[i] == @listed()[i].1 }
  last = tiles.last() else return true
  room = width - 8 * @column_of(@end() - 1)
  room > 0
    and tile.fits(last, room, 8)
    and (height >= 8 or tiles.all(pixels => tile.fits(pixels, 8, height)))
}

pub simd fn count_ink(words: [u64]) -> Int {
  claim result == words.sum(word => word.count_ones())

  var lanes = [u64(0); 8], at: Size = 0
  while at + 8 <= words.size {
    invariant lanes.sum() == words[..at].sum(word => word.count_ones())

    for k in 0..8 { lanes[k] += u64(words[at + k].count_ones()) }
    at += 8
  }

  Int(lanes.sum()) + words[at..].sum(word => word.count_ones())
}

pub type Band { pub readonly part: read Part, starts: [Size] }
  claim are_laps(@starts, @part.columns)

pub spec fn Band.listed(self) -> [(Int, u64)] {
  opaque
  list_of(@starts, @part.columns, @part.tiles)
}

pub inline fn Part.band(self, index: Int) -> Band {
  claim result.listed() == @listed(index), result.laps() == @laps_per_band
  claim result.start() == @start_of(index), result.end() == @start_of(index + 1)

  Band { part: self, starts: @starts[index * @laps_per_band..=(index + 1) * @laps_per_band] }
}

pub fn Band.start(self) -> Size { @starts[0] }

// Returns the index in its part of the tile after the band's last.
pub fn Band.end(self) -> Size { @starts[@starts.size - 1] }

// Returns the column of one of the band's tiles, by its index in the part.
pub fn Band.column_of(self, index: Int) -> Int {
  claim if @listed().get(index - @start()) is some((column, _)) { result == column }

  @starts[1..].count(start => start <= index) * lap_size + @part.columns[index]
}

pub fn Band.size(self) -> Size {
  claim result == @listed().size

  @end() - @start()
}

// Returns one of the band's tiles, counted from its first, with its column.
pub inline fn Band.tile(self, i: Size) -> (Int, u64) {
  claim if i < @listed().size { result == @listed()[i] }

  (@column_of(@start() + i), @part.tiles[@start() + i])
}

pub fn Band.laps(self) -> Size { @starts.size - 1 }

// Some tiles of one lap, from `start` in their part. A tile's column is `first` plus its number in
// `columns`.
pub data Span { start: Size, first: i32, columns: [u16], tiles: [u64] }

pub spec fn Span.listed(self) -> [(Int, u64)] {
  range_list(0, min(@tiles.size, @columns.size)).map(i => (Int(@first) + @columns[i], @tiles[i]))
}

// Whether a column of a band is in `from..to`, and in one of the laps `first_lap..end_lap`.
pub spec fn is_among(column: Int, from: Int, to: Int, first_lap: Int, end_lap: Int) -> Bool {
  from <= column < to and first_lap * lap_size <= column < end_lap * lap_size
}

// Returns a lap's tiles in the columns `from..to`, with their columns counted from `from`.
pub inline fn Band.span(self, lap: Size, from: Int, to: Int) -> Span? {
  claim every x: Int, y: Int {
    (result is some(span) and has(span.listed(), x, y))
      == (is_among(from + x.floor_div(8), from, to, lap, lap + 1)
        and has(@listed(), 8 * from + x, y))
  }

  spec all = @listed()
  claim if result is some(span) {
    skipped = span.start - @start()
    0 < span.columns.size == span.tiles.size
      and 0 <= skipped <= all.size - span.tiles.size
      and span.first == lap * lap_size - from
      and (every i in 0..span.tiles.size {
        all[skipped + i] == (lap * lap_size + span.columns[i], span.tiles[i])
      })
      and every i in 0..all.size {
        is_among(all[i].0, from, to, lap, lap + 1) == (skipped <= i < skipped + span.tiles.size)
      }
  }

  claim if result is none {
    every i in 0..all.size { not is_among(all[i].0, from, to, lap, lap + 1) }
  }

  (base, lap_start, lap_end) = (lap * lap_size, @starts[lap], @starts[lap + 1])
  proof lap_has_its_tiles(self, lap)
  if lap_start == lap_end { return none }

  columns = @part.columns[lap_start..lap_end]
  (start, end) = (count_below(columns, from - base), count_below(columns, to - base))
  if start >= end { return none }

  tiles = @part.tiles[lap_start + start..lap_start + end]
  span = Span {
    start: lap_start + start,
    first: i32(base - from),
    columns: columns[start..end],
    tiles,
  }

  proof a_run_has_its_ink(all, span.listed(), span.start - @start(), from, to, lap)
  span
}

inline fn count_below(columns: [u16], limit: Int) -> Size {
  proved require every j in 0..columns.size, i in 0..j { columns[i] < columns[j] }
  claim result <= columns.size, every i in 0..columns.size { (columns[i] < limit) == (i < result) }

  if limit <= columns[0] { return 0 }
  if limit > columns[columns.size - 1] { return columns.size }
  columns.partition_point(column => column < limit)
}

pub inline fn Band.each_span(self, from: Int, to: Int, visit: fn(Span)) {
  for lap in 0..@laps() {
    if @span(lap, from, to) is some(span) { visit(span) }
  }
}

// Visits each tile, with its index in the span and its column.
pub inline fn Span.each_tile(self, visit: fn(Int, Int, u64)) {
  (first, tiles, columns) = (Int(@first), @tiles, @columns[..@tiles.size])
  for i, column in columns {
    tiles.prefetch(i + read_ahead)
    columns.prefetch(i + read_ahead)
    visit(i, first + column, tiles[i])
  }
}

// Visits each tile in the columns `from..to`, with its column counted from `from`.
pub inline fn Band.each_tile(self, from: Int, to: Int, visit: fn(Int, u64)) {
  @each_span(from, to, span => span.each_tile((_, column, pixels) => visit(column, pixels)))
}

// Starts to fetch the band's columns from memory.
pub fn Band.prefetch_columns(self) {
  for i in @starts[0]..@end() by 32 { @part.columns.prefetch(i) }
}
