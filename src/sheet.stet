// One-bit pictures that are mostly blank, such as drawings. Only the tiles with ink take memory or
// time. A sheet lies somewhere on endless blank paper, and positions are on that paper.
part proofs/sheet

import parallel
import ./band { Band, Part }
import ./draft { Draft }
import ./rect { Rect }
import ./tile

// The first tile's corner is the corner of `bounds`, and there's no ink outside them.
pub type Sheet { pub readonly bounds: Rect, parts: List<Part>, pub readonly ink: Int }
  claim @parts.size == @bounds.height.ceil_div(part_height)
  claim every number in 0..@parts.size {
    is_part_of(@parts[number], @bounds.width, @bounds.height, number)
  }
  claim @ink == @parts.sum(part => ink_in(part))

// Every part but the last has this many bands. One core makes each.
pub const bands_per_part = 32
pub const part_height = tile.side * bands_per_part

spec fn is_part_of(part: Part, width: Int, height: Int, number: Int) -> Bool {
  part.fits(width, min(height - number * part_height, part_height))
}

spec fn ink_in(part: Part) -> Int { part.tiles.sum(pixels => pixels.count_ones()) }

// Lists a band's tiles, with their columns.
pub spec fn Sheet.listed(self, index: Int) -> [(Int, u64)] {
  opaque

  claim band.are_within(result, @bounds.width, @bounds.height - 8 * index)
  claim if not 0 <= index < @bounds.height.ceil_div(8) { result.size == 0 }

  if not 0 <= index < @bounds.height.ceil_div(8) { return [] }
  @parts[index / bands_per_part].listed(index % bands_per_part)
}

// Whether a sheet has ink at a place on the paper. The claims about pictures are in these terms.
pub spec fn Sheet.has(self, x: Int, y: Int) -> Bool {
  opaque

  claim if result { @bounds.holds(x, y) }

  down = y - @bounds.top
  band.has(@listed(down.floor_div(8)), x - @bounds.left, down.floor_mod(8))
}

pub proof fn ink_counts_the_pixels(sheet: Sheet) {
  claim sheet.ink == sheet.bounds.count((x, y) => sheet.has(x, y))

  parts_add_up(sheet, sheet.parts.size)
  no_ink_is_below(sheet, 8 * sheet.bounds.height.ceil_div(8))
}

// Whether a tile has just the sheet's 8 by 8 pixels from a corner, which may be anywhere.
pub spec fn Sheet.shows(self, pixels: u64, left: Int, top: Int) -> Bool {
  opaque
  every x in 0..8, y in 0..8 { tile.is_ink(pixels, x, y) == @has(left + x, top + y) }
}

// A tile, with its corner's place on the paper.
pub spec data Placed { left: Int, top: Int, pixels: u64 }

// Lists the tiles of the bands `first..end`, in reading order.
pub spec fn Sheet.placed(self, first: Int, end: Int) -> [Placed] {
  decreases end - first

  if end <= first { return [] }
  @placed(first, end - 1) + @listed(end - 1).map(found => @place(end - 1, found))
}

pub spec fn Sheet.place(self, index: Int, found: (Int, u64)) -> Placed {
  Placed { left: @bounds.left + 8 * found.0, top: @bounds.top + 8 * index, pixels: found.1 }
}

pub proof fn a_band_follows_those_above(sheet: Sheet, first: Int, index: Int, end: Int) {
  require first <= index < end

  spec above = sheet.placed(first, index).size
  claim above + sheet.listed(index).size
    == sheet.placed(first, index + 1).size
    <= sheet.placed(first, end).size
  claim every i in 0..sheet.listed(index).size {
    sheet.placed(first, end)[above + i] == sheet.place(index, sheet.listed(index)[i])
  }

  decreases end - first

  if index + 1 < end { a_band_follows_those_above(sheet, first, index, end - 1) }
}

pub fn part_count(height: Size) -> Size { height.ceil_div(part_height) }

pub fn part_of_row(y: Size) -> Size { y / part_height }

// A finished part of a sheet, and how much ink it has.
pub type Share { bounds: Rect, number: Size, pub readonly part: Part, ink: Int }
  claim is_part_of(@part, @bounds.width, @bounds.height, @number), @ink == ink_in(@part)

// Makes one part of a sheet. `fill` adds the bands from the first number up to the second.
pub inline fn make_share<E>(
  bounds: Rect,
  number: Size,
  fill: fn(Size, Size, edit Part) fails E,
) -> Share {
  first = number * bands_per_part
  var part = Part(bounds.width)
  fill(first, min(first + bands_per_part, bounds.height.ceil_div(tile.side)), edit part)
  Share(bounds, number, part)
}

fn Share.new(bounds: Rect, number: Size, take part: Part) -> Share {
  claim identical(result.part, part)

  if not part.is_within(bounds.width, min(bounds.height - number * part_height, part_height)) {
    panic("there's ink outside a sheet")
  }

  part.close()
  Share { bounds, number, ink: band.count_ink(part.tiles), part }
}

pub fn Sheet.join(bounds: Rect, take shares: List<Share>) -> Sheet {
  require shares.size == part_count(bounds.height)
  require every number, share in shares { share.bounds == bounds and share.number == number }
  claim result.bounds == bounds
  claim every index in 0..bounds.height.ceil_div(8) {
    result.listed(index) == shares[index / bands_per_part].part.listed(index % bands_per_part)
  }

  var parts = List<Part>(), ink = 0
  for done, share in take shares {
    invariant every number in 0..done { identical(parts[number], (old shares)[number].part) }

    ink += share.ink
    parts.push(take share.part)
  }

  Sheet { bounds, parts, ink }
}

// Builds a sheet on all cores.
pub inline fn Sheet.build(bounds: Rect, fill: pure fn(Size, Size, edit Part)) -> Sheet {
  shares = parallel.filled_by(part_count(bounds.height), number => make_share(bounds, number, fill))
  Sheet.join(bounds, shares)
}

pub fn Sheet.band_count(self) -> Size { @bounds.height.ceil_div(tile.side) }

// Returns the index in its part of a band's first tile.
pub spec fn Sheet.start_of(self, index: Int) -> Int {
  opaque
  if not 0 <= index < @bounds.height.ceil_div(8) { return 0 }
  @parts[index / bands_per_part].start_of(index % bands_per_part)
}

pub inline fn Sheet.band(self, index: Size) -> Band {
  claim if index < @band_count() {
    result.listed() == @listed(index)
      and result.laps() == @bounds.width.ceil_div(8 * band.lap_size)
      and result.start() == @start_of(index)
      and result.end() == @start_of(index) + @listed(index).size
      and (if index % bands_per_part == 0 { result.start() == 0 })
      and (if (index + 1) % bands_per_part != 0 and index + 1 < @band_count() {
        result.end() == @start_of(index + 1)
      })
  }

  found = @parts[index / bands_per_part].band(index % bands_per_part)
  proof band.tiles_are_in_order(found)
  found
}

pub fn Sheet.moved(take self, right: Int, down: Int) -> Sheet {
  claim result.bounds == @bounds.moved(right, down), result.ink == @ink
  claim every x: Int, y: Int { result.has(x + right, y + down) == @has(x, y) }

  @bounds = @bounds.moved(right, down)
  self
}

// Visits the tiles that an area overlaps, with the position of each one's top left corner.
pub inline fn Sheet.each_tile(self, area: Rect, visit: fn(Int, Int, u64)) {
  block = @tiles_in(area)
  for index in block.top..block.bottom() {
    @band(index).each_tile(block.left, block.right(), (i, pixels) => {
      visit(@bounds.left + 8 * (block.left + i), @bounds.top + 8 * index, pixels)
    })
  }
}

// Returns the columns that an area overlaps, and those of the sheet's bands that it does.
pub fn Sheet.tiles_in(self, area: Rect) -> Rect {
  own = area.moved(-@bounds.left, -@bounds.top)
  (left, top) = (own.left.floor_div(8), own.top.floor_div(8).clamp(0, @band_count()))
  bottom = own.bottom().ceil_div(8).clamp(top, @band_count())
  Rect { left, top, width: own.right().ceil_div(8) - left, height: bottom - top }
}

// Counts the ink in an area.
pub simd fn Sheet.count_in(self, area: Rect) -> Int {
  var total = 0
  @each_tile(area, (x, y, pixels) => {
    inside =
      tile.columns(area.left - x, area.right() - x) & tile.rows(area.top - y, area.bottom() - y)
    total += (pixels & inside).count_ones()
  })

  total
}

// Returns the sheet at half its size. A pixel is set if at least `quorum` of the four that it
// replaces were.
pub fn Sheet.halved(self, quorum: tile.Quorum) -> Sheet {
  bounds = Rect { ..@bounds, width: @bounds.width.ceil_div(2), height: @bounds.height.ceil_div(2) }
  Sheet.build(bounds, (first, end, edit part) => {
    var draft = Draft(bounds.width), quarters = List<u32>()
    for index in 2 * first..min(2 * end, @band_count()) {
      source = @band(index)
      if index % bands_per_part == 0 { shrink_tiles(source.part, quorum, edit quarters) }
      add_quarters(source, quarters, index % 2 == 1, edit draft)
      if index % 2 == 1 or index + 1 == @band_count() { draft.move_to(edit part) }
    }
  })
}

// Halves each of a part's tiles, into the left or right of four rows, as its column says.
simd fn shrink_tiles(part: Part, quorum: tile.Quorum, edit quarters: List<u32>) {
  quarters.grow_to(part.tiles.size, 0)

  // Any drawing has a quorum of one, so that gets its own copy of the loop.
  if quorum == 1 {
    shrink_each(part.tiles, part.columns, 1, edit quarters[..part.tiles.size])
  } else {
    shrink_each(part.tiles, part.columns, quorum, edit quarters[..part.tiles.size])
  }
}

inline fn shrink_each(tiles: [u64], columns: [u16], quorum: tile.Quorum, edit quarters: [u32]) {
  require columns.size == tiles.size, quarters.size == tiles.size

  var at: Size = 0
  while at + 16 <= tiles.size {
    var shrunk = [u32(0); 16]
    for k in 0..16 {
      shrunk[k] = quarter_of(tiles[at + k], columns[at + k], quorum)
    }

    for k in 0..16 { quarters[at + k] = shrunk[k] }
    for k in [0, 8] { tiles.prefetch(at + k + 2 * band.read_ahead) }
    columns.prefetch(at + 2 * band.read_ahead)
    at += 16
  }

  for i in at..tiles.size { quarters[i] = quarter_of(tiles[i], columns[i], quorum) }
}

inline fn quarter_of(pixels: u64, column: u16, quorum: tile.Quorum) -> u32 {
  quarter = u32.wrap(tile.halved(pixels, quorum))
  if column & 1 == 0 { quarter <<% 4 } else { quarter }
}

simd fn add_quarters(source: Band, quarters: [u32], is_lower: Bool, edit draft: Draft) {
  drop = if is_lower { 32 } else { 0 }
  source.each_span(0, Size.largest(), span => {
    (first, shrunk) = (Size(span.first) / 2, quarters[span.start..span.start + span.columns.size])
    for i, column in span.columns { draft.add_tile(first + column / 2, u64(shrunk[i]) << drop) }
  })
}

// Orders sheets by their size, and then by the first pixel in reading order that differs.
pub fn Sheet.comes_before(self, other: Sheet) -> Bool {
  if @bounds.width != other.bounds.width { return @bounds.width < other.bounds.width }
  if @bounds.height != other.bounds.height { return @bounds.height < other.bounds.height }

  for number, part in @parts {
    if part == other.parts[number] { continue }
    for index in number * bands_per_part..@band_count() {
      rows = rows_of(@band(index), @bounds.width)
      other_rows = rows_of(other.band(index), @bounds.width)
      if rows != other_rows { return rows < other_rows }
    }
  }

  false
}

// Returns a band's eight rows, one after another.
fn rows_of(source: Band, width: Size) -> List<u8> {
  row_size = width.ceil_div(8)
  var rows = List.filled(8 * row_size, u8(0))
  source.each_tile(0, row_size, (column, pixels) => {
    for y, byte in pixels.le_bytes() { rows[y * row_size + column] = byte }
  })

  rows
}
