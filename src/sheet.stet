// One-bit pictures that are mostly blank, such as drawings. Only the tiles with ink take memory or
// time. A sheet lies somewhere on endless blank paper, and positions are on that paper.
import parallel
import ./band { Band, Draft }
import ./rect { Rect }
import ./tile

// The first tile's corner is the corner of `bounds`, and there's no ink outside them.
pub type Sheet { pub readonly bounds: Rect, pub readonly bands: List<Band>, pub readonly ink: Int }

// Some bands in a row, which one core made.
pub type Part { bands: List<Band> = [], ink: Int = 0 }

pub fn Part.new() -> Part { Part {} }

pub fn Part.add(edit self, take band: Band) {
  @ink += band.count()
  @bands.push(band)
}

pub fn Sheet.join(bounds: Rect, take parts: List<Part>) -> Sheet {
  var bands = List<Band>(), ink = 0
  bands.reserve_exact(bounds.height.ceil_div(tile.side))
  for part in take parts {
    ink += part.ink
    bands.append(take part.bands)
  }

  Sheet { bounds, bands, ink }
}

// One core works on this many bands at a time.
const bands_per_part = 32

pub fn part_count(height: Size) -> Size { height.ceil_div(tile.side * bands_per_part) }

pub fn part_of_row(y: Size) -> Size { y / (tile.side * bands_per_part) }

// Returns a part's first band, and the one after its last.
pub fn bands_of_part(number: Size, height: Size) -> (Size, Size) {
  (number * bands_per_part, min((number + 1) * bands_per_part, height.ceil_div(tile.side)))
}

// Builds a sheet on all cores. `make` gets the bands that each part is to have.
pub fn Sheet.build(bounds: Rect, make: pure fn(Size, Size) -> Part) -> Sheet {
  parts = parallel.filled_by(part_count(bounds.height), number => {
    (first, end) = bands_of_part(number, bounds.height)
    make(first, end)
  })

  Sheet.join(bounds, parts)
}

pub fn Sheet.moved(take self, right: Int, down: Int) -> Sheet {
  @bounds = @bounds.moved(right, down)
  self
}

// Draws eight rows from `top` down on `count` tiles side by side, the first of which starts at
// `left`. `add` gets a tile's number, from 1, and some of its pixels. It also gets some for the
// tiles just beyond each end, so that nothing has to be clipped.
pub inline fn Sheet.paint(self, left: Int, top: Int, count: Size, add: fn(Size, u64)) {
  (upper, shift) = ((top - @bounds.top).floor_div(8), (top - @bounds.top).floor_mod(8))
  for index in max(upper, 0)..min(upper + 1 + Int(shift > 0), @bands.size) {
    rows = if index == upper { tile.rows_from(shift) } else { ~tile.rows_from(shift) }
    @bands[index].each_shifted(left - @bounds.left, count, (column, spilled, kept) => {
      add(column, (spilled & rows).rotate_right(8 * shift))
      add(column + 1, (kept & rows).rotate_right(8 * shift))
    })
  }
}

// Visits the tiles that an area overlaps, with the position of each one's top left corner.
pub inline fn Sheet.each_tile(self, area: Rect, visit: fn(Int, Int, u64)) {
  own = area.moved(-@bounds.left, -@bounds.top)
  (from, to) = (own.left.floor_div(8), own.right().ceil_div(8))
  for index in max(own.top.floor_div(8), 0)..min(own.bottom().ceil_div(8), @bands.size) {
    @bands[index].each_tile(from, to, (column, pixels) => {
      visit(@bounds.left + 8 * column, @bounds.top + 8 * index, pixels)
    })
  }
}

// Counts the ink in an area.
pub simd fn Sheet.count_in(self, area: Rect) -> Int {
  var total = 0
  @each_tile(area, (x, y, pixels) => {
    inside =
      tile.columns(area.left - x, area.right() - x) & tile.rows(area.top - y, area.bottom() - y)
    total += (pixels & inside).count_ones()
  })

  total
}

// Returns the sheet at half its size. A pixel is set if at least `quorum` of the four that it
// replaces were.
pub fn Sheet.halved(self, quorum: tile.Quorum) -> Sheet {
  bounds = Rect { ..@bounds, width: @bounds.width.ceil_div(2), height: @bounds.height.ceil_div(2) }
  Sheet.build(bounds, (first, end) => {
    var part = Part(), draft = Draft(bounds.width), quarters = List<u64>()
    for index in first..end {
      for i, band in @bands.chunk_up_to(index, 2) {
        add_halved(band, quorum, i == 1, edit quarters, edit draft)
      }

      part.add(draft.finish())
    }

    part
  })
}

// Shrinks a band into the upper or lower half of a draft. `quarters` is only scratch space.
simd fn add_halved(
  band: Band,
  quorum: tile.Quorum,
  is_lower: Bool,
  edit quarters: List<u64>,
  edit draft: Draft,
) {
  band.each_lap(0, Size.largest(), (base, columns, tiles) => {
    quarters.grow_to(tiles.size, 0)
    edit shrunk = quarters[..tiles.size]
    drop = if is_lower { 32 } else { 0 }
    for i in 0..tiles.size {
      shrunk[i] = tile.halved(tiles[i], quorum) <<% (u64(drop) + 4 * (~u64(columns[i]) & 1))
    }

    for i, column in columns { draft.add(base / 2 + column / 2, shrunk[i]) }
  })
}

// Orders sheets by their size, and then by the first pixel in reading order that differs.
pub fn Sheet.comes_before(self, other: Sheet) -> Bool {
  if @bounds.width != other.bounds.width { return @bounds.width < other.bounds.width }
  if @bounds.height != other.bounds.height { return @bounds.height < other.bounds.height }

  for index, band in @bands {
    if band != other.bands[index] {
      return rows_of(band, @bounds.width) < rows_of(other.bands[index], @bounds.width)
    }
  }

  false
}

// Returns a band's eight rows, one after another.
fn rows_of(band: Band, width: Size) -> List<u8> {
  row_size = width.ceil_div(8)
  var rows = List.filled(8 * row_size, u8(0))
  band.each_tile(0, row_size, (column, pixels) => {
    for y, byte in pixels.le_bytes() { rows[y * row_size + column] = byte }
  })

  rows
}
