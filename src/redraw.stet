// Redraws a sheet in another one's pixels. A pixel is ink if its center maps back into ink, which
// leaves no gaps in what's enlarged, or if an ink pixel's center maps into it, which loses no
// speck.
import parallel
import ./affine { Walker }
import ./band { Part }
import ./cutout { Cutout }
import ./pins { Warp }
import ./rect { Rect }
import ./sheet { Sheet }
import ./surface { Row }
import ./tile

// The result's bounds are where it lies on the kept sheet.
pub fn redraw(sheet: Sheet, warp: Warp) -> Sheet {
  bounds = warp.forward.box_around(sheet.bounds)
  source = Source(sheet)
  Sheet.build(bounds, (first, end, edit part) => {
    add_bands(source, warp, bounds, first, end, edit part)
  })
}

// Fills one part.
fn add_bands(source: Source, warp: Warp, bounds: Rect, first: Size, end: Size, edit part: Part) {
  (forward, backward) = (Walker(warp.forward), Walker(warp.backward))
  for index in first..end {
    var tiles = List<(Int, u64)>()
    for column in 0..bounds.width.ceil_div(8) {
      area = Rect {
        left: bounds.left + 8 * column,
        top: bounds.top + 8 * index,
        width: min(8, bounds.width - 8 * column),
        height: min(8, bounds.height - 8 * index),
      }

      origin = warp.backward.box_around(area)
      if not source.may_have_ink(origin) { continue }

      pixels = pull(source, backward, area) | push(source, forward, origin, area)
      if pixels != 0 { tiles.push((column, pixels)) }
    }

    part.add_tiles(tiles)
  }
}

// Returns the pixels of a tile's area whose centers map back into ink.
fn pull(source: Source, backward: Walker, area: Rect) -> u64 {
  var pixels = u64(0)
  backward.each_center(area, (x, y, u, v) => {
    pixels = tile.with_dot(pixels, x - area.left, y - area.top, source.is_ink(u, v))
  })

  pixels
}

// Returns the pixels of a tile's area that the centers of the ink in `origin` map into.
fn push(source: Source, forward: Walker, origin: Rect, area: Rect) -> u64 {
  var pixels = u64(0)
  forward.each_center(origin, (x, y, u, v) => {
    if area.left <= u < area.right() and area.top <= v < area.bottom() {
      pixels = tile.with_dot(pixels, u - area.left, v - area.top, source.is_ink(x, y))
    }
  })

  pixels
}

// A sheet in which every tile has its place, so that pixels can be read in any order. Each row has
// a spare tile at each end.
type Source { bounds: Rect, rows: List<Row> }

fn Source.new(sheet: Sheet) -> Source {
  rows = parallel.filled_by(sheet.band_count(), index => spread_band(sheet, index))
  Source { bounds: sheet.bounds, rows }
}

fn spread_band(sheet: Sheet, index: Size) -> Row {
  (top, columns) = (sheet.bounds.top + 8 * index, sheet.bounds.width.ceil_div(8))
  var row = Row.blank(columns + 2)
  var cutout = Cutout(sheet, Rect { left: sheet.bounds.left, top, width: 8 * columns, height: 8 })
  cutout.paint(top, 1, edit row)
  row
}

inline fn Source.is_ink(self, x: Int, y: Int) -> Bool {
  (across, down) = (x - @bounds.left, y - @bounds.top)
  0 <= across < @bounds.width
    and 0 <= down < @bounds.height
    and tile.has(@rows[down / 8].tiles[across / 8 + 1], across % 8, down % 8)
}

// Whether any of the tiles that an area overlaps has ink.
fn Source.may_have_ink(self, area: Rect) -> Bool {
  own = area.moved(-@bounds.left, -@bounds.top)
  for index in max(own.top, 0) / 8..min(own.bottom(), @bounds.height).ceil_div(8) {
    for column in max(own.left, 0) / 8..min(own.right(), @bounds.width).ceil_div(8) {
      if @rows[index].tiles[column + 1] != 0 { return true }
    }
  }

  false
}
