// Redraws a sheet in another one's pixels. A pixel is ink if its center maps back into ink, which
// leaves no gaps in what's enlarged, or if an ink pixel's center maps into it, which loses no
// speck.
part proofs/redraw

import parallel
import ./affine { Affine, Walker }
import ./band { Part }
import ./flat_band { FlatBand }
import ./pins { Warp }
import ./rect { Rect }
import ./sheet { Sheet }
import ./tile

// This is the rule for which of a redrawn sheet's pixels are ink.
pub spec fn is_redrawn_ink(sheet: Sheet, warp: Warp, x: Int, y: Int) -> Bool {
  opaque
  maps_into_ink(sheet, warp.backward, x, y) or has_ink_from(sheet, sheet.bounds, warp.forward, x, y)
}

spec fn maps_into_ink(sheet: Sheet, map: Affine, x: Int, y: Int) -> Bool {
  sheet.has(map.x.pixel(x, y), map.y.pixel(x, y))
}

// Whether the center of any of a sheet's ink in a box maps into a pixel.
spec fn has_ink_from(sheet: Sheet, box: Rect, map: Affine, x: Int, y: Int) -> Bool {
  any u in box.left..box.left + box.width, v in box.top..box.top + box.height {
    sheet.has(u, v) and map.x.pixel(u, v) == x and map.y.pixel(u, v) == y
  }
}

// The result's bounds are where it lies on the kept sheet.
pub fn redraw(sheet: Sheet, warp: Warp) -> Sheet {
  claim every x: Int, y: Int { result.has(x, y) == is_redrawn_ink(sheet, warp, x, y) }

  // No ink is lost, not even a lone speck at the sheet's edge.
  claim every x: Int, y: Int {
    if sheet.has(x, y) {
      result.has(warp.forward.x.pixel(x, y), warp.forward.y.pixel(x, y))
    }
  }

  bounds = warp.forward.box_around(sheet.bounds)
  source = Source(sheet)
  redrawn = Sheet.build(bounds, (first, end, edit part) => {
    add_bands(source, warp, bounds, first, end, edit part)
  })

  prove every index in 0..redrawn.band_count() {
    is_band(redrawn.listed(index), sheet, warp, bounds, index, bounds.width)
  }

  prove every x in bounds.left..bounds.left + bounds.width, y in bounds.top
      ..bounds.top + bounds.height {
    redrawn.has(x, y) == is_redrawn_ink(sheet, warp, x, y)
  }

  prove every x: Int, y: Int {
    if is_redrawn_ink(sheet, warp, x, y) { bounds.holds(x, y) }
  } by {
    no_ink_is_outside(sheet, warp, bounds, x, y)
  }

  prove every x: Int, y: Int {
    if sheet.has(x, y) {
      redrawn.has(warp.forward.x.pixel(x, y), warp.forward.y.pixel(x, y))
    }
  } by {
    affine.centers_land_in_the_box(warp.forward, warp.backward, sheet.bounds, bounds, x, y)
  }

  redrawn
}

// Whether tiles have the first `width` pixels of one band of a redrawn sheet.
spec fn is_band(
  tiles: [(Int, u64)],
  sheet: Sheet,
  warp: Warp,
  bounds: Rect,
  index: Int,
  width: Int,
) -> Bool {
  every x in 0..min(width, bounds.width), y in 0..min(bounds.height - 8 * index, 8) {
    band.has(tiles, x, y)
      == is_redrawn_ink(sheet, warp, bounds.left + x, bounds.top + 8 * index + y)
  }
}

// Fills one part.
fn add_bands(source: Source, warp: Warp, bounds: Rect, first: Size, end: Size, edit part: Part) {
  require part.band_count == 0, part.laps_per_band == bounds.width.ceil_div(8 * band.lap_size)
  claim every i in 0..end - first {
    is_band(part.listed(i), source.sheet, warp, bounds, first + i, bounds.width)
  }

  spec laps = part.laps_per_band
  for index in first..end {
    invariant part.band_count == index - first, part.laps_per_band == laps

    part.add_tiles(redraw_band(source, warp, bounds, index))
  }
}

// Returns the tiles that have ink, with their columns.
fn redraw_band(source: Source, warp: Warp, bounds: Rect, index: Size) -> List<(Int, u64)> {
  claim band.are_in_order(result, bounds.width.ceil_div(8))
  claim is_band(result, source.sheet, warp, bounds, index, bounds.width)

  (forward, backward) = (Walker(warp.forward), Walker(warp.backward))
  var tiles = List<(Int, u64)>()
  for column in 0..bounds.width.ceil_div(8) {
    invariant band.are_in_order(tiles, column)
    invariant is_band(tiles, source.sheet, warp, bounds, index, 8 * column)

    area = Rect {
      left: bounds.left + 8 * column,
      top: bounds.top + 8 * index,
      width: min(8, bounds.width - 8 * column),
      height: min(8, bounds.height - 8 * index),
    }

    pixels = redraw_tile(source, warp, forward, backward, area)
    if pixels != 0 { tiles.push((column, pixels)) }
  }

  tiles
}

fn redraw_tile(source: Source, warp: Warp, forward: Walker, backward: Walker, area: Rect) -> u64 {
  require area.width <= 8, area.height <= 8
  proved require forward.map() == warp.forward, backward.map() == warp.backward
  claim every x in 0..area.width, y in 0..area.height {
    tile.is_ink(result, x, y) == is_redrawn_ink(source.sheet, warp, area.left + x, area.top + y)
  }

  origin = warp.backward.box_around(area)
  proof only_origins_matter(source.sheet, origin, warp, area)
  if not source.may_have_ink(origin) { return 0 }

  (pulled, pushed) = (pull(source, backward, area), push(source, forward, origin, area))
  proof tile.ink_adds_up(pulled, pushed)
  pulled | pushed
}

// Returns the pixels of a tile's area whose centers map back into ink.
fn pull(source: Source, backward: Walker, area: Rect) -> u64 {
  require area.width <= 8, area.height <= 8
  claim every x in 0..area.width, y in 0..area.height {
    tile.is_ink(result, x, y)
      == maps_into_ink(source.sheet, backward.map(), area.left + x, area.top + y)
  }

  var pixels = u64(0)
  backward.each_center(area, (x, y, u, v) => {
    invariant every i in 0..area.width, j in 0..area.height {
      tile.is_ink(pixels, i, j)
        == ((area.top + j < y or (area.top + j == y and area.left + i < x))
          and maps_into_ink(source.sheet, backward.map(), area.left + i, area.top + j))
    }

    pixels = tile.with_dot(pixels, x - area.left, y - area.top, source.is_ink(u, v))
  })

  pixels
}

// Returns the pixels of a tile's area that the centers of the ink in `origin` map into.
fn push(source: Source, forward: Walker, origin: Rect, area: Rect) -> u64 {
  require area.width <= 8, area.height <= 8
  claim every x in 0..area.width, y in 0..area.height {
    tile.is_ink(result, x, y)
      == has_ink_from(source.sheet, origin, forward.map(), area.left + x, area.top + y)
  }

  var pixels = u64(0)
  forward.each_center(origin, (x, y, u, v) => {
    invariant every i in 0..area.width, j in 0..area.height {
      tile.is_ink(pixels, i, j) == has_ink_from_before(
        source.sheet,
        origin,
        x,
        y,
        forward.map(),
        area.left + i,
        area.top + j,
      )
    }

    if area.left <= u < area.right() and area.top <= v < area.bottom() {
      pixels = tile.with_dot(pixels, u - area.left, v - area.top, source.is_ink(x, y))
    }
  })

  pixels
}

// A sheet in which every tile has its place, so that pixels can be read in any order.
type Source { sheet: read Sheet, bands: List<FlatBand> }
  claim @bands.size == @sheet.band_count()
  claim every index in 0..@bands.size {
    box = @sheet.bounds
    @bands[index].shows(@sheet, box.left, box.top + 8 * index, box.width.ceil_div(8))
  }

fn Source.new(sheet: Sheet) -> Source {
  from sheet
  claim identical(result.sheet, sheet)

  box = sheet.bounds
  bands = parallel.filled_by(sheet.band_count(), index => {
    FlatBand(sheet, box.left, box.top + 8 * index, box.width.ceil_div(8))
  })

  Source { sheet, bands }
}

inline fn Source.is_ink(self, x: Int, y: Int) -> Bool {
  claim result == @sheet.has(x, y)

  box = @sheet.bounds
  (across, down) = (x - box.left, y - box.top)
  0 <= across < box.width
    and 0 <= down < box.height
    and tile.has(@bands[down / 8].tile(across / 8), across % 8, down % 8)
}

// Whether any of the tiles that an area overlaps has ink.
fn Source.may_have_ink(self, area: Rect) -> Bool {
  claim result or is_blank(@sheet, area)

  box = @sheet.bounds
  own = area.moved(-box.left, -box.top)
  (left, right) = (max(own.left, 0) / 8, min(own.right(), box.width).ceil_div(8))
  (top, bottom) = (max(own.top, 0) / 8, min(own.bottom(), box.height).ceil_div(8))
  for index in top..bottom {
    invariant every row in top..index, column in left..right { @bands[row].tile_at(column) == 0 }

    for column in left..right {
      if @bands[index].tile(column) != 0 { return true }
    }
  }

  prove every x in area.left..area.left + area.width, y in area.top..area.top + area.height {
    if box.holds(x, y) { not @sheet.has(x, y) }
  } by {
    spec (across, down) = (x - box.left, y - box.top)
    prove @bands[down / 8].tile_at(across / 8) == 0
  }

  false
}
