// One-bit pictures that are mostly blank, such as drawings. Only the tiles with ink take memory or
// time. A sheet lies somewhere on endless blank paper, and positions are on that paper.
import ./band { Band }
import ./rect { Rect }
import ./tile

// The first tile's corner is the corner of `bounds`, and there's no ink outside them.
pub type Sheet { pub readonly bounds: Rect, pub readonly bands: List<Band>, pub readonly ink: Int }

// Some bands in a row, which one core made.
pub type Part { bands: List<Band> = [], ink: Int = 0 }

pub fn Part.new() -> Part { Part {} }

pub fn Part.add(edit self, take band: Band) {
  @ink += band.count()
  @bands.push(band)
}

pub fn Sheet.join(bounds: Rect, take parts: List<Part>) -> Sheet {
  var bands = List<Band>(), ink = 0
  bands.reserve_exact(bounds.height.ceil_div(tile.side))
  for part in take parts {
    ink += part.ink
    bands.append(take part.bands)
  }

  Sheet { bounds, bands, ink }
}

// Visits the tiles that an area overlaps, with the position of each one's top left corner.
pub inline fn Sheet.each_tile(self, area: Rect, visit: fn(Int, Int, u64)) {
  own = area.moved(-@bounds.left, -@bounds.top)
  (from, to) = (own.left.floor_div(8), own.right().ceil_div(8))
  for index in max(own.top.floor_div(8), 0)..min(own.bottom().ceil_div(8), @bands.size) {
    @bands[index].each_tile(from, to, (column, pixels) => {
      visit(@bounds.left + 8 * column, @bounds.top + 8 * index, pixels)
    })
  }
}

// Counts the ink in an area.
pub simd fn Sheet.count_in(self, area: Rect) -> Int {
  var total = 0
  @each_tile(area, (x, y, pixels) => {
    inside =
      tile.columns(area.left - x, area.right() - x) & tile.rows(area.top - y, area.bottom() - y)
    total += (pixels & inside).count_ones()
  })

  total
}
