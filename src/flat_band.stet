// Eight rows of pixels in which every tile has its place, even a blank one, so that the tiles can
// be read by their columns in any order.
import ./cutout { Cutout }
import ./rect { Rect }
import ./sheet { Sheet }
import ./surface { Row }
import ./tile

// Painting spills onto the tile just beyond each end, so the row has a spare one there. Those are
// the columns -1 and `columns()`.
pub type FlatBand { pub readonly row: Row }

// This is where column 0 is in the row.
const first_tile = 1

pub spec fn FlatBand.columns(self) -> Int { @row.tiles.size - 2 }

pub spec fn FlatBand.tile_at(self, column: Int) -> u64 { @row.tile_at(first_tile + column) }

// Whether it has just a sheet's ink in `columns` tiles side by side, from a corner.
pub spec fn FlatBand.shows(self, sheet: Sheet, left: Int, top: Int, columns: Int) -> Bool {
  @columns() == columns and every column in 0..columns, x in 0..8, y in 0..8 {
    tile.is_ink(@tile_at(column), x, y) == sheet.has(left + 8 * column + x, top + y)
  }
}

// The corner may be anywhere, and needn't line up with the sheet's own tiles.
pub fn FlatBand.new(sheet: Sheet, left: Int, top: Int, columns: Size) -> FlatBand {
  claim result.shows(sheet, left, top, columns)

  var row = Row.blank(columns + 2)
  var cutout = Cutout(sheet, Rect { left, top, width: 8 * columns, height: 8 })
  cutout.paint(top, first_tile, edit row)
  FlatBand { row }
}

// The row has to have a spare tile at each end already.
pub fn FlatBand.of(take row: Row) -> FlatBand { FlatBand { row } }

pub inline fn FlatBand.tile(self, column: Int) -> u64 {
  claim result == @tile_at(column)

  @row.tiles[first_tile + column]
}
