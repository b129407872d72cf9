// The square cells that a canvas is cut into, and lists of them. Clouds are made of cells that are
// one arc wide, and shaded areas of cells that are 32 pixels wide.
import ./rect { Rect }
import ./tile

pub data Cell { column: Int, row: Int }

// A cell's width in pixels. It's at least a tile's, so no tile lies across more than two cells.
pub type Side = Size where it >= tile.side

pub fn Cell.area(self, side: Side) -> Rect {
  Rect { left: @column * side, top: @row * side, width: side, height: side }
}

pub spec fn has_cell(cells: [Cell], column: Int, row: Int) -> Bool {
  any i in 0..cells.size { cells[i].column == column and cells[i].row == row }
}

// Whether a list has every cell that's between its outermost ones, and so is a solid rectangle.
pub spec fn fill_their_box(cells: [Cell]) -> Bool {
  every left in cells, right in cells, top in cells, bottom in cells {
    every column in left.column..right.column + 1, row in top.row..bottom.row + 1 {
      has_cell(cells, column, row)
    }
  }
}

pub spec fn are_apart(first: [Cell], second: [Cell]) -> Bool {
  every a in first, b in second {
    (a.column - b.column).abs() >= 2 or (a.row - b.row).abs() >= 2
  }
}

// Returns the box around some cells, in pixels.
pub fn box_around(cells: [Cell], side: Side) -> Rect {
  claim every x: Int, y: Int {
    if has_cell(cells, x.floor_div(side), y.floor_div(side)) { result.holds(x, y) }
  }

  claim if fill_their_box(cells) {
    every x: Int, y: Int {
      if result.holds(x, y) { has_cell(cells, x.floor_div(side), y.floor_div(side)) }
    }
  }

  var bounds = cells[0].area(side)
  for cell in cells { bounds = bounds.union(cell.area(side)) }

  proof a_tight_box_is_filled(bounds, cells, side)

  bounds
}

// Whether each side of a box has one of the cells against it.
spec fn is_tight(box: Rect, cells: [Cell], side: Side) -> Bool {
  (any cell in cells { cell.column * side == box.left })
    and (any cell in cells { cell.column * side + side == box.left + box.width })
    and (any cell in cells { cell.row * side == box.top })
    and any cell in cells { cell.row * side + side == box.top + box.height }
}

proof fn a_tight_box_is_filled(box: Rect, cells: [Cell], side: Side) {
  require is_tight(box, cells, side)
  claim every x: Int, y: Int {
    if fill_their_box(cells) and box.holds(x, y) {
      has_cell(cells, x.floor_div(side), y.floor_div(side))
    }
  } by {
    spec (column, row) = (x.floor_div(side), y.floor_div(side))
    prove every cell in cells {
      (cell.column * side <= x) == (cell.column <= column)
        and (x < cell.column * side + side) == (column <= cell.column)
        and (cell.row * side <= y) == (cell.row <= row)
        and (y < cell.row * side + side) == (row <= cell.row)
    }
  }
}
