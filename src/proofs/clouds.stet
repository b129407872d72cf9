// Why every change is in a cloud, and no two clouds touch.
part of clouds

// Whether the cell that has the pixel column `x` has some ink counted.
spec fn is_counted(counts: [Size], x: Int, arc: Arc) -> Bool { (counts.get(x / arc) else 0) > 0 }

spec fn lists(cells: ChangedCells, column: Int) -> Bool {
  any i in 0..cells.size { cells[i].0 == column }
}

// Whether a list has every cell of a row that has a change.
spec fn lists_changes(cells: ChangedCells, comparison: Comparison, arc: Arc, row: Int) -> Bool {
  opaque
  every x: Int, y: Int {
    if comparison.has_change(x, y) and row * arc <= y < row * arc + arc { lists(cells, x / arc) }
  }
}

spec fn covers_rows(grid: Grid, changed: [ChangedCells], end: Int) -> Bool {
  every row in 0..min(end, changed.size), i in 0..changed[row].size {
    grid.surrounds(changed[row][i].0, row)
  }
}

proof fn changes_are_surrounded(
  comparison: Comparison,
  changed: [ChangedCells],
  least: Grid,
  grid: Grid,
  height: Size,
) {
  spec arc = grid.arc

  require every x: Int, y: Int {
    if comparison.has_change(x, y) { 0 <= y < height }
  }

  require changed.size == height.ceil_div(arc),
    covers_rows(least, changed, changed.size),
    grid.extends(least)
  require every row in 0..changed.size { lists_changes(changed[row], comparison, arc, row) }

  claim every x: Int, y: Int {
    if comparison.has_change(x, y) { grid.surrounds(x / arc, y / arc) }
  } by {
    prove 0 <= y / arc < changed.size
    unfold lists_changes(changed[y / arc], comparison, arc, y / arc)
    prove lists(changed[y / arc], x / arc)
    prove least.surrounds(x / arc, y / arc)
  }
}

// Whether no two covered cells above the row `end` meet only at a corner.
spec fn Grid.has_no_corners(self, end: Int) -> Bool {
  every column in 1..@columns, row in 1..end {
    not is_checkered(
      @has(column - 1, row - 1),
      @has(column, row - 1),
      @has(column - 1, row),
      @has(column, row),
    )
  }
}
