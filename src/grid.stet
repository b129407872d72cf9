// Which of a canvas's cells are covered. It has no sizes in pixels.

// The cells `start..end` of a row.
pub data Run { row: Int, start: Int, end: Int }

pub spec fn Run.has(self, column: Int, row: Int) -> Bool { row == @row and @start <= column < @end }

// Whether any of the runs has a cell.
pub spec fn holds(runs: [Run], column: Int, row: Int) -> Bool {
  any i in 0..runs.size { runs[i].has(column, row) }
}

pub type Grid { pub readonly columns: Size, pub readonly rows: Size, covered: List<Bool> }
  claim @covered.size == @columns * @rows

pub spec fn Grid.has(self, column: Int, row: Int) -> Bool {
  opaque

  claim if result { 0 <= column < @columns and 0 <= row < @rows }

  0 <= column < @columns and 0 <= row < @rows and @covered[row * @columns + column]
}

// Whether a cell is covered, and so are the eight around it.
pub spec fn Grid.surrounds(self, column: Int, row: Int) -> Bool {
  every c in column - 1..column + 2, r in row - 1..row + 2 { @has(c, r) }
}

// Whether this is an earlier grid, perhaps with more of its cells covered.
pub spec fn Grid.extends(self, earlier: Grid) -> Bool {
  @columns == earlier.columns
    and @rows == earlier.rows
    and every column in 0..@columns, row in 0..@rows {
      if earlier.has(column, row) { @has(column, row) }
    }
}

// Whether no two covered cells above the row `end` meet only at a corner.
pub spec fn Grid.has_no_corners(self, end: Int) -> Bool {
  every column in 1..@columns, row in 1..end {
    not is_checkered(
      @has(column - 1, row - 1),
      @has(column, row - 1),
      @has(column - 1, row),
      @has(column, row),
    )
  }
}

pub fn is_checkered(
  top_left: Bool,
  top_right: Bool,
  bottom_left: Bool,
  bottom_right: Bool,
) -> Bool {
  top_left != top_right and top_left == bottom_right and top_right == bottom_left
}

// Whether two opposite cells around a cell's top left corner are covered, and the other two aren't
// both.
pub spec fn Grid.has_notch(self, column: Int, row: Int) -> Bool {
  (@has(column - 1, row - 1) and @has(column, row))
    != (@has(column - 1, row) and @has(column, row - 1))
}

pub spec fn Grid.has_no_notches(self) -> Bool {
  opaque
  every column: Int, row: Int { not @has_notch(column, row) }
}

// No cell is covered yet.
pub fn Grid.new(columns: Size, rows: Size) -> Grid {
  claim result.columns == columns, result.rows == rows

  Grid { columns, rows, covered: List.filled(columns * rows, false) }
}

// Covers some cells, which are listed by their columns for each row, and the eight around each.
pub fn Grid.around(cells: [List<Int>], columns: Size) -> Grid {
  claim result.columns == columns, result.rows == cells.size
  claim every row in 0..cells.size, i in 0..cells[row].size { result.surrounds(cells[row][i], row) }

  var grid = Grid(columns, cells.size)
  for row, listed in cells {
    for column in listed { grid.cover_around(column, row) }
  }

  grid
}

pub fn Grid.is_covered(self, column: Int, row: Int) -> Bool {
  claim result == @has(column, row)

  0 <= column < @columns and 0 <= row < @rows and @covered[row * @columns + column]
}

pub fn Grid.row(self, row: Int) -> [Bool] {
  require 0 <= row < @rows
  claim result.size == @columns, every column in 0..@columns { result[column] == @has(column, row) }

  @covered.chunk(row, @columns)
}

pub fn Grid.cover(edit self, run: Run) {
  require 0 <= run.row < @rows, 0 <= run.start <= run.end <= @columns
  claim @extends(old self)
  claim every column in 0..@columns, row in 0..@rows {
    @has(column, row) == ((old self).has(column, row) or run.has(column, row))
  }

  first = run.row * @columns
  @covered[first + run.start..first + run.end].fill(true)
}

pub fn Grid.cover_all(edit self, region: [Run]) {
  claim @extends(old self)
  claim every column in 0..@columns, row in 0..@rows {
    @has(column, row) == ((old self).has(column, row) or holds(region, column, row))
  }

  for run in region { @cover(run) }
}

// Covers a cell and the eight around it.
pub fn Grid.cover_around(edit self, column: Int, row: Int) {
  claim @extends(old self), @surrounds(column, row)

  (start, end) = (column - 1, column + 2)
  @cover(Run { row: row - 1, start, end })
  @cover(Run { row, start, end })
  @cover(Run { row: row + 1, start, end })
}
