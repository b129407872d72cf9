// The grouping that src/clouds.stet has to agree with. It goes a cell at a time.
import ./cells { Cell }

type PlainGrid { columns: Size, rows: Size, covered: List<Bool> }

// Returns the cells of each cloud.
pub fn group(columns: Size, rows: Size, changed: [Cell]) -> List<List<Cell>> {
  var grid = PlainGrid { columns, rows, covered: List.filled(columns * rows, false) }
  for cell in changed { grid.cover_around(cell) }
  grid.join_corners()
  grid.fill_pockets()
  grid.regions(true).map(region => region.sorted().map(index => grid.cell_at(index)))
}

// It has the cells at its edges.
data Bounds { left: Int, top: Int, right: Int, bottom: Int }

// Fills each cloud out to its box, and merges two that touch until none do.
pub fn boxed(clouds: [List<Cell>]) -> List<List<Cell>> {
  var boxes = List<Bounds>()
  for cells in clouds {
    var box = bounds_of(cells)
    while boxes.find_where(other => other.touches(box)) is some(i) {
      box = bounds_of(box.cells() + boxes.remove(i).cells())
    }

    boxes.push(box)
  }

  boxes.sorted_by(box => (box.top, box.left)).map(box => box.cells())
}

fn bounds_of(cells: [Cell]) -> Bounds {
  (columns, rows) = (cells.map(cell => cell.column).sorted(), cells.map(cell => cell.row).sorted())
  last = cells.size - 1
  Bounds { left: columns[0], top: rows[0], right: columns[last], bottom: rows[last] }
}

fn Bounds.touches(self, other: Bounds) -> Bool {
  max(@left, other.left) <= min(@right, other.right) + 1
    and max(@top, other.top) <= min(@bottom, other.bottom) + 1
}

fn Bounds.cells(self) -> List<Cell> {
  var cells = List<Cell>()
  for row in @top..=@bottom {
    for column in @left..=@right { cells.push(Cell { column, row }) }
  }

  cells
}

fn PlainGrid.cell_at(self, index: Int) -> Cell {
  Cell { column: index % @columns, row: index / @columns }
}

fn PlainGrid.cover_around(edit self, cell: Cell) {
  require 1 <= cell.column < @columns - 1

  for row in cell.row - 1..=cell.row + 1 {
    for column in cell.column - 1..=cell.column + 1 { @covered[row * @columns + column] = true }
  }
}

fn PlainGrid.join_corners(edit self) {
  var is_settled = false
  while not is_settled {
    is_settled = true
    for row in 1..@rows {
      for column in 1..@columns {
        lower = row * @columns + column
        upper = lower - @columns
        is_checkered = @covered[upper - 1] != @covered[upper]
          and @covered[upper - 1] == @covered[lower]
          and @covered[upper] == @covered[lower - 1]
        if is_checkered {
          for index in [upper - 1, upper, lower - 1, lower] { @covered[index] = true }
          is_settled = false
        }
      }
    }
  }
}

fn PlainGrid.fill_pockets(edit self) {
  open_regions = @regions(false)
  for pocket in open_regions[1..] {
    if pocket.size > 400 { continue }
    for index in pocket { @covered[index] = true }
  }
}

fn PlainGrid.regions(self, is_covered: Bool) -> List<List<Int>> {
  var regions = List<List<Int>>(), is_left = @covered.map(state => state == is_covered)
  for first in 0..is_left.size {
    if not is_left[first] { continue }
    is_left[first] = false

    var region: List<Int> = [first], visited = 0
    while visited < region.size {
      @each_neighbor(region[visited], neighbor => {
        if replace(edit is_left[neighbor], false) { region.push(neighbor) }
      })

      visited += 1
    }

    regions.push(region)
  }

  regions
}

fn PlainGrid.each_neighbor(self, index: Int, visit: fn(Int)) {
  cell = @cell_at(index)
  if cell.column > 0 { visit(index - 1) }
  if cell.column < @columns - 1 { visit(index + 1) }
  if cell.row > 0 { visit(index - @columns) }
  if cell.row < @rows - 1 { visit(index + @columns) }
}
