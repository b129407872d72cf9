// Groups changes into clouds.
//
// The canvas is cut into square cells, each as wide as one arc of an outline. A cloud is a
// connected set of cells, so it follows the shape of its change, and a new diagonal cable doesn't
// swallow half the sheet as a box would. Clouds that would touch are one set, and so are merged.
import ./changes { Comparison, Counts }
import ./rect { Rect }
import ./sheet { Sheet }
import ./tile

// The width of an arc and of a cell, in pixels.
pub type Arc = Int where min_arc <= it <= max_arc

pub const min_arc = 16
pub const max_arc = 1024

// Changes have to be this many cells from the canvas's edge, to leave room for their clouds.
pub const margin_cells = 3

// A pocket of up to this many cells is part of the cloud around it. A larger one is left open, so
// that a change to the sheet's frame doesn't absorb every cloud within it.
const largest_filled_pocket = 400

pub data Cell { column: Int, row: Int }

pub data Cloud { cells: List<Cell>, counts: Counts }  // The cells are in reading order.

// Which cells are in a cloud.
pub type Grid {
  pub readonly arc: Arc,
  pub readonly columns: Size,
  pub readonly rows: Size,
  covered: List<Bool>,
}

// The clouds are in the reading order of their first cells, and are numbered from 1.
pub data Layout { grid: Grid, clouds: List<Cloud> }

// The canvas has its corner at 0,0.
pub fn group(comparison: Comparison, width: Size, height: Size, arc: Arc) -> Layout {
  (columns, rows) = (width.ceil_div(arc), height.ceil_div(arc))
  var grid = Grid { arc, columns, rows, covered: List.filled(columns * rows, false) }

  counts_by_cell = count_by_cell(comparison, grid)
  for index, counts in counts_by_cell {
    if counts != Counts {} { grid.cover_around(grid.cell_at(index)) }
  }

  grid.join_corners()
  grid.fill_pockets()

  clouds = grid.regions(true).map(region => {
    var counts = Counts {}
    for index in region { counts.add(counts_by_cell[index]) }
    Cloud { cells: region.sorted().map(index => grid.cell_at(index)), counts }
  })

  Layout { grid, clouds }
}

fn count_by_cell(comparison: Comparison, grid: Grid) -> List<Counts> {
  var counts = List.filled(grid.covered.size, Counts {})
  counts.parallel_chunks(grid.columns, (start, edit row) => {
    area = Rect { ..grid.area_of(grid.cell_at(start)), width: grid.columns * grid.arc }
    each_count(comparison.added, area, (column, count) => { row[column].added += count })
    each_count(comparison.removed, area, (column, count) => { row[column].removed += count })
  })

  counts
}

// Counts the ink in a row of cells, a tile at a time. A tile lies in one or two of them.
inline fn each_count(sheet: Sheet, row: Rect, visit: fn(Int, Int)) {
  arc = row.height
  sheet.each_tile(row, (x, y, pixels) => {
    in_row = pixels & tile.rows(row.top - y, row.bottom() - y)
    in_first = in_row & tile.columns(0, arc - x % arc)
    if in_first != 0 { visit(x / arc, in_first.count_ones()) }
    if in_first != in_row { visit(x / arc + 1, (in_row ^ in_first).count_ones()) }
  })
}

pub fn Grid.area_of(self, cell: Cell) -> Rect {
  Rect { left: cell.column * @arc, top: cell.row * @arc, width: @arc, height: @arc }
}

// Returns the box around a cloud's cells. Its arcs bulge a little past that.
pub fn Grid.bounds_of(self, cloud: Cloud) -> Rect {
  var bounds = @area_of(cloud.cells[0])
  for cell in cloud.cells { bounds = bounds.union(@area_of(cell)) }
  bounds
}

pub fn Grid.is_covered(self, column: Int, row: Int) -> Bool {
  0 <= column < @columns and 0 <= row < @rows and @covered[row * @columns + column]
}

fn Grid.cell_at(self, index: Int) -> Cell {
  Cell { column: index % @columns, row: index / @columns }
}

// The eight neighbors keep the outline at least an arc's width away from the change.
fn Grid.cover_around(edit self, cell: Cell) {
  require 1 <= cell.column < @columns - 1

  for row in cell.row - 1..=cell.row + 1 {
    for column in cell.column - 1..=cell.column + 1 { @covered[row * @columns + column] = true }
  }
}

// Where two covered cells meet only at a corner, their arcs would cross. Covering the other two
// cells at that corner merges them. That can make another such corner, so it's repeated.
fn Grid.join_corners(edit self) {
  var is_settled = false
  while not is_settled {
    is_settled = true
    for row in 1..@rows {
      for column in 1..@columns {
        lower = row * @columns + column
        upper = lower - @columns
        is_checkered = @covered[upper - 1] != @covered[upper]
          and @covered[upper - 1] == @covered[lower]
          and @covered[upper] == @covered[lower - 1]
        if is_checkered {
          for index in [upper - 1, upper, lower - 1, lower] { @covered[index] = true }
          is_settled = false
        }
      }
    }
  }
}

fn Grid.fill_pockets(edit self) {
  // The first region has the canvas's corner, so it's the open paper around every cloud.
  open_regions = @regions(false)
  for pocket in open_regions[1..] {
    if pocket.size > largest_filled_pocket { continue }
    for index in pocket { @covered[index] = true }
  }
}

// Splits the cells that are covered, or those that aren't, into sets that are joined by their
// sides. Each set is a list of indexes.
fn Grid.regions(self, is_covered: Bool) -> List<List<Int>> {
  var regions = List<List<Int>>(), is_left = @covered.map(state => state == is_covered)
  for first in 0..is_left.size {
    if not is_left[first] { continue }
    is_left[first] = false

    var region: List<Int> = [first], visited = 0
    while visited < region.size {
      @each_neighbor(region[visited], neighbor => {
        if replace(edit is_left[neighbor], false) { region.push(neighbor) }
      })

      visited += 1
    }

    regions.push(region)
  }

  regions
}

fn Grid.each_neighbor(self, index: Int, visit: fn(Int)) {
  cell = @cell_at(index)
  if cell.column > 0 { visit(index - 1) }
  if cell.column < @columns - 1 { visit(index + 1) }
  if cell.row > 0 { visit(index - @columns) }
  if cell.row < @rows - 1 { visit(index + @columns) }
}
