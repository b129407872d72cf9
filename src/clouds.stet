// Groups changes into clouds.
//
// The canvas is cut into square cells, each as wide as one arc of an outline. A cloud is a
// connected set of cells, so it follows the shape of its change, and a new diagonal cable doesn't
// swallow half the sheet as a box would. Clouds that would touch are one set, and so are merged.
import parallel
import ./changes { Comparison, Counts }
import ./rect { Rect }
import ./sheet { Sheet }
import ./tile

// The width of an arc and of a cell, in pixels.
pub type Arc = Int where min_arc <= it <= max_arc

pub const min_arc = 16
pub const max_arc = 1024

// Changes have to be this many cells from the canvas's edge, to leave room for their clouds.
pub const margin_cells = 3

// A pocket of up to this many cells is part of the cloud around it. A larger one is left open, so
// that a change to the sheet's frame doesn't absorb every cloud within it.
const largest_filled_pocket = 400

pub data Cell { column: Int, row: Int }

pub data Cloud { cells: List<Cell>, counts: Counts }  // The cells are in reading order.

// Which cells are in a cloud.
pub type Grid {
  pub readonly arc: Arc,
  pub readonly columns: Size,
  pub readonly rows: Size,
  covered: List<Bool>,
}

// The clouds are in the reading order of their first cells, and are numbered from 1.
pub data Layout { grid: Grid, clouds: List<Cloud> }

// The canvas has its corner at 0,0.
pub fn group(comparison: Comparison, width: Size, height: Size, arc: Arc) -> Layout {
  (columns, rows) = (width.ceil_div(arc), height.ceil_div(arc))
  var grid = Grid { arc, columns, rows, covered: List.filled(columns * rows, false) }

  changed = parallel.filled_by(rows, row => changed_cells(comparison, grid, row))
  for row, cells in changed {
    for (column, _) in cells { grid.cover_around(Cell { column, row }) }
  }

  grid.join_corners()
  grid.fill_pockets()
  Layout { clouds: grid.regions(true).map(region => cloud_of(region, changed)), grid }
}

// A row's cells that have changes, from left to right, by their columns.
type ChangedCells = List<(Int, Counts)>

fn changed_cells(comparison: Comparison, grid: Grid, row: Int) -> ChangedCells {
  area = Rect { ..grid.area_of(Cell { column: 0, row }), width: grid.columns * grid.arc }
  var counts = List.filled(grid.columns, Counts {})
  each_count(comparison.added, area, (column, count) => { counts[column].added += count })
  each_count(comparison.removed, area, (column, count) => { counts[column].removed += count })

  var changed = ChangedCells()
  for column, total in counts {
    if total != Counts {} { changed.push((column, total)) }
  }

  changed
}

fn cloud_of(region: [Run], changed: [ChangedCells]) -> Cloud {
  var cloud = Cloud { cells: [], counts: Counts {} }
  for run in region {
    for column in run.start..run.end { cloud.cells.push(Cell { column, row: run.row }) }

    in_row = changed[run.row]
    for (column, counts) in in_row[in_row.partition_point(cell => cell.0 < run.start)..] {
      if column >= run.end { break }
      cloud.counts.add(counts)
    }
  }

  cloud
}

// Counts the ink in a row of cells, a tile at a time. A tile lies in one or two of them.
inline fn each_count(sheet: Sheet, row: Rect, visit: fn(Int, Int)) {
  arc = row.height
  sheet.each_tile(row, (x, y, pixels) => {
    in_row = pixels & tile.rows(row.top - y, row.bottom() - y)
    in_first = in_row & tile.columns(0, arc - x % arc)
    if in_first != 0 { visit(x / arc, in_first.count_ones()) }
    if in_first != in_row { visit(x / arc + 1, (in_row ^ in_first).count_ones()) }
  })
}

pub fn Grid.area_of(self, cell: Cell) -> Rect {
  Rect { left: cell.column * @arc, top: cell.row * @arc, width: @arc, height: @arc }
}

// Returns the box around a cloud's cells. Its arcs bulge a little past that.
pub fn Grid.bounds_of(self, cloud: Cloud) -> Rect {
  var bounds = @area_of(cloud.cells[0])
  for cell in cloud.cells { bounds = bounds.union(@area_of(cell)) }
  bounds
}

pub fn Grid.is_covered(self, column: Int, row: Int) -> Bool {
  0 <= column < @columns and 0 <= row < @rows and @covered[row * @columns + column]
}

fn Grid.row(self, row: Int) -> edit [Bool] { @covered.chunk(row, @columns) }

// The eight neighbors keep the outline at least an arc's width away from the change.
fn Grid.cover_around(edit self, cell: Cell) {
  require 1 <= cell.column < @columns - 1

  for row in cell.row - 1..=cell.row + 1 {
    for column in cell.column - 1..=cell.column + 1 { @covered[row * @columns + column] = true }
  }
}

// Where two covered cells meet only at a corner, their arcs would cross. Covering the other two
// cells at that corner merges them. That can make another such corner, so it's repeated.
fn Grid.join_corners(edit self) {
  var is_settled = false
  while not is_settled {
    is_settled = true
    for row in 1..@rows {
      if @row(row - 1) == @row(row) { continue }
      for column in 1..@columns {
        lower = row * @columns + column
        upper = lower - @columns
        is_checkered = @covered[upper - 1] != @covered[upper]
          and @covered[upper - 1] == @covered[lower]
          and @covered[upper] == @covered[lower - 1]
        if is_checkered {
          for index in [upper - 1, upper, lower - 1, lower] { @covered[index] = true }
          is_settled = false
        }
      }
    }
  }
}

fn Grid.fill_pockets(edit self) {
  // The first region has the canvas's corner, so it's the open paper around every cloud.
  open_regions = @regions(false)
  for pocket in open_regions[1..] {
    if pocket.sum(run => run.end - run.start) > largest_filled_pocket { continue }
    for run in pocket { @row(run.row)[run.start..run.end].fill(true) }
  }
}

// The cells `start..end` of a row.
data Run { row: Int, start: Int, end: Int }

// Splits the cells that are covered, or those that aren't, into sets that are joined by their
// sides. The sets, and the runs in each, are in reading order.
fn Grid.regions(self, is_covered: Bool) -> List<List<Run>> {
  runs = @runs(is_covered)

  // Each run links to an earlier one in its region, or to itself if it's the first.
  var links = List.filled_by(runs.size, i => i), above = 0
  for i, run in runs {
    while (runs[above].row, runs[above].end) <= (run.row - 1, run.start) { above += 1 }
    for other in above..i {
      if runs[other].row == run.row or runs[other].start >= run.end { break }
      (first, second) = (first_run(edit links, other), first_run(edit links, i))
      links[max(first, second)] = min(first, second)
    }
  }

  var regions = List<List<Run>>(), region_of = List<Int>()
  for i, run in runs {
    if links[i] == i { regions.push([]) }
    region_of.push(if links[i] == i { regions.size - 1 } else { region_of[links[i]] })
    regions[region_of[i]].push(run)
  }

  regions
}

// Follows the links to a region's first run, and shortens them on the way.
fn first_run(edit links: [Int], start: Int) -> Int {
  var at = start
  while links[at] != at {
    links[at] = links[links[at]]
    at = links[at]
  }

  at
}

fn Grid.runs(self, is_covered: Bool) -> List<Run> {
  var runs = List<Run>()
  for row in 0..@rows {
    cells = @row(row)
    var end = 0
    while cells[end..].find(is_covered) is some(gap) {
      start = end + gap
      end = start + (cells[start..].find(not is_covered) else cells.size - start)
      runs.push(Run { row, start, end })
    }
  }

  runs
}
