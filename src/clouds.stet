// Groups changes into clouds.
//
// The canvas is cut into square cells, each as wide as one arc of an outline. A cloud is a
// connected set of cells, so it follows the shape of its change, and a new diagonal cable doesn't
// swallow half the sheet as a box would. Clouds that would touch are one set, and so are merged.
// On request, clouds are filled out to boxes after all, and those that then touch are merged too.
part proofs/clouds

import parallel
import ./cell_counts { ChangedCells, changed_cells, lists_changes }
import ./cells { Cell, are_apart, box_around, fill_their_box, has_cell }
import ./changes { Comparison, Counts }
import ./grid { Grid, Run, holds, is_checkered }
import ./rect { Rect }
import ./regions {
  a_stack_fills_its_box, are_regions, cells_of, is_made_of, neighbors_share_a_region, regions_of,
  touching_cells_share_a_region,
}

// The width of an arc and of a cell, in pixels.
pub type Arc = Int where min_arc <= it <= max_arc

pub const min_arc = 16
pub const max_arc = 1024

// Changes have to be this many cells from the canvas's edge, to leave room for their clouds.
pub const margin_cells = 3

// A pocket of up to this many cells is part of the cloud around it. A larger one is left open, so
// that a change to the sheet's frame doesn't absorb every cloud within it.
const largest_filled_pocket = 400

pub data Cloud { cells: List<Cell>, counts: Counts }  // The cells are in reading order.

pub spec fn Cloud.has(self, column: Int, row: Int) -> Bool { has_cell(@cells, column, row) }

// The clouds are in the reading order of their first cells, and are numbered from 1.
pub type Layout {
  pub readonly arc: Arc,
  pub readonly grid: Grid,
  pub readonly clouds: List<Cloud>,
  pub readonly is_boxed: Bool,
}
  // The clouds have the covered cells, and no others.
  claim every column: Int, row: Int {
    @grid.has(column, row) == any i in 0..@clouds.size { @clouds[i].has(column, row) }
  }
  // No two clouds share a cell or touch, even at a corner.
  claim every j in 0..@clouds.size, i in 0..j { are_apart(@clouds[i].cells, @clouds[j].cells) }
  claim if @is_boxed {
    every cloud in @clouds { fill_their_box(cloud.cells) }
  }

// The canvas has its corner at 0,0.
pub fn group(
  comparison: Comparison,
  width: Size,
  height: Size,
  arc: Arc,
  is_boxed: Bool = false,
) -> Layout {
  require every changes in [comparison.added.bounds, comparison.removed.bounds] {
    Rect { left: 0, top: 0, width, height }.covers(changes)
  }

  claim result.arc == arc, result.is_boxed == is_boxed
  claim result.grid.columns == width.ceil_div(arc), result.grid.rows == height.ceil_div(arc)

  // Every change is in a covered cell, and at least one more is between it and any open cell.
  claim every x: Int, y: Int {
    if comparison.has_change(x, y) { result.grid.surrounds(x / arc, y / arc) }
  }

  (columns, rows) = (width.ceil_div(arc), height.ceil_div(arc))
  var grid = Grid(columns, rows)

  changed = parallel.filled_by(rows, row => changed_cells(comparison, columns, arc, row))
  prove every row in 0..rows { lists_changes(changed[row], comparison, arc, row) }
  cover_changes(edit grid, changed)
  spec least = grid
  if is_boxed {
    fill_notches(edit grid)
  } else {
    join_corners(edit grid)
    fill_pockets(edit grid)
  }

  proof changes_are_surrounded(comparison, changed, least, grid, arc, height)

  regions = regions_of(grid, true)
  clouds = regions.map(region => cloud_of(region, changed))
  proof regions_make_clouds(clouds, regions, grid)
  prove every i in 0..clouds.size {
    if is_boxed { fill_their_box(clouds[i].cells) }
  } by {
    a_stack_fills_its_box(clouds[i].cells, regions, grid, i)
  }

  Layout { arc, clouds, grid, is_boxed }
}

fn cloud_of(region: [Run], changed: [ChangedCells]) -> Cloud {
  claim is_made_of(result.cells, region)

  var counts = Counts {}
  for run in region {
    counts.add(cell_counts.total_between(changed[run.row], run.start, run.end))
  }

  Cloud { cells: cells_of(region), counts }
}

// Returns the box around a cloud's cells. Its arcs bulge a little past that.
pub fn Layout.bounds_of(self, cloud: Cloud) -> Rect { box_around(cloud.cells, @arc) }

// The eight neighbors keep the outline at least an arc's width away from a change.
fn cover_changes(edit grid: Grid, changed: [ChangedCells]) {
  claim grid.extends(old grid), covers_rows(grid, changed, changed.size)

  for row, cells in changed {
    for (column, _) in cells { grid.cover_around(column, row) }
  }
}

// Where two covered cells meet only at a corner, their arcs would cross. Covering the other two
// cells at that corner merges them. That can make another such corner, so it's repeated.
fn join_corners(edit grid: Grid) {
  claim grid.extends(old grid), grid.has_no_corners(grid.rows)

  loop {
    var is_settled = true
    for row in 1..grid.rows {
      // A pass that has changed nothing has seen no corner.
      invariant not is_settled or grid.has_no_corners(row)

      var from = 1
      while find_corner(grid.row(row - 1), grid.row(row), from) is some(column) {
        invariant grid.extends(old grid), not is_settled or (from == 1 and grid.has_no_corners(row))

        grid.cover(Run { row: row - 1, start: column - 1, end: column + 1 })
        grid.cover(Run { row, start: column - 1, end: column + 1 })
        (from, is_settled) = (column + 1, false)
      }
    }

    if is_settled { return }
  }
}

// Finds the next column whose cells are like a checkerboard with those just before them.
fn find_corner(upper: [Bool], lower: [Bool], from: Int) -> Int? {
  require upper.size == lower.size, from >= 1
  claim if result is none {
    every i in from..upper.size {
      not is_checkered(upper[i - 1], upper[i], lower[i - 1], lower[i])
    }
  }

  if upper == lower { return none }
  for i in from..upper.size {
    if is_checkered(upper[i - 1], upper[i], lower[i - 1], lower[i]) { return i }
  }

  none
}

// Each pocket is filled whole, so this makes no new corners.
fn fill_pockets(edit grid: Grid) {
  claim grid.extends(old grid)
  claim if (old grid).has_no_corners(grid.rows) { grid.has_no_corners(grid.rows) }

  // The first region has the canvas's corner, so it's the open paper around every cloud.
  open_regions = regions_of(grid, false)
  for i in 1..open_regions.size {
    // Open cells that share a side are filled together or not at all.
    invariant fills_evenly(grid, old grid)

    pocket = open_regions[i]
    if pocket.sum(run => run.end - run.start) > largest_filled_pocket { continue }
    spec unfilled = grid
    grid.cover_all(pocket)
    proof a_pocket_is_filled_evenly(grid, unfilled, old grid, open_regions, i)
  }
}

// Covers the cells around every notch, and around those that this makes, which leaves rectangles
// that don't touch. One box can swallow hundreds of others in turn, so this follows the notches
// and doesn't go over the whole grid again for each.
fn fill_notches(edit grid: Grid) {
  claim grid.extends(old grid), grid.has_no_notches(), grid.has_no_corners(grid.rows)

  var notches = List<Cell>()
  for row in 1..grid.rows {
    invariant every c: Int, r: Int {
      if r < row and grid.has_notch(c, r) { has_cell(notches, c, r) }
    }

    find_notches(grid, Run { row, start: 1, end: grid.columns }, edit notches)
  }

  while notches.pop() is some(notch) {
    invariant grid.extends(old grid)
    invariant every c: Int, r: Int {
      if grid.has_notch(c, r) { has_cell(notches, c, r) }
    }

    (column, row) = (notch.column, notch.row)
    if not is_notch(grid, column, row) { continue }
    grid.cover(Run { row: row - 1, start: column - 1, end: column + 1 })
    grid.cover(Run { row, start: column - 1, end: column + 1 })
    for near in row - 1..row + 2 {
      invariant every c: Int, r: Int {
        if grid.has_notch(c, r) {
          has_cell(notches, c, r) or (near <= r < row + 2 and column - 1 <= c < column + 2)
        }
      }

      find_notches(grid, Run { row: near, start: column - 1, end: column + 2 }, edit notches)
    }
  }
}

fn find_notches(grid: Grid, run: Run, edit notches: List<Cell>) {
  claim every c: Int, r: Int {
    if has_cell(old notches, c, r) or (run.has(c, r) and grid.has_notch(c, r)) {
      has_cell(notches, c, r)
    }
  }

  for column in run.start..run.end {
    if is_notch(grid, column, run.row) { notches.push(Cell { column, row: run.row }) }
  }
}

// Looks at the four cells around a cell's top left corner.
fn is_notch(grid: Grid, column: Int, row: Int) -> Bool {
  claim result == grid.has_notch(column, row)

  falls = grid.is_covered(column - 1, row - 1) and grid.is_covered(column, row)
  rises = grid.is_covered(column - 1, row) and grid.is_covered(column, row - 1)
  falls != rises
}
