// Groups changes into clouds.
//
// The canvas is cut into square cells, each as wide as one arc of an outline. A cloud is a
// connected set of cells, so it follows the shape of its change, and a new diagonal cable doesn't
// swallow half the sheet as a box would. Clouds that would touch are one set, and so are merged.
// On request, clouds are filled out to boxes after all, and those that then touch are merged too.
part proofs/clouds, proofs/boxes

import parallel
import ./cell_counts { ChangedCells, changed_cells, lists_changes }
import ./changes { Comparison, Counts }
import ./rect { Rect }

// The width of an arc and of a cell, in pixels.
pub type Arc = Int where min_arc <= it <= max_arc

pub const min_arc = 16
pub const max_arc = 1024

// Changes have to be this many cells from the canvas's edge, to leave room for their clouds.
pub const margin_cells = 3

// A pocket of up to this many cells is part of the cloud around it. A larger one is left open, so
// that a change to the sheet's frame doesn't absorb every cloud within it.
const largest_filled_pocket = 400

pub data Cell { column: Int, row: Int }

// The width of a cell, in pixels.
pub type Side = Size where it > 0

pub spec fn has_cell(cells: [Cell], column: Int, row: Int) -> Bool {
  any i in 0..cells.size { cells[i].column == column and cells[i].row == row }
}

pub data Cloud { cells: List<Cell>, counts: Counts }  // The cells are in reading order.

// Which of a canvas's cells are covered.
pub type Grid { pub readonly columns: Size, pub readonly rows: Size, covered: List<Bool> }
  claim @covered.size == @columns * @rows

pub spec fn Grid.has(self, column: Int, row: Int) -> Bool {
  opaque

  claim if result { 0 <= column < @columns and 0 <= row < @rows }

  0 <= column < @columns and 0 <= row < @rows and @covered[row * @columns + column]
}

// Whether a cell is covered, and so are the eight around it.
pub spec fn Grid.surrounds(self, column: Int, row: Int) -> Bool {
  every c in column - 1..column + 2, r in row - 1..row + 2 { @has(c, r) }
}

// Whether this is an earlier grid, perhaps with more of its cells covered.
spec fn Grid.extends(self, earlier: Grid) -> Bool {
  @columns == earlier.columns
    and @rows == earlier.rows
    and every column in 0..@columns, row in 0..@rows {
      if earlier.has(column, row) { @has(column, row) }
    }
}

pub spec fn Cloud.has(self, column: Int, row: Int) -> Bool { has_cell(@cells, column, row) }

// Whether a list has every cell that's between its outermost ones, and so is a solid rectangle.
pub spec fn fill_their_box(cells: [Cell]) -> Bool {
  every left in cells, right in cells, top in cells, bottom in cells {
    every column in left.column..right.column + 1, row in top.row..bottom.row + 1 {
      has_cell(cells, column, row)
    }
  }
}

// The clouds are in the reading order of their first cells, and are numbered from 1.
pub type Layout {
  pub readonly arc: Arc,
  pub readonly grid: Grid,
  pub readonly clouds: List<Cloud>,
  pub readonly is_boxed: Bool,
}
  // The clouds have the covered cells, and no others.
  claim every column: Int, row: Int {
    @grid.has(column, row) == any i in 0..@clouds.size { @clouds[i].has(column, row) }
  }
  // No two clouds share a cell or touch, even at a corner.
  claim every j in 0..@clouds.size, i in 0..j { are_apart(@clouds[i].cells, @clouds[j].cells) }
  claim if @is_boxed {
    every cloud in @clouds { fill_their_box(cloud.cells) }
  }

pub spec fn are_apart(first: [Cell], second: [Cell]) -> Bool {
  every a in first, b in second {
    (a.column - b.column).abs() >= 2 or (a.row - b.row).abs() >= 2
  }
}

// The canvas has its corner at 0,0.
pub fn group(
  comparison: Comparison,
  width: Size,
  height: Size,
  arc: Arc,
  is_boxed: Bool = false,
) -> Layout {
  require every changes in [comparison.added.bounds, comparison.removed.bounds] {
    Rect { left: 0, top: 0, width, height }.covers(changes)
  }

  claim result.arc == arc, result.is_boxed == is_boxed
  claim result.grid.columns == width.ceil_div(arc), result.grid.rows == height.ceil_div(arc)

  // Every change is in a covered cell, and at least one more is between it and any open cell.
  claim every x: Int, y: Int {
    if comparison.has_change(x, y) { result.grid.surrounds(x / arc, y / arc) }
  }

  (columns, rows) = (width.ceil_div(arc), height.ceil_div(arc))
  var grid = Grid(columns, rows)

  changed = parallel.filled_by(rows, row => changed_cells(comparison, columns, arc, row))
  prove every row in 0..rows { lists_changes(changed[row], comparison, arc, row) }
  grid.cover_changes(changed)
  spec least = grid
  if is_boxed {
    grid.fill_notches()
  } else {
    grid.join_corners()
    grid.fill_pockets()
  }

  proof changes_are_surrounded(comparison, changed, least, grid, arc, height)

  regions = grid.regions(true)
  clouds = regions.map(region => cloud_of(region, changed))
  proof regions_make_clouds(clouds, regions, grid)
  prove every i in 0..clouds.size {
    if is_boxed { fill_their_box(clouds[i].cells) }
  } by {
    a_stack_fills_its_box(clouds[i].cells, regions, grid, i)
  }

  Layout { arc, clouds, grid, is_boxed }
}

// No cell is covered yet.
pub fn Grid.new(columns: Size, rows: Size) -> Grid {
  claim result.columns == columns, result.rows == rows

  Grid { columns, rows, covered: List.filled(columns * rows, false) }
}

// Covers some cells, which are listed by their columns for each row, and the eight around each.
pub fn Grid.around(cells: [List<Int>], columns: Size) -> Grid {
  claim result.columns == columns, result.rows == cells.size
  claim every row in 0..cells.size, i in 0..cells[row].size { result.surrounds(cells[row][i], row) }

  var grid = Grid(columns, cells.size)
  for row, listed in cells {
    for column in listed { grid.cover_around(column, row) }
  }

  grid
}

// Splits the covered cells into sets that touch, even at a corner.
pub fn Grid.clusters(self) -> List<List<Cell>> {
  claim every column: Int, row: Int {
    @has(column, row) == any cluster in result { has_cell(cluster, column, row) }
  }

  @regions(true, reach: 1).map(cells_of)
}

fn cloud_of(region: [Run], changed: [ChangedCells]) -> Cloud {
  claim is_made_of(result.cells, region)

  var counts = Counts {}
  for run in region {
    counts.add(cell_counts.total_between(changed[run.row], run.start, run.end))
  }

  Cloud { cells: cells_of(region), counts }
}

fn cells_of(region: [Run]) -> List<Cell> {
  claim is_made_of(result, region)

  var cells = List<Cell>()
  for done, run in region {
    for column in run.start..run.end {
      invariant every c: Int, r: Int {
        has_cell(cells, c, r) == (holds(region[..done], c, r) or (run.has(c, r) and c < column))
      }

      cells.push(Cell { column, row: run.row })
    }
  }

  cells
}

pub fn Cell.area(self, side: Side) -> Rect {
  Rect { left: @column * side, top: @row * side, width: side, height: side }
}

// Returns the box around some cells, in pixels.
pub fn box_around(cells: [Cell], side: Side) -> Rect {
  claim every x: Int, y: Int {
    if has_cell(cells, x.floor_div(side), y.floor_div(side)) { result.holds(x, y) }
  }

  claim if fill_their_box(cells) {
    every x: Int, y: Int {
      if result.holds(x, y) { has_cell(cells, x.floor_div(side), y.floor_div(side)) }
    }
  }

  var bounds = cells[0].area(side)
  for done, cell in cells {
    invariant every i in 0..done {
      (left, top) = (cells[i].column * side, cells[i].row * side)
      bounds.holds(left, top) and bounds.holds(left + side - 1, top + side - 1)
    }

    bounds = bounds.union(cell.area(side))
  }

  proof a_tight_box_is_filled(bounds, cells, side)

  bounds
}

// Returns the box around a cloud's cells. Its arcs bulge a little past that.
pub fn Layout.bounds_of(self, cloud: Cloud) -> Rect { box_around(cloud.cells, @arc) }

pub fn Grid.is_covered(self, column: Int, row: Int) -> Bool {
  claim result == @has(column, row)

  0 <= column < @columns and 0 <= row < @rows and @covered[row * @columns + column]
}

fn Grid.row(self, row: Int) -> [Bool] {
  require 0 <= row < @rows
  claim result.size == @columns, every column in 0..@columns { result[column] == @has(column, row) }

  @covered.chunk(row, @columns)
}

fn Grid.cover(edit self, run: Run) {
  require 0 <= run.row < @rows, 0 <= run.start <= run.end <= @columns
  claim @extends(old self)
  claim every column in 0..@columns, row in 0..@rows {
    @has(column, row) == ((old self).has(column, row) or run.has(column, row))
  }

  first = run.row * @columns
  @covered[first + run.start..first + run.end].fill(true)
}

fn Grid.cover_changes(edit self, changed: [ChangedCells]) {
  claim @extends(old self), covers_rows(self, changed, changed.size)

  for row, cells in changed {
    for (column, _) in cells {
      invariant @extends(old self), covers_rows(self, changed, row)

      @cover_around(column, row)
    }
  }
}

// The eight neighbors keep the outline at least an arc's width away from the change.
fn Grid.cover_around(edit self, column: Int, row: Int) {
  claim @extends(old self), @surrounds(column, row)

  (start, end) = (column - 1, column + 2)
  @cover(Run { row: row - 1, start, end })
  @cover(Run { row, start, end })
  @cover(Run { row: row + 1, start, end })
}

// Where two covered cells meet only at a corner, their arcs would cross. Covering the other two
// cells at that corner merges them. That can make another such corner, so it's repeated.
fn Grid.join_corners(edit self) {
  claim @extends(old self), @has_no_corners(@rows)

  loop {
    var is_settled = true
    for row in 1..@rows {
      // A pass that has changed nothing has seen no corner.
      invariant not is_settled or @has_no_corners(row)

      var from = 1
      while find_corner(@row(row - 1), @row(row), from) is some(column) {
        invariant @extends(old self), not is_settled or (from == 1 and @has_no_corners(row))

        @cover(Run { row: row - 1, start: column - 1, end: column + 1 })
        @cover(Run { row, start: column - 1, end: column + 1 })
        (from, is_settled) = (column + 1, false)
      }
    }

    if is_settled { return }
  }
}

// Finds the next column whose cells are like a checkerboard with those just before them.
fn find_corner(upper: [Bool], lower: [Bool], from: Int) -> Int? {
  require upper.size == lower.size, from >= 1
  claim if result is none {
    every i in from..upper.size {
      not is_checkered(upper[i - 1], upper[i], lower[i - 1], lower[i])
    }
  }

  if upper == lower { return none }
  for i in from..upper.size {
    if is_checkered(upper[i - 1], upper[i], lower[i - 1], lower[i]) { return i }
  }

  none
}

fn is_checkered(top_left: Bool, top_right: Bool, bottom_left: Bool, bottom_right: Bool) -> Bool {
  top_left != top_right and top_left == bottom_right and top_right == bottom_left
}

// Each pocket is filled whole, so this makes no new corners.
fn Grid.fill_pockets(edit self) {
  claim @extends(old self)
  claim if (old self).has_no_corners(@rows) { @has_no_corners(@rows) }

  // The first region has the canvas's corner, so it's the open paper around every cloud.
  open_regions = @regions(false)
  for i in 1..open_regions.size {
    // Open cells that share a side are filled together or not at all.
    invariant fills_evenly(self, old self)

    pocket = open_regions[i]
    if pocket.sum(run => run.end - run.start) > largest_filled_pocket { continue }
    spec unfilled = self
    @cover_all(pocket)
    proof a_pocket_is_filled_evenly(self, unfilled, old self, open_regions, i)
  }
}

fn Grid.cover_all(edit self, region: [Run]) {
  claim @extends(old self)
  claim every column in 0..@columns, row in 0..@rows {
    @has(column, row) == ((old self).has(column, row) or holds(region, column, row))
  }

  for run in region { @cover(run) }
}

// Covers the cells around every notch, and around those that this makes, which leaves rectangles
// that don't touch. One box can swallow hundreds of others in turn, so this follows the notches
// and doesn't go over the whole grid again for each.
fn Grid.fill_notches(edit self) {
  claim @extends(old self), @has_no_notches(), @has_no_corners(@rows)

  var notches = List<Cell>()
  for row in 1..@rows {
    invariant every c: Int, r: Int {
      if r < row and @has_notch(c, r) { has_cell(notches, c, r) }
    }

    @find_notches(Run { row, start: 1, end: @columns }, edit notches)
  }

  while notches.pop() is some(notch) {
    invariant @extends(old self)
    invariant every c: Int, r: Int {
      if @has_notch(c, r) { has_cell(notches, c, r) }
    }

    (column, row) = (notch.column, notch.row)
    if not @is_notch(column, row) { continue }
    @cover(Run { row: row - 1, start: column - 1, end: column + 1 })
    @cover(Run { row, start: column - 1, end: column + 1 })
    for near in row - 1..row + 2 {
      invariant every c: Int, r: Int {
        if @has_notch(c, r) {
          has_cell(notches, c, r) or (near <= r < row + 2 and column - 1 <= c < column + 2)
        }
      }

      @find_notches(Run { row: near, start: column - 1, end: column + 2 }, edit notches)
    }
  }
}

fn Grid.find_notches(self, run: Run, edit notches: List<Cell>) {
  claim every c: Int, r: Int {
    if has_cell(old notches, c, r) or (run.has(c, r) and @has_notch(c, r)) {
      has_cell(notches, c, r)
    }
  }

  for column in run.start..run.end {
    if @is_notch(column, run.row) { notches.push(Cell { column, row: run.row }) }
  }
}

// Looks at the four cells around a cell's top left corner. There's a notch if two opposite ones are
// covered, and the other two aren't both.
fn Grid.is_notch(self, column: Int, row: Int) -> Bool {
  claim result == @has_notch(column, row)

  falls = @is_covered(column - 1, row - 1) and @is_covered(column, row)
  rises = @is_covered(column - 1, row) and @is_covered(column, row - 1)
  falls != rises
}

// The cells `start..end` of a row.
data Run { row: Int, start: Int, end: Int }

spec fn Run.has(self, column: Int, row: Int) -> Bool { row == @row and @start <= column < @end }

// With 0, cells are joined by their sides. With 1, they're joined by their corners too.
type Reach = Int where 0 <= it <= 1

// Splits the cells that are covered, or those that aren't, into sets that are joined. The sets, and
// the runs in each, are in reading order.
fn Grid.regions(self, is_covered: Bool, reach: Reach = 0) -> List<List<Run>> {
  claim are_regions(result, self, is_covered)
  claim if is_covered and reach == 0 and @has_no_notches() { are_stacks(result, self) }

  runs = @runs(is_covered)
  links = link_runs(runs, reach)

  var regions = List<List<Run>>(), region_of = List<Int>()
  for i, run in runs {
    invariant region_of.size == i, are_sorted_into(regions, runs, region_of)
    invariant every k in 0..i { region_of[k] == region_of[root(links, k)] }

    spec (earlier, earlier_of) = (regions, region_of)
    if links[i] == i { regions.push([]) }
    region_of.push(if links[i] == i { regions.size - 1 } else { region_of[links[i]] })
    regions[region_of[i]].push(run)
    prove every k in 0..earlier.size, j in 0..earlier[k].size { regions[k][j] == earlier[k][j] }
    prove regions[region_of[i]][regions[region_of[i]].size - 1] == run
  }

  proof sorted_runs_are_regions(regions, runs, region_of, self, is_covered)
  prove if is_covered and reach == 0 and @has_no_notches() { are_stacks(regions, self) } by {
    runs_are_aligned(runs, self)
    linked_runs_are_stacks(regions, runs, region_of, links, self)
  }

  regions
}

// Links each run to an earlier one in its region, or to itself if it's the first.
fn link_runs(runs: [Run], reach: Reach) -> List<Int> {
  proved require are_in_order(runs)
  claim result.size == runs.size, point_back(result), are_linked(result, runs, runs.size)
  claim if reach == 0 and are_aligned(runs) { links_stacks(result, runs) }

  var links = List.filled_by(runs.size, i => i), above = 0
  for i, run in runs {
    invariant 0 <= above <= i, i == runs.size or every k in 0..above { is_passed(runs[k], runs[i]) }

    wider = Run { ..run, start: run.start - reach, end: run.end + reach }
    while is_passed(runs[above], wider) { above += 1 }

    for other in above..i {
      invariant links.size == runs.size, point_back(links), are_linked(links, runs, i)
      invariant every k in above..other { root(links, k) == root(links, i) }

      if runs[other].row == run.row or runs[other].start >= wider.end { break }
      spec apart = links
      join(edit links, other, i)
      prove if reach == 0 and are_aligned(runs) { links_stacks(links, runs) } by {
        joined_stacks_are_one(links, apart, runs, other, i)
      }
    }
  }

  links
}

// Whether a run comes before all those that are on top of a later one.
fn is_passed(run: Run, later: Run) -> Bool { (run.row + 1, run.end) <= (later.row, later.start) }

// Puts two runs in one region.
fn join(edit links: [Int], a: Int, b: Int) {
  proved require point_back(links)
  claim point_back(links), root(links, a) == root(links, b), joins_no_others(links, old links, a, b)
  claim every i in 0..links.size, j in 0..links.size {
    if root(old links, i) == root(old links, j) { root(links, i) == root(links, j) }
  }

  (first, second) = (first_run(edit links, a), first_run(edit links, b))
  spec apart = links
  links[max(first, second)] = min(first, second)
  prove every i in 0..links.size {
    root(links, i)
      == if root(apart, i) == max(first, second) { min(first, second) } else { root(apart, i) }
  }
}

// Follows the links to a region's first run, and shortens them on the way.
fn first_run(edit links: [Int], start: Int) -> Int {
  proved require point_back(links)
  claim point_back(links), 0 <= start < links.size, result == root(old links, start)
  claim every i in 0..links.size { root(links, i) == root(old links, i) }

  var at = start
  while links[at] != at {
    invariant point_back(links), root(links, at) == root(old links, start)

    spec longer = links
    links[at] = links[links[at]]
    prove every i in 0..links.size { root(links, i) == root(longer, i) } by {
      a_shortcut_keeps_the_roots(longer, links, at, i)
    }

    at = links[at]
  }

  at
}

fn Grid.runs(self, is_covered: Bool) -> List<Run> {
  claim are_runs(result, self, is_covered, @rows, 0)

  var runs = List<Run>()
  for row in 0..@rows {
    cells = @row(row)
    var end = 0
    while cells[end..].find(is_covered) is some(gap) {
      invariant 0 <= end <= cells.size, are_runs(runs, self, is_covered, row, end)
      invariant end == 0 or end == cells.size or cells[end] != is_covered

      start = end + gap
      end = start + (cells[start..].find(not is_covered) else cells.size - start)
      runs.push(Run { row, start, end })
    }
  }

  runs
}
