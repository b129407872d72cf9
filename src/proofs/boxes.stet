// Why the regions are solid rectangles once no notch is left.
//
// A run that's on top of another then has the same ends. So each region is a stack of runs that are
// alike, with no row missing.
part of regions

spec fn have_same_ends(a: Run, b: Run) -> Bool { a.start == b.start and a.end == b.end }

spec fn are_aligned(runs: [Run]) -> Bool {
  opaque
  every i in 0..runs.size, j in 0..runs.size {
    if is_on_top(runs[i], runs[j]) { have_same_ends(runs[i], runs[j]) }
  }
}

proof fn a_run_has_open_ends(runs: [Run], grid: Grid, i: Int) {
  require are_runs(runs, grid, true, grid.rows, 0), 0 <= i < runs.size
  claim not grid.has(runs[i].start - 1, runs[i].row), not grid.has(runs[i].end, runs[i].row)
  claim every column in runs[i].start..runs[i].end { grid.has(column, runs[i].row) }
}

proof fn runs_are_aligned(runs: [Run], grid: Grid) {
  require are_runs(runs, grid, true, grid.rows, 0), grid.has_no_notches()
  claim are_aligned(runs)

  prove every i in 0..runs.size, j in 0..runs.size {
    if is_on_top(runs[i], runs[j]) { have_same_ends(runs[i], runs[j]) }
  } by {
    a_run_has_open_ends(runs, grid, i)
    a_run_has_open_ends(runs, grid, j)
    prove not grid.has_notch(max(runs[i].start, runs[j].start), runs[j].row)
  }
}

// Whether two runs have the same ends, and each row between them has a run at their start.
spec fn are_stacked(runs: [Run], a: Run, b: Run) -> Bool {
  have_same_ends(a, b)
    and every row in min(a.row, b.row) + 1..max(a.row, b.row) { holds(runs, a.start, row) }
}

spec fn links_stacks(links: [Int], runs: [Run]) -> Bool {
  opaque
  every i in 0..runs.size {
    runs.get(root(links, i)) is some(first) and are_stacked(runs, first, runs[i])
  }
}

// Whether only the regions of the runs `a` and `b` have changed.
spec fn joins_no_others(links: [Int], apart: [Int], a: Int, b: Int) -> Bool {
  (first, second) = (root(apart, a), root(apart, b))
  every i in 0..links.size {
    root(links, i)
      == if root(apart, i) == max(first, second) { min(first, second) } else { root(apart, i) }
  }
}

proof fn stacking_is_transitive(runs: [Run], i: Int, j: Int, k: Int) {
  require are_in_order(runs), 0 <= i < runs.size, 0 <= j < runs.size, 0 <= k < runs.size
  require are_stacked(runs, runs[i], runs[j]), are_stacked(runs, runs[j], runs[k])
  claim are_stacked(runs, runs[i], runs[k])
}

proof fn joined_stacks_are_one(links: [Int], apart: [Int], runs: [Run], a: Int, b: Int) {
  require links.size == runs.size, apart.size == runs.size, 0 <= a < runs.size, 0 <= b < runs.size
  require are_in_order(runs), are_aligned(runs), is_on_top(runs[a], runs[b])
  require links_stacks(apart, runs), joins_no_others(links, apart, a, b)
  claim links_stacks(links, runs)

  spec (first, second) = (root(apart, a), root(apart, b))
  stacking_is_transitive(runs, first, a, b)
}

proof fn linked_runs_are_stacks(
  regions: [List<Run>],
  runs: [Run],
  region_of: [Int],
  links: [Int],
  grid: Grid,
) {
  require are_runs(runs, grid, true, grid.rows, 0), links_stacks(links, runs)
  require region_of.size == runs.size, are_sorted_into(regions, runs, region_of)
  require every k in 0..runs.size { regions[region_of[k]].first() == runs.get(root(links, k)) }
  claim are_stacks(regions, grid)
}

// A region goes on down a column for as long as that's covered.
proof fn a_column_stays_in_its_region(
  regions: [List<Run>],
  grid: Grid,
  i: Int,
  column: Int,
  top: Int,
  row: Int,
) {
  require are_regions(regions, grid, true), 0 <= i < regions.size, holds(regions[i], column, top)
  require top <= row, every r in top..row + 1 { grid.has(column, r) }
  claim holds(regions[i], column, row)
  decreases row - top

  if top < row {
    a_column_stays_in_its_region(regions, grid, i, column, top, row - 1)
    neighbors_share_a_region(regions, grid, true, i, column, row - 1, column, row)
  }
}

pub proof fn a_stack_fills_its_box(cells: [Cell], regions: [List<Run>], grid: Grid, i: Int) {
  require are_regions(regions, grid, true), are_stacks(regions, grid)
  require 0 <= i < regions.size, is_made_of(cells, regions[i])
  claim fill_their_box(cells)

  spec region = regions[i]
  prove every a in region, b in region, row in a.row..b.row + 1 {
    if a.start < a.end { holds(region, a.start, row) }
  } by {
    a_column_stays_in_its_region(regions, grid, i, a.start, a.row, row)
  }

  prove every cell in cells { holds(region, cell.column, cell.row) }
}
