// Why the regions have just the cells of one kind, and neighbors are in the same one.
part of regions

// Whether runs are in reading order, with a gap between those of a row.
spec fn are_in_order(runs: [Run]) -> Bool {
  (every i in 0..runs.size { runs[i].start < runs[i].end }) and every j in 0..runs.size, i in 0..j {
    runs[i].row < runs[j].row or (runs[i].row == runs[j].row and runs[i].end < runs[j].start)
  }
}

spec fn is_of_kind(grid: Grid, is_covered: Bool, column: Int, row: Int) -> Bool {
  0 <= column < grid.columns and 0 <= row < grid.rows and grid.has(column, row) == is_covered
}

// Whether runs have just the cells of one kind that come before the column `end` of a row.
spec fn are_runs(runs: [Run], grid: Grid, is_covered: Bool, row: Int, end: Int) -> Bool {
  are_in_order(runs)
    and (every i in 0..runs.size {
      runs[i].row < row or (runs[i].row == row and runs[i].end <= end and end > 0)
    })
    and every c: Int, r: Int {
      holds(runs, c, r)
        == (is_of_kind(grid, is_covered, c, r) and (r < row or (r == row and c < end)))
    }
}

spec fn point_back(links: [Int]) -> Bool {
  every i in 0..links.size { 0 <= links[i] <= i }
}

// Returns the run at which the links from one end.
spec fn root(links: [Int], i: Int) -> Int {
  decreases i
  claim if point_back(links) and 0 <= i < links.size {
    0 <= result <= i and links[result] == result
  }

  if 0 <= i < links.size and 0 <= links[i] < i { root(links, links[i]) } else { i }
}

proof fn a_shortcut_keeps_the_roots(links: [Int], shorter: [Int], at: Int, i: Int) {
  require point_back(links), 0 <= at < links.size, 0 <= i < links.size
  require shorter == links.with_item_at(at, links[links[at]])
  claim root(shorter, i) == root(links, i)
  decreases i

  if shorter[i] < i { a_shortcut_keeps_the_roots(links, shorter, at, shorter[i]) }
}

spec fn is_on_top(upper: Run, lower: Run) -> Bool {
  upper.row + 1 == lower.row and upper.start < lower.end and lower.start < upper.end
}

// Whether any two of the first `count` runs that share a side are linked.
spec fn are_linked(links: [Int], runs: [Run], count: Int) -> Bool {
  every j in 0..min(count, runs.size), i in 0..j {
    if is_on_top(runs[i], runs[j]) { root(links, i) == root(links, j) }
  }
}

// Whether the regions have just the runs that `region_of` has put in them.
spec fn are_sorted_into(regions: [List<Run>], runs: [Run], region_of: [Int]) -> Bool {
  region_of.size <= runs.size
    and (every i in 0..region_of.size {
      0 <= region_of[i] < regions.size and regions[region_of[i]].has(runs[i])
    })
    and every k in 0..regions.size, j in 0..regions[k].size {
      any i in 0..region_of.size { region_of[i] == k and runs[i] == regions[k][j] }
    }
}

spec fn share_no_side(first: [Run], second: [Run]) -> Bool {
  every c: Int, r: Int {
    if holds(first, c, r) {
      not (holds(second, c, r)
        or holds(second, c - 1, r)
        or holds(second, c + 1, r)
        or holds(second, c, r - 1)
        or holds(second, c, r + 1))
    }
  }
}

proof fn sorted_runs_are_regions(
  regions: [List<Run>],
  runs: [Run],
  region_of: [Int],
  grid: Grid,
  is_covered: Bool,
) {
  require are_runs(runs, grid, is_covered, grid.rows, 0)
  require region_of.size == runs.size, are_sorted_into(regions, runs, region_of)
  require every j in 0..runs.size, i in 0..j {
    if is_on_top(runs[i], runs[j]) { region_of[i] == region_of[j] }
  }

  claim are_regions(regions, grid, is_covered)
}

pub proof fn neighbors_share_a_region(
  regions: [List<Run>],
  grid: Grid,
  is_covered: Bool,
  i: Int,
  c: Int,
  r: Int,
  next_c: Int,
  next_r: Int,
) {
  require are_regions(regions, grid, is_covered),
    0 <= i < regions.size,
    (c - next_c).abs() + (r - next_r).abs() <= 1
  claim if is_of_kind(grid, is_covered, c, r) and is_of_kind(grid, is_covered, next_c, next_r) {
    holds(regions[i], c, r) == holds(regions[i], next_c, next_r)
  }
}

// Two covered cells that touch at a corner have a covered cell beside both.
pub proof fn touching_cells_share_a_region(
  regions: [List<Run>],
  grid: Grid,
  i: Int,
  j: Int,
  a: Cell,
  b: Cell,
) {
  require are_regions(regions, grid, true), grid.has_no_corners(grid.rows)
  require 0 <= i < regions.size, 0 <= j < regions.size
  require holds(regions[i], a.column, a.row), holds(regions[j], b.column, b.row)
  claim i == j or (a.column - b.column).abs() >= 2 or (a.row - b.row).abs() >= 2

  if (a.column - b.column).abs() < 2 and (a.row - b.row).abs() < 2 {
    neighbors_share_a_region(regions, grid, true, i, a.column, a.row, a.column, b.row)
    neighbors_share_a_region(regions, grid, true, i, a.column, a.row, b.column, a.row)
  }
}
