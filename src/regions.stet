// Splits a grid into regions, which are connected sets of cells. It works a run at a time, since
// most of a grid is open.
part proofs/regions, proofs/boxes

import ./cells { Cell, fill_their_box, has_cell }
import ./grid { Grid, Run, holds }

// With 0, cells are joined by their sides. With 1, they're joined by their corners too.
pub type Reach = Int where 0 <= it <= 1

// Whether the regions have just the cells of one kind, and any two that share a side are in one.
pub spec fn are_regions(regions: [List<Run>], grid: Grid, is_covered: Bool) -> Bool {
  opaque
  (every c: Int, r: Int {
    is_of_kind(grid, is_covered, c, r) == any i in 0..regions.size { holds(regions[i], c, r) }
  })
    and every i in 0..regions.size, j in 0..regions.size {
      i == j or share_no_side(regions[i], regions[j])
    }
}

// Whether any two runs of a region have the same ends, and are joined by covered cells.
pub spec fn are_stacks(regions: [List<Run>], grid: Grid) -> Bool {
  opaque
  every region in regions, a in region, b in region {
    have_same_ends(a, b) and every row in a.row..b.row + 1 { grid.has(a.start, row) }
  }
}

pub spec fn is_made_of(cells: [Cell], region: [Run]) -> Bool {
  every c: Int, r: Int { has_cell(cells, c, r) == holds(region, c, r) }
}

// Splits the cells that are covered, or those that aren't, into sets that are joined. The sets, and
// the runs in each, are in reading order.
pub fn regions_of(grid: Grid, is_covered: Bool, reach: Reach = 0) -> List<List<Run>> {
  claim are_regions(result, grid, is_covered)
  claim if is_covered and reach == 0 and grid.has_no_notches() { are_stacks(result, grid) }

  runs = runs_of(grid, is_covered)
  links = link_runs(runs, reach)

  var regions = List<List<Run>>(), region_of = List<Int>()
  for i, run in runs {
    invariant region_of.size == i, are_sorted_into(regions, runs, region_of)
    invariant every k in 0..i { region_of[k] == region_of[root(links, k)] }

    if links[i] == i { regions.push([]) }
    region_of.push(if links[i] == i { regions.size - 1 } else { region_of[links[i]] })
    regions[region_of[i]].push(run)
  }

  proof sorted_runs_are_regions(regions, runs, region_of, grid, is_covered)
  prove if is_covered and reach == 0 and grid.has_no_notches() { are_stacks(regions, grid) } by {
    runs_are_aligned(runs, grid)
    linked_runs_are_stacks(regions, runs, region_of, links, grid)
  }

  regions
}

// Splits the covered cells into sets that touch, even at a corner.
pub fn clusters_of(grid: Grid) -> List<List<Cell>> {
  claim every column: Int, row: Int {
    grid.has(column, row) == any cluster in result { has_cell(cluster, column, row) }
  }

  regions_of(grid, true, reach: 1).map(cells_of)
}

pub fn cells_of(region: [Run]) -> List<Cell> {
  claim is_made_of(result, region)

  var cells = List<Cell>()
  for done, run in region {
    for column in run.start..run.end {
      invariant every c: Int, r: Int {
        has_cell(cells, c, r) == (holds(region[..done], c, r) or (run.has(c, r) and c < column))
      }

      cells.push(Cell { column, row: run.row })
    }
  }

  cells
}

fn runs_of(grid: Grid, is_covered: Bool) -> List<Run> {
  claim are_runs(result, grid, is_covered, grid.rows, 0)

  var runs = List<Run>()
  for row in 0..grid.rows {
    cells = grid.row(row)
    var end = 0
    while cells[end..].find(is_covered) is some(gap) {
      invariant 0 <= end <= cells.size, are_runs(runs, grid, is_covered, row, end)
      invariant end == 0 or end == cells.size or cells[end] != is_covered

      start = end + gap
      end = start + (cells[start..].find(not is_covered) else cells.size - start)
      runs.push(Run { row, start, end })
    }
  }

  runs
}

// Links each run to an earlier one in its region, or to itself if it's the first.
fn link_runs(runs: [Run], reach: Reach) -> List<Int> {
  proved require are_in_order(runs)
  claim result.size == runs.size, point_back(result), are_linked(result, runs, runs.size)
  claim if reach == 0 and are_aligned(runs) { links_stacks(result, runs) }

  var links = List.filled_by(runs.size, i => i), above = 0
  for i, run in runs {
    invariant 0 <= above <= i, i == runs.size or every k in 0..above { is_passed(runs[k], runs[i]) }

    wider = Run { ..run, start: run.start - reach, end: run.end + reach }
    while is_passed(runs[above], wider) { above += 1 }

    for other in above..i {
      invariant links.size == runs.size, point_back(links), are_linked(links, runs, i)
      invariant every k in above..other { root(links, k) == root(links, i) }

      if runs[other].row == run.row or runs[other].start >= wider.end { break }
      spec apart = links
      join(edit links, other, i)
      prove if reach == 0 and are_aligned(runs) { links_stacks(links, runs) } by {
        joined_stacks_are_one(links, apart, runs, other, i)
      }
    }
  }

  links
}

// Whether a run comes before all those that are on top of a later one.
fn is_passed(run: Run, later: Run) -> Bool { (run.row + 1, run.end) <= (later.row, later.start) }

// Puts two runs in one region.
fn join(edit links: [Int], a: Int, b: Int) {
  proved require point_back(links)
  claim point_back(links), root(links, a) == root(links, b), joins_no_others(links, old links, a, b)
  claim every i in 0..links.size, j in 0..links.size {
    if root(old links, i) == root(old links, j) { root(links, i) == root(links, j) }
  }

  (first, second) = (first_run(edit links, a), first_run(edit links, b))
  spec apart = links
  links[max(first, second)] = min(first, second)
  prove every i in 0..links.size {
    root(links, i)
      == if root(apart, i) == max(first, second) { min(first, second) } else { root(apart, i) }
  }
}

// Follows the links to a region's first run, and shortens them on the way.
fn first_run(edit links: [Int], start: Int) -> Int {
  proved require point_back(links)
  claim point_back(links), 0 <= start < links.size, result == root(old links, start)
  claim every i in 0..links.size { root(links, i) == root(old links, i) }

  var at = start
  while links[at] != at {
    invariant point_back(links), root(links, at) == root(old links, start)

    spec longer = links
    links[at] = links[links[at]]
    prove every i in 0..links.size { root(links, i) == root(longer, i) } by {
      a_shortcut_keeps_the_roots(longer, links, at, i)
    }

    at = links[at]
  }

  at
}
