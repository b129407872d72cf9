// Why every change is in a cloud, and no two clouds touch.
part of clouds

spec fn covers_rows(grid: Grid, changed: [ChangedCells], end: Int) -> Bool {
  every row in 0..min(end, changed.size), i in 0..changed[row].size {
    grid.surrounds(changed[row][i].0, row)
  }
}

proof fn changes_are_surrounded(
  comparison: Comparison,
  changed: [ChangedCells],
  least: Grid,
  grid: Grid,
  arc: Arc,
  height: Size,
) {
  require every x: Int, y: Int {
    if comparison.has_change(x, y) { 0 <= y < height }
  }

  require changed.size == height.ceil_div(arc),
    covers_rows(least, changed, changed.size),
    grid.extends(least)
  require every row in 0..changed.size { lists_changes(changed[row], comparison, arc, row) }

  claim every x: Int, y: Int {
    if comparison.has_change(x, y) { grid.surrounds(x / arc, y / arc) }
  } by {
    unfold lists_changes(changed[y / arc], comparison, arc, y / arc)
    prove least.surrounds(x / arc, y / arc)
  }
}

// Whether any two cells that share a side, and were both open, are both open or both covered.
spec fn fills_evenly(grid: Grid, earlier: Grid) -> Bool {
  every c in 0..earlier.columns, r in 0..earlier.rows {
    if not earlier.has(c, r) {
      (c == 0 or earlier.has(c - 1, r) or grid.has(c - 1, r) == grid.has(c, r))
        and (r == 0 or earlier.has(c, r - 1) or grid.has(c, r - 1) == grid.has(c, r))
    }
  }
}

proof fn a_pocket_is_filled_evenly(
  grid: Grid,
  unfilled: Grid,
  earlier: Grid,
  regions: [List<Run>],
  i: Int,
) {
  require are_regions(regions, earlier, false),
    0 <= i < regions.size,
    fills_evenly(unfilled, earlier)
  require every c in 0..earlier.columns, r in 0..earlier.rows {
    grid.has(c, r) == (unfilled.has(c, r) or holds(regions[i], c, r))
  }

  claim fills_evenly(grid, earlier)

  prove every c in 0..earlier.columns, r in 0..earlier.rows {
    if not earlier.has(c, r) {
      (c == 0 or earlier.has(c - 1, r) or holds(regions[i], c - 1, r) == holds(regions[i], c, r))
        and (r == 0
          or earlier.has(c, r - 1)
          or holds(regions[i], c, r - 1) == holds(regions[i], c, r))
    }
  } by {
    neighbors_share_a_region(regions, earlier, false, i, c, r, c - 1, r)
  }
}

proof fn regions_make_clouds(clouds: [Cloud], regions: [List<Run>], grid: Grid) {
  require are_regions(regions, grid, true),
    grid.has_no_corners(grid.rows),
    clouds.size == regions.size
  require every i in 0..clouds.size { is_made_of(clouds[i].cells, regions[i]) }
  claim every c: Int, r: Int {
    grid.has(c, r) == any i in 0..clouds.size { clouds[i].has(c, r) }
  }

  claim every j in 0..clouds.size, i in 0..j { are_apart(clouds[i].cells, clouds[j].cells) } by {
    prove every a in clouds[i].cells, b in clouds[j].cells {
      (a.column - b.column).abs() >= 2 or (a.row - b.row).abs() >= 2
    } by {
      touching_cells_share_a_region(regions, grid, i, j, a, b)
    }
  }
}
