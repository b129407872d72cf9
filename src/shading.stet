// Finds the areas where shading may hide a change.
//
// Every pixel of gray shading is within the tolerance of one of its dots, so nothing that's drawn
// over it gets a cloud. Nor does a thin white mark on black. The canvas is cut into squares of four
// by four blocks, each of them a tile. An area is a connected set of shaded squares and their
// neighbors.
part proofs/shading

import parallel
import ./cells { Cell, box_around, has_cell }
import ./changes { Comparison, Counts }
import ./distance { has_ink_near }
import ./flat_band { FlatBand }
import ./grid { Grid }
import ./rect { Rect }
import ./regions
import ./sheet { Sheet }
import ./tile
import ./wide_disc

const side = 32

// No two pixels of a block are further apart than this.
const block_diagonal = 10

// Whether the block with this corner has both ink and paper.
spec fn is_mixed(sheet: Sheet, left: Int, top: Int) -> Bool {
  opaque
  (any x in 0..8, y in 0..8 { sheet.has(left + x, top + y) })
    and any x in 0..8, y in 0..8 { not sheet.has(left + x, top + y) }
}

// Whether all of the block with this corner is within the tolerance of the sheet's ink.
spec fn is_all_near(sheet: Sheet, left: Int, top: Int, tolerance: Int) -> Bool {
  opaque
  every x in 0..8, y in 0..8 { has_ink_near(sheet, left + x, top + y, tolerance) }
}

spec fn shades(sheet: Sheet, column: Int, row: Int, tolerance: Int) -> Bool {
  opaque
  every band in 4 * row..4 * row + 4, i in 4 * column..4 * column + 4 {
    is_mixed(sheet, 8 * i, 8 * band) and is_all_near(sheet, 8 * i, 8 * band, tolerance)
  }
}

// Whether a sheet is ink all over a square, and for 8 pixels on every side.
spec fn is_solid(sheet: Sheet, column: Int, row: Int) -> Bool {
  opaque
  every x in 32 * column - 8..32 * column + 40, y in 32 * row - 8..32 * row + 40 { sheet.has(x, y) }
}

spec fn has_ignored(sheets: Comparison, column: Int, row: Int) -> Bool {
  opaque
  any x in 32 * column..32 * column + 32, y in 32 * row..32 * row + 32 { is_ignored(sheets, x, y) }
}

spec fn has_mark_on_black(sheets: Comparison, column: Int, row: Int) -> Bool {
  has_ignored(sheets, column, row)
    and (is_solid(sheets.before, column, row) or is_solid(sheets.after, column, row))
}

// This is the rule for which squares are shaded.
spec fn is_shaded(sheets: Comparison, column: Int, row: Int) -> Bool {
  shades(sheets.before, column, row, sheets.tolerance)
    or shades(sheets.after, column, row, sheets.tolerance)
    or has_mark_on_black(sheets, column, row)
}

spec fn is_ignored(sheets: Comparison, x: Int, y: Int) -> Bool {
  sheets.before.has(x, y) != sheets.after.has(x, y) and not sheets.has_change(x, y)
}

// Whether a pixel differs, was ignored, and is in or next to a shaded square.
pub spec fn may_be_hidden(sheets: Comparison, x: Int, y: Int) -> Bool {
  opaque
  (column, row) = (x.floor_div(32), y.floor_div(32))
  is_ignored(sheets, x, y)
    and any c in column - 1..column + 2, r in row - 1..row + 2 { is_shaded(sheets, c, r) }
}

// The counts are of the differing pixels that the tolerance ignored.
pub data Area { bounds: Rect, counts: Counts }

// Lists the areas that have such pixels, by their top edges and then their left ones. The canvas
// has its corner at 0,0.
pub fn find_areas(comparison: Comparison, width: Size, height: Size) -> List<Area> {
  require every bounds in [comparison.before.bounds, comparison.after.bounds] {
    Rect { left: 0, top: 0, width, height }.covers(bounds)
  }

  claim every x: Int, y: Int {
    if may_be_hidden(comparison, x, y) {
      any area in result { area.bounds.holds(x, y) }
    }
  }

  (columns, rows) = (width.ceil_div(side), height.ceil_div(side))
  shaded = parallel.filled_by(rows, row => {
    shaded_columns(comparison.before, columns, row, comparison.tolerance)
      + shaded_columns(comparison.after, columns, row, comparison.tolerance)
      + marked_black_columns(comparison, columns, row)
  })

  grid = Grid.around(shaded, columns)
  ignored = parallel.filled_by(rows, row => count_if_covered(comparison, grid, row))
  prove every row in 0..rows {
    are_counts(ignored[row]) and counts_covered(ignored[row], comparison, grid, row)
  }

  areas = regions.clusters_of(grid).map(cluster => area_of(cluster, ignored))
  prove every x: Int, y: Int {
    if may_be_hidden(comparison, x, y) {
      any area in areas { area.bounds.holds(x, y) and total(area.counts) > 0 }
    }
  } by {
    a_hidden_pixel_is_covered(comparison, shaded, grid, x, y)
    prove is_counted(ignored, x.floor_div(side), y.floor_div(side))
  }

  areas
    .filter(area => area.counts != Counts {})
    .sorted_by(area => (area.bounds.top, area.bounds.left))
}

// Lists the squares of a row that one sheet shades.
fn shaded_columns(sheet: Sheet, columns: Size, row: Int, tolerance: Size) -> List<Int> {
  claim every column in 0..columns {
    if shades(sheet, column, row, tolerance) { result.has(column) }
  }

  var shaded = List.filled_by(columns, column => column)
  for band in 4 * row..4 * row + 4 {
    invariant every column in 0..columns {
      if shades(sheet, column, row, tolerance) { shaded.has(column) }
    }

    ink = blocks_of(sheet, columns, band)
    proof shaded_blocks_are_mixed(ink, sheet, columns, row, band, tolerance)
    shaded.retain(column => are_mixed(ink, 4 * column, 4 * column + 4))
    if shaded.is_empty() { return shaded }
  }

  // Each block has ink by now, so a tolerance of its diagonal already reaches all of it.
  if tolerance >= block_diagonal { return shaded }

  for band in 4 * row..4 * row + 4 {
    near = wide_disc.pixels_near(sheet, 8 * band, 4 * columns, tolerance)
    proof shaded_blocks_are_reached(near, sheet, columns, row, band, tolerance)
    shaded.retain(column => are_full(near, 4 * column, 4 * column + 4))
    if shaded.is_empty() { return shaded }
  }

  shaded
}

// Lists the squares of a row that are solid on either sheet, and have an ignored pixel.
fn marked_black_columns(comparison: Comparison, columns: Size, row: Int) -> List<Int> {
  proved require every box in [comparison.before.bounds, comparison.after.bounds] {
    box.left >= 0 and box.left + box.width <= side * columns
  }

  claim every column in 0..columns {
    if has_mark_on_black(comparison, column, row) { result.has(column) }
  }

  solid =
    solid_columns(comparison.before, columns, row) + solid_columns(comparison.after, columns, row)
  if solid.is_empty() { return solid }

  ignored = count_ignored(comparison, columns, row)
  solid.filter(column => ignored[column] != Counts {})
}

// Lists the squares of a row that are all ink, as are the blocks around them.
fn solid_columns(sheet: Sheet, columns: Size, row: Int) -> List<Int> {
  proved require sheet.bounds.left >= 0, sheet.bounds.left + sheet.bounds.width <= side * columns
  claim every column in 0..columns {
    if is_solid(sheet, column, row) { result.has(column) }
  }

  var solid = List.filled_by(columns, column => column)
  for band in 4 * row - 1..4 * row + 5 {
    ink = blocks_of(sheet, columns, band)
    proof solid_blocks_are_all_ink(ink, sheet, columns, row, band)
    solid.retain(column => are_full(ink, 4 * column - 1, 4 * column + 5))
    if solid.is_empty() { return solid }
  }

  solid
}

fn area_of(cluster: [Cell], ignored: [List<Counts>]) -> Area {
  proved require every counts in ignored { are_counts(counts) }
  claim is_area_of(result, cluster, ignored)

  var counts = Counts {}
  for done, cell in cluster {
    invariant counts.added >= 0, counts.removed >= 0
    invariant every i in 0..done {
      if is_counted(ignored, cluster[i].column, cluster[i].row) { total(counts) > 0 }
    }

    counts.add(ignored[cell.row][cell.column])
  }

  Area { bounds: box_around(cluster, side), counts }
}

// Counts what the tolerance ignored in each of a row's squares, unless none of them is covered.
fn count_if_covered(comparison: Comparison, grid: Grid, row: Int) -> List<Counts> {
  claim are_counts(result), counts_covered(result, comparison, grid, row)

  is_open = every column in 0..grid.columns { not grid.is_covered(column, row) }
  if is_open { [] } else { count_ignored(comparison, grid.columns, row) }
}

fn count_ignored(comparison: Comparison, columns: Size, row: Int) -> List<Counts> {
  claim result.size == columns, are_counts(result)
  claim counts_ignored(result, comparison, side * row, side * row + side)

  var counts = List.filled(columns, Counts {})
  for band in 4 * row..4 * row + 4 {
    invariant counts.size == columns,
      are_counts(counts),
      counts_ignored(counts, comparison, side * row, 8 * band)

    add_ignored(comparison, band, edit counts)
  }

  counts
}

// Adds one row of blocks to the counts of their squares.
fn add_ignored(comparison: Comparison, band: Int, edit counts: [Counts]) {
  proved require are_counts(counts)
  claim are_counts(counts), counts_ignored(counts, comparison, 8 * band, 8 * band + 8)
  claim every i in 0..counts.size { total(counts[i]) >= total((old counts)[i]) }

  before = blocks_of(comparison.before, counts.size, band)
  after = blocks_of(comparison.after, counts.size, band)
  added = blocks_of(comparison.added, counts.size, band)
  removed = blocks_of(comparison.removed, counts.size, band)
  for i in 0..4 * counts.size {
    invariant are_counts(counts),
      every k in 0..counts.size { total(counts[k]) >= total((old counts)[k]) }
    invariant every x in 0..8 * i, y in 8 * band..8 * band + 8 {
      if is_ignored(comparison, x, y) { total(counts[x / side]) > 0 }
    }

    counts[i / 4].add(ignored_in(before.tile(i), after.tile(i), added.tile(i), removed.tile(i)))
  }
}

fn ignored_in(before: u64, after: u64, added: u64, removed: u64) -> Counts {
  claim result.added >= 0, result.removed >= 0
  claim every x in 0..8, y in 0..8 {
    total(result) > 0
      or tile.is_ink(before, x, y) == tile.is_ink(after, x, y)
      or tile.is_ink(added, x, y)
      or tile.is_ink(removed, x, y)
  } by bits

  ignored = (before ^ after) & ~(added | removed)
  Counts { added: (ignored & after).count_ones(), removed: (ignored & before).count_ones() }
}

// Returns a sheet's ink in one row of blocks, right across the canvas.
fn blocks_of(sheet: Sheet, columns: Size, band: Int) -> FlatBand {
  FlatBand(sheet, 0, 8 * band, 4 * columns)
}

// Whether each of the blocks `start..end` has some of its pixels set, and not all.
fn are_mixed(blocks: FlatBand, start: Int, end: Int) -> Bool {
  every i in start..end { blocks.tile(i) != 0 and blocks.tile(i) != u64.max_value() }
}

fn are_full(blocks: FlatBand, start: Int, end: Int) -> Bool {
  every i in start..end { blocks.tile(i) == u64.max_value() }
}
