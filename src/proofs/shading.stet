// Why every difference that shading may hide is in a listed area.
part of shading

proof fn a_solid_tile_is_all_ink(pixels: u64) {
  claim (pixels == u64.max_value())
    == every x in 0..8, y in 0..8 { tile.is_ink(pixels, x, y) } by bits
}

proof fn shaded_blocks_are_mixed(
  ink: FlatBand,
  sheet: Sheet,
  columns: Int,
  row: Int,
  band: Int,
  tolerance: Int,
) {
  require ink.shows(sheet, 0, 8 * band, 4 * columns), 4 * row <= band < 4 * row + 4
  claim every column in 0..columns, i in 4 * column..4 * column + 4 {
    if shades(sheet, column, row, tolerance) {
      ink.tile_at(i) != 0 and ink.tile_at(i) != u64.max_value()
    }
  } by {
    prove is_mixed(sheet, 8 * i, 8 * band)
  }
}

proof fn shaded_blocks_are_reached(
  near: FlatBand,
  sheet: Sheet,
  columns: Int,
  row: Int,
  band: Int,
  tolerance: Int,
) {
  require near.columns() == 4 * columns, 4 * row <= band < 4 * row + 4
  require every i in 0..4 * columns, x in 0..8, y in 0..8 {
    tile.is_ink(near.tile_at(i), x, y) == has_ink_near(sheet, 8 * i + x, 8 * band + y, tolerance)
  }

  claim every column in 0..columns, i in 4 * column..4 * column + 4 {
    if shades(sheet, column, row, tolerance) { near.tile_at(i) == u64.max_value() }
  } by {
    prove is_all_near(sheet, 8 * i, 8 * band, tolerance)
    a_solid_tile_is_all_ink(near.tile_at(i))
  }
}

proof fn solid_blocks_are_all_ink(ink: FlatBand, sheet: Sheet, columns: Int, row: Int, band: Int) {
  require ink.shows(sheet, 0, 8 * band, 4 * columns), 4 * row - 1 <= band < 4 * row + 5
  require sheet.bounds.left >= 0, sheet.bounds.left + sheet.bounds.width <= side * columns
  claim every column in 0..columns, i in 4 * column - 1..4 * column + 5 {
    if is_solid(sheet, column, row) { ink.tile_at(i) == u64.max_value() }
  } by {
    a_solid_square_is_inside(sheet, column, row)
    a_solid_tile_is_all_ink(ink.tile_at(i))
  }
}

proof fn a_solid_square_is_inside(sheet: Sheet, column: Int, row: Int) {
  claim if is_solid(sheet, column, row) {
    sheet.has(side * column - 8, side * row - 8) and sheet.has(side * column + 39, side * row + 39)
  }
}

proof fn a_hidden_pixel_is_covered(
  sheets: Comparison,
  shaded: [List<Int>],
  grid: Grid,
  x: Int,
  y: Int,
) {
  require every box in [sheets.before.bounds, sheets.after.bounds] {
    box.left >= 0
      and box.top >= 0
      and box.left + box.width <= side * grid.columns
      and box.top + box.height <= side * shaded.size
  }

  require every row in 0..shaded.size, column in 0..grid.columns {
    if is_shaded(sheets, column, row) { shaded[row].has(column) }
  }

  require every row in 0..shaded.size, i in 0..shaded[row].size {
    grid.surrounds(shaded[row][i], row)
  }

  claim if may_be_hidden(sheets, x, y) {
    is_ignored(sheets, x, y) and grid.has(x.floor_div(side), y.floor_div(side))
  }

  prove every column: Int, row: Int {
    if is_shaded(sheets, column, row) { grid.surrounds(column, row) }
  } by {
    prove is_mixed(sheets.before, side * column, side * row)
      or is_mixed(sheets.after, side * column, side * row)
      or has_mark_on_black(sheets, column, row)
  }
}

spec fn total(counts: Counts) -> Int { counts.added + counts.removed }

spec fn are_counts(counts: [Counts]) -> Bool {
  every i in 0..counts.size { counts[i].added >= 0 and counts[i].removed >= 0 }
}

// Whether each square has a count if it has an ignored pixel in the rows `top..bottom`.
spec fn counts_ignored(counts: [Counts], sheets: Comparison, top: Int, bottom: Int) -> Bool {
  every x in 0..side * counts.size, y in top..bottom {
    if is_ignored(sheets, x, y) { total(counts[x / side]) > 0 }
  }
}

// Whether each of a row's covered squares has a count if it has an ignored pixel.
spec fn counts_covered(counts: [Counts], sheets: Comparison, grid: Grid, row: Int) -> Bool {
  (every column in 0..grid.columns { not grid.has(column, row) })
    or (counts.size == grid.columns
      and counts_ignored(counts, sheets, side * row, side * row + side))
}

spec fn is_counted(ignored: [List<Counts>], column: Int, row: Int) -> Bool {
  0 <= row < ignored.size and 0 <= column < ignored[row].size and total(ignored[row][column]) > 0
}

// Whether an area holds all of a cluster's squares, and has a count if any of them does.
spec fn is_area_of(area: Area, cluster: [Cell], ignored: [List<Counts>]) -> Bool {
  every x: Int, y: Int {
    (column, row) = (x.floor_div(side), y.floor_div(side))
    if has_cell(cluster, column, row) {
      area.bounds.holds(x, y) and (total(area.counts) > 0 or not is_counted(ignored, column, row))
    }
  }
}
