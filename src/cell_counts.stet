// Counts the changes in each of the square cells that a canvas is cut into, a row at a time.
import ./band { Band }
import ./cells { Side }
import ./changes { Comparison, Counts }
import ./rect { Rect }
import ./sheet { Sheet }
import ./tile

// A row's cells that have changes, from left to right, by their columns.
pub type ChangedCells = List<(Int, Counts)>

pub spec fn lists(cells: ChangedCells, column: Int) -> Bool {
  any i in 0..cells.size { cells[i].0 == column }
}

// Whether a list has every cell of a row that has a change.
pub spec fn lists_changes(
  cells: ChangedCells,
  comparison: Comparison,
  side: Side,
  row: Int,
) -> Bool {
  opaque
  every x: Int, y: Int {
    if comparison.has_change(x, y) and row * side <= y < row * side + side {
      lists(cells, x / side)
    }
  }
}

pub fn changed_cells(comparison: Comparison, columns: Size, side: Side, row: Int) -> ChangedCells {
  claim lists_changes(result, comparison, side, row)

  added = count_by_cell(comparison.added, columns, side, row * side)
  removed = count_by_cell(comparison.removed, columns, side, row * side)

  var changed = ChangedCells()
  for column in 0..columns {
    invariant every c in 0..column { added[c] + removed[c] == 0 or lists(changed, c) }

    counts = Counts { added: added[column], removed: removed[column] }
    if counts != Counts {} { changed.push((column, counts)) }
  }

  changed
}

// Adds up a row's changes in the columns `start..end`.
pub fn total_between(cells: ChangedCells, start: Int, end: Int) -> Counts {
  var total = Counts {}
  for (column, counts) in cells[cells.partition_point(cell => cell.0 < start)..] {
    if column >= end { break }
    total.add(counts)
  }

  total
}

// Whether the cell that has the pixel column `x` has some ink counted.
spec fn is_counted(counts: [Size], x: Int, side: Side) -> Bool { (counts.get(x / side) else 0) > 0 }

// Counts the ink in each of a row of cells, which starts at `top`.
fn count_by_cell(sheet: Sheet, columns: Size, side: Side, top: Int) -> List<Size> {
  require sheet.bounds.left >= 0
  claim result.size == columns
  claim every x: Int, y: Int {
    if sheet.has(x, y) and top <= y < top + side { is_counted(result, x, side) }
  }

  var counts = List.filled(columns, Size(0))
  block = sheet.tiles_in(Rect { ..sheet.bounds, top, height: side })
  for index in block.top..block.bottom() {
    invariant counts.size == columns
    invariant every x: Int, y: Int {
      if sheet.has(x, y) and top <= y < min(top + side, sheet.bounds.top + 8 * index) {
        is_counted(counts, x, side)
      }
    }

    source = sheet.band(index)
    count_band(source, sheet.bounds.left, top - sheet.bounds.top - 8 * index, side, edit counts)
  }

  counts
}

// Counts the ink in `side` rows from `top`. The band's first column is at `left`.
inline fn count_band(source: Band, left: Size, top: Int, side: Side, edit counts: [Size]) {
  claim every column in 0..counts.size { counts[column] >= (old counts)[column] }
  claim every x: Int, y: Int {
    if band.has(source.listed(), x, y) and top <= y < top + side {
      is_counted(counts, left + x, side)
    }
  }

  for i in 0..source.size() {
    invariant every column in 0..counts.size { counts[column] >= (old counts)[column] }
    invariant every k in 0..i, x in 0..8, y in 0..8 {
      (column, pixels) = source.listed()[k]
      if tile.is_ink(pixels, x, y) and top <= y < top + side {
        is_counted(counts, left + 8 * column + x, side)
      }
    }

    (column, pixels) = source.tile(i)
    count_tile(pixels, left + 8 * column, top, side, edit counts)
  }
}

// A tile lies in one or two cells.
inline fn count_tile(pixels: u64, left: Size, top: Int, side: Side, edit counts: [Size]) {
  claim every column in 0..counts.size { counts[column] >= (old counts)[column] }
  claim every x in 0..8, y in 0..8 {
    if tile.is_ink(pixels, x, y) and top <= y < top + side { is_counted(counts, left + x, side) }
  }

  (in_first, in_second) = split_tile(pixels, side - left % side, top, top + side)
  prove every x in 0..8 {
    (left + x) / side == left / side + Int(x >= side - left % side)
  }

  if in_first != 0 { counts[left / side] += ink_in(in_first) }
  if in_second != 0 { counts[left / side + 1] += ink_in(in_second) }
}

inline fn ink_in(pixels: u64) -> Int {
  claim (result > 0) == (pixels != 0) by bits

  pixels.count_ones()
}

// Returns a tile's ink in the rows `top..bottom`: what's left of `edge`, and the rest.
inline fn split_tile(pixels: u64, edge: Int, top: Int, bottom: Int) -> (u64, u64) {
  claim every x in 0..8, y in 0..8 {
    if tile.is_ink(pixels, x, y) and top <= y < bottom {
      if x < edge { result.0 != 0 } else { result.1 != 0 }
    }
  } by bits

  in_rows = pixels & tile.rows(top, bottom)
  in_first = in_rows & tile.columns(0, edge)
  (in_first, in_rows ^ in_first)
}
