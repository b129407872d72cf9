// Pairs each inked tile of a sheet with a window of 16 by 16 pixels on another sheet. They come in
// batches, so that vector code can work on many at once, and never on blank paper.
import ./rect { Offset }
import ./sheet { Sheet }
import ./tile

// A batch and the work on it fit in a core's first cache.
pub const batch_size = 256

pub type Lanes = [u64; batch_size]

// The tiles are in reading order, and any after the first `size` are blank. A window is four tiles.
pub data Batch {
  size: Int where 0 <= it <= batch_size = 0,
  tiles: Lanes = [0; batch_size],
  top_left: Lanes = [0; batch_size],
  top_right: Lanes = [0; batch_size],
  bottom_left: Lanes = [0; batch_size],
  bottom_right: Lanes = [0; batch_size],
}

// Any 16 rows are in three bands. These are two tiles side by side from each, for each window.
type Pairs = [[u64; 2 * batch_size]; 3]

// Visits the tiles of the bands `first..end`. Each window's corner is `offset` from its tile's.
pub fn each_batch(
  sheet: Sheet,
  first: Size,
  end: Size,
  other: Sheet,
  offset: Offset,
  visit: fn(Batch),
) {
  left = sheet.bounds.left + offset.x - other.bounds.left
  top = sheet.bounds.top + offset.y - other.bounds.top
  columns = sheet.bounds.width.ceil_div(8)

  // These hold the three bands of the other sheet that the next windows are in.
  var upper = List.filled(columns + 3, u64(0)), middle = copy upper, lower = copy upper
  spread(other, first + top.floor_div(8), left, edit upper)
  spread(other, first + top.floor_div(8) + 1, left, edit middle)

  var batch = Batch {}, pairs: Pairs = [[0; 2 * batch_size]; 3]
  for index in first..end {
    spread(other, index + top.floor_div(8) + 2, left, edit lower)
    sheet.band(index).each_span(0, columns, span => {
      (base, lap_columns, tiles) = (Int(span.first), span.columns, span.tiles)
      var done = 0
      while done < tiles.size {
        count = min(tiles.size - done, batch_size - batch.size)
        batch.tiles[batch.size..batch.size + count].copy_from(tiles[done..done + count])
        rows = (upper[base + 1..], middle[base + 1..], lower[base + 1..])
        copy_pairs(
          tiles[done..],
          lap_columns[done..done + count],
          rows.0,
          rows.1,
          rows.2,
          batch.size,
          edit pairs,
        )
        batch.size += count
        done += count
        if batch.size == batch_size {
          batch.cut_windows(pairs, top.floor_mod(8))
          visit(batch)
          batch.size = 0
        }
      }
    })

    erase(other, index + top.floor_div(8), left, edit upper)
    swap(edit upper, edit middle)
    swap(edit middle, edit lower)
  }

  if batch.size > 0 {
    batch.tiles[batch.size..].fill(0)
    batch.cut_windows(pairs, top.floor_mod(8))
    visit(batch)
  }
}

// Gives each tile of a band its place in a blank row, whose second tile starts at `left`.
simd fn spread(sheet: Sheet, index: Int, left: Int, edit row: [u64]) {
  if not 0 <= index < sheet.band_count() { return }
  (skip, shift) = (left.floor_div(8), tile.Shift(left.floor_mod(8), 0))
  sheet.band(index).each_tile(skip, skip + row.size - 1, (column, pixels) => {
    (spilled, kept) = shift.apply(pixels)
    row[column + 1] = kept
    row[column] |= spilled
  })
}

// Undoes `spread`, which is quicker than clearing the whole row.
fn erase(sheet: Sheet, index: Int, left: Int, edit row: [u64]) {
  if not 0 <= index < sheet.band_count() { return }
  skip = left.floor_div(8)
  sheet.band(index).each_span(skip, skip + row.size - 1, span => {
    first = Int(span.first)
    for column in span.columns { row[first + column..first + column + 2].fill(0) }
  })
}

simd fn copy_pairs(
  tiles: [u64],
  columns: [u16],
  upper: [u64],
  middle: [u64],
  lower: [u64],
  start: Size,
  edit pairs: Pairs,
) {
  require middle.size == upper.size, lower.size == upper.size, start + columns.size <= batch_size

  for i, column in columns {
    tiles.prefetch(i + 2 * batch_size)
    columns.prefetch(i + 2 * batch_size)
    (from, to) = (Int(column), 2 * (start + i))
    pairs[0][to..to + 2].copy_from(upper[from..from + 2])
    pairs[1][to..to + 2].copy_from(middle[from..from + 2])
    pairs[2][to..to + 2].copy_from(lower[from..from + 2])
  }
}

simd fn Batch.cut_windows(edit self, pairs: Pairs, shift: tile.Edge) {
  for group in 0..batch_size / 8 {
    var top = [u64(0); 16], bottom = [u64(0); 16]
    at = 16 * group
    for k in 0..16 {
      top[k] = tile.down(pairs[0][at + k], pairs[1][at + k], shift)
    }

    for k in 0..16 {
      bottom[k] = tile.down(pairs[1][at + k], pairs[2][at + k], shift)
    }

    for k in 0..8 { @top_left[8 * group + k] = top[2 * k] }
    for k in 0..8 { @top_right[8 * group + k] = top[2 * k + 1] }
    for k in 0..8 { @bottom_left[8 * group + k] = bottom[2 * k] }
    for k in 0..8 { @bottom_right[8 * group + k] = bottom[2 * k + 1] }
  }
}
