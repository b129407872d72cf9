// Pairs each inked tile of a sheet with a window of 16 by 16 pixels on another sheet. They come in
// batches, so that vector code can work on many at once, and never on blank paper.
part proofs/windows

import ./band { Span }
import ./rect { Offset }
import ./sheet { Placed, Sheet, a_band_follows_those_above }
import ./surface { Row }
import ./tile

// A batch and the work on it fit in a core's first cache.
pub const batch_size = 256

pub type Lanes = [u64; batch_size]

// The tiles are in reading order, and any after the first `size` are blank. A window is four tiles.
pub data Batch {
  size: Int where 0 <= it <= batch_size = 0,
  tiles: Lanes = [0; batch_size],
  top_left: Lanes = [0; batch_size],
  top_right: Lanes = [0; batch_size],
  bottom_left: Lanes = [0; batch_size],
  bottom_right: Lanes = [0; batch_size],
}

// Whether a batch has the tiles from `number` on, each with the window that's `offset` from it.
pub spec fn Batch.is_right(
  self,
  tiles: [Placed],
  number: Int,
  other: Sheet,
  offset: Offset,
) -> Bool {
  opaque
  0 <= number <= tiles.size - @size
    and (every k in @size..batch_size { @tiles[k] == 0 })
    and every k in 0..@size {
      @tiles[k] == tiles[number + k].pixels and @has_window(k, tiles[number + k], other, offset)
    }
}

pub spec fn Batch.has_window(self, k: Int, placed: Placed, other: Sheet, offset: Offset) -> Bool {
  (left, top) = (placed.left + offset.x, placed.top + offset.y)
  0 <= k < batch_size
    and other.shows(@top_left[k], left, top)
    and other.shows(@top_right[k], left + 8, top)
    and other.shows(@bottom_left[k], left, top + 8)
    and other.shows(@bottom_right[k], left + 8, top + 8)
}

// Any 16 rows are in three bands. These are two tiles side by side from each, for each window.
type Pairs = [[u64; 2 * batch_size]; 3]

// Visits the tiles of the bands `first..end`. Each window's corner is `offset` from its tile's.
// `visit` also gets the number of tiles in the earlier batches.
pub fn each_batch(
  sheet: Sheet,
  first: Size,
  end: Size,
  other: Sheet,
  offset: Offset,
  visit: fn(Int, Batch),
) {
  require first <= end <= sheet.band_count()

  left = sheet.bounds.left + offset.x - other.bounds.left
  top = sheet.bounds.top + offset.y - other.bounds.top
  (bands_down, shift) = (top.floor_div(8), top.floor_mod(8))
  columns = sheet.bounds.width.ceil_div(8)

  // These hold the three bands of the other sheet that the next windows are in.
  var upper = Row.blank(columns + 3), middle = copy upper, lower = copy upper
  spread(other, first + bands_down, left, edit upper)
  spread(other, first + bands_down + 1, left, edit middle)

  spec tiles = sheet.placed(first, end)
  var batch = Batch {}, pairs: Pairs = [[0; 2 * batch_size]; 3], number = 0
  for index in first..end {
    invariant upper.tiles.size == columns + 3,
      middle.tiles.size == columns + 3,
      lower.tiles.size == columns + 3
    invariant is_spread(upper, other, index + bands_down, left)
    invariant is_spread(middle, other, index + bands_down + 1, left), is_blank(lower)
    invariant batch.size < batch_size, number + batch.size == sheet.placed(first, index).size
    invariant is_gathered(batch, pairs, tiles, number, other, offset, shift)

    spread(other, index + bands_down + 2, left, edit lower)
    source = sheet.band(index)
    spec above = sheet.placed(first, index).size
    proof a_band_follows_those_above(sheet, first, index, end)
    for lap in 0..source.laps() {
      invariant batch.size < batch_size,
        is_gathered(batch, pairs, tiles, number, other, offset, shift)
      invariant is_start_of_lap(sheet.listed(index), lap, number + batch.size - above)

      found = source.span(lap, 0, columns)
      proof laps_follow_on(
        sheet.listed(index),
        columns,
        lap,
        number + batch.size - above,
        found,
        source.start(),
      )
      span = found else continue
      spec before = number + batch.size
      base = Int(span.first)
      rows = (upper.tiles[base + 1..], middle.tiles[base + 1..], lower.tiles[base + 1..])
      proof rows_are_ready(
        sheet,
        index,
        span,
        before - above,
        upper,
        middle,
        lower,
        tiles,
        above,
        other,
        offset,
      )

      var done = 0
      while done < span.tiles.size {
        invariant 0 <= done <= span.tiles.size, number + batch.size == before + done
        invariant batch.size < batch_size,
          is_gathered(batch, pairs, tiles, number, other, offset, shift)

        spec (earlier, earlier_pairs) = (batch, pairs)
        count = min(span.tiles.size - done, batch_size - batch.size)
        batch.gather(span, done, count, rows.0, rows.1, rows.2, edit pairs)
        proof more_are_gathered(
          earlier, earlier_pairs, batch, pairs, span, done, rows.0, rows.1, rows.2, tiles, number,
          other, offset, shift,
        )
        done += count
        if batch.size == batch_size {
          spec gathered = batch
          batch.cut_windows(pairs, shift)
          proof windows_are_right(gathered, batch, pairs, tiles, number, other, offset, shift)
          visit(number, batch)
          number += batch.size
          batch.size = 0
        }
      }
    }

    erase(other, index + bands_down, left, edit upper)
    swap(edit upper, edit middle)
    swap(edit middle, edit lower)
  }

  if batch.size > 0 {
    spec gathered = batch
    batch.tiles[batch.size..].fill(0)
    batch.cut_windows(pairs, shift)
    proof windows_are_right(gathered, batch, pairs, tiles, number, other, offset, shift)
    visit(number, batch)
    number += batch.size  // A caller's invariant then covers the last batch too.
  }
}

// Gives each tile of a band its place in a blank row, whose second tile starts at `left`.
simd fn spread(sheet: Sheet, index: Int, left: Int, edit row: Row) {
  proved require is_blank(row)
  claim row.tiles.size == old row.tiles.size, is_spread(row, sheet, index, left)

  if not 0 <= index < sheet.band_count() { return }
  (source, skip, size) = (sheet.band(index), left.floor_div(8), row.tiles.size)
  for lap in 0..source.laps() {
    invariant row.tiles.size == size
    invariant every number in 0..size, x in 0..8, y in 0..8 {
      at = left + 8 * (number - 1) + x
      tile.is_ink(row.tiles[number], x, y)
        == (band.is_among(at.floor_div(8), skip, skip + size - 1, 0, lap)
          and band.has(sheet.listed(index), at, y))
    }

    span = source.span(lap, skip, skip + size - 1) else continue
    surface.paint(span, left.floor_mod(8), 0, 1, edit row)
  }
}

// Undoes `spread`, which is quicker than clearing the whole row.
fn erase(sheet: Sheet, index: Int, left: Int, edit row: Row) {
  proved require is_spread(row, sheet, index, left)
  claim row.tiles.size == old row.tiles.size, is_blank(row)

  if not 0 <= index < sheet.band_count() { return }
  (source, skip, size) = (sheet.band(index), left.floor_div(8), row.tiles.size)
  for lap in 0..source.laps() {
    invariant row.tiles.size == size
    invariant every number in 0..size, x in 0..8, y in 0..8 {
      at = left + 8 * (number - 1) + x
      if tile.is_ink(row.tiles[number], x, y) {
        band.is_among(at.floor_div(8), skip, skip + size - 1, lap, source.laps())
          and band.has(sheet.listed(index), at, y)
      }
    }

    span = source.span(lap, skip, skip + size - 1) else continue
    erase_span(span, edit row.tiles)
  }
}

// Clears each tile that a span's ink could have been painted on.
inline fn erase_span(span: Span, edit row: [u64]) {
  claim every number in 0..row.size { row[number] == 0 or row[number] == (old row)[number] }
  claim every number in 0..row.size, x in 0..15, y in 0..8 {
    if band.has(span.listed(), 8 * (number - 1) + x, y) { row[number] == 0 }
  }

  first = Int(span.first)
  for done, column in span.columns {
    invariant every i in 0..done, number in 0..row.size {
      if 0 <= number - first - span.columns[i] < 2 { row[number] == 0 }
    }

    row[first + column..first + column + 2].fill(0)
  }
}

// Adds `count` of a span's tiles, from `start` on.
inline fn Batch.gather(
  edit self,
  span: Span,
  start: Size,
  count: Size,
  upper: [u64],
  middle: [u64],
  lower: [u64],
  edit pairs: Pairs,
) {
  claim @size == old @size + count
  claim is_added(old self, old pairs, self, pairs, span, start, upper, middle, lower)

  @tiles[@size..@size + count].copy_from(span.tiles[start..start + count])
  copy_pairs(
    span.tiles[start..],
    span.columns[start..start + count],
    upper,
    middle,
    lower,
    @size,
    edit pairs,
  )
  @size += count
}

simd fn copy_pairs(
  tiles: [u64],
  columns: [u16],
  upper: [u64],
  middle: [u64],
  lower: [u64],
  start: Size,
  edit pairs: Pairs,
) {
  require middle.size == upper.size, lower.size == upper.size, start + columns.size <= batch_size
  claim keep_first(pairs, old pairs, start)
  claim every i in 0..columns.size {
    are_copied(pairs, start + i, upper, middle, lower, columns[i])
  }

  for i, column in columns {
    tiles.prefetch(i + 2 * batch_size)
    columns.prefetch(i + 2 * batch_size)
    (from, to) = (Int(column), 2 * (start + i))
    pairs[0][to..to + 2].copy_from(upper[from..from + 2])
    pairs[1][to..to + 2].copy_from(middle[from..from + 2])
    pairs[2][to..to + 2].copy_from(lower[from..from + 2])
  }
}

simd fn Batch.cut_windows(edit self, pairs: Pairs, shift: tile.Edge) {
  claim @size == old @size, @tiles == old @tiles
  claim every k in 0..batch_size { is_cut(self, pairs, k, shift) }

  for group in 0..batch_size / 8 {
    var top = [u64(0); 16], bottom = [u64(0); 16]
    at = 16 * group
    for k in 0..16 {
      top[k] = tile.down(pairs[0][at + k], pairs[1][at + k], shift)
    }

    for k in 0..16 {
      bottom[k] = tile.down(pairs[1][at + k], pairs[2][at + k], shift)
    }

    for k in 0..8 { @top_left[8 * group + k] = top[2 * k] }
    for k in 0..8 { @top_right[8 * group + k] = top[2 * k + 1] }
    for k in 0..8 { @bottom_left[8 * group + k] = bottom[2 * k] }
    for k in 0..8 { @bottom_right[8 * group + k] = bottom[2 * k + 1] }
  }
}
