// What each stage of making a batch has done.
part of windows

spec fn is_blank(row: Row) -> Bool {
  every number in 0..row.tiles.size, x in 0..8, y in 0..8 {
    not tile.is_ink(row.tiles[number], x, y)
  }
}

// Whether a row has just the ink of those of a band's tiles that it can hold.
spec fn is_spread(row: Row, sheet: Sheet, index: Int, left: Int) -> Bool {
  opaque
  every number in 0..row.tiles.size, x in 0..8, y in 0..8 {
    at = left + 8 * (number - 1) + x
    tile.is_ink(row.tiles[number], x, y)
      == (0 <= at.floor_div(8) - left.floor_div(8) < row.tiles.size - 1
        and band.has(sheet.listed(index), at, y))
  }
}

proof fn a_row_shows_its_band(row: Row, sheet: Sheet, index: Int, left: Int, number: Int) {
  require is_spread(row, sheet, index, left), 0 < number < row.tiles.size - 1
  claim sheet.shows(
    row.tiles[number],
    sheet.bounds.left + left + 8 * (number - 1),
    sheet.bounds.top + 8 * index,
  )
}

// Whether just the first `count` of a band's tiles come before a lap.
spec fn is_start_of_lap(tiles: [(Int, u64)], lap: Int, count: Int) -> Bool {
  0 <= count <= tiles.size
    and every i in 0..tiles.size { (tiles[i].0 < lap * band.lap_size) == (i < count) }
}

proof fn laps_follow_on(
  tiles: [(Int, u64)],
  columns: Int,
  lap: Int,
  count: Int,
  found: Span?,
  start: Int,
) {
  require band.are_in_order(tiles, columns), is_start_of_lap(tiles, lap, count)

  spec (skipped, size) = (
    if found is some(span) { span.start - start } else { count },
    if found is some(span) { span.tiles.size } else { 0 },
  )

  require 0 <= skipped <= tiles.size - size, found is none or size > 0
  require every i in 0..tiles.size {
    band.is_among(tiles[i].0, 0, columns, lap, lap + 1) == (skipped <= i < skipped + size)
  }

  claim skipped == count, is_start_of_lap(tiles, lap + 1, count + size)

  if size > 0 { prove tiles[skipped].0 >= lap * band.lap_size }
}

// Whether two tiles side by side from each of three bands hold a tile's window, `shift` rows down.
spec fn hold_window(
  upper: (u64, u64),
  middle: (u64, u64),
  lower: (u64, u64),
  placed: Placed,
  other: Sheet,
  offset: Offset,
  shift: Int,
) -> Bool {
  opaque
  (left, top) = (placed.left + offset.x, placed.top + offset.y - shift)
  other.shows(upper.0, left, top)
    and other.shows(upper.1, left + 8, top)
    and other.shows(middle.0, left, top + 8)
    and other.shows(middle.1, left + 8, top + 8)
    and other.shows(lower.0, left, top + 16)
    and other.shows(lower.1, left + 8, top + 16)
}

spec fn pair_at(row: [u64], at: Int) -> (u64, u64) { (row.get(at) else 0, row.get(at + 1) else 0) }

// Whether a span's tiles are those from `number` on, and the rows have their windows.
spec fn are_ready(
  span: Span,
  upper: [u64],
  middle: [u64],
  lower: [u64],
  tiles: [Placed],
  number: Int,
  other: Sheet,
  offset: Offset,
  shift: Int,
) -> Bool {
  opaque
  0 <= number <= tiles.size - span.tiles.size
    and span.columns.size == span.tiles.size
    and every i in 0..span.tiles.size {
      at = span.columns[i]
      span.tiles[i] == tiles[number + i].pixels
        and hold_window(
          pair_at(upper, at),
          pair_at(middle, at),
          pair_at(lower, at),
          tiles[number + i],
          other,
          offset,
          shift,
        )
    }
}

proof fn rows_are_ready(
  sheet: Sheet,
  index: Int,
  span: Span,
  skipped: Int,
  upper: Row,
  middle: Row,
  lower: Row,
  tiles: [Placed],
  above: Int,
  other: Sheet,
  offset: Offset,
) {
  spec left = sheet.bounds.left + offset.x - other.bounds.left
  spec top = sheet.bounds.top + offset.y - other.bounds.top
  spec (all, base) = (sheet.listed(index), Int(span.first))

  require every row in [upper, middle, lower] {
    row.tiles.size == sheet.bounds.width.ceil_div(8) + 3
  }

  require is_spread(upper, other, index + top.floor_div(8), left)
  require is_spread(middle, other, index + top.floor_div(8) + 1, left)
  require is_spread(lower, other, index + top.floor_div(8) + 2, left)
  require 0 <= above <= tiles.size - all.size
  require every i in 0..all.size { tiles[above + i] == sheet.place(index, all[i]) }
  require 0 <= skipped <= all.size - span.tiles.size,
    span.columns.size == span.tiles.size,
    0 <= base < upper.tiles.size
  require every i in 0..span.tiles.size {
    all[skipped + i] == (base + span.columns[i], span.tiles[i])
  }

  claim are_ready(
    span,
    upper.tiles[base + 1..],
    middle.tiles[base + 1..],
    lower.tiles[base + 1..],
    tiles,
    above + skipped,
    other,
    offset,
    top.floor_mod(8),
  )

  prove every i in 0..span.tiles.size {
    at = span.columns[i]
    hold_window(
      pair_at(upper.tiles[base + 1..], at),
      pair_at(middle.tiles[base + 1..], at),
      pair_at(lower.tiles[base + 1..], at),
      tiles[above + skipped + i],
      other,
      offset,
      top.floor_mod(8),
    )
  } by {
    spec (column, first) = (all[skipped + i].0, index + top.floor_div(8))
    a_row_shows_its_band(upper, other, first, left, column + 1)
    a_row_shows_its_band(upper, other, first, left, column + 2)
    a_row_shows_its_band(middle, other, first + 1, left, column + 1)
    a_row_shows_its_band(middle, other, first + 1, left, column + 2)
    a_row_shows_its_band(lower, other, first + 2, left, column + 1)
    a_row_shows_its_band(lower, other, first + 2, left, column + 2)
  }
}

// Whether a batch has the tiles from `number` on, and the pairs have their windows.
spec fn is_gathered(
  batch: Batch,
  pairs: Pairs,
  tiles: [Placed],
  number: Int,
  other: Sheet,
  offset: Offset,
  shift: Int,
) -> Bool {
  opaque

  claim if batch.size == 0 and 0 <= number <= tiles.size { result }
  claim if result { 0 <= number <= tiles.size - batch.size }

  0 <= number <= tiles.size - batch.size and every k in 0..batch.size {
    batch.tiles[k] == tiles[number + k].pixels
      and hold_window(
        pair_at(pairs[0], 2 * k),
        pair_at(pairs[1], 2 * k),
        pair_at(pairs[2], 2 * k),
        tiles[number + k],
        other,
        offset,
        shift,
      )
  }
}

spec fn keep_first(pairs: Pairs, earlier: Pairs, count: Int) -> Bool {
  every i in 0..2 * min(count, batch_size) {
    pairs[0][i] == earlier[0][i] and pairs[1][i] == earlier[1][i] and pairs[2][i] == earlier[2][i]
  }
}

spec fn are_copied(
  pairs: Pairs,
  k: Int,
  upper: [u64],
  middle: [u64],
  lower: [u64],
  column: Int,
) -> Bool {
  pair_at(pairs[0], 2 * k) == pair_at(upper, column)
    and pair_at(pairs[1], 2 * k) == pair_at(middle, column)
    and pair_at(pairs[2], 2 * k) == pair_at(lower, column)
}

// Whether a batch and its pairs are earlier ones, and then some of a span's from `start` on.
spec fn is_added(
  earlier: Batch,
  earlier_pairs: Pairs,
  batch: Batch,
  pairs: Pairs,
  span: Span,
  start: Size,
  upper: [u64],
  middle: [u64],
  lower: [u64],
) -> Bool {
  opaque
  count = batch.size - earlier.size
  0 <= count <= min(span.tiles.size, span.columns.size) - start
    and keep_first(pairs, earlier_pairs, earlier.size)
    and (every k in 0..earlier.size { batch.tiles[k] == earlier.tiles[k] })
    and every k in earlier.size..batch.size {
      i = start + k - earlier.size
      batch.tiles[k] == span.tiles[i]
        and are_copied(pairs, k, upper, middle, lower, span.columns[i])
    }
}

proof fn more_are_gathered(
  earlier: Batch,
  earlier_pairs: Pairs,
  batch: Batch,
  pairs: Pairs,
  span: Span,
  start: Size,
  upper: [u64],
  middle: [u64],
  lower: [u64],
  tiles: [Placed],
  number: Int,
  other: Sheet,
  offset: Offset,
  shift: Int,
) {
  require is_gathered(earlier, earlier_pairs, tiles, number, other, offset, shift)
  require are_ready(
    span,
    upper,
    middle,
    lower,
    tiles,
    number + earlier.size - start,
    other,
    offset,
    shift,
  )
  require is_added(earlier, earlier_pairs, batch, pairs, span, start, upper, middle, lower)
  claim is_gathered(batch, pairs, tiles, number, other, offset, shift)
}

spec fn is_cut(batch: Batch, pairs: Pairs, k: Int, shift: tile.Edge) -> Bool {
  0 <= k < batch_size
    and batch.top_left[k] == tile.down(pairs[0][2 * k], pairs[1][2 * k], shift)
    and batch.top_right[k] == tile.down(pairs[0][2 * k + 1], pairs[1][2 * k + 1], shift)
    and batch.bottom_left[k] == tile.down(pairs[1][2 * k], pairs[2][2 * k], shift)
    and batch.bottom_right[k] == tile.down(pairs[1][2 * k + 1], pairs[2][2 * k + 1], shift)
}

proof fn a_cut_shows_the_sheet(
  sheet: Sheet,
  upper: u64,
  lower: u64,
  left: Int,
  top: Int,
  shift: tile.Edge,
) {
  require sheet.shows(upper, left, top - shift), sheet.shows(lower, left, top - shift + 8)
  claim sheet.shows(tile.down(upper, lower, shift), left, top)
}

proof fn windows_are_right(
  gathered: Batch,
  batch: Batch,
  pairs: Pairs,
  tiles: [Placed],
  number: Int,
  other: Sheet,
  offset: Offset,
  shift: tile.Edge,
) {
  require is_gathered(gathered, pairs, tiles, number, other, offset, shift),
    batch.size == gathered.size
  require every k in 0..batch_size {
    batch.tiles[k] == if k < batch.size { gathered.tiles[k] } else { 0 }
  }

  require every k in 0..batch_size { is_cut(batch, pairs, k, shift) }
  claim batch.is_right(tiles, number, other, offset)

  prove every k in 0..batch.size { batch.has_window(k, tiles[number + k], other, offset) } by {
    spec (left, top) = (tiles[number + k].left + offset.x, tiles[number + k].top + offset.y)
    a_cut_shows_the_sheet(other, pairs[0][2 * k], pairs[1][2 * k], left, top, shift)
    a_cut_shows_the_sheet(other, pairs[0][2 * k + 1], pairs[1][2 * k + 1], left + 8, top, shift)
    a_cut_shows_the_sheet(other, pairs[1][2 * k], pairs[2][2 * k], left, top + 8, shift)
    a_cut_shows_the_sheet(other, pairs[1][2 * k + 1], pairs[2][2 * k + 1], left + 8, top + 8, shift)
  }
}
