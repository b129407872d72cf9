// Why the ink that two sheets have in common can be counted a tile at a time, on either sheet.
part of common_ink

// Returns the first `count` of a sheet's 8 by 8 pixels from a corner, in reading order.
spec fn pixels_at(sheet: Sheet, left: Int, top: Int, count: Int) -> u64 {
  opaque

  claim every x in 0..8, y in 0..8 {
    tile.is_ink(result, x, y) == (8 * y + x < count <= 64 and sheet.has(left + x, top + y))
  }

  decreases count

  if not 0 < count <= 64 { return 0 }
  (column, row) = ((count - 1) % 8, (count - 1) / 8)
  tile.with_dot(
    pixels_at(sheet, left, top, count - 1),
    column,
    row,
    sheet.has(left + column, top + row),
  )
}

// Returns the part of a tile's ink that the other sheet has too.
spec fn common_pixels(placed: Placed, other: Sheet) -> u64 {
  placed.pixels & pixels_at(other, placed.left, placed.top, 64)
}

spec fn common_in_tiles(tiles: [Placed], other: Sheet) -> Int {
  tiles.sum(placed => common_pixels(placed, other).count_ones())
}

spec fn common_in_lanes(batch: Batch, count: Int) -> Int {
  decreases count

  if not 0 < count <= batch_size { return 0 }
  common_in_lanes(batch, count - 1)
    + (batch.tiles[count - 1] & batch.top_left[count - 1]).count_ones()
}

spec fn common_in_row(sheet: Sheet, other: Sheet, left: Int, width: Int, y: Int) -> Int {
  range_list(0, width).count(x => sheet.has(left + x, y) and other.has(left + x, y))
}

spec fn common_in_box(
  sheet: Sheet,
  other: Sheet,
  left: Int,
  width: Int,
  top: Int,
  height: Int,
) -> Int {
  range_list(0, height).sum(y => common_in_row(sheet, other, left, width, top + y))
}

proof fn the_same_ink_is_the_same_tile(a: u64, b: u64) {
  claim if every x in 0..8, y in 0..8 { tile.is_ink(a, x, y) == tile.is_ink(b, x, y) } {
    a == b
  } by bits
}

proof fn a_mask_keeps_the_common_ink(a: u64, b: u64) {
  claim every x in 0..8, y in 0..8 {
    tile.is_ink(a & b, x, y) == (tile.is_ink(a, x, y) and tile.is_ink(b, x, y))
  } by bits
}

proof fn a_batch_adds_its_common_ink(
  batch: Batch,
  count: Int,
  tiles: [Placed],
  number: Int,
  other: Sheet,
) {
  require batch.is_right(tiles, number, other, Offset {}), 0 <= count <= batch.size
  claim 0 <= number <= tiles.size - count
  claim common_in_tiles(tiles[..number + count], other)
    == common_in_tiles(tiles[..number], other) + common_in_lanes(batch, count)
  decreases count

  if count > 0 {
    spec last = tiles[number + count - 1]
    a_batch_adds_its_common_ink(batch, count - 1, tiles, number, other)
    prove other.shows(batch.top_left[count - 1], last.left, last.top)
    the_same_ink_is_the_same_tile(
      batch.top_left[count - 1],
      pixels_at(other, last.left, last.top, 64),
    )
  }
}

proof fn a_band_adds_its_common_ink(sheet: Sheet, other: Sheet, index: Int) {
  require index >= 0
  claim common_above(sheet, other, 8 * index + 8)
    == common_above(sheet, other, 8 * index)
      + common_in_tiles(sheet.listed(index).map(found => sheet.place(index, found)), other)

  spec (box, tiles) = (sheet.bounds, sheet.listed(index))
  spec common = tiles.map(found => (found.0, common_pixels(sheet.place(index, found), other)))
  prove every i in 0..tiles.size, x in 0..8, y in 0..8 {
    tile.is_ink(common[i].1, x, y)
      == (tile.is_ink(tiles[i].1, x, y)
        and other.has(box.left + 8 * tiles[i].0 + x, box.top + 8 * index + y))
  } by {
    a_mask_keeps_the_common_ink(
      tiles[i].1,
      pixels_at(other, box.left + 8 * tiles[i].0, box.top + 8 * index, 64),
    )
  }

  a_band_has_its_tiles_ink(common, box.width, box.height - 8 * index)
  prove every y in 0..8 {
    common_above(sheet, other, 8 * index + y + 1)
      == common_above(sheet, other, 8 * index + y) + ink_across(common, y, box.width)
  } by {
    prove every x in 0..box.width {
      band.has(common, x, y)
        == (sheet.has(box.left + x, box.top + 8 * index + y)
          and other.has(box.left + x, box.top + 8 * index + y))
    }

    prove common_in_row(sheet, other, box.left, box.width, box.top + 8 * index + y)
      == ink_across(common, y, box.width)
  }
}

proof fn tiles_have_the_common_ink(sheet: Sheet, other: Sheet, first: Int, end: Int) {
  require 0 <= first <= end
  claim common_in_tiles(sheet.placed(first, end), other)
    == common_above(sheet, other, 8 * end) - common_above(sheet, other, 8 * first)
  decreases end - first

  if first < end {
    tiles_have_the_common_ink(sheet, other, first, end - 1)
    a_band_adds_its_common_ink(sheet, other, end - 1)
  }
}

proof fn parts_have_the_common_ink(totals: [Int], sheet: Sheet, other: Sheet) {
  spec bands = sheet.bounds.height.ceil_div(8)

  require totals.size == bands.ceil_div(bands_per_part)
  require every i in 0..totals.size {
    totals[i]
      == common_above(sheet, other, 8 * min((i + 1) * bands_per_part, bands))
        - common_above(sheet, other, 8 * (i * bands_per_part))
  }

  claim totals.sum() == common_above(sheet, other, sheet.bounds.height)

  prove every count in 0..totals.size + 1 {
    totals[..count].sum() == common_above(sheet, other, 8 * min(count * bands_per_part, bands))
  }

  spec box = sheet.bounds
  blank_rows_add_nothing(sheet, other, box.left, box.width, box.top, 8 * bands)
}

// A row that's as wide as a sheet, or wider, has all the common ink up to its end.
proof fn blank_columns_add_nothing(sheet: Sheet, other: Sheet, left: Int, width: Int, y: Int) {
  spec box = sheet.bounds

  require left <= box.left, width >= 0

  claim common_in_row(sheet, other, left, width, y)
    == common_in_row(sheet, other, box.left, (left + width - box.left).clamp(0, box.width), y)

  decreases width

  if width > 0 { blank_columns_add_nothing(sheet, other, left, width - 1, y) }
}

proof fn blank_rows_add_nothing(
  sheet: Sheet,
  other: Sheet,
  left: Int,
  width: Int,
  top: Int,
  height: Int,
) {
  spec box = sheet.bounds

  require left <= box.left, left + width >= box.left + box.width, top <= box.top, height >= 0

  claim common_in_box(sheet, other, left, width, top, height)
    == common_above(sheet, other, (top + height - box.top).clamp(0, box.height))

  decreases height

  if height > 0 {
    blank_rows_add_nothing(sheet, other, left, width, top, height - 1)
    blank_columns_add_nothing(sheet, other, left, width, top + height - 1)
  }
}

pub proof fn common_ink_is_mutual(a: Sheet, b: Sheet) {
  claim common_above(a, b, a.bounds.height) == common_above(b, a, b.bounds.height)

  spec (left, top) = (min(a.bounds.left, b.bounds.left), min(a.bounds.top, b.bounds.top))
  spec width = max(a.bounds.left + a.bounds.width, b.bounds.left + b.bounds.width) - left
  spec height = max(a.bounds.top + a.bounds.height, b.bounds.top + b.bounds.height) - top
  blank_rows_add_nothing(a, b, left, width, top, height)
  blank_rows_add_nothing(b, a, left, width, top, height)
}
