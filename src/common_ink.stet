// Counts the ink that two aligned sheets have in common, with no tolerance.
part proofs/common_ink

import parallel
import ./band
import ./rect { Offset }
import ./sheet { Placed, Sheet, a_band_has_its_tiles_ink, bands_per_part, ink_across, part_count }
import ./tile
import ./windows { Batch, batch_size }

// Counts the common ink in a sheet's first rows.
pub spec fn common_above(sheet: Sheet, other: Sheet, rows: Int) -> Int {
  common_in_box(sheet, other, sheet.bounds.left, sheet.bounds.width, sheet.bounds.top, rows)
}

// Counts the pixels that are ink on both sheets.
pub fn count(sheet: Sheet, other: Sheet) -> Int {
  claim result == common_above(sheet, other, sheet.bounds.height)

  totals = parallel.filled_by(part_count(sheet.bounds.height), number => {
    first = number * bands_per_part
    common_in_bands(sheet, first, min(first + bands_per_part, sheet.band_count()), other)
  })

  proof parts_have_the_common_ink(totals, sheet, other)
  totals.sum()
}

fn common_in_bands(sheet: Sheet, first: Size, end: Size, other: Sheet) -> Int {
  claim result == common_above(sheet, other, 8 * end) - common_above(sheet, other, 8 * first)

  spec tiles = sheet.placed(first, end)
  var total = 0
  windows.each_batch(sheet, first, end, other, Offset {}, (number, batch) => {
    invariant 0 <= number <= tiles.size, total == common_in_tiles(tiles[..number], other)

    proof a_batch_adds_its_common_ink(batch, batch.size, tiles, number, other)
    total += common_in_batch(batch)
  })

  proof tiles_have_the_common_ink(sheet, other, first, end)

  total
}

simd fn common_in_batch(batch: Batch) -> Int {
  claim result == common_in_lanes(batch, batch.size)

  var total = 0
  for k in 0..batch.size { total += (batch.tiles[k] & batch.top_left[k]).count_ones() }
  total
}
