// Finds the pixels that have ink within any radius, one band at a time. It's slower than the
// windows of src/suspects.stet, so it's only used on what those leave, and on what may be shading.
part proofs/wide_disc

import ./band
import ./cutout { Cutout }
import ./distance { has_ink_near, is_within }
import ./flat_band { FlatBand }
import ./rect { Offset, Rect }
import ./sheet { Sheet }
import ./surface { Row }
import ./tile

// Finds the pixels that have ink within `radius`, in `count` tiles that go from 0,`top` right
// across the sheet.
pub fn pixels_near(sheet: Sheet, top: Int, count: Size, radius: Size) -> FlatBand {
  require 0 <= sheet.bounds.left, sheet.bounds.right() <= 8 * count
  claim result.columns() == count
  claim every i in 0..count, x in 0..8, y in 0..8 {
    tile.is_ink(result.tile_at(i), x, y) == has_ink_near(sheet, 8 * i + x, top + y, radius)
  }

  near = FlatBand.of(near_ink(sheet, Offset { y: top }, count, radius))
  prove every i in 0..count, x in 0..8, y in 0..8 {
    tile.is_ink(near.tile_at(i), x, y) == has_ink_near(sheet, 8 * i + x, top + y, radius)
  } by {
    spec box = sheet.bounds
    a_whole_disc_reaches_what_is_near(sheet, 8 * i + x, top + y, radius, 0, 8 * count)
    a_whole_disc_reaches_what_is_near(
      sheet,
      8 * i + x,
      top + y,
      radius,
      box.left,
      box.left + box.width,
    )
  }

  near
}

// Whether these are the earlier tiles, without the pixels that have ink near them.
pub spec fn are_thinned(
  tiles: [(Int, u64)],
  earlier: [(Int, u64)],
  left: Int,
  top: Int,
  other: Sheet,
  radius: Int,
) -> Bool {
  opaque
  band.are_in_order(tiles, (earlier.last()?.0 else 0) + 1) and every x in 0..1 << 56, y in 0..8 {
    band.has(tiles, x, y)
      == (band.has(earlier, x, y) and not has_ink_near(other, left + x, top + y, radius))
  }
}

// Clears the pixels that have ink within `radius`, in a band whose corner is at `left`, `top`.
// Each tile comes with its column, and those that are left blank are dropped.
pub fn drop_near(
  edit tiles: List<(Int, u64)>,
  left: Int,
  top: Int,
  other: Sheet,
  both: Rect,
  radius: Size,
) {
  proved require both.left <= left,
    band.are_in_order(tiles, (both.left + both.width - left).ceil_div(8))
  proved require both.left <= other.bounds.left,
    other.bounds.left + other.bounds.width <= both.left + both.width
  claim are_thinned(tiles, old tiles, left, top, other, radius)

  margin = radius.ceil_div(8)
  first = max(tiles[0].0 - margin, (both.left - left).floor_div(8))
  end = min(tiles[tiles.size - 1].0 + 1 + margin, (both.right() - left).ceil_div(8))
  corner = Offset { x: left + 8 * first, y: top }

  near = FlatBand.of(near_ink(other, corner, end - first, radius))
  for i in 0..tiles.size {
    proof a_tile_is_thinned(tiles[i].0, tiles[i].1, near.row, left, corner, first, other, radius)
    tiles[i].1 &= ~near.tile(tiles[i].0 - first)
  }

  spec thinned = tiles
  tiles.retain(((_, pixels)) => pixels != 0)
  proof all_are_thinned(tiles, thinned, old tiles, left, top, other, radius)
}

// Finds the pixels that have ink within `radius`, in `count` tiles side by side. It only looks at
// the ink that's above and below them. The result has a spare tile at each end, as a FlatBand does.
//
// It gathers rows from the middle outward, and widens all that it has so far before each new pair.
// So a row ends up widened by its own reach, and the work grows with the radius and not the area.
simd fn near_ink(sheet: Sheet, corner: Offset, count: Size, radius: Size) -> Row {
  claim result.tiles.size == count + 2
  claim has_gathered(result, sheet, corner, Disc { radius, rows: radius + 1, reach: 0 })

  var near = Row.blank(count + 2), wider = copy near, reach: Size = radius
  for rows in 0..radius + 1 {
    // A pixel is set if there's ink in the part of its disc that has been covered so far.
    invariant has_gathered(near, sheet, corner, Disc { radius, rows, reach })

    while reach * reach + rows * rows > radius * radius {
      spec (stale, narrow) = (wider, Disc { radius, rows, reach })
      proof the_reach_shrinks(narrow)
      widen(near.tiles, edit wider.tiles)
      proof widening_gathers(near, stale, wider, sheet, corner, narrow)
      swap(edit near, edit wider)
      reach -= 1
    }

    spec (without, shorter) = (near, Disc { radius, rows, reach })
    add_rows(sheet, corner.x, corner.y - rows, edit near)
    spec with_upper = near
    add_rows(sheet, corner.x, corner.y + rows, edit near)
    proof the_rows_grow(shorter)
    proof adding_rows_gathers(without, with_upper, near, wider, sheet, corner, shorter)
  }

  near
}

inline fn widen(tiles: [u64], edit wider: [u64]) {
  require wider.size == tiles.size, tiles.size >= 2
  claim is_widened(wider, tiles),
    wider[0] == old wider[0],
    wider[wider.size - 1] == old wider[wider.size - 1]

  for i in 1..tiles.size - 1 { wider[i] = widened(tiles[i - 1], tiles[i], tiles[i + 1]) }
}

inline fn widened(left: u64, pixels: u64, right: u64) -> u64 {
  pixels | tile.across(left, pixels, 7) | tile.across(pixels, right, 1)
}

// Adds eight of a sheet's rows, from `top` down, with `left` on the second tile.
inline fn add_rows(sheet: Sheet, left: Int, top: Int, edit row: Row) {
  claim has_added_rows(row, old row, sheet, left, top)

  area = Rect { left, top, width: 8 * (row.tiles.size - 2), height: 8 }
  var cutout = Cutout(sheet, area)
  cutout.paint(top, 1, edit row)
}
