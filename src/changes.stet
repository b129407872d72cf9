// Finds the real changes between two aligned sheets. A pixel of ink is a change if the other sheet
// has no ink within the tolerance of it, measured in a straight line.
part proofs/changes

import ./band { Part }
import ./common_ink
import ./cutout { Cutout }
import ./distance { has_ink_near, is_within, nearer_is_within }
import ./rect { Offset, Rect }
import ./sheet { Placed, Sheet, a_band_follows_those_above, bands_per_part, ink_counts_the_pixels }
import ./suspects { Suspect, are_picked, are_suspects, find_suspects, suspects_in, window_reach }
import ./surface { Row }
import ./tile

// Pixels that differ, by which sheet has the ink.
pub data Counts { added: Int = 0, removed: Int = 0 }

pub fn Counts.add(edit self, other: Counts) {
  @added += other.added
  @removed += other.removed
}

pub fn Counts.less(self, other: Counts) -> Counts {
  Counts { added: @added - other.added, removed: @removed - other.removed }
}

// This is the rule for which pixels are changes.
pub spec fn is_change(sheet: Sheet, other: Sheet, x: Int, y: Int, tolerance: Int) -> Bool {
  sheet.has(x, y) and not has_ink_near(other, x, y, tolerance)
}

pub spec fn count_changes(sheet: Sheet, other: Sheet, tolerance: Int) -> Int {
  sheet.bounds.count((x, y) => is_change(sheet, other, x, y, tolerance))
}

// Counts the pixels that are ink on one sheet and not on the other.
pub spec fn count_unmatched(sheet: Sheet, other: Sheet) -> Int {
  sheet.bounds.count((x, y) => sheet.has(x, y) and not other.has(x, y))
}

pub type Comparison {
  pub readonly before: Sheet,
  pub readonly after: Sheet,
  pub readonly tolerance: Size,
  pub readonly added: Sheet,
  pub readonly removed: Sheet,
}
  // A pixel is added or removed just if the other sheet has no ink within the tolerance.
  claim every x: Int, y: Int {
    @added.has(x, y) == is_change(@after, @before, x, y, @tolerance)
  }
  claim every x: Int, y: Int {
    @removed.has(x, y) == is_change(@before, @after, x, y, @tolerance)
  }

pub fn compare(take before: Sheet, take after: Sheet, tolerance: Size) -> Comparison {
  claim identical(result.before, before),
    identical(result.after, after),
    result.tolerance == tolerance

  // The counts are the numbers of changed pixels.
  claim result.totals().added == count_changes(after, before, tolerance)
  claim result.totals().removed == count_changes(before, after, tolerance)

  added = far_ink(after, before, tolerance)
  removed = far_ink(before, after, tolerance)
  Comparison { before, after, tolerance, added, removed }
}

// Ink that both sheets have is never a change, and nor is paper.
pub proof fn a_change_is_ink_of_one_sheet(
  sheet: Sheet,
  other: Sheet,
  x: Int,
  y: Int,
  tolerance: Size,
) {
  claim if is_change(sheet, other, x, y, tolerance) { sheet.has(x, y) and not other.has(x, y) }
}

pub spec fn Comparison.has_change(self, x: Int, y: Int) -> Bool {
  @added.has(x, y) or @removed.has(x, y)
}

pub fn Comparison.totals(self) -> Counts { Counts { added: @added.ink, removed: @removed.ink } }

// Counts all the pixels that differ, even within the tolerance.
pub fn Comparison.differences(self) -> Counts {
  claim result.added == count_unmatched(@after, @before)
  claim result.removed == count_unmatched(@before, @after)

  // Each sheet's ink is common or unmatched, so one count gives both.
  common = common_ink.count(@after, @before)
  proof ink_is_common_or_unmatched(@after, @before)
  proof ink_is_common_or_unmatched(@before, @after)
  proof common_ink.common_ink_is_mutual(@after, @before)
  Counts { added: @after.ink - common, removed: @before.ink - common }
}

pub proof fn swapping_swaps_the_counts(a: Sheet, b: Sheet, tolerance: Size) {
  claim if compare(a, b, tolerance) returns forward and compare(b, a, tolerance) returns backward {
    forward.totals().added == backward.totals().removed
      and forward.totals().removed == backward.totals().added
  }
}

// Returns the ink of a sheet that's further than the tolerance from all the ink of another.
fn far_ink(sheet: Sheet, other: Sheet, tolerance: Size) -> Sheet {
  claim result.bounds == sheet.bounds
  claim every x: Int, y: Int { result.has(x, y) == is_change(sheet, other, x, y, tolerance) }
  claim result.ink == count_changes(sheet, other, tolerance)

  far = Sheet.build(sheet.bounds, (first, end, edit part) => {
    add_far_bands(sheet, first, end, other, tolerance, edit part)
  })

  prove every index in 0..sheet.band_count() {
    are_far(far.listed(index), sheet, index, other, tolerance)
  }

  proof changes_are_counted(far, sheet, other, tolerance)
  far
}

// Fills one part.
fn add_far_bands(
  sheet: Sheet,
  first: Size,
  end: Size,
  other: Sheet,
  tolerance: Size,
  edit part: Part,
) {
  require first % bands_per_part == 0,
    first <= end <= min(first + bands_per_part, sheet.band_count())
  require part.band_count == 0, part.laps_per_band == sheet.bounds.width.ceil_div(8 * band.lap_size)
  claim every i in 0..end - first { are_far(part.listed(i), sheet, first + i, other, tolerance) }

  radius = min(tolerance, window_reach)
  suspects = find_suspects(sheet, first, end, other, radius)
  spec laps = part.laps_per_band
  for index in first..end {
    invariant part.band_count == index - first, part.laps_per_band == laps
    invariant every i in 0..index - first {
      are_far(part.listed(i), sheet, first + i, other, tolerance)
    }

    invariant sheet.placed(first, index).size == sheet.start_of(index)
      or index == end
      or index == first

    source = sheet.band(index)
    var tiles = suspects_in(suspects, source)
    proof a_band_follows_those_above(sheet, first, index, end)
    proof suspects_are_far(
      suspects,
      tiles,
      sheet.placed(first, end),
      source.start(),
      sheet,
      index,
      other,
      radius,
    )
    look_further(edit tiles, sheet, index, other, tolerance)
    part.add_tiles(tiles)
  }
}

// Drops the suspects in a sheet's band that have ink within a tolerance that no window can hold.
// Each is a tile with its column. Most go at a small radius, which is much quicker to search.
fn look_further(
  edit suspects: List<(Int, u64)>,
  sheet: Sheet,
  index: Int,
  other: Sheet,
  tolerance: Size,
) {
  proved require are_far(suspects, sheet, index, other, min(tolerance, window_reach))
  claim are_far(suspects, sheet, index, other, tolerance)

  // No two pixels are further apart than this, so a larger tolerance would find the same changes.
  both = sheet.bounds.union(other.bounds)
  limit = min(tolerance, both.width + both.height)

  var radius = window_reach
  while radius < limit and not suspects.is_empty() {
    // The suspects are what would be the changes, if the tolerance were the radius so far.
    invariant are_far(suspects, sheet, index, other, min(radius, tolerance))

    radius = min(4 * radius, limit)
    drop_near(edit suspects, sheet.bounds.left, sheet.bounds.top + 8 * index, other, both, radius)
  }

  proof no_more_are_near(suspects, sheet, index, other, both, min(radius, tolerance), tolerance)
}

// Clears the pixels that have ink within `radius`, in a band whose corner is at `left`, `top`.
fn drop_near(
  edit suspects: List<(Int, u64)>,
  left: Int,
  top: Int,
  other: Sheet,
  both: Rect,
  radius: Size,
) {
  proved require both.left <= left,
    band.are_in_order(suspects, (both.left + both.width - left).ceil_div(8))
  proved require both.left <= other.bounds.left,
    other.bounds.left + other.bounds.width <= both.left + both.width
  claim are_thinned(suspects, old suspects, left, top, other, radius)

  margin = radius.ceil_div(8)
  first = max(suspects[0].0 - margin, (both.left - left).floor_div(8))
  end = min(suspects[suspects.size - 1].0 + 1 + margin, (both.right() - left).ceil_div(8))
  corner = Offset { x: left + 8 * first, y: top }

  near = near_ink(other, corner, end - first, radius)
  for i in 0..suspects.size {
    proof a_tile_is_thinned(suspects[i].0, suspects[i].1, near, left, corner, first, other, radius)
    suspects[i].1 &= ~near.tiles[suspects[i].0 - first + 1]
  }

  spec thinned = suspects
  suspects.retain(suspect => suspect.1 != 0)
  proof all_are_thinned(suspects, thinned, old suspects, left, top, other, radius)
}

// Finds the pixels that have ink within `radius`, in `count` tiles that go from 0,`top` right
// across the sheet. The result has a spare tile at each end.
pub fn pixels_near(sheet: Sheet, top: Int, count: Size, radius: Size) -> Row {
  require 0 <= sheet.bounds.left, sheet.bounds.right() <= 8 * count
  claim result.tiles.size == count + 2
  claim every i in 0..count, x in 0..8, y in 0..8 {
    tile.is_ink(result.tiles[i + 1], x, y) == has_ink_near(sheet, 8 * i + x, top + y, radius)
  }

  near = near_ink(sheet, Offset { y: top }, count, radius)
  prove every i in 0..count, x in 0..8, y in 0..8 {
    tile.is_ink(near.tiles[i + 1], x, y) == has_ink_near(sheet, 8 * i + x, top + y, radius)
  } by {
    spec box = sheet.bounds
    a_whole_disc_reaches_what_is_near(sheet, 8 * i + x, top + y, radius, 0, 8 * count)
    a_whole_disc_reaches_what_is_near(
      sheet,
      8 * i + x,
      top + y,
      radius,
      box.left,
      box.left + box.width,
    )
  }

  near
}

// Finds the pixels that have ink within `radius`, in `count` tiles side by side. It only looks at
// the ink that's above and below them. The result has a spare tile at each end.
//
// It gathers rows from the middle outward, and widens all that it has so far before each new pair.
// So a row ends up widened by its own reach, and the work grows with the radius and not the area.
simd fn near_ink(sheet: Sheet, corner: Offset, count: Size, radius: Size) -> Row {
  claim result.tiles.size == count + 2
  claim has_gathered(result, sheet, corner, Disc { radius, rows: radius + 1, reach: 0 })

  var near = Row.blank(count + 2), wider = copy near, reach: Size = radius
  for rows in 0..radius + 1 {
    // A pixel is set if there's ink in the part of its disc that has been covered so far.
    invariant has_gathered(near, sheet, corner, Disc { radius, rows, reach })

    while reach * reach + rows * rows > radius * radius {
      spec (stale, narrow) = (wider, Disc { radius, rows, reach })
      proof the_reach_shrinks(narrow)
      widen(near.tiles, edit wider.tiles)
      proof widening_gathers(near, stale, wider, sheet, corner, narrow)
      swap(edit near, edit wider)
      reach -= 1
    }

    spec (without, shorter) = (near, Disc { radius, rows, reach })
    add_rows(sheet, corner.x, corner.y - rows, edit near)
    spec with_upper = near
    add_rows(sheet, corner.x, corner.y + rows, edit near)
    proof the_rows_grow(shorter)
    proof adding_rows_gathers(without, with_upper, near, wider, sheet, corner, shorter)
  }

  near
}

inline fn widen(tiles: [u64], edit wider: [u64]) {
  require wider.size == tiles.size, tiles.size >= 2
  claim is_widened(wider, tiles),
    wider[0] == old wider[0],
    wider[wider.size - 1] == old wider[wider.size - 1]

  for i in 1..tiles.size - 1 { wider[i] = widened(tiles[i - 1], tiles[i], tiles[i + 1]) }
}

inline fn widened(left: u64, pixels: u64, right: u64) -> u64 {
  pixels | tile.across(left, pixels, 7) | tile.across(pixels, right, 1)
}

// Adds eight of a sheet's rows, from `top` down, with `left` on the second tile.
inline fn add_rows(sheet: Sheet, left: Int, top: Int, edit row: Row) {
  claim has_added_rows(row, old row, sheet, left, top)

  area = Rect { left, top, width: 8 * (row.tiles.size - 2), height: 8 }
  var cutout = Cutout(sheet, area)
  cutout.paint(top, 1, edit row)
}
