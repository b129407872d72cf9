// Finds the real changes between two aligned sheets. A pixel of ink is a change if the other sheet
// has no ink within the tolerance of it, measured in a straight line.
part proofs/changes

import ./band { Band, Part }
import ./common_ink
import ./cutout { Cutout }
import ./distance { is_within, nearer_is_within }
import ./rect { Offset, Rect }
import ./sheet { Placed, Sheet, a_band_follows_those_above, bands_per_part, ink_counts_the_pixels }
import ./surface { Row }
import ./tile
import ./windows { Batch, batch_size }

// A window reaches this far past its tile on every side.
const window_reach = 4

type Radius = Int where 0 <= it <= window_reach

// Pixels that differ, by which sheet has the ink.
pub data Counts { added: Int = 0, removed: Int = 0 }

pub fn Counts.add(edit self, other: Counts) {
  @added += other.added
  @removed += other.removed
}

pub fn Counts.less(self, other: Counts) -> Counts {
  Counts { added: @added - other.added, removed: @removed - other.removed }
}

pub spec fn has_ink_near(sheet: Sheet, x: Int, y: Int, distance: Int) -> Bool {
  opaque
  box = sheet.bounds
  any u in box.left..box.left + box.width, v in box.top..box.top + box.height {
    sheet.has(u, v) and is_within(u - x, v - y, distance)
  }
}

// This is the rule for which pixels are changes.
pub spec fn is_change(sheet: Sheet, other: Sheet, x: Int, y: Int, tolerance: Int) -> Bool {
  sheet.has(x, y) and not has_ink_near(other, x, y, tolerance)
}

pub spec fn count_changes(sheet: Sheet, other: Sheet, tolerance: Int) -> Int {
  sheet.bounds.count((x, y) => is_change(sheet, other, x, y, tolerance))
}

// Counts the pixels that are ink on one sheet and not on the other.
pub spec fn count_unmatched(sheet: Sheet, other: Sheet) -> Int {
  sheet.bounds.count((x, y) => sheet.has(x, y) and not other.has(x, y))
}

pub type Comparison {
  pub readonly before: Sheet,
  pub readonly after: Sheet,
  pub readonly tolerance: Size,
  pub readonly added: Sheet,
  pub readonly removed: Sheet,
}
  // A pixel is added or removed just if the other sheet has no ink within the tolerance.
  claim every x: Int, y: Int {
    @added.has(x, y) == is_change(@after, @before, x, y, @tolerance)
  }
  claim every x: Int, y: Int {
    @removed.has(x, y) == is_change(@before, @after, x, y, @tolerance)
  }

pub fn compare(take before: Sheet, take after: Sheet, tolerance: Size) -> Comparison {
  claim identical(result.before, before),
    identical(result.after, after),
    result.tolerance == tolerance

  // The counts are the numbers of changed pixels.
  claim result.totals().added == count_changes(after, before, tolerance)
  claim result.totals().removed == count_changes(before, after, tolerance)

  added = far_ink(after, before, tolerance)
  removed = far_ink(before, after, tolerance)
  Comparison { before, after, tolerance, added, removed }
}

// Ink that both sheets have is never a change, and nor is paper.
pub proof fn a_change_is_ink_of_one_sheet(
  sheet: Sheet,
  other: Sheet,
  x: Int,
  y: Int,
  tolerance: Size,
) {
  claim if is_change(sheet, other, x, y, tolerance) { sheet.has(x, y) and not other.has(x, y) }
}

pub spec fn Comparison.has_change(self, x: Int, y: Int) -> Bool {
  @added.has(x, y) or @removed.has(x, y)
}

pub fn Comparison.totals(self) -> Counts { Counts { added: @added.ink, removed: @removed.ink } }

// Counts all the pixels that differ, even within the tolerance.
pub fn Comparison.differences(self) -> Counts {
  claim result.added == count_unmatched(@after, @before)
  claim result.removed == count_unmatched(@before, @after)

  // Each sheet's ink is common or unmatched, so one count gives both.
  common = common_ink.count(@after, @before)
  proof ink_is_common_or_unmatched(@after, @before)
  proof ink_is_common_or_unmatched(@before, @after)
  proof common_ink.common_ink_is_mutual(@after, @before)
  Counts { added: @after.ink - common, removed: @before.ink - common }
}

pub proof fn swapping_swaps_the_counts(a: Sheet, b: Sheet, tolerance: Size) {
  claim if compare(a, b, tolerance) returns forward and compare(b, a, tolerance) returns backward {
    forward.totals().added == backward.totals().removed
      and forward.totals().removed == backward.totals().added
  }
}

// Returns the ink of a sheet that's further than the tolerance from all the ink of another.
fn far_ink(sheet: Sheet, other: Sheet, tolerance: Size) -> Sheet {
  claim result.bounds == sheet.bounds
  claim every x: Int, y: Int { result.has(x, y) == is_change(sheet, other, x, y, tolerance) }
  claim result.ink == count_changes(sheet, other, tolerance)

  far = Sheet.build(sheet.bounds, (first, end, edit part) => {
    add_far_bands(sheet, first, end, other, tolerance, edit part)
  })

  prove every index in 0..sheet.band_count() {
    are_far(far.listed(index), sheet, index, other, tolerance)
  }

  proof changes_are_counted(far, sheet, other, tolerance)
  far
}

// Fills one part.
fn add_far_bands(
  sheet: Sheet,
  first: Size,
  end: Size,
  other: Sheet,
  tolerance: Size,
  edit part: Part,
) {
  require first % bands_per_part == 0,
    first <= end <= min(first + bands_per_part, sheet.band_count())
  require part.band_count == 0, part.laps_per_band == sheet.bounds.width.ceil_div(8 * band.lap_size)
  claim every i in 0..end - first { are_far(part.listed(i), sheet, first + i, other, tolerance) }

  radius = min(tolerance, window_reach)
  suspects = find_suspects(sheet, first, end, other, radius)
  spec laps = part.laps_per_band
  for index in first..end {
    invariant part.band_count == index - first, part.laps_per_band == laps
    invariant every i in 0..index - first {
      are_far(part.listed(i), sheet, first + i, other, tolerance)
    }

    invariant sheet.placed(first, index).size == sheet.start_of(index)
      or index == end
      or index == first

    source = sheet.band(index)
    var tiles = suspects_in(suspects, source)
    proof a_band_follows_those_above(sheet, first, index, end)
    proof suspects_are_far(
      suspects,
      tiles,
      sheet.placed(first, end),
      source.start(),
      sheet,
      index,
      other,
      radius,
    )
    look_further(edit tiles, sheet, index, other, tolerance)
    part.add_tiles(tiles)
  }
}

// What's left of a tile's ink, with the tile's index in its part.
data Suspect { number: Int, pixels: u64 }

// Returns a band's suspects, with their columns.
fn suspects_in(suspects: [Suspect], source: Band) -> List<(Int, u64)> {
  proved require are_numbered(suspects, Int.max_value())
  claim are_picked(result, suspects, source.listed(), source.start())

  start = suspects.partition_point(suspect => suspect.number < source.start())
  end = suspects.partition_point(suspect => suspect.number < source.end())
  tiles = suspects[start..end].map(suspect => (source.column_of(suspect.number), suspect.pixels))
  proof band.tiles_are_in_order(source)
  tiles
}

fn find_suspects(
  sheet: Sheet,
  first: Size,
  end: Size,
  other: Sheet,
  radius: Radius,
) -> List<Suspect> {
  spec tiles = sheet.placed(first, end)
  claim are_suspects(result, tiles, tiles.size, other, radius)

  var suspects = List<Suspect>()
  corner = Offset { x: -window_reach, y: -window_reach }
  windows.each_batch(sheet, first, end, other, corner, (number, batch) => {
    invariant are_suspects(suspects, tiles, number, other, radius)

    spec earlier = suspects
    add_suspects(batch, radius, number, edit suspects)
    proof more_are_suspects(earlier, suspects, batch, tiles, number, other, radius)
  })

  suspects
}

simd fn add_suspects(
  batch: Batch,
  radius: Radius,
  first_number: Int,
  edit suspects: List<Suspect>,
) {
  claim are_added(suspects, old suspects, batch, batch.size, radius, first_number)

  // Each radius gets its own copy of the loop, in which the disc is unrolled.
  match radius {
    0 => add_far_tiles(batch, 0, first_number, edit suspects)
    1 => add_far_tiles(batch, 1, first_number, edit suspects)
    2 => add_far_tiles(batch, 2, first_number, edit suspects)
    3 => add_far_tiles(batch, 3, first_number, edit suspects)
    else => add_far_tiles(batch, 4, first_number, edit suspects)
  }
}

inline fn add_far_tiles(
  batch: Batch,
  radius: Radius,
  first_number: Int,
  edit suspects: List<Suspect>,
) {
  claim are_added(suspects, old suspects, batch, batch.size, radius, first_number)

  for group in 0..batch.size.ceil_div(8) {
    var far = [u64(0); 8]
    for k in 0..8 {
      i = 8 * group + k
      far[k] = far_pixels(batch.tiles[i], window_in(batch, i), radius)
    }

    var any_far = u64(0)
    for k in 0..8 {
      invariant if any_far == 0 {
        every j in 0..k { far[j] == 0 }
      }

      any_far |= far[k]
    }

    if any_far == 0 { continue }
    for k, pixels in far {
      invariant are_added(
        suspects,
        old suspects,
        batch,
        min(8 * group + k, batch.size),
        radius,
        first_number,
      )

      if pixels != 0 {
        suspects.push(Suspect { number: first_number + 8 * group + k, pixels })
      }
    }
  }
}

// The other sheet's 16 by 16 pixels, with a tile in the middle of them.
data Window { top_left: u64, top_right: u64, bottom_left: u64, bottom_right: u64 }

inline fn window_in(batch: Batch, k: Int) -> Window {
  Window {
    top_left: batch.top_left[k],
    top_right: batch.top_right[k],
    bottom_left: batch.bottom_left[k],
    bottom_right: batch.bottom_right[k],
  }
}

spec fn Window.has(self, x: Int, y: Int) -> Bool {
  tile.is_ink(@top_left, x, y)
    or tile.is_ink(@top_right, x - 8, y)
    or tile.is_ink(@bottom_left, x, y - 8)
    or tile.is_ink(@bottom_right, x - 8, y - 8)
}

spec fn Window.has_ink_near(self, x: Int, y: Int, radius: Int) -> Bool {
  not every dx in -4..5, dy in -4..5 {
    dx * dx + dy * dy > radius * radius or not @has(x + dx, y + dy)
  }
}

inline fn far_pixels(ink: u64, window: Window, radius: Radius) -> u64 {
  claim every x in 0..8, y in 0..8 {
    tile.is_ink(result, x, y)
      == (tile.is_ink(ink, x, y) and not window.has_ink_near(x + 4, y + 4, radius))
  } by bits

  claim if ink == 0 { result == 0 }

  ink & ~near_pixels(window, radius)
}

// Gathers the window's rows from the middle outward. Each column of the disc takes what has been
// gathered by the time that it ends.
inline fn near_pixels(window: Window, radius: Radius) -> u64 {
  var left = u64(0), right = u64(0), near = u64(0)
  for dy in 0..window_reach + 1 {
    left |= tile.down(window.top_left, window.bottom_left, window_reach - dy)
    left |= tile.down(window.top_left, window.bottom_left, window_reach + dy)
    right |= tile.down(window.top_right, window.bottom_right, window_reach - dy)
    right |= tile.down(window.top_right, window.bottom_right, window_reach + dy)
    for dx in 0..window_reach + 1 {
      if dx * dx + dy * dy <= radius * radius < dx * dx + (dy + 1) * (dy + 1) {
        near |= tile.across(left, right, window_reach - dx)
          | tile.across(left, right, window_reach + dx)
      }
    }
  }

  near
}

// Drops the suspects in a sheet's band that have ink within a tolerance that no window can hold.
// Each is a tile with its column. Most go at a small radius, which is much quicker to search.
fn look_further(
  edit suspects: List<(Int, u64)>,
  sheet: Sheet,
  index: Int,
  other: Sheet,
  tolerance: Size,
) {
  proved require are_far(suspects, sheet, index, other, min(tolerance, window_reach))
  claim are_far(suspects, sheet, index, other, tolerance)

  // No two pixels are further apart than this, so a larger tolerance would find the same changes.
  both = sheet.bounds.union(other.bounds)
  limit = min(tolerance, both.width + both.height)

  var radius = window_reach
  while radius < limit and not suspects.is_empty() {
    // The suspects are what would be the changes, if the tolerance were the radius so far.
    invariant are_far(suspects, sheet, index, other, min(radius, tolerance))

    radius = min(4 * radius, limit)
    drop_near(edit suspects, sheet.bounds.left, sheet.bounds.top + 8 * index, other, both, radius)
  }

  proof no_more_are_near(suspects, sheet, index, other, both, min(radius, tolerance), tolerance)
}

// Clears the pixels that have ink within `radius`, in a band whose corner is at `left`, `top`.
fn drop_near(
  edit suspects: List<(Int, u64)>,
  left: Int,
  top: Int,
  other: Sheet,
  both: Rect,
  radius: Size,
) {
  proved require both.left <= left,
    band.are_in_order(suspects, (both.left + both.width - left).ceil_div(8))
  proved require both.left <= other.bounds.left,
    other.bounds.left + other.bounds.width <= both.left + both.width
  claim are_thinned(suspects, old suspects, left, top, other, radius)

  margin = radius.ceil_div(8)
  first = max(suspects[0].0 - margin, (both.left - left).floor_div(8))
  end = min(suspects[suspects.size - 1].0 + 1 + margin, (both.right() - left).ceil_div(8))
  corner = Offset { x: left + 8 * first, y: top }

  near = near_ink(other, corner, end - first, radius)
  for i in 0..suspects.size {
    proof a_tile_is_thinned(suspects[i].0, suspects[i].1, near, left, corner, first, other, radius)
    suspects[i].1 &= ~near.tiles[suspects[i].0 - first + 1]
  }

  spec thinned = suspects
  suspects.retain(suspect => suspect.1 != 0)
  proof all_are_thinned(suspects, thinned, old suspects, left, top, other, radius)
}

// Finds the pixels that have ink within `radius`, in `count` tiles that go from 0,`top` right
// across the sheet. The result has a spare tile at each end.
pub fn pixels_near(sheet: Sheet, top: Int, count: Size, radius: Size) -> Row {
  require 0 <= sheet.bounds.left, sheet.bounds.right() <= 8 * count
  claim result.tiles.size == count + 2
  claim every i in 0..count, x in 0..8, y in 0..8 {
    tile.is_ink(result.tiles[i + 1], x, y) == has_ink_near(sheet, 8 * i + x, top + y, radius)
  }

  near = near_ink(sheet, Offset { y: top }, count, radius)
  prove every i in 0..count, x in 0..8, y in 0..8 {
    tile.is_ink(near.tiles[i + 1], x, y) == has_ink_near(sheet, 8 * i + x, top + y, radius)
  } by {
    spec box = sheet.bounds
    a_whole_disc_reaches_what_is_near(sheet, 8 * i + x, top + y, radius, 0, 8 * count)
    a_whole_disc_reaches_what_is_near(
      sheet,
      8 * i + x,
      top + y,
      radius,
      box.left,
      box.left + box.width,
    )
  }

  near
}

// Finds the pixels that have ink within `radius`, in `count` tiles side by side. It only looks at
// the ink that's above and below them. The result has a spare tile at each end.
//
// It gathers rows from the middle outward, and widens all that it has so far before each new pair.
// So a row ends up widened by its own reach, and the work grows with the radius and not the area.
simd fn near_ink(sheet: Sheet, corner: Offset, count: Size, radius: Size) -> Row {
  claim result.tiles.size == count + 2
  claim has_gathered(result, sheet, corner, Disc { radius, rows: radius + 1, reach: 0 })

  var near = Row.blank(count + 2), wider = copy near, reach: Size = radius
  for rows in 0..radius + 1 {
    // A pixel is set if there's ink in the part of its disc that has been covered so far.
    invariant has_gathered(near, sheet, corner, Disc { radius, rows, reach })

    while reach * reach + rows * rows > radius * radius {
      spec (stale, narrow) = (wider, Disc { radius, rows, reach })
      proof the_reach_shrinks(narrow)
      widen(near.tiles, edit wider.tiles)
      proof widening_gathers(near, stale, wider, sheet, corner, narrow)
      swap(edit near, edit wider)
      reach -= 1
    }

    spec (without, shorter) = (near, Disc { radius, rows, reach })
    add_rows(sheet, corner.x, corner.y - rows, edit near)
    spec with_upper = near
    add_rows(sheet, corner.x, corner.y + rows, edit near)
    proof the_rows_grow(shorter)
    proof adding_rows_gathers(without, with_upper, near, wider, sheet, corner, shorter)
  }

  near
}

inline fn widen(tiles: [u64], edit wider: [u64]) {
  require wider.size == tiles.size, tiles.size >= 2
  claim is_widened(wider, tiles),
    wider[0] == old wider[0],
    wider[wider.size - 1] == old wider[wider.size - 1]

  for i in 1..tiles.size - 1 { wider[i] = widened(tiles[i - 1], tiles[i], tiles[i + 1]) }
}

inline fn widened(left: u64, pixels: u64, right: u64) -> u64 {
  pixels | tile.across(left, pixels, 7) | tile.across(pixels, right, 1)
}

// Adds eight of a sheet's rows, from `top` down, with `left` on the second tile.
inline fn add_rows(sheet: Sheet, left: Int, top: Int, edit row: Row) {
  claim has_added_rows(row, old row, sheet, left, top)

  area = Rect { left, top, width: 8 * (row.tiles.size - 2), height: 8 }
  var cutout = Cutout(sheet, area)
  cutout.paint(top, 1, edit row)
}
