// Finds the real changes between two aligned sheets. A pixel of ink is a change if the other sheet
// has no ink within the tolerance of it, measured in a straight line.
//
// Two searches apply that rule. src/suspects.stet looks a few pixels around all the ink, and
// src/wide_disc.stet looks further around what's left, if the tolerance is larger than that.
part proofs/changes

import ./band { Part }
import ./common_ink
import ./distance { has_ink_near, is_within, nearer_is_within }
import ./rect { Rect }
import ./sheet { Placed, Sheet, a_band_follows_those_above, bands_per_part, ink_counts_the_pixels }
import ./suspects { Suspect, are_picked, are_suspects, find_suspects, suspects_in, window_reach }
import ./wide_disc

// Pixels that differ, by which sheet has the ink.
pub data Counts { added: Int = 0, removed: Int = 0 }

pub fn Counts.add(edit self, other: Counts) {
  @added += other.added
  @removed += other.removed
}

pub fn Counts.less(self, other: Counts) -> Counts {
  Counts { added: @added - other.added, removed: @removed - other.removed }
}

// This is the rule for which pixels are changes.
pub spec fn is_change(sheet: Sheet, other: Sheet, x: Int, y: Int, tolerance: Int) -> Bool {
  sheet.has(x, y) and not has_ink_near(other, x, y, tolerance)
}

pub spec fn count_changes(sheet: Sheet, other: Sheet, tolerance: Int) -> Int {
  sheet.bounds.count((x, y) => is_change(sheet, other, x, y, tolerance))
}

// Counts the pixels that are ink on one sheet and not on the other.
pub spec fn count_unmatched(sheet: Sheet, other: Sheet) -> Int {
  sheet.bounds.count((x, y) => sheet.has(x, y) and not other.has(x, y))
}

pub type Comparison {
  pub readonly before: Sheet,
  pub readonly after: Sheet,
  pub readonly tolerance: Size,
  pub readonly added: Sheet,
  pub readonly removed: Sheet,
}
  // A pixel is added or removed just if the other sheet has no ink within the tolerance.
  claim every x: Int, y: Int {
    @added.has(x, y) == is_change(@after, @before, x, y, @tolerance)
  }
  claim every x: Int, y: Int {
    @removed.has(x, y) == is_change(@before, @after, x, y, @tolerance)
  }

pub fn compare(take before: Sheet, take after: Sheet, tolerance: Size) -> Comparison {
  claim identical(result.before, before),
    identical(result.after, after),
    result.tolerance == tolerance

  // The counts are the numbers of changed pixels.
  claim result.totals().added == count_changes(after, before, tolerance)
  claim result.totals().removed == count_changes(before, after, tolerance)

  added = far_ink(after, before, tolerance)
  removed = far_ink(before, after, tolerance)
  Comparison { before, after, tolerance, added, removed }
}

// Ink that both sheets have is never a change, and nor is paper.
pub proof fn a_change_is_ink_of_one_sheet(
  sheet: Sheet,
  other: Sheet,
  x: Int,
  y: Int,
  tolerance: Size,
) {
  claim if is_change(sheet, other, x, y, tolerance) { sheet.has(x, y) and not other.has(x, y) }
}

pub spec fn Comparison.has_change(self, x: Int, y: Int) -> Bool {
  @added.has(x, y) or @removed.has(x, y)
}

pub fn Comparison.totals(self) -> Counts { Counts { added: @added.ink, removed: @removed.ink } }

// Counts all the pixels that differ, even within the tolerance.
pub fn Comparison.differences(self) -> Counts {
  claim result.added == count_unmatched(@after, @before)
  claim result.removed == count_unmatched(@before, @after)

  // Each sheet's ink is common or unmatched, so one count gives both.
  common = common_ink.count(@after, @before)
  proof ink_is_common_or_unmatched(@after, @before)
  proof ink_is_common_or_unmatched(@before, @after)  // The old sheet's ink splits up likewise.
  proof common_ink.common_ink_is_mutual(@after, @before)
  Counts { added: @after.ink - common, removed: @before.ink - common }
}

pub proof fn swapping_swaps_the_counts(a: Sheet, b: Sheet, tolerance: Size) {
  claim if compare(a, b, tolerance) returns forward and compare(b, a, tolerance) returns backward {
    forward.totals().added == backward.totals().removed
      and forward.totals().removed == backward.totals().added
  }
}

// Returns the ink of a sheet that's further than the tolerance from all the ink of another.
fn far_ink(sheet: Sheet, other: Sheet, tolerance: Size) -> Sheet {
  claim result.bounds == sheet.bounds
  claim every x: Int, y: Int { result.has(x, y) == is_change(sheet, other, x, y, tolerance) }
  claim result.ink == count_changes(sheet, other, tolerance)

  far = Sheet.build(sheet.bounds, (first, end, edit part) => {
    add_far_bands(sheet, first, end, other, tolerance, edit part)
  })

  prove every index in 0..sheet.band_count() {
    are_far(far.listed(index), sheet, index, other, tolerance)
  }

  proof changes_are_counted(far, sheet, other, tolerance)
  far
}

// Fills one part with the changes in the bands `first..end`.
fn add_far_bands(
  sheet: Sheet,
  first: Size,
  end: Size,
  other: Sheet,
  tolerance: Size,
  edit part: Part,
) {
  require first % bands_per_part == 0,
    first <= end <= min(first + bands_per_part, sheet.band_count())
  require part.band_count == 0, part.laps_per_band == sheet.bounds.width.ceil_div(8 * band.lap_size)
  claim every i in 0..end - first { are_far(part.listed(i), sheet, first + i, other, tolerance) }

  radius = min(tolerance, window_reach)
  suspects = find_suspects(sheet, first, end, other, radius)
  spec laps = part.laps_per_band
  for index in first..end {
    invariant part.band_count == index - first, part.laps_per_band == laps
    invariant every i in 0..index - first {
      are_far(part.listed(i), sheet, first + i, other, tolerance)
    }

    // Suspects are numbered from the part's first tile, as a band's own tiles are. This leaves out
    // `first`, whose start is only known once its band is read, and `end`, which is past the part.
    invariant if first < index < end { sheet.placed(first, index).size == sheet.start_of(index) }

    source = sheet.band(index)
    var tiles = suspects_in(suspects, source)
    proof a_band_follows_those_above(sheet, first, index, end)
    proof suspects_are_far(
      suspects,
      tiles,
      sheet.placed(first, end),
      source.start(),
      sheet,
      index,
      other,
      radius,
    )
    look_further(edit tiles, sheet, index, other, tolerance)
    part.add_tiles(tiles)
  }
}

// Drops the suspects in a sheet's band that have ink within a tolerance that no window can hold.
// Each is a tile with its column. Most go at a small radius, which is much quicker to search.
fn look_further(
  edit suspects: List<(Int, u64)>,
  sheet: Sheet,
  index: Int,
  other: Sheet,
  tolerance: Size,
) {
  proved require are_far(suspects, sheet, index, other, min(tolerance, window_reach))
  claim are_far(suspects, sheet, index, other, tolerance)

  // No two pixels are further apart than this, so a larger tolerance would find the same changes.
  both = sheet.bounds.union(other.bounds)
  limit = min(tolerance, both.width + both.height)

  var radius = window_reach
  while radius < limit and not suspects.is_empty() {
    // The suspects are what would be the changes, if the tolerance were the radius so far.
    invariant are_far(suspects, sheet, index, other, min(radius, tolerance))

    radius = min(4 * radius, limit)
    top = sheet.bounds.top + 8 * index
    wide_disc.drop_near(edit suspects, sheet.bounds.left, top, other, both, radius)
  }

  proof no_more_are_near(suspects, sheet, index, other, both, min(radius, tolerance), tolerance)
}
