// Why the suspects, and what's left of them, are just the changes.
part of changes

proof fn near_stays_near(sheet: Sheet, x: Int, y: Int, distance: Int, more: Int) {
  require 0 <= distance <= more
  claim if has_ink_near(sheet, x, y, distance) { has_ink_near(sheet, x, y, more) }
}

// Whether these tiles have just the changes in one of a sheet's bands.
spec fn are_far(
  tiles: [(Int, u64)],
  sheet: Sheet,
  index: Int,
  other: Sheet,
  tolerance: Int,
) -> Bool {
  opaque

  claim if result { band.are_in_order(tiles, sheet.bounds.width.ceil_div(8)) }

  band.are_in_order(tiles, sheet.bounds.width.ceil_div(8))
    and every x in 0..sheet.bounds.width, y in 0..8 {
      band.has(tiles, x, y) == is_change(
        sheet,
        other,
        sheet.bounds.left + x,
        sheet.bounds.top + 8 * index + y,
        tolerance,
      )
    }
}

proof fn changes_are_counted(far: Sheet, sheet: Sheet, other: Sheet, tolerance: Int) {
  spec box = sheet.bounds

  require far.bounds == box
  require every x in box.left..box.left + box.width, y in box.top..box.top + box.height {
    far.has(x, y) == is_change(sheet, other, x, y, tolerance)
  }

  claim far.ink == count_changes(sheet, other, tolerance)

  ink_counts_the_pixels(far)
}

proof fn ink_is_common_or_unmatched(sheet: Sheet, other: Sheet) {
  claim sheet.ink
    == common_ink.common_above(sheet, other, sheet.bounds.height) + count_unmatched(sheet, other)

  ink_counts_the_pixels(sheet)
}

proof fn suspects_are_far(
  suspects: [Suspect],
  tiles: [(Int, u64)],
  placed: [Placed],
  first: Int,
  sheet: Sheet,
  index: Int,
  other: Sheet,
  radius: Int,
) {
  spec all = sheet.listed(index)

  require are_suspects(suspects, placed, placed.size, other, radius),
    are_picked(tiles, suspects, all, first)
  require 0 <= first <= placed.size - all.size
  require every i in 0..all.size { placed[first + i] == sheet.place(index, all[i]) }

  claim are_far(tiles, sheet, index, other, radius)

  unfold are_picked(tiles, suspects, all, first)
}

proof fn no_more_are_near(
  tiles: [(Int, u64)],
  sheet: Sheet,
  index: Int,
  other: Sheet,
  both: Rect,
  radius: Int,
  tolerance: Int,
) {
  require are_far(tiles, sheet, index, other, radius), 0 <= radius <= tolerance
  require rect.is_inside(sheet.bounds, both), rect.is_inside(other.bounds, both)
  require tiles.size == 0 or radius >= min(tolerance, both.width + both.height)
  claim are_far(tiles, sheet, index, other, tolerance)

  spec (left, top, box) = (sheet.bounds.left, sheet.bounds.top + 8 * index, other.bounds)
  prove every x in 0..sheet.bounds.width, y in 0..8 {
    band.has(tiles, x, y) == is_change(sheet, other, left + x, top + y, tolerance)
  } by {
    near_stays_near(other, left + x, top + y, radius, tolerance)
    if radius >= both.width + both.height and sheet.has(left + x, top + y) {
      prove every u in box.left..box.left + box.width, v in box.top..box.top + box.height {
        is_within(u - left - x, v - top - y, radius)
      } by {
        nearer_is_within(
          both.width,
          both.height,
          both.width + both.height,
          u - left - x,
          v - top - y,
          radius,
        )
      }
    }
  }
}
