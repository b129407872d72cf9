// Straight-line distances, for claims and their proofs.
import ./sheet { Sheet }

pub spec fn is_within(right: Int, down: Int, distance: Int) -> Bool {
  opaque
  right * right + down * down <= distance * distance
}

// Whether a sheet has ink within a distance of a pixel.
pub spec fn has_ink_near(sheet: Sheet, x: Int, y: Int, distance: Int) -> Bool {
  opaque
  box = sheet.bounds
  any u in box.left..box.left + box.width, v in box.top..box.top + box.height {
    sheet.has(u, v) and is_within(u - x, v - y, distance)
  }
}

pub proof fn nearer_is_within(
  right: Int,
  down: Int,
  distance: Int,
  less_right: Int,
  less_down: Int,
  more: Int,
) {
  require less_right.abs() <= right.abs(), less_down.abs() <= down.abs(), 0 <= distance <= more
  claim if is_within(right, down, distance) { is_within(less_right, less_down, more) }

  squares_grow(less_right, right)
}

pub proof fn squares_grow(a: Int, b: Int) { claim (a.abs() <= b.abs()) == (a * a <= b * b) }

pub proof fn a_disc_is_in_its_square(right: Int, down: Int, distance: Int) {
  require distance >= 0

  about is_within(right, down, distance)
  claim if is_within(right, down, distance) { right.abs() <= distance and down.abs() <= distance }
}
