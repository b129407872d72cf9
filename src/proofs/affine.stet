// Why the box around an area's corners holds all that lands from the area, and all that lands in it
// by the opposite map.
part of affine

// A point is `x / scale`,`y / scale`, in tenths of a pixel.
proof fn a_point_lands_between_corners(axis: Axis, area: Rect, x: Int, y: Int, scale: Int) {
  require scale > 0
  require 10 * area.left * scale <= x <= 10 * (area.left + area.width) * scale
  require 10 * area.top * scale <= y <= 10 * (area.top + area.height) * scale
  claim axis.least(area) * scale
    <= axis.across * x + axis.down * y + axis.start * scale
    <= axis.most(area) * scale

  a_share_is_between(axis.across, x - 10 * area.left * scale, 10 * area.width, scale)
  a_share_is_between(axis.down, y - 10 * area.top * scale, 10 * area.height, scale)
}

proof fn a_share_is_between(rate: Int, part: Int, whole: Int, scale: Int) {
  require 0 <= part <= whole * scale, whole >= 0, scale > 0
  claim min(rate * whole, 0) * scale <= rate * part <= max(rate * whole, 0) * scale
}

proof fn a_center_lands_in_the_span(axis: Axis, area: Rect, first: Int, end: Int, x: Int, y: Int) {
  require axis.spans(area, first, end), area.holds(x, y), axis.across != 0 or axis.down != 0
  claim first <= axis.pixel(x, y) < end

  // The pixel's four corners land in the span, and not all at one place, so its center falls short
  // of the far edge.
  a_point_lands_between_corners(axis, area, 10 * x, 10 * y, 1)            // top left
  a_point_lands_between_corners(axis, area, 10 * x + 10, 10 * y, 1)       // top right
  a_point_lands_between_corners(axis, area, 10 * x, 10 * y + 10, 1)       // bottom left
  a_point_lands_between_corners(axis, area, 10 * x + 10, 10 * y + 10, 1)  // bottom right
}

pub proof fn centers_land_in_the_box(
  map: Affine,
  opposite: Affine,
  area: Rect,
  box: Rect,
  x: Int,
  y: Int,
) {
  require map.undoes(opposite), map.is_around(box, area), area.holds(x, y)
  claim box.holds(map.x.pixel(x, y), map.y.pixel(x, y))

  a_center_lands_in_the_span(map.x, area, box.left, box.left + box.width, x, y)
  a_center_lands_in_the_span(map.y, area, box.top, box.top + box.height, x, y)
}

proof fn a_center_comes_from_the_span(
  axis: Axis,
  area: Rect,
  first: Int,
  end: Int,
  x: Int,
  y: Int,
  scale: Int,
  pixel: Int,
) {
  require scale > 0, axis.spans(area, first, end)
  require area.holds(x.floor_div(10 * scale), y.floor_div(10 * scale))
  require axis.across * x + axis.down * y + axis.start * scale
    == axis.divisor * (10 * pixel + 5) * scale
  claim first <= pixel < end

  a_point_lands_between_corners(axis, area, x, y, scale)
}

pub proof fn centers_come_from_the_box(
  map: Affine,
  opposite: Affine,
  area: Rect,
  box: Rect,
  x: Int,
  y: Int,
) {
  require map.undoes(opposite), map.is_around(box, area)
  require area.holds(opposite.x.pixel(x, y), opposite.y.pixel(x, y))
  claim box.holds(x, y)

  spec (u, v) = (opposite.x.at(10 * x + 5, 10 * y + 5), opposite.y.at(10 * x + 5, 10 * y + 5))
  spec scale = opposite.x.divisor
  a_center_comes_from_the_span(map.x, area, box.left, box.left + box.width, u, v, scale, x)
  a_center_comes_from_the_span(map.y, area, box.top, box.top + box.height, u, v, scale, y)
}
