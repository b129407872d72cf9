// Maps from one sheet to another that keep straight lines straight. They use exact fractions, so
// there's never any doubt about which pixel a point is in.
import ./rect { Rect }

// A place on a sheet, in tenths of a pixel from its top left corner.
pub data Point { x: Int, y: Int }

pub data Triangle { a: Point, b: Point, c: Point }

// Returns twice the area, which is positive if the corners go clockwise.
pub fn Triangle.area(self) -> i128 {
  i128(@b.x - @a.x) * (@c.y - @a.y) - i128(@b.y - @a.y) * (@c.x - @a.x)
}

// One coordinate of where a point lands. In tenths of a pixel, that's
// `(across * x + down * y + start) / divisor`.
pub data Axis { across: i128, down: i128, start: i128, divisor: i128 } where divisor > 0

// Returns the axis that's `a`, `b` and `c` at a triangle's corners.
fn Axis.through(from: Triangle, a: Int, b: Int, c: Int) -> Axis {
  across = i128(b - a) * (from.c.y - from.a.y) - i128(c - a) * (from.b.y - from.a.y)
  down = i128(c - a) * (from.b.x - from.a.x) - i128(b - a) * (from.c.x - from.a.x)
  divisor = from.area()
  Axis { across, down, start: divisor * a - across * from.a.x - down * from.a.y, divisor }
}

// Returns the nearest pixel edges that have all of an area land between them.
pub fn Axis.span(self, area: Rect) -> (i128, i128) {
  corner = @across * (10 * area.left) + @down * (10 * area.top) + @start
  (across, down) = (@across * (10 * area.width), @down * (10 * area.height))
  (low, high) = (corner + min(across, 0) + min(down, 0), corner + max(across, 0) + max(down, 0))
  (low.floor_div(10 * @divisor), -(-high).floor_div(10 * @divisor))
}

pub data Affine { x: Axis, y: Axis }

// Returns the map that takes each corner of one triangle to that of another.
pub fn Affine.through(from: Triangle, to: Triangle) -> Affine {
  require from.area() > 0

  Affine {
    x: Axis.through(from, to.a.x, to.b.x, to.c.x),
    y: Axis.through(from, to.a.y, to.b.y, to.c.y),
  }
}

// Returns the smallest box of whole pixels around where an area's corners land.
pub fn Affine.box_around(self, area: Rect) -> Rect {
  ((left, right), (top, bottom)) = (@x.span(area), @y.span(area))
  Rect { left: Int(left), top: Int(top), width: Int(right - left), height: Int(bottom - top) }
}
