// Maps from one sheet to another that keep straight lines straight. They use exact fractions, so
// there's never any doubt about which pixel a point is in.
import ./rect { Rect }

// A place on a sheet, in tenths of a pixel from its top left corner.
pub data Point { x: Int, y: Int }

pub data Triangle { a: Point, b: Point, c: Point }

// Returns twice the area, which is positive if the corners go clockwise.
pub fn Triangle.area(self) -> i128 {
  i128(@b.x - @a.x) * (@c.y - @a.y) - i128(@b.y - @a.y) * (@c.x - @a.x)
}

// One coordinate of where a point lands. In tenths of a pixel, that's
// `(across * x + down * y + start) / divisor`.
pub data Axis { across: i128, down: i128, start: i128, divisor: i128 } where divisor > 0

// Returns the axis that's `a`, `b` and `c` at a triangle's corners.
fn Axis.through(from: Triangle, a: Int, b: Int, c: Int) -> Axis {
  across = i128(b - a) * (from.c.y - from.a.y) - i128(c - a) * (from.b.y - from.a.y)
  down = i128(c - a) * (from.b.x - from.a.x) - i128(b - a) * (from.c.x - from.a.x)
  divisor = from.area()
  Axis { across, down, start: divisor * a - across * from.a.x - down * from.a.y, divisor }
}

// Returns the nearest pixel edges that have all of an area land between them.
pub fn Axis.span(self, area: Rect) -> (i128, i128) {
  corner = @across * (10 * area.left) + @down * (10 * area.top) + @start
  (across, down) = (@across * (10 * area.width), @down * (10 * area.height))
  (low, high) = (corner + min(across, 0) + min(down, 0), corner + max(across, 0) + max(down, 0))
  (low.floor_div(10 * @divisor), -(-high).floor_div(10 * @divisor))
}

pub data Affine { x: Axis, y: Axis }

// Returns the map that takes each corner of one triangle to that of another.
pub fn Affine.through(from: Triangle, to: Triangle) -> Affine {
  require from.area() > 0

  Affine {
    x: Axis.through(from, to.a.x, to.b.x, to.c.x),
    y: Axis.through(from, to.a.y, to.b.y, to.c.y),
  }
}

// Returns the smallest box of whole pixels around where an area's corners land.
pub fn Affine.box_around(self, area: Rect) -> Rect {
  ((left, right), (top, bottom)) = (@x.span(area), @y.span(area))
  Rect { left: Int(left), top: Int(top), width: Int(right - left), height: Int(bottom - top) }
}

// Returns how far a sheet's top edge is turned clockwise, from -180 to 180 degrees.
pub fn Affine.turn(self) -> F64 { @y.rates().0.atan2(@x.rates().0).to_degrees() }

// Returns how many times longer a sheet's top edge and its left edge become.
pub fn Affine.scales(self) -> (F64, F64) {
  (x, y) = (@x.rates(), @y.rates())
  (x.0.hypot(y.0), x.1.hypot(y.1))
}

// Returns how much the coordinate grows for each pixel across, and for each pixel down.
pub fn Axis.rates(self) -> (F64, F64) { (F64(@across) / F64(@divisor), F64(@down) / F64(@divisor)) }

// A coordinate in pixels. It's `whole`, plus `rest` over ten times its axis's divisor.
data Mixed { whole: Int, rest: i128 }

inline fn Axis.mixed(self, numerator: i128) -> Mixed {
  whole = numerator.floor_div(10 * @divisor)
  Mixed { whole: Int(whole), rest: numerator - whole * (10 * @divisor) }
}

inline fn Mixed.plus(self, step: Mixed, one: i128) -> Mixed {
  carries = @rest >= one - step.rest
  Mixed {
    whole: @whole + step.whole + Int(carries),
    rest: if carries { @rest - (one - step.rest) } else { @rest + step.rest },
  }
}

// An axis, with how much it changes from one pixel to the next.
data Steps { axis: Axis, one: i128, right: Mixed, down: Mixed }

fn Steps.new(axis: Axis) -> Steps {
  Steps {
    axis,
    one: 10 * axis.divisor,
    right: axis.mixed(10 * axis.across),
    down: axis.mixed(10 * axis.down),
  }
}

inline fn Steps.start(self, x: Int, y: Int) -> Mixed {
  @axis.mixed(@axis.across * (10 * x + 5) + @axis.down * (10 * y + 5) + @axis.start)
}

// Follows a map from pixel to pixel by adding, which is much quicker than dividing for each one.
pub type Walker { x: Steps, y: Steps }

pub fn Walker.new(map: Affine) -> Walker { Walker { x: Steps(map.x), y: Steps(map.y) } }

// Visits an area's pixels in reading order, each with the pixel that its center lands in.
pub inline fn Walker.each_center(self, area: Rect, visit: fn(Int, Int, Int, Int)) {
  var row_u = @x.start(area.left, area.top), row_v = @y.start(area.left, area.top)
  for y in area.top..area.bottom() {
    var u = row_u, v = row_v
    for x in area.left..area.right() {
      visit(x, y, u.whole, v.whole)
      u = u.plus(@x.right, @x.one)
      v = v.plus(@y.right, @y.one)
    }

    row_u = row_u.plus(@x.down, @x.one)
    row_v = row_v.plus(@y.down, @y.one)
  }
}
