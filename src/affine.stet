// Maps from one sheet to another that keep straight lines straight. They use exact fractions, so
// there's never any doubt about which pixel a point is in.
part proofs/affine

import ./rect { Rect }

// A place on a sheet, in tenths of a pixel from its top left corner.
pub data Point { x: Int, y: Int }

pub data Triangle { a: Point, b: Point, c: Point }

// Returns twice the area, which is positive if the corners go clockwise.
pub fn Triangle.area(self) -> i128 {
  i128(@b.x - @a.x) * (@c.y - @a.y) - i128(@b.y - @a.y) * (@c.x - @a.x)
}

// One coordinate of where a point lands. In tenths of a pixel, that's
// `(across * x + down * y + start) / divisor`.
pub data Axis { across: i128, down: i128, start: i128, divisor: i128 } where divisor > 0

spec fn Axis.at(self, x: Int, y: Int) -> Int { @across * x + @down * y + @start }

// Returns the pixel that a pixel's center lands in. A boundary belongs to the pixel after it.
pub spec fn Axis.pixel(self, x: Int, y: Int) -> Int {
  opaque
  @at(10 * x + 5, 10 * y + 5).floor_div(10 * @divisor)
}

// These are the least and the most that `at` is, among an area's corners.
spec fn Axis.least(self, area: Rect) -> Int {
  @at(10 * area.left, 10 * area.top)
    + min(@across * (10 * area.width), 0)
    + min(@down * (10 * area.height), 0)
}

spec fn Axis.most(self, area: Rect) -> Int {
  @at(10 * area.left, 10 * area.top)
    + max(@across * (10 * area.width), 0)
    + max(@down * (10 * area.height), 0)
}

// Whether an area's corners land between two pixel edges.
spec fn Axis.spans(self, area: Rect, first: Int, end: Int) -> Bool {
  10 * @divisor * first <= @least(area) and @most(area) <= 10 * @divisor * end
}

// Returns the axis that's `a`, `b` and `c` at a triangle's corners.
fn Axis.through(from: Triangle, a: Int, b: Int, c: Int) -> Axis {
  across = i128(b - a) * (from.c.y - from.a.y) - i128(c - a) * (from.b.y - from.a.y)
  down = i128(c - a) * (from.b.x - from.a.x) - i128(b - a) * (from.c.x - from.a.x)
  divisor = from.area()
  Axis { across, down, start: divisor * a - across * from.a.x - down * from.a.y, divisor }
}

// Returns the nearest pixel edges that have all of an area land between them.
pub fn Axis.span(self, area: Rect) -> (i128, i128) {
  claim @spans(area, result.0, result.1)

  corner = @across * (10 * area.left) + @down * (10 * area.top) + @start
  (across, down) = (@across * (10 * area.width), @down * (10 * area.height))
  (low, high) = (corner + min(across, 0) + min(down, 0), corner + max(across, 0) + max(down, 0))
  (low.floor_div(10 * @divisor), -(-high).floor_div(10 * @divisor))
}

pub data Affine { x: Axis, y: Axis }

// Whether one point lands exactly on another.
pub spec fn Affine.takes(self, from: Point, to: Point) -> Bool {
  @x.at(from.x, from.y) == @x.divisor * to.x and @y.at(from.x, from.y) == @y.divisor * to.y
}

// Whether it puts every point back where it was before another map.
pub spec fn Affine.undoes(self, first: Affine) -> Bool {
  opaque
  first.x.divisor == first.y.divisor and @x.recovers(first, 1, 0) and @y.recovers(first, 0, 1)
}

// Whether following a map and then this axis gives `across * x + down * y`.
spec fn Axis.recovers(self, first: Affine, across: Int, down: Int) -> Bool {
  @across * first.x.across + @down * first.y.across == across * @divisor * first.x.divisor
    and @across * first.x.down + @down * first.y.down == down * @divisor * first.x.divisor
    and @across * first.x.start + @down * first.y.start + @start * first.x.divisor == 0
}

pub spec fn Affine.is_around(self, box: Rect, area: Rect) -> Bool {
  opaque
  @x.spans(area, box.left, box.left + box.width) and @y.spans(area, box.top, box.top + box.height)
}

// Returns the map that takes each corner of one triangle to that of another, and the map back.
pub fn between(from: Triangle, to: Triangle) -> (Affine, Affine) {
  claim result.0.undoes(result.1), result.1.undoes(result.0)
  claim result.0.takes(from.a, to.a), result.0.takes(from.b, to.b), result.0.takes(from.c, to.c)
  claim result.1.takes(to.a, from.a), result.1.takes(to.b, from.b), result.1.takes(to.c, from.c)

  (Affine.through(from, to), Affine.through(to, from))
}

fn Affine.through(from: Triangle, to: Triangle) -> Affine {
  require from.area() > 0

  Affine {
    x: Axis.through(from, to.a.x, to.b.x, to.c.x),
    y: Axis.through(from, to.a.y, to.b.y, to.c.y),
  }
}

// Returns the smallest box of whole pixels around where an area's corners land.
pub fn Affine.box_around(self, area: Rect) -> Rect {
  claim @is_around(result, area)

  ((left, right), (top, bottom)) = (@x.span(area), @y.span(area))
  Rect { left: Int(left), top: Int(top), width: Int(right - left), height: Int(bottom - top) }
}

// Returns how far a sheet's top edge is turned clockwise, from -180 to 180 degrees.
pub fn Affine.turn(self) -> F64 { @y.rates().0.atan2(@x.rates().0).to_degrees() }

// Returns how many times longer a sheet's top edge and its left edge become.
pub fn Affine.scales(self) -> (F64, F64) {
  (x, y) = (@x.rates(), @y.rates())
  (x.0.hypot(y.0), x.1.hypot(y.1))
}

// Returns how much the coordinate grows for each pixel across, and for each pixel down.
pub fn Axis.rates(self) -> (F64, F64) { (F64(@across) / F64(@divisor), F64(@down) / F64(@divisor)) }

// A coordinate in pixels. It's `whole`, plus `rest` over ten times its axis's divisor.
data Mixed { whole: Int, rest: i128 }

spec fn Mixed.equals(self, numerator: Int, one: Int) -> Bool {
  0 <= @rest < one and @whole * one + @rest == numerator
}

inline fn Axis.mixed(self, numerator: i128) -> Mixed {
  whole = numerator.floor_div(10 * @divisor)
  Mixed { whole: Int(whole), rest: numerator - whole * (10 * @divisor) }
}

inline fn Mixed.plus(self, step: Mixed, one: i128) -> Mixed {
  carries = @rest >= one - step.rest
  Mixed {
    whole: @whole + step.whole + Int(carries),
    rest: if carries { @rest - (one - step.rest) } else { @rest + step.rest },
  }
}

// An axis, with how much it changes from one pixel to the next.
type Steps { axis: Axis, one: i128, right: Mixed, down: Mixed }
  claim @one == 10 * @axis.divisor
  claim @right.equals(10 * @axis.across, @one), @down.equals(10 * @axis.down, @one)

// Whether a coordinate is that of where a pixel's center lands.
spec fn Steps.is_at(self, place: Mixed, x: Int, y: Int) -> Bool {
  opaque

  claim if result { place.whole == @axis.pixel(x, y) }

  place.equals(@axis.at(10 * x + 5, 10 * y + 5), @one)
}

fn Steps.new(axis: Axis) -> Steps {
  Steps {
    axis,
    one: 10 * axis.divisor,
    right: axis.mixed(10 * axis.across),
    down: axis.mixed(10 * axis.down),
  }
}

inline fn Steps.go_right(self, place: Mixed) -> Mixed {
  claim every x: Int, y: Int {
    if @is_at(place, x, y) { @is_at(result, x + 1, y) }
  }

  place.plus(@right, @one)
}

inline fn Steps.go_down(self, place: Mixed) -> Mixed {
  claim every x: Int, y: Int {
    if @is_at(place, x, y) { @is_at(result, x, y + 1) }
  }

  place.plus(@down, @one)
}

inline fn Steps.start(self, x: Int, y: Int) -> Mixed {
  claim @is_at(result, x, y)

  @axis.mixed(@axis.across * (10 * x + 5) + @axis.down * (10 * y + 5) + @axis.start)
}

// Follows a map from pixel to pixel by adding, which is much quicker than dividing for each one.
pub type Walker { x: Steps, y: Steps }

pub spec fn Walker.map(self) -> Affine { Affine { x: @x.axis, y: @y.axis } }

pub fn Walker.new(map: Affine) -> Walker {
  claim result.map() == map

  Walker { x: Steps(map.x), y: Steps(map.y) }
}

// Visits an area's pixels in reading order, each with the pixel that its center lands in.
pub inline fn Walker.each_center(self, area: Rect, visit: fn(Int, Int, Int, Int)) {
  var row_u = @x.start(area.left, area.top), row_v = @y.start(area.left, area.top)
  for y in area.top..area.bottom() {
    invariant @x.is_at(row_u, area.left, y), @y.is_at(row_v, area.left, y)

    var u = row_u, v = row_v
    for x in area.left..area.right() {
      invariant @x.is_at(u, x, y), @y.is_at(v, x, y)

      visit(x, y, u.whole, v.whole)
      u = @x.go_right(u)
      v = @y.go_right(v)
    }

    row_u = @x.go_down(row_u)
    row_v = @y.go_down(row_v)
  }
}
