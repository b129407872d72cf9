// Pins match points on the old sheet with points on the new one, and so say how to redraw one of
// the sheets onto the other.
import ./affine { Affine, Point, Triangle }
import ./rect { Rect }

const most_pins = 3

// A redrawn sheet's longer side may be this many times what it was.
const most_growth = 5

pub data Pin { before: Point, after: Point }

pub Pin is Shown {
  fn text(self) -> Text { "{show_point(@before)}:{show_point(@after)}" }
}

pub Pin is FromText {
  misfit = "must be X,Y:X,Y, in pixels with one decimal at most"

  fn read(text: Str) -> Pin? {
    (before, after) = text.cut(':')
    Pin { before: try read_point(before), after: try read_point(try after) }
  }
}

fn read_point(text: Str) -> Point? {
  (x, y) = text.cut(',')
  Point { x: try read_tenths(x), y: try read_tenths(try y) }
}

fn read_tenths(text: Str) -> Int? {
  (whole, decimal) = text.cut('.')
  tenth = decimal else "0"
  if whole.is_empty() or tenth.size != 1 { return none }
  "{whole}{tenth}".parse_digits(10)
}

fn show_point(point: Point) -> Text { "{show_tenths(point.x)},{show_tenths(point.y)}" }

fn show_tenths(tenths: Int) -> Text {
  if tenths % 10 == 0 { "{tenths / 10}" } else { "{tenths / 10}.{tenths % 10}" }
}

pub fn Pin.swapped(self) -> Pin { Pin { before: @after, after: @before } }

pub table Refused | message: Str {
  too_many        | "three pins are the most that can be met"
  off_sheet       | "a point is off its sheet"
  coinciding      | "two points on one sheet are the same"
  in_line         | "the three points on one sheet are in line"
  mirrored        | "the pins would mirror a sheet"
  too_large       | "the pins would make a sheet's longer side over five times what it was"
}

// How one sheet is redrawn onto the other, which is kept.
pub type Warp {
  pub readonly pins: List<Pin>,
  pub readonly redraws_old: Bool,
  pub readonly forward: Affine,  // from the redrawn sheet to the kept one
  pub readonly backward: Affine,
}
  claim @backward.undoes(@forward), @forward.undoes(@backward)
  // Every pin is met exactly.
  claim every pin in @pins {
    if @redraws_old {
      @forward.takes(pin.before, pin.after)
    } else {
      @forward.takes(pin.after, pin.before)
    }
  }

// `before` and `after` are the sheets' bounds.
pub fn Warp.new(pins: [Pin], before: Rect, after: Rect) -> Warp {
  require not pins.is_empty()
  claim if succeeds { result.pins == pins }

  if pins.size > most_pins { fail Refused.too_many }
  (old_points, new_points) = (pins.map(pin => pin.before), pins.map(pin => pin.after))
  (on_old, on_new) = (triangle_of(old_points, before), triangle_of(new_points, after))
  (old_area, new_area) = (on_old.area(), on_new.area())
  if old_area.sign() != new_area.sign() { fail Refused.mirrored }

  redraws_old = old_area.abs() < new_area.abs()
    or (old_area == new_area and numbers_of(old_points) <= numbers_of(new_points))
  (to_new, to_old) = affine.between(clockwise(on_old), clockwise(on_new))
  (forward, backward) = if redraws_old { (to_new, to_old) } else { (to_old, to_new) }
  if grows_too_much(if redraws_old { before } else { after }, forward) { fail Refused.too_large }

  Warp { pins, redraws_old, forward, backward }
}

// Returns one sheet's points. Any that are missing are made up so that they only follow the others.
fn triangle_of(points: [Point], sheet: Rect) -> Triangle {
  for i, point in points {
    if not is_on(point, sheet) { fail Refused.off_sheet }
    if points[..i].has(point) { fail Refused.coinciding }
  }

  a = points[0]
  b = points.get(1) else Point { ..a, x: a.x + 1 }
  c = points.get(2) else Point { x: a.x - (b.y - a.y), y: a.y + (b.x - a.x) }
  triangle = Triangle { a, b, c }
  if triangle.area() == 0 { fail Refused.in_line }
  triangle
}

pub fn is_on(point: Point, sheet: Rect) -> Bool {
  0 <= point.x <= 10 * sheet.width and 0 <= point.y <= 10 * sheet.height
}

fn numbers_of(points: [Point]) -> List<(Int, Int)> { points.map(point => (point.x, point.y)) }

fn clockwise(triangle: Triangle) -> Triangle {
  if triangle.area() > 0 { triangle } else { Triangle { ..triangle, b: triangle.c, c: triangle.b } }
}

// Pins that are nearly in line can ask for more than a Rect holds, so this doesn't make one.
fn grows_too_much(sheet: Rect, map: Affine) -> Bool {
  ((left, right), (top, bottom)) = (map.x.span(sheet), map.y.span(sheet))
  max(right - left, bottom - top) > most_growth * max(sheet.width, sheet.height)
}
