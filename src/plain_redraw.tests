// Redraws a picture a pixel at a time, straight from the pins. It shares no code with the program.
import ./bitmap { Bitmap }
import ./rect { Rect }
import ./samples { dots_of }

// A point, in tenths of a pixel.
type Place = (Int, Int)

// Returns where a point lands, as fractions of a pixel: x, y and their positive denominator.
fn land(point: Place, from: [Place], to: [Place]) -> (Int, Int, Int) {
  (x, y) = (point.0 - from[0].0, point.1 - from[0].1)
  if from.size == 1 { return (to[0].0 + x, to[0].1 + y, 10) }

  if from.size == 2 {
    // As complex numbers, the point is divided by one pair's difference and multiplied by the
    // other.
    (a, b) = (from[1].0 - from[0].0, from[1].1 - from[0].1)
    (c, d) = (to[1].0 - to[0].0, to[1].1 - to[0].1)
    (real, imaginary, norm) = (x * a + y * b, y * a - x * b, a * a + b * b)
    return (
      to[0].0 * norm + real * c - imaginary * d,
      to[0].1 * norm + real * d + imaginary * c,
      10 * norm,
    )
  }

  // Each pin is weighted by the area that the point makes with the other two.
  var u = 0, v = 0, total = 0
  for i in 0..3 {
    (p, q) = (from[(i + 1) % 3], from[(i + 2) % 3])
    weight = (p.0 - point.0) * (q.1 - point.1) - (p.1 - point.1) * (q.0 - point.0)
    u += weight * to[i].0
    v += weight * to[i].1
    total += weight
  }

  (u * total.sign(), v * total.sign(), 10 * total.abs())
}

fn pixel_under_center(x: Int, y: Int, from: [Place], to: [Place]) -> (Int, Int) {
  (u, v, denominator) = land((10 * x + 5, 10 * y + 5), from, to)
  (u.floor_div(denominator), v.floor_div(denominator))
}

// Returns the redrawn picture's bounds, and its ink in reading order. That's looked for beyond the
// bounds too.
pub fn plain_redraw(picture: Bitmap, from: [Place], to: [Place]) -> (Rect, List<(Int, Int)>) {
  (right, bottom) = (10 * picture.width, 10 * picture.height)
  corners = [(0, 0), (right, 0), (0, bottom), (right, bottom)].map(corner => land(corner, from, to))
  boxes = corners.map(((u, v, denominator)) => {
    (left, top) = (u.floor_div(denominator), v.floor_div(denominator))
    Rect { left, top, width: u.ceil_div(denominator) - left, height: v.ceil_div(denominator) - top }
  })

  bounds = boxes[0].union(boxes[1]).union(boxes[2]).union(boxes[3])
  var ink = Set.of(dots_of(picture).map(((x, y)) => pixel_under_center(x, y, from, to)))
  for y in bounds.top - 2..bounds.bottom() + 2 {
    for x in bounds.left - 2..bounds.right() + 2 {
      (u, v) = pixel_under_center(x, y, to, from)
      if picture.has(u, v) { ink.add((x, y)) }
    }
  }

  (bounds, ink.keys().sorted_by(((x, y)) => (y, x)))
}
