// Finds three pins that line two sheets up.
import ./affine { Point, Triangle }
import ./pins { Pin, Warp }
import ./pose { Pose }
import ./rect { Rect }
import ./search
import ./sheet { Sheet }

// Pins are chosen from a grid with this many steps along each side.
const grid_steps = 32

// Starts from the rough pins, or else from the sheets as they lie. What it finds may be no better.
pub fn find_warp(before: Sheet, after: Sheet, rough: Warp?, max_shift: Size) -> Warp? {
  // The same sheet of a pair is always the one that moves, so swapping them swaps the pins' halves.
  moves_old = if rough is some(warp) and warp.pins.any(pin => pin.before != pin.after) {
    warp.redraws_old
  } else {
    not after.comes_before(before)
  }

  start = if rough is some(warp) { Pose.of_map(warp.forward) } else { Pose() }
  found = if moves_old {
    try find_pins(before, after, start, max_shift)
  } else {
    (try find_pins(after, before, start, max_shift)).map(pin => pin.swapped())
  }

  some(Warp(found, before.bounds, after.bounds)) catch pins.Refused(_) { none }
}

fn find_pins(moving: Sheet, fixed: Sheet, start: Pose, max_shift: Size) -> List<Pin>? {
  pose = try search.find_pose(moving, fixed, start, max_shift)
  choices = pins_on_both(pose, moving.bounds, fixed.bounds)

  // The further apart they are, the less it matters that they're rounded.
  a = try choices.min_by(pin => pin.before.x + pin.before.y)
  b = try choices.max_by(
    pin => (pin.before.x - a.before.x).abs() - (pin.before.y - a.before.y).abs()
  )
  c = try choices.max_by(pin => Triangle { a: a.before, b: b.before, c: pin.before }.area().abs())
  [a, b, c]
}

// Returns pins that follow a pose, all over the part of the moving sheet that lands on the other.
fn pins_on_both(pose: Pose, moving: Rect, fixed: Rect) -> List<Pin> {
  area = pose.inverse().cover(F64(fixed.width), F64(fixed.height), moving)
  var found = List<Pin>()
  for row in 0..=grid_steps {
    for column in 0..=grid_steps {
      x = area.left + area.width * column / grid_steps
      y = area.top + area.height * row / grid_steps
      (u, v) = pose.at(F64(x), F64(y))
      landing = Point { x: in_tenths(u), y: in_tenths(v) }
      if pins.is_on(landing, fixed) {
        found.push(Pin { before: Point { x: 10 * x, y: 10 * y }, after: landing })
      }
    }
  }

  found
}

fn in_tenths(pixels: F64) -> Int {
  (10.0 * pixels).round().to_int() else panic("a pose is wild")
}
