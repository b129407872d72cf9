// A map like those of src/affine.stet, but in floats and whole pixels, for a search to adjust.
import ./affine { Affine, Axis }
import ./rect { Rect }

// One coordinate of where a point lands.
pub data Slope { across: F64, down: F64, start: F64 }

fn Slope.of_axis(axis: Axis) -> Slope {
  (across, down) = axis.rates()
  Slope { across, down, start: F64(axis.start) / F64(10 * axis.divisor) }
}

pub inline fn Slope.at(self, x: F64, y: F64) -> F64 { @across * x + @down * y + @start }

pub fn Slope.plus(self, other: Slope, times: F64) -> Slope {
  Slope {
    across: @across + times * other.across,
    down: @down + times * other.down,
    start: @start + times * other.start,
  }
}

fn Slope.after(self, first: Pose) -> Slope {
  Slope {
    across: @across * first.x.across + @down * first.y.across,
    down: @across * first.x.down + @down * first.y.down,
    start: @at(first.x.start, first.y.start),
  }
}

// Returns the least and the most that it is in a box whose corner is at 0,0.
pub fn Slope.range(self, width: F64, height: F64) -> (F64, F64) {
  (across, down) = (@across * width, @down * height)
  (@start + min(across, 0.0) + min(down, 0.0), @start + max(across, 0.0) + max(down, 0.0))
}

pub data Pose { x: Slope, y: Slope }

pub fn Pose.of_map(map: Affine) -> Pose {
  Pose { x: Slope.of_axis(map.x), y: Slope.of_axis(map.y) }
}

// Scales evenly about 0,0, and then moves.
pub fn Pose.new(scale: F64 = 1.0, right: F64 = 0.0, down: F64 = 0.0) -> Pose {
  Pose {
    x: Slope { across: scale, down: 0.0, start: right },
    y: Slope { across: 0.0, down: scale, start: down },
  }
}

pub inline fn Pose.at(self, x: F64, y: F64) -> (F64, F64) { (@x.at(x, y), @y.at(x, y)) }

pub fn Pose.then(self, next: Pose) -> Pose { Pose { x: next.x.after(self), y: next.y.after(self) } }

// Returns how many times larger it makes an area.
pub fn Pose.growth(self) -> F64 { @x.across * @y.down - @x.down * @y.across }

pub fn Pose.inverse(self) -> Pose {
  growth = @growth()
  Pose(1.0, -@x.start, -@y.start).then(Pose {
    x: Slope { across: @y.down / growth, down: -@x.down / growth, start: 0.0 },
    y: Slope { across: -@y.across / growth, down: @x.across / growth, start: 0.0 },
  })
}

// Returns the pixels of a sheet that are around where a box at 0,0 lands.
pub fn Pose.cover(self, width: F64, height: F64, sheet: Rect) -> Rect {
  (left, right) = clip(@x.range(width, height), sheet.left, sheet.right())
  (top, bottom) = clip(@y.range(width, height), sheet.top, sheet.bottom())
  Rect { left, top, width: right - left, height: bottom - top }
}

fn clip(range: (F64, F64), low: Int, high: Int) -> (Int, Int) {
  (range.0.floor().to_int_clamped(low, high), range.1.ceil().to_int_clamped(low, high))
}
