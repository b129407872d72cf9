// Rectangles of pixels, and moves between them.

pub data Offset { x: Int = 0, y: Int = 0 }

pub data Rect { left: Int, top: Int, width: Size, height: Size }

pub fn Rect.right(self) -> Int { @left + @width }
pub fn Rect.bottom(self) -> Int { @top + @height }

pub spec fn Rect.holds(self, x: Int, y: Int) -> Bool {
  @left <= x < @left + @width and @top <= y < @top + @height
}

pub spec fn is_inside(inner: Rect, outer: Rect) -> Bool {
  outer.left <= inner.left
    and inner.left + inner.width <= outer.left + outer.width
    and outer.top <= inner.top
    and inner.top + inner.height <= outer.top + outer.height
}

pub fn Rect.covers(self, inner: Rect) -> Bool {
  claim result == is_inside(inner, self)

  @left <= inner.left
    and inner.right() <= @right()
    and @top <= inner.top
    and inner.bottom() <= @bottom()
}

// Counts the pixels that pass a test.
pub spec fn Rect.count(self, passes: fn(Int, Int) -> Bool) -> Int {
  range_list(0, @height).sum(y => range_list(0, @width).count(x => passes(@left + x, @top + y)))
}

pub fn Rect.moved(self, right: Int, down: Int) -> Rect {
  Rect { ..self, left: @left + right, top: @top + down }
}

pub fn Rect.grown(self, margin: Size) -> Rect {
  Rect {
    left: @left - margin,
    top: @top - margin,
    width: @width + 2 * margin,
    height: @height + 2 * margin,
  }
}

// Returns the smallest rectangle that holds both.
pub fn Rect.union(self, other: Rect) -> Rect {
  left = min(@left, other.left)
  top = min(@top, other.top)
  width = max(@right(), other.right()) - left
  height = max(@bottom(), other.bottom()) - top
  Rect { left, top, width, height }
}
