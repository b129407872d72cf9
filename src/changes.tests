import ./samples { Sketch, dots_of, drawing, slid, with_dots }

// Lists the ink of `sheet` that's further than the tolerance from all the ink of `other`.
fn far_ink(sheet: Bitmap, other: Bitmap, tolerance: Int) -> List<(Int, Int)> {
  other_dots = dots_of(other)
  dots_of(sheet).filter(((x, y)) => {
    other_dots.all(((u, v)) => (x - u) * (x - u) + (y - v) * (y - v) > tolerance * tolerance)
  })
}

type Tolerance = Int where 0 <= it <= 70

test "changes match a plain model" (sketch: Sketch, seed: u32, tolerance: Tolerance) {
  before = sketch.draw()
  after = Sketch { ..sketch, seed }.draw()
  added = far_ink(after, before, tolerance)
  removed = far_ink(before, after, tolerance)

  comparison = compare(before, after, tolerance)
  expect comparison.changed == with_dots(sketch.width, sketch.height, added + removed)
  expect comparison.totals() == Counts { added: added.size, removed: removed.size }
  expect compare(after, before, tolerance).totals()
    == Counts { added: removed.size, removed: added.size }
}

test "the tolerance is a disc that includes its rim, and crosses words" {
  tolerance = each(0..8)
  before = with_dots(130, 17, [(each(63, 64), 8)])
  var after = Bitmap.blank(130, 17)
  after.fill(after.bounds())
  expect dots_of(compare(before, after, tolerance).changed) == far_ink(after, before, tolerance)
}

test "a drawing that moved within the tolerance has no changes" {
  expect compare(drawing(1), slid(drawing(1), 3, 4), 5).totals() == Counts {}
  expect compare(drawing(1), slid(drawing(1), 3, 4), 4).totals() != Counts {}
}

test "no tolerance excuses ink on a blank sheet" {
  expect compare(Bitmap.blank(5, 5), with_dots(5, 5, [(4, 4)]), 1 << 50).totals()
    == Counts { added: 1 }
}
