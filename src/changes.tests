import ./bitmap { Bitmap }
import ./samples { Sketch, dots_of, drawing, ink_of, slid, speckled, tiled, with_dots }

fn compare_pictures(before: Bitmap, after: Bitmap, tolerance: Size) -> Comparison {
  compare(tiled(before), tiled(after), tolerance)
}

// Lists the ink of `sheet` that's further than the tolerance from all the ink of `other`.
fn plain_far_ink(sheet: Bitmap, other: Bitmap, tolerance: Int) -> List<(Int, Int)> {
  other_dots = dots_of(other)
  dots_of(sheet).filter(((x, y)) => {
    other_dots.all(((u, v)) => (x - u) * (x - u) + (y - v) * (y - v) > tolerance * tolerance)
  })
}

type Tolerance = Int where 0 <= it <= 70

test "changes match a plain model" (sketch: Sketch, seed: u32, tolerance: Tolerance) {
  before = sketch.draw()
  after = Sketch { ..sketch, seed }.draw()
  added = plain_far_ink(after, before, tolerance)
  removed = plain_far_ink(before, after, tolerance)

  comparison = compare_pictures(before, after, tolerance)
  expect ink_of(comparison.added) == added and ink_of(comparison.removed) == removed
  expect comparison.totals() == Counts { added: added.size, removed: removed.size }
  expect compare_pictures(after, before, tolerance).totals()
    == Counts { added: removed.size, removed: added.size }
}

test "the tolerance is a disc that includes its rim, and crosses words" {
  tolerance = each(0..8)
  before = with_dots(130, 17, [(each(63, 64), 8)])
  var after = Bitmap.blank(130, 17)
  after.fill(after.bounds())
  expect ink_of(compare_pictures(before, after, tolerance).added)
    == plain_far_ink(after, before, tolerance)
}

test "a drawing that moved within the tolerance has no changes" {
  expect compare_pictures(drawing(1), slid(drawing(1), 3, 4), 5).totals() == Counts {}
  expect compare_pictures(drawing(1), slid(drawing(1), 3, 4), 4).totals() != Counts {}
}

test "no tolerance excuses ink on a blank sheet" {
  expect compare_pictures(Bitmap.blank(5, 5), with_dots(5, 5, [(4, 4)]), 1 << 50).totals()
    == Counts { added: 1 }
}

type Shift = Int where 0 <= it <= 20

test "the sheets' tiles needn't line up" (
  first: Sketch,
  second: Sketch,
  x: Shift,
  y: Shift,
  tolerance: Shift,
) {
  (before, after) = (first.draw(), second.draw())
  moved =
    with_dots(first.width + x, first.height + y, dots_of(before).map(dot => (dot.0 + x, dot.1 + y)))
  comparison = compare(tiled(before).moved(x, y), tiled(after), tolerance)
  expect ink_of(comparison.added) == plain_far_ink(after, moved, tolerance)
  expect ink_of(comparison.removed) == plain_far_ink(moved, after, tolerance)
}

test "changes are found across batches and parts" {
  (before, after) = (drawing(1), speckled(70, 280, 1))
  tolerance = each(2, 9)
  expect ink_of(compare_pictures(before, after, tolerance).added)
    == plain_far_ink(after, before, tolerance)
}

test "changes are found across laps" {
  lap = 8 << 16
  before = with_dots(2 * lap + 40, 1, [(lap - 1, 0), (2 * lap + 9, 0)])
  after = with_dots(2 * lap + 40, 1, [(5, 0), (lap + 1, 0), (lap + 30, 0), (2 * lap, 0)])
  expect ink_of(compare_pictures(before, after, 2).added) == [(5, 0), (lap + 30, 0), (2 * lap, 0)]
  expect ink_of(compare_pictures(before, after, 9).added) == [(5, 0), (lap + 30, 0)]
}
