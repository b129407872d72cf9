import ./bitmap { Rect }
import ./samples { Sketch, dots_of, drawing, slid, with_dots }

fn plain_mismatches(before: Bitmap, after: Bitmap, offset: Offset) -> Int {
  dots_of(before).count(((x, y)) => not after.has(x + offset.x, y + offset.y))
    + dots_of(after).count(((x, y)) => not before.has(x - offset.x, y - offset.y))
}

type Shift = Int where -40 <= it <= 40

test "counting by words agrees with counting by pixels" (first: Sketch, second: Sketch, x: i8) {
  (before, after) = (first.draw(), second.draw())
  offsets = [Offset { x, y: -2 }, Offset { x, y: 3 }, Offset { x: 64, y: 0 }]
  expect count_mismatches(before, after, offsets)
    == offsets.map(offset => plain_mismatches(before, after, offset))
}

test "small sheets get the best offset of all" (first: Sketch, second: Sketch) {
  (before, after) = (first.draw(), second.draw())
  fewest = plain_mismatches(before, after, find_offset(before, after, 2))
  for x in -2..=2 {
    for y in -2..=2 {
      expect fewest <= plain_mismatches(before, after, Offset { x, y })
    }
  }
}

test "halving finds the shift of a revised drawing" (seed: u32, x: Shift, y: Shift) {
  before = drawing(seed)
  var after = slid(before, x, y)
  after.fill(Rect { left: 150, top: 100, width: 12, height: 9 })
  expect find_offset(before, after, 40, budget: 100_000) == Offset { x, y }
}

test "a search by halving is symmetric, within its limit, and no worse than staying put" (
  first: Sketch,
  second: Sketch,
  max_shift: u8,
) {
  (before, after) = (first.draw(), second.draw())
  offset = find_offset(before, after, max_shift, budget: 0)
  expect find_offset(after, before, max_shift, budget: 0) == Offset { x: -offset.x, y: -offset.y }
  expect offset.x.abs() <= max_shift and offset.y.abs() <= max_shift
  expect plain_mismatches(before, after, offset) <= plain_mismatches(before, after, Offset {})
}

test "a tie is settled the same way from either side" {
  one = with_dots(9, 1, [(4, 0)])
  two = with_dots(9, 1, [(2, 0), (6, 0)])
  expect find_offset(one, two, 5) == Offset { x: -2 }
  expect find_offset(two, one, 5) == Offset { x: 2 }
}

test "blank and equal sheets stay put" {
  expect find_offset(Bitmap.blank(320, 240), drawing(1), 1 << 50, budget: 100_000) == Offset {}
  expect find_offset(drawing(1), drawing(1), 1 << 50, budget: 100_000) == Offset {}
}
