import random
import ./bitmap { Bitmap }
import ./plain_align
import ./bitmap
import ./samples { Sketch, drawing, plain_mismatches, slid, tiled, with_dots }
import ./rect { Rect }

fn offset_of(
  before: Bitmap,
  after: Bitmap,
  max_shift: Size,
  budget: Size = default_budget,
) -> Offset {
  find_offset(tiled(before), tiled(after), max_shift, budget)
}

type Shift = Int where -40 <= it <= 40

test "small sheets get the best offset of all" (first: Sketch, second: Sketch) {
  (before, after) = (first.draw(), second.draw())
  fewest = plain_mismatches(before, after, offset_of(before, after, 2))
  for x in -2..=2 {
    for y in -2..=2 {
      expect fewest <= plain_mismatches(before, after, Offset { x, y })
    }
  }
}

test "halving finds the shift of a revised drawing" (seed: u32, x: Shift, y: Shift) {
  before = drawing(seed)
  var after = slid(before, x, y)
  after.fill(Rect { left: 150, top: 100, width: 12, height: 9 })
  expect offset_of(before, after, 40, budget: 100_000) == Offset { x, y }
}

test "a search by halving is symmetric, within its limit, and no worse than staying put" (
  first: Sketch,
  second: Sketch,
  max_shift: u8,
) {
  (before, after) = (first.draw(), second.draw())
  offset = offset_of(before, after, max_shift, budget: 0)
  expect offset_of(after, before, max_shift, budget: 0) == Offset { x: -offset.x, y: -offset.y }
  expect offset.x.abs() <= max_shift and offset.y.abs() <= max_shift
  expect plain_mismatches(before, after, offset) <= plain_mismatches(before, after, Offset {})
}

test "a tie is settled the same way from either side" {
  one = with_dots(9, 1, [(4, 0)])
  two = with_dots(9, 1, [(2, 0), (6, 0)])
  expect offset_of(one, two, 5) == Offset { x: -2 }
  expect offset_of(two, one, 5) == Offset { x: 2 }
}

test "blank and equal sheets stay put" {
  expect offset_of(Bitmap.blank(320, 240), drawing(1), 1 << 50, budget: 100_000) == Offset {}
  expect offset_of(drawing(1), drawing(1), 1 << 50, budget: 100_000) == Offset {}
}

test "heavy speckle doesn't spoil the search by halving" {
  var before = Bitmap.blank(320, 240), rng = random.new(each(1..6))
  before.fill(Rect { left: 60, top: 50, width: 150, height: 30 })
  before.fill(Rect { left: 60, top: 50, width: 30, height: 120 })
  var after = slid(before, 13, -21)

  speck = Rect { left: 0, top: 0, width: 1, height: 1 }
  for _ in 0..40_000 {
    before.fill(speck.moved(rng.below(320), rng.below(240)))
    after.fill(speck.moved(rng.below(320), rng.below(240)))
  }

  // The speckle didn't slide with the drawing, so other offsets can beat the drawing's own shift.
  found = offset_of(before, after, 40, budget: 100_000)
  fewest = plain_mismatches(before, after, found)
  expect fewest <= plain_mismatches(before, after, Offset { x: 13, y: -21 })
  for x in found.x - 1..=found.x + 1 {
    for y in found.y - 1..=found.y + 1 {
      expect fewest <= plain_mismatches(before, after, Offset { x, y })
    }
  }
}

test "halving finds the shift of a sheet that's dithered all over" {
  var rng = random.new(each(1..6))
  texture = with_dots(400, 320, List.filled_by(70_000, _ => (rng.below(400), rng.below(320))))
  view = Rect { left: 40, top: 40, width: 320, height: 240 }
  expect offset_of(texture.crop(view), texture.crop(view.moved(-13, 21)), 40, budget: 100_000)
    == Offset { x: 13, y: -21 }
}

test "the search finds the plain one's offset" (
  first: Sketch,
  second: Sketch,
  max_shift: u8,
  budget: u16,
) {
  for after in [second.draw(), Sketch { ..first, seed: second.seed }.draw()] {
    expect offset_of(first.draw(), after, max_shift, budget)
      == plain_align.find_offset(first.draw(), after, max_shift, budget)
  }
}

test "the search finds the plain one's offset on sheets of several stripes" (
  seeds: (u32, u32),
  x: Shift,
  y: Shift,
) {
  before = drawing(seeds.0)
  for after in [slid(before, x, y), drawing(seeds.1)] {
    expect offset_of(before, after, 30, 100_000)
      == plain_align.find_offset(before, after, 30, 100_000)
  }
}

type Pattern = rising_hatch | falling_hatch | cross_hatch | rows | columns | grid | dots
type Spacing = Int where 6 <= it <= 40

fn Pattern.has(self, spacing: Spacing, x: Int, y: Int) -> Bool {
  (is_rising, is_falling) = ((x + y) % spacing < 2, (x - y).floor_mod(spacing) < 2)
  (is_row, is_column) = (y % spacing < 2, x % spacing < 2)
  match self {
    :rising_hatch => is_rising
    :falling_hatch => is_falling
    :cross_hatch => is_rising or is_falling
    :rows => is_row
    :columns => is_column
    :grid => is_row or is_column
    :dots => is_row and is_column
  }
}

// A drawing with a pattern behind all of it but its border.
fn patterned(seed: u32, pattern: Pattern, spacing: Spacing) -> Bitmap {
  var sheet = drawing(seed)
  for top in 40..200 {
    for left in 40..280 {
      if pattern.has(spacing, left, top) { sheet.fill(Rect { left, top, width: 1, height: 1 }) }
    }
  }

  sheet
}

test "the shift of a revised drawing is found, whatever pattern is behind it" (
  seed: u32,
  spacing: Spacing,
  x: Shift,
  y: Shift,
) {
  for pattern in Pattern.all {
    before = patterned(seed, pattern, spacing)
    var after = slid(before, x, y)
    after.fill(Rect { left: 150, top: 100, width: 12, height: 9 })
    expect offset_of(before, after, 40, budget: 100_000) == Offset { x, y }
  }
}

test "probes cover all that they can of a range, around any offset in it" (
  sides: [u16; 2],
  places: [u16; 2],
) {
  (width, height) = (Int(sides[0]) + 1, Int(sides[1]) + 1)
  whole = Rect { left: -900, top: -5, width, height }
  range = OffsetRange {
    low: Offset { x: whole.left, y: whole.top },
    high: Offset { x: whole.right() - 1, y: whole.bottom() - 1 },
  }

  center = Offset { x: whole.left + places[0] % width, y: whole.top + places[1] % height }
  area = range.near(center)
  expect whole.covers(area) and (area.width, area.height) == (min(width, 2049), min(height, 2049))
  expect area.covers(Rect { left: center.x, top: center.y, width: 1, height: 1 })
}
