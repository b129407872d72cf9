import random
import ./bitmap { Bitmap }
import ./png_reader { read_png }
import ./samples { Sketch, Width, ink_of, speckled, tiled }
import ./rect { Rect }

table plain_paint(is_old: Bool, is_new: Bool, is_changed: Bool, is_marked: Bool) -> Paint {
  true  | true  | _     | _     => :unchanged
  true  | false | true  | _     => :removed
  true  | false | false | _     => :old_only
  false | true  | true  | _     => :added
  false | true  | false | _     => :new_only
  false | false | _     | true  => :cloud
  false | false | _     | false => :paper
}

test "every pixel gets its color, and marks pass behind ink" (
  sketch: Sketch,
  seeds: (u32, u32),
  left: i8,
  width: Width,
) {
  before = sketch.draw()
  after = Sketch { ..sketch, seed: seeds.0 }.draw()
  marks = Sketch { ..sketch, seed: seeds.1 }.draw()
  comparison = changes.compare(tiled(before), tiled(after), 2)
  changed = ink_of(comparison.added) + ink_of(comparison.removed)

  area = Rect { left, top: -1, width, height: sketch.height + 2 }
  rows = read_png(Overlay { comparison, marks: tiled(marks) }.to_png(area))
  expect rows.size == area.height and rows[0].size == width
  for y in area.top..area.bottom() {
    for x in left..area.right() {
      is_changed = changed.has((x, y))
      expect Paint.all[rows[y - area.top][x - left]]
        == plain_paint(before.has(x, y), after.has(x, y), is_changed, marks.has(x, y))
    }
  }
}

fn reads_back(before: Bitmap, after: Bitmap, marks: Bitmap, tolerance: Size, area: Rect) -> Bool {
  comparison = changes.compare(tiled(before), tiled(after), tolerance)
  changed = Bitmap.of(after.bounds(), [comparison.added, comparison.removed])
  expected = List.filled_by(area.height, i => List.filled_by(area.width, j => {
    (x, y) = (area.left + j, area.top + i)
    u8(Int(plain_paint(before.has(x, y), after.has(x, y), changed.has(x, y), marks.has(x, y))))
  }))

  read_png(Overlay { comparison, marks: tiled(marks) }.to_png(area)) == expected
}

fn bars(seed: u32) -> Bitmap {
  var rng = random.new(seed), sheet = Bitmap.blank(1400, 11)
  for _ in 0..rng.below(12) {
    (left, top) = (rng.below(1400), rng.below(11))
    sheet.fill(Rect {
      left,
      top,
      width: 1 + rng.below(1400 - left),
      height: 1 + rng.below(min(11 - top, 3)),
    })
  }

  sheet
}

test "long runs of every paint read back" (seeds: (u32, u32, u32), left: i8) {
  area = Rect { left, top: 0, width: 1301, height: 11 }
  expect reads_back(bars(seeds.0), bars(seeds.1), bars(seeds.2), 1, area)
}

test "speckle of every paint reads back" {
  (before, after, marks) = (speckled(700, 17, 1), speckled(700, 17, 2), speckled(700, 17, 3))
  expect reads_back(
    before,
    after,
    each(marks, Bitmap.blank(700, 17)),
    each(0, 1, 9),
    after.bounds(),
  )
}

test "an area's pieces cover it once, from the top" (top: i8, height: u8) {
  comparison = changes.compare(tiled(bars(1)), tiled(bars(2)).moved(0, 3), 0)
  area = Rect { left: 5, top, width: 200_000, height: Int(height) + 1 }
  var y = area.top
  for piece in Overlay { comparison, marks: tiled(bars(3)) }.split(area) {
    expect piece == Rect { ..area, top: y, height: piece.height } and 1 <= piece.height <= 24
    y += piece.height
  }

  expect y == area.bottom()
}
