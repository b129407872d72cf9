import ./png_reader { read_png }
import ./samples { Sketch, Width, ink_of, tiled }
import ./rect { Rect }

table plain_paint(is_old: Bool, is_new: Bool, is_changed: Bool, is_marked: Bool) -> Paint {
  true  | true  | _     | _     => :unchanged
  true  | false | true  | _     => :removed
  true  | false | false | _     => :old_only
  false | true  | true  | _     => :added
  false | true  | false | _     => :new_only
  false | false | _     | true  => :cloud
  false | false | _     | false => :paper
}

test "every pixel gets its color, and marks pass behind ink" (
  sketch: Sketch,
  seeds: (u32, u32),
  left: i8,
  width: Width,
) {
  before = sketch.draw()
  after = Sketch { ..sketch, seed: seeds.0 }.draw()
  marks = Sketch { ..sketch, seed: seeds.1 }.draw()
  comparison = changes.compare(tiled(before), tiled(after), 2)
  changed = ink_of(comparison.added) + ink_of(comparison.removed)

  area = Rect { left, top: -1, width, height: sketch.height + 2 }
  rows = read_png(Overlay(comparison, tiled(marks)).to_png(area))
  expect rows.size == area.height and rows[0].size == width
  for y in area.top..area.bottom() {
    for x in left..area.right() {
      is_changed = changed.has((x, y))
      expect Paint.all[rows[y - area.top][x - left]]
        == plain_paint(before.has(x, y), after.has(x, y), is_changed, marks.has(x, y))
    }
  }
}
