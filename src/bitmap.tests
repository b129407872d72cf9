import ./samples { Height, Sketch, Width, dots_of, with_dots }
import ./rect { Rect }

test "a filled area can cross words" {
  var sheet = Bitmap.blank(130, 2)
  sheet.fill(Rect { left: 62, top: 1, width: 67, height: 1 })
  expect sheet.words == [0, 0, 0, 0b11, u64.max_value(), u64(1) << 63]
  expect sheet.count() == 67
  expect sheet.has(62, 1) and not sheet.has(61, 1) and not sheet.has(62, 2)
}

type Left = Int where -210 <= it <= 210
type Top = Int where -12 <= it <= 12

test "a crop has just the pixels in its area" (
  sketch: Sketch,
  left: Left,
  top: Top,
  width: Width,
  height: Height,
) {
  sheet = sketch.draw()
  moved = dots_of(sheet).map(((x, y)) => (x - left, y - top))
  kept = moved.filter(((x, y)) => 0 <= x < width and 0 <= y < height)
  expect sheet.crop(Rect { left, top, width, height }) == with_dots(width, height, kept)
}

test "halving with a quorum of one keeps every dot" (sketch: Sketch) {
  sheet = sketch.draw()
  dots = dots_of(sheet).map(((x, y)) => (x / 2, y / 2))
  expect sheet.halved(1) == with_dots((sheet.width + 1) / 2, (sheet.height + 1) / 2, dots)
}

test "halving keeps the blocks that have the quorum" (sketch: Sketch, quorum: Quorum) {
  sheet = sketch.draw()
  half = sheet.halved(quorum)
  for y in 0..half.height {
    for x in 0..half.width {
      votes = [0, 1, 2, 3].count(i => sheet.has(2 * x + i % 2, 2 * y + i / 2))
      expect half.has(x, y) == (votes >= quorum)
    }
  }
}
