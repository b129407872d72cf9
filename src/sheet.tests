import ./samples { Height, Sketch, Width, dots_of, ink_of, tiled, with_dots }
import ./rect { Rect }

type Left = Int where -210 <= it <= 210
type Top = Int where -12 <= it <= 12

test "tiles hold just a picture's ink" (sketch: Sketch) {
  picture = sketch.draw()
  expect ink_of(tiled(picture)) == dots_of(picture)
  expect tiled(picture).ink == picture.count()
}

test "a sheet can be wider than 16 bits of columns" {
  lap = 8 << 16
  dots = [(0, 0), (511, 0), (512, 0), (lap - 1, 0), (lap, 1), (3 * lap + 9, 1), (3 * lap, 8)]
  sheet = tiled(with_dots(3 * lap + 10, 9, dots))
  expect ink_of(sheet) == dots
  expect sheet.count_in(Rect { left: lap - 1, top: 0, width: 2 * lap + 10, height: 9 }) == 3
}

test "an area's ink is counted" (
  sketch: Sketch,
  left: Left,
  top: Top,
  width: Width,
  height: Height,
) {
  area = Rect { left, top, width, height }
  expect tiled(sketch.draw()).count_in(area) == sketch.draw().crop(area).count()
}
