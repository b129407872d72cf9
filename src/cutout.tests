import ./samples { Height, Sketch, Width, dots_of, ink_of, tiled, with_dots }
import ./surface { Row }

// Paints an area strip by strip, and lists the ink that lands in it, in reading order.
fn painted(sheet: Sheet, area: Rect) -> List<(Int, Int)> {
  var cutout = Cutout(sheet, area), dots = List<(Int, Int)>()
  for top in area.top..area.bottom() by 8 {
    var row = Row.blank(area.width.ceil_div(8) + 2)  // A tile that's out of range would panic.
    cutout.paint(top, 1, edit row)
    for number, pixels in row.tiles {
      for i in 0..64 {
        if tile.has(pixels, i % 8, i / 8) {
          dots.push((area.left + 8 * (number - 1) + i % 8, top + i / 8))
        }
      }
    }
  }

  within(dots, area).sorted_by(((x, y)) => (y, x))
}

fn within(dots: [(Int, Int)], area: Rect) -> List<(Int, Int)> {
  dots.filter(((x, y)) => area.left <= x < area.right() and area.top <= y < area.bottom())
}

type Top = Int where -12 <= it <= 24

test "an area is painted with just its ink" (
  sketch: Sketch,
  left: i8,
  top: Top,
  width: Width,
  height: Height,
) {
  area = Rect { left, top, width, height }
  sheet = tiled(sketch.draw()).moved(3, -2)
  expect painted(sheet, area) == within(ink_of(sheet), area)
}

test "an area can cross laps" {
  lap = 8 << 16
  picture =
    with_dots(2 * lap + 9, 10, [(3, 0), (lap - 1, 1), (lap, 1), (lap - 2, 9), (2 * lap + 8, 9)])
  expect painted(tiled(picture), picture.bounds().grown(3)) == dots_of(picture)
}
