import sim
import tasks
import ./samples { Height, Sketch, Width, dots_of, ink_of, speckled, tiled, with_dots }
import ./rect { Rect }

const lap = 8 << 16

type Left = Int where -210 <= it <= 210
type Top = Int where -12 <= it <= 12

test "tiles hold just a picture's ink" (sketch: Sketch) {
  picture = sketch.draw()
  expect ink_of(tiled(picture)) == dots_of(picture)
  expect tiled(picture).ink == picture.count()
}

test "a sheet can be wider than 16 bits of columns" {
  dots = [(0, 0), (511, 0), (512, 0), (lap - 1, 0), (lap, 1), (3 * lap + 9, 1), (3 * lap, 8)]
  sheet = tiled(with_dots(3 * lap + 10, 9, dots))
  expect ink_of(sheet) == dots
  expect sheet.count_in(Rect { left: lap - 1, top: 0, width: 2 * lap + 10, height: 9 }) == 3
}

test "an area's ink is counted" (
  sketch: Sketch,
  left: Left,
  top: Top,
  width: Width,
  height: Height,
) {
  area = Rect { left, top, width, height }
  expect tiled(sketch.draw()).count_in(area) == sketch.draw().crop(area).count()
}

test "halving agrees with the plain version" (sketch: Sketch, quorum: tile.Quorum) {
  expect tiled(sketch.draw()).halved(quorum) == tiled(sketch.draw().halved(quorum))
}

test "halving crosses parts and laps" {
  picture =
    each(speckled(9, 530, 1), with_dots(3 * lap, 2, [(lap - 1, 0), (lap + 2, 1), (2 * lap, 1)]))
  expect tiled(picture).halved(1) == tiled(picture.halved(1))
}

test "sheets of one size are ordered by their rows" (sketch: Sketch, seed: u32) {
  (first, second) = (sketch.draw(), Sketch { ..sketch, seed }.draw())
  expect tiled(first).comes_before(tiled(second)) == (first.words < second.words)
}

// Builds a sheet of 13 by 13 pixels, with one tile in its lower band.
fn with_lower_tile(column: Int, pixels: u64) -> Sheet {
  Sheet.build(Rect { left: 0, top: 0, width: 13, height: 13 }, (_, _, edit part) => {
    part.add_tiles([])
    part.add_tiles([(column, pixels)])
  })
}

test "a sheet can have ink up to its edges, but not past them" {
  expect ink_of(with_lower_tile(1, u64(0x08) << 32)) == [(12, 12)]

  sim.allow_panics(1)
  (column, pixels) = each((1, u64(0x04) << 32), (0, u64(0x08) << 40), (2, u64(0x80)))
  expect tasks.isolated(() => with_lower_tile(column, pixels).ink) fails tasks.StopReport { .. }
}
