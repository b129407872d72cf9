import ./bitmap { Bitmap }
import ./plain_shading
import ./rect { Rect }
import ./report
import ./revision { Revision, Settings, examine, expect_swapped }
import ./samples { add_dots, negatives, patchwork, tiled }

fn listed_lines(found: Revision) -> List<Text> {
  report.plain_text(found)
    .lines()
    .filter(line => line.starts_with("Shading"))
    .map(line => copy line)
}

fn plain_lines(found: Revision) -> List<Text> {
  sheets = found.comparison
  (before, after) =
    (Bitmap.of(found.canvas, [sheets.before]), Bitmap.of(found.canvas, [sheets.after]))
  plain_shading.areas(before, after, sheets.tolerance).map(((box, counts)) => {
    "Shading {box.width}x{box.height} at {box.left},{box.top} may hide a change: "
      + "{counts.added} px added, {counts.removed} px removed"
  })
}

type Tolerance = Int where 0 <= it <= 12

// These put a sheet's corner at every place in a square.
type SmallArc = Int where 16 <= it < 48

test "the list has the areas of a plain model" (
  first: u32,
  second: u32,
  tolerance: Tolerance,
  arc: SmallArc,
) {
  settings = Settings { tolerance, max_shift: 5, arc }
  found = examine(tiled(patchwork(first)), tiled(patchwork(second)), settings)
  expect listed_lines(found) == plain_lines(found)
}

test "white marks on black get the areas of a plain model, either way round" (
  seed: u32,
  tolerance: Tolerance,
  arc: SmallArc,
) {
  (first, second) = negatives(seed)
  settings = Settings { tolerance, max_shift: 0, arc }
  forward = examine(tiled(first), tiled(second), settings)
  expect listed_lines(forward) == plain_lines(forward)
  expect_swapped(forward, examine(tiled(second), tiled(first), settings))
}

test "swapping the sheets swaps the counts of the same areas" (
  first: u32,
  second: u32,
  tolerance: Tolerance,
) {
  (before, after) = (tiled(patchwork(first)), tiled(patchwork(second)))
  settings = Settings { tolerance, max_shift: 9 }
  expect_swapped(examine(before, after, settings), examine(after, before, settings))
}

test "a dot in each block is shading once the tolerance reaches the far corner" {
  var before = Bitmap.blank(32, 32), after = Bitmap.blank(32, 32)
  add_dots(edit before, after.bounds(), 8, 8)
  after.fill(before.bounds())
  tolerance = each(9, 10, 11, 1 << 50)
  found = examine(tiled(before), tiled(after), Settings { tolerance, max_shift: 0, arc: 32 })
  expect found.shaded_areas.map(area => area.counts.added)
    == if tolerance == 9 { [] } else { [32 * 32 - 16] }
}

type Place = Int where 0 <= it < 14

// Shades just the squares in these columns and rows, and adds a pixel to each that has `true`.
fn examine_squares(squares: [(Place, Place, Bool)]) -> Revision {
  var before = Bitmap.blank(448, 448), after = Bitmap.blank(448, 448)
  for (column, row, is_changed) in squares {
    square = Rect { left: 32 * column, top: 32 * row, width: 32, height: 32 }
    add_dots(edit before, square, 2, 2)
    add_dots(edit after, square, 2, 2)
    if is_changed {
      after.fill(Rect { ..square.moved(1, 1), width: 1, height: 1 })
    }
  }

  examine(tiled(before), tiled(after), Settings { tolerance: 2, max_shift: 0, arc: 32 })
}

test "squares form the areas of a plain model" (squares: List<(Place, Place, Bool)>) {
  found = examine_squares(squares)
  expect listed_lines(found) == plain_lines(found)
}

test "areas that touch at either corner are one" {
  (upper, lower) = each((0, 3), (3, 0))
  expect listed_lines(examine_squares([(upper, 0, true), (lower, 3, false)]))
    == ["Shading 192x192 at 64,64 may hide a change: 1 px added, 0 px removed"]
}

test "an area that reaches left under another comes before it" {
  squares: List<(Place, Place, Bool)> = [
    (2, 0, true),
    (6, 0, true),
    (6, 3, true),
    (3, 4, true),
    (0, 4, true),
  ]
  expect listed_lines(examine_squares(squares)) == [
    "Shading 288x224 at 64,64 may hide a change: 4 px added, 0 px removed",
    "Shading 96x96 at 128,64 may hide a change: 1 px added, 0 px removed",
  ]
}

test "a black square isn't shaded if all that differs in it gets a cloud" {
  var before = Bitmap.blank(448, 448)
  before.fill(before.bounds())
  var after = copy before
  after.clear(Rect { left: 0, top: 200, width: 448, height: 248 })
  found = examine(tiled(before), tiled(after), Settings { tolerance: 2, max_shift: 0, arc: 32 })
  expect listed_lines(found)
    == ["Shading 448x96 at 96,256 may hide a change: 0 px added, 896 px removed"]
}
