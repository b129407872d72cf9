// These check the rules on the finished picture, against the sheets as they were given.
import ./bitmap { Bitmap }
import ./overlay { Paint }
import ./png_reader { read_png }
import ./samples { Sketch, dots_of, drawing, slid, tiled, with_dots }
import ./rect { Rect }

fn examine_pictures(before: Bitmap, after: Bitmap, settings: Settings) -> Revision {
  examine(tiled(before), tiled(after), settings)
}

fn picture_of(found: Revision) -> List<List<Paint>> {
  drawn = found.draw()
  read_png(drawn.to_png(drawn.bounds())).map(row => row.map(index => Paint.all[index]))
}

fn placed_ink(sheet: Bitmap, place: Rect) -> Set<(Int, Int)> {
  Set.of(dots_of(sheet).map(((x, y)) => (x + place.left, y + place.top)))
}

fn is_near(ink: Set<(Int, Int)>, x: Int, y: Int, tolerance: Int) -> Bool {
  ink.any(((u, v)) => (x - u) * (x - u) + (y - v) * (y - v) <= tolerance * tolerance)
}

type Tolerance = Int where 0 <= it <= 4

test "all ink shows in its color, and each change is in a cloud" (
  first: Sketch,
  second: Sketch,
  tolerance: Tolerance,
) {
  (before, after) = (first.draw(), second.draw())
  found = examine_pictures(before, after, Settings { tolerance, max_shift: 5 })
  picture = picture_of(found)
  old_ink = placed_ink(before, found.comparison.before.bounds)
  new_ink = placed_ink(after, found.comparison.after.bounds)

  var totals = Counts {}
  for (x, y) in old_ink.union(new_ink) {
    if not is_near(old_ink, x, y, tolerance) {
      expect picture[y][x] == :added and found.layout.grid.is_covered(x / 16, y / 16)
      totals.added += 1
    } else if not is_near(new_ink, x, y, tolerance) {
      expect picture[y][x] == :removed and found.layout.grid.is_covered(x / 16, y / 16)
      totals.removed += 1
    } else {
      expect picture[y][x] is :unchanged | :old_only | :new_only
    }
  }

  expect found.totals == totals
}

test "swapping the sheets swaps the counts of the same clouds" (first: Sketch, second: Sketch) {
  settings = Settings { tolerance: 1, max_shift: 9 }
  forward = examine_pictures(first.draw(), second.draw(), settings)
  backward = examine_pictures(second.draw(), first.draw(), settings)
  expect forward.layout.clouds.map(c => (copy c.cells, c.counts.added, c.counts.removed))
    == backward.layout.clouds.map(c => (copy c.cells, c.counts.removed, c.counts.added))
}

test "a change in any corner is ringed by a whole cloud" {
  (side, arc) = (each(1, 32, 33), each(16, 31))
  (x, y) = (each(0, side - 1), each(0, side - 1))
  settings = Settings { tolerance: 2, max_shift: 9, arc }
  found = examine_pictures(Bitmap.blank(side, side), with_dots(side, side, [(x, y)]), settings)
  picture = picture_of(found)

  across = picture[found.comparison.after.bounds.top + y]
  down = picture.map(row => row[found.comparison.after.bounds.left + x])
  for line in [across[..], down[..]] {
    at = line.find(:added) else panic("the change isn't drawn")
    expect line[..at].has(:cloud) and line[at..].has(:cloud)
    expect line.first() == :paper and line.last() == :paper
  }
}

test "a shift beyond the limit is reported as a poor match" {
  (before, after) = (drawing(1), slid(drawing(1), 30, 30))
  expect examine_pictures(before, after, Settings { tolerance: 2, max_shift: 10 }).is_poor_match
  expect not examine_pictures(before, after, Settings { tolerance: 2, max_shift: 30 }).is_poor_match
}
