// These check the rules on the finished picture, against the sheets as they were given.
import random
import ./bitmap { Bitmap }
import ./overlay { Paint }
import ./pins { pins_of, some_warp }
import ./plain_clouds
import ./plain_redraw { plain_redraw }
import ./png_reader { read_png }
import ./samples {
  Sketch, Skew, dots_of, drawing, ink_of, scanned, scattered, slid, speckled, tiled, with_dots,
}
import ./report
import ./rect { Rect }

fn examine_pictures(before: Bitmap, after: Bitmap, settings: Settings) -> Revision {
  examine(tiled(before), tiled(after), settings)
}

fn picture_of(found: Revision) -> List<List<Paint>> {
  drawn = found.draw()
  read_png(drawn.to_png(drawn.bounds())).map(row => row.map(index => Paint.all[index]))
}

fn placed_ink(sheet: Bitmap, place: Rect) -> Set<(Int, Int)> {
  Set.of(dots_of(sheet).map(((x, y)) => (x + place.left, y + place.top)))
}

fn is_near(ink: Set<(Int, Int)>, x: Int, y: Int, tolerance: Int) -> Bool {
  ink.any(((u, v)) => (x - u) * (x - u) + (y - v) * (y - v) <= tolerance * tolerance)
}

type Tolerance = Int where 0 <= it <= 4

test "all ink shows in its color, and each change is in a cloud" (
  first: Sketch,
  second: Sketch,
  tolerance: Tolerance,
) {
  (before, after) = (first.draw(), second.draw())
  settings = Settings { tolerance, max_shift: 5, is_boxed: each(false, true) }
  found = examine_pictures(before, after, settings)
  old_ink = placed_ink(before, found.comparison.before.bounds)
  expect_ink(found, old_ink, placed_ink(after, found.comparison.after.bounds), tolerance)
}

fn expect_ink(found: Revision, old_ink: Set<(Int, Int)>, new_ink: Set<(Int, Int)>, tolerance: Int) {
  picture = picture_of(found)
  var totals = Counts {}
  for (x, y) in old_ink.union(new_ink) {
    if not is_near(old_ink, x, y, tolerance) {
      expect picture[y][x] == :added and found.layout.grid.is_covered(x / 16, y / 16)
      totals.added += 1
    } else if not is_near(new_ink, x, y, tolerance) {
      expect picture[y][x] == :removed and found.layout.grid.is_covered(x / 16, y / 16)
      totals.removed += 1
    } else {
      expect picture[y][x] is :unchanged | :old_only | :new_only
    }
  }

  expect found.totals == totals
}

test "with pins too, all ink shows in its color, and each change is in a cloud" (seed: u32) {
  (before, after) = (Sketch { width: 30, height: 9, seed }, Sketch { width: 20, height: 24, seed })
  warp = some_warp(before.draw().bounds(), after.draw().bounds(), seed)
  settings = Settings { tolerance: none, max_shift: 5, pinned: warp }
  found = examine_pictures(before.draw(), after.draw(), settings)

  on_old = warp.pins.map(pin => (pin.before.x, pin.before.y))
  on_new = warp.pins.map(pin => (pin.after.x, pin.after.y))
  if warp.redraws_old {
    kept = found.comparison.after.bounds
    ink = plain_redraw(before.draw(), on_old, on_new).1
      .map(((x, y)) => (x + kept.left, y + kept.top))
    expect_ink(found, Set.of(ink), placed_ink(after.draw(), kept), 3)
  } else {
    kept = found.comparison.before.bounds
    ink = plain_redraw(after.draw(), on_new, on_old).1
      .map(((x, y)) => (x + kept.left, y + kept.top))
    expect_ink(found, placed_ink(before.draw(), kept), Set.of(ink), 3)
  }
}

// Expects the same clouds and shaded areas, with all counts swapped.
pub fn expect_swapped(forward: Revision, backward: Revision) {
  expect (forward.ignored.added, forward.ignored.removed)
    == (backward.ignored.removed, backward.ignored.added)
  expect forward.layout.clouds.map(c => (copy c.cells, c.counts.added, c.counts.removed))
    == backward.layout.clouds.map(c => (copy c.cells, c.counts.removed, c.counts.added))
  expect forward.shaded_areas.map(area => (area.bounds, area.counts.added, area.counts.removed))
    == backward.shaded_areas.map(area => (area.bounds, area.counts.removed, area.counts.added))
}

test "swapping the sheets and each pin's halves swaps the counts of the same clouds and areas" (
  seed: u32,
) {
  (first, second) = (speckled(50, 40, seed), Sketch { width: 60, height: 24, seed }.draw())
  warp = some_warp(first.bounds(), second.bounds(), seed)
  swapped = Warp(warp.pins.map(pin => pin.swapped()), second.bounds(), first.bounds())
  expect_swapped(
    examine_pictures(first, second, Settings { tolerance: 4, max_shift: 9, pinned: warp }),
    examine_pictures(second, first, Settings { tolerance: 4, max_shift: 9, pinned: swapped }),
  )
}

test "swapping the sheets swaps the counts of the same clouds" (first: Sketch, second: Sketch) {
  settings = Settings { tolerance: 1, max_shift: 9, is_boxed: each(false, true) }
  forward = examine_pictures(first.draw(), second.draw(), settings)
  expect_swapped(forward, examine_pictures(second.draw(), first.draw(), settings))
}

test "a change in any corner is ringed by a whole cloud" {
  (side, arc) = (each(1, 32, 33), each(16, 31))
  (x, y) = (each(0, side - 1), each(0, side - 1))
  settings = Settings { tolerance: 2, max_shift: 9, arc, is_boxed: each(false, true) }
  found = examine_pictures(Bitmap.blank(side, side), with_dots(side, side, [(x, y)]), settings)
  picture = picture_of(found)

  across = picture[found.comparison.after.bounds.top + y]
  down = picture.map(row => row[found.comparison.after.bounds.left + x])
  for line in [across[..], down[..]] {
    at = line.find(:added) else panic("the change isn't drawn")
    expect line[..at].has(:cloud) and line[at..].has(:cloud)
    expect line.first() == :paper and line.last() == :paper
  }
}

test "a shift beyond the limit is reported as a poor match" {
  (before, after) = (drawing(1), slid(drawing(1), 30, 30))
  expect examine_pictures(before, after, Settings { tolerance: 2, max_shift: 10 }).is_poor_match
  expect not examine_pictures(before, after, Settings { tolerance: 2, max_shift: 30 }).is_poor_match
}

// Returns a small sheet and one that's like it, which may be too small or too blank to fit.
fn rescanned(sketch: Sketch, seed: u32) -> (Bitmap, Bitmap) {
  var rng = random.new(seed)
  skew = Skew { degrees: 4.0 * rng.float() - 2.0, right: 4.0 * rng.float(), lower: rng.float() }
  (sketch.draw(), scanned(sketch.draw(), skew))
}

// Returns no pins, pins that move nothing, or any pins at all.
fn rough_pins(sheet: Rect, seed: u32) -> Warp? {
  match seed % 3 {
    0 => none
    1 => Warp(pins_of("1,1:1,1"), sheet, sheet)
    else => some_warp(sheet, sheet, seed)
  }
}

pub fn differing_pixels(found: Revision) -> Counts {
  (before, after) =
    (Set.of(ink_of(found.comparison.before)), Set.of(ink_of(found.comparison.after)))
  Counts { added: after.difference(before).size, removed: before.difference(after).size }
}

test "fitting leaves fewer differing pixels, or changes nothing" (sketch: Sketch, seed: u32) {
  set_time_limit(120s)
  (before, after) = rescanned(sketch, seed)
  settings = Settings { tolerance: none, max_shift: 5, pinned: rough_pins(before.bounds(), seed) }
  unfitted = examine_pictures(before, after, settings)
  fitted = examine_pictures(before, after, Settings { ..settings, fits: true })
  (with_fit, without_fit) = (differing_pixels(fitted), differing_pixels(unfitted))
  if with_fit.added + with_fit.removed >= without_fit.added + without_fit.removed {
    expect report.plain_text(fitted) == report.plain_text(unfitted)
  }
}

test "swapping swaps the counts of the same clouds, with fitting too" (sketch: Sketch, seed: u32) {
  set_time_limit(120s)
  (first, second) = rescanned(sketch, seed)
  pinned = rough_pins(first.bounds(), seed)
  swapped = pinned.map(warp => {
    Warp(warp.pins.map(pin => pin.swapped()), second.bounds(), first.bounds())
  })

  settings = Settings { tolerance: 0, max_shift: 5, fits: true }
  expect_swapped(
    examine_pictures(first, second, Settings { ..settings, pinned }),
    examine_pictures(second, first, Settings { ..settings, pinned: swapped }),
  )
}

test "boxes leave the lining up, the totals, the ignored counts and the shaded areas as they were" (
  seed: u32,
) {
  set_time_limit(120s)
  before = speckled(100, 70, seed).crop(scattered(seed).bounds())
  var after = scanned(before, Skew { degrees: F64(seed % 2), right: 3.0 })
  for (left, top) in dots_of(scattered(seed)) {
    after.fill(Rect { left, top, width: 9, height: 2 })
  }

  settings = Settings {
    tolerance: 3,
    max_shift: 5,
    pinned: rough_pins(before.bounds(), seed),
    fits: seed % 5 == 0,
  }

  plain = examine_pictures(before, after, settings)
  boxed = examine_pictures(before, after, Settings { ..settings, is_boxed: true })
  expect boxed.layout.clouds.map(cloud => copy cloud.cells)
    == plain_clouds.boxed(plain.layout.clouds.map(cloud => copy cloud.cells))
  expect apart_from_clouds(boxed) == apart_from_clouds(plain)
}

// Returns the list's lines without the numbered ones, and without the number of clouds.
fn apart_from_clouds(found: Revision) -> List<Text> {
  report.plain_text(found).lines().filter_map(line => {
    if not line[0].is_digit() { return some(Text(line)) }
    if line.contains("cloud") { Text(try line.cut(':').1) } else { none }
  })
}
