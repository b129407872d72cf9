// These read the list as a user's script would.
import ./bitmap { Bitmap }
import ./pins { some_warp }
import ./revision { Settings, differing_pixels, examine }
import ./samples { Sketch, dots_of, negatives, patchwork, tiled }

// Reads the "3 px added, 4 px removed" that follows a line's colon.
fn counts_on(line: Str) -> Counts? {
  words = (try line.cut(':').1).words().list()
  [added, "px", "added,", removed, "px", ..] = words else return none
  Counts { added: try added.parse_digits(10), removed: try removed.parse_digits(10) }
}

// Adds up all that's counted after the line of totals, which only repeats the clouds' counts.
fn counted_by(found: Revision) -> Counts {
  var total = Counts {}
  for counts in plain_text(found).lines().filter_map(counts_on)[1..] {
    expect counts != Counts {}
    total.add(counts)
  }

  total
}

// Returns two sheets that differ by white marks, by black ones, or altogether.
fn revised(seed: u32, marks: Sketch) -> (Bitmap, Bitmap) {
  if marks.seed % 3 == 1 { return negatives(seed) }

  before = patchwork(seed)
  if marks.seed % 3 == 0 { return (before, patchwork(marks.seed)) }

  var after = before.crop(before.bounds().union(marks.draw().bounds()))
  for (left, top) in dots_of(marks.draw()) { after.fill(Rect { left, top, width: 1, height: 1 }) }
  (before, after)
}

type Tolerance = Int where 0 <= it <= 12

test "the list counts every differing pixel exactly once" (
  seed: u32,
  marks: Sketch,
  tolerance: Tolerance,
  is_boxed: Bool,
  is_pinned: Bool,
) {
  set_time_limit(120s)
  (before, after) = revised(seed, marks)
  pinned = if is_pinned { some(some_warp(before.bounds(), after.bounds(), seed)) } else { none }
  settings = Settings { tolerance, max_shift: 5, is_boxed, pinned }
  found = examine(tiled(before), tiled(after), settings)
  expect counted_by(found) == differing_pixels(found)
}
