import random
import ./bitmap { Bitmap }
import ./rect { Rect }
import ./samples { Sketch, plain_mismatches, slid, speckled, tiled }

test "counting by words agrees with counting by pixels" (first: Sketch, second: Sketch, x: i8) {
  (before, after) = (first.draw(), second.draw())
  offsets = [Offset { x, y: -2 }, Offset { x, y: 3 }, Offset { x: 64, y: 0 }]
  expect count(tiled(before), tiled(after), offsets, offsets.size)
    == offsets.map(offset => plain_mismatches(before, after, offset))
}

test "offsets that share a window are each counted, across batches and parts" {
  (before, after) = (speckled(70, 270, 1), speckled(61, 281, 2))
  offsets = List.filled_by(22, i => Offset { x: i / 2 - 3, y: i * 7 % 11 - 9 })
  expect count(tiled(before), tiled(after), offsets, offsets.size)
    == offsets.map(offset => plain_mismatches(before, after, offset))
}

// A tall sheet whose ink is in a few clumps, so that some stripes mislead about the rest.
fn clumped(seed: u32) -> Bitmap {
  var rng = random.new(seed), picture = Bitmap.blank(12, 1400)
  for _ in 0..rng.below(40) {
    (width, height) = (1 + rng.below(6), 1 + rng.below(rng.choice([3, 200]) else 1))
    picture.fill(Rect { left: rng.below(6), top: rng.below(1200), width, height })
  }

  picture
}

type Wanted = Int where 1 <= it <= 9

test "giving up on offsets never changes which are best" (first: u32, second: u32, wanted: Wanted) {
  before = clumped(first)
  offsets = List.filled_by(12, i => Offset { x: i % 3, y: 3 * (i / 3) })
  for after in [clumped(second), slid(before, 1, 3)] {
    exact = count(tiled(before), tiled(after), offsets, offsets.size)
    limit = exact.sorted()[wanted - 1]
    for i, found in count(tiled(before), tiled(after), offsets, wanted) {
      expect if exact[i] <= limit { found == exact[i] } else { limit < found <= exact[i] }
    }
  }
}
