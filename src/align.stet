// Finds how far to slide the old sheet so that the fewest pixels differ from the new one.
//
// Small sheets try every offset. Large ones are halved until that's affordable, and then the best
// few offsets of each size are refined at the next size up. Halving is easily fooled by a pattern
// that repeats, so its answer then has to beat those that src/probes.stet suggests.
import ./mismatches
import ./probes
import ./rect { Offset, Rect }
import ./sheet { Sheet }

// Roughly how many words may be compared in trying every offset.
const default_budget = 1 << 28

// Halving blurs a sheet, so the best offset at a small size isn't always the true one.
const shortlist_size = 8

// Probes are tried at no more offsets than this along each axis, which is a shift of 1024 each way.
const probed_side = 2049

// Returns where the old sheet's top left corner lies on the new sheet. It's moved by at most
// `max_shift` pixels along each axis.
pub fn find_offset(
  before: Sheet,
  after: Sheet,
  max_shift: Size,
  budget: Size = default_budget,
) -> Offset {
  // A pair of sheets is always searched in the same order, so that swapping them gives exactly the
  // opposite offset, even where there's a tie.
  if not after.comes_before(before) { return search(before, after, max_shift, budget) }

  opposite = search(after, before, max_shift, budget)
  Offset { x: -opposite.x, y: -opposite.y }
}

// Returns the best offset that it finds for `moving`. Each round has to improve on the last.
fn search(moving: Sheet, fixed: Sheet, max_shift: Size, budget: Size) -> Offset {
  allowed = allowed_offsets(moving, fixed, max_shift)
  var best = shortlist(moving, fixed, max_shift, budget, 1)[0]
  if can_try_all(moving, fixed, allowed, budget) { return best }

  loop {
    var candidates = Set.of([best])
    for hint in probes.suggest(moving, fixed, best, allowed.near(best), shortlist_size) {
      candidates.extend(allowed.around(hint.x, hint.y))
    }

    better = refine(moving, fixed, allowed, candidates, 1)[0]
    if better == best { return best }
    best = better
  }
}

// Any further, and the sheets wouldn't touch.
fn allowed_offsets(moving: Sheet, fixed: Sheet, max_shift: Size) -> OffsetRange {
  OffsetRange {
    low: Offset {
      x: -min(max_shift, moving.bounds.width - 1),
      y: -min(max_shift, moving.bounds.height - 1),
    },
    high: Offset {
      x: min(max_shift, fixed.bounds.width - 1),
      y: min(max_shift, fixed.bounds.height - 1),
    },
  }
}

// Starting a row costs about as much as comparing 16 words. Nine offsets are always affordable,
// since refining a single one would try as many.
fn can_try_all(moving: Sheet, fixed: Sheet, allowed: OffsetRange, budget: Size) -> Bool {
  words_per_offset = max(moving.bounds.height, fixed.bounds.height)
    * (max(moving.bounds.width, fixed.bounds.width).ceil_div(64) + 16)
  allowed.size() <= max(budget / words_per_offset, 9)
}

// Returns the `wanted` best offsets for `moving`, with the best first.
fn shortlist(
  moving: Sheet,
  fixed: Sheet,
  max_shift: Size,
  budget: Size,
  wanted: Size,
) -> List<Offset> {
  allowed = allowed_offsets(moving, fixed, max_shift)
  if can_try_all(moving, fixed, allowed, budget) {
    return best_of(moving, fixed, allowed.offsets(), wanted)
  }

  // Staying put is always a candidate, so aligning can't make the match worse.
  var candidates = Set.of([Offset {}])
  rough_offsets =
    shortlist(shrink(moving), shrink(fixed), max_shift.ceil_div(2), budget, shortlist_size)
  for rough in rough_offsets { candidates.extend(allowed.around(2 * rough.x, 2 * rough.y)) }
  refine(moving, fixed, allowed, candidates, wanted)
}

// Speckle can blur the halved sheets and leave every candidate short of the mark, so the search
// goes on until the best offset has no better neighbor.
fn refine(
  moving: Sheet,
  fixed: Sheet,
  allowed: OffsetRange,
  take candidates: Set<Offset>,
  wanted: Size,
) -> List<Offset> {
  var best = best_of(moving, fixed, candidates.keys(), wanted)
  loop {
    untried = allowed.around(best[0].x, best[0].y).filter(offset => not candidates.has(offset))
    if untried.is_empty() { return best }
    candidates.extend(untried)
    best = best_of(moving, fixed, best + untried, wanted)
  }
}

// Halves a sheet. It keeps even the thinnest lines, unless that would turn most of the sheet black,
// as it does with speckle or a dithered background, and so leave nothing to align by.
fn shrink(sheet: Sheet) -> Sheet {
  for quorum in 1..4 {
    half = sheet.halved(quorum)
    if 2 * half.ink <= half.bounds.width * half.bounds.height { return half }
  }

  sheet.halved(4)
}

// A range of offsets that includes both ends.
data OffsetRange { low: Offset, high: Offset }

fn OffsetRange.size(self) -> Int { (@high.x - @low.x + 1) * (@high.y - @low.y + 1) }

fn OffsetRange.offsets(self) -> List<Offset> {
  var offsets = List<Offset>()
  for x in @low.x..=@high.x {
    for y in @low.y..=@high.y { offsets.push(Offset { x, y }) }
  }

  offsets
}

// Returns the range's offsets that are within one step of a point.
fn OffsetRange.around(self, x: Int, y: Int) -> List<Offset> {
  low = Offset { x: max(x - 1, @low.x), y: max(y - 1, @low.y) }
  high = Offset { x: min(x + 1, @high.x), y: min(y + 1, @high.y) }
  OffsetRange { low, high }.offsets()
}

// Returns as much of the range as probes can cover, with an offset as near its middle as can be.
fn OffsetRange.near(self, center: Offset) -> Rect {
  (width, height) = (min(@high.x - @low.x + 1, probed_side), min(@high.y - @low.y + 1, probed_side))
  left = (center.x - width / 2).clamp(@low.x, @high.x + 1 - width)
  top = (center.y - height / 2).clamp(@low.y, @high.y + 1 - height)
  Rect { left, top, width, height }
}

// Keeps the offsets with the fewest mismatches. The shorter move wins a tie.
fn best_of(moving: Sheet, fixed: Sheet, take offsets: List<Offset>, wanted: Size) -> List<Offset> {
  offsets.sort_by_int(offset => offset.x)
  counts = mismatches.count(moving, fixed, offsets, wanted)
  var ranking = List.filled_by(offsets.size, i => i)
  ranking.sort_by(i => (counts[i], offsets[i].x.abs() + offsets[i].y.abs()))
  ranking.first_items(wanted).map(i => offsets[i])
}
