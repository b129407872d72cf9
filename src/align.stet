// Finds how far to slide the old sheet so that the fewest pixels differ from the new one.
//
// Small sheets try every offset. Large ones are halved until that's affordable, and then the best
// few offsets of each size are refined at the next size up.
import ./mismatches
import ./rect { Offset }
import ./sheet { Sheet }

// Roughly how many words may be compared in trying every offset.
const default_budget = 1 << 28

// Halving blurs a sheet, so the best offset at a small size isn't always the true one.
const shortlist_size = 8

// Returns where the old sheet's top left corner lies on the new sheet. It's moved by at most
// `max_shift` pixels along each axis.
pub fn find_offset(
  before: Sheet,
  after: Sheet,
  max_shift: Size,
  budget: Size = default_budget,
) -> Offset {
  // A pair of sheets is always searched in the same order, so that swapping them gives exactly the
  // opposite offset, even where there's a tie.
  if not after.comes_before(before) { return shortlist(before, after, max_shift, budget, 1)[0] }

  opposite = shortlist(after, before, max_shift, budget, 1)[0]
  Offset { x: -opposite.x, y: -opposite.y }
}

// Returns the `wanted` best offsets for `moving`, with the best first.
fn shortlist(
  moving: Sheet,
  fixed: Sheet,
  max_shift: Size,
  budget: Size,
  wanted: Size,
) -> List<Offset> {
  // Any further, and the sheets wouldn't touch.
  allowed = Window {
    low: Offset {
      x: -min(max_shift, moving.bounds.width - 1),
      y: -min(max_shift, moving.bounds.height - 1),
    },
    high: Offset {
      x: min(max_shift, fixed.bounds.width - 1),
      y: min(max_shift, fixed.bounds.height - 1),
    },
  }

  // Starting a row costs about as much as comparing 16 words. Nine offsets are always affordable,
  // since refining a single one would try as many.
  words_per_offset = max(moving.bounds.height, fixed.bounds.height)
    * (max(moving.bounds.width, fixed.bounds.width).ceil_div(64) + 16)
  if allowed.size() <= max(budget / words_per_offset, 9) {
    return best_of(moving, fixed, allowed.offsets(), wanted)
  }

  // Staying put is always a candidate, so aligning can't make the match worse.
  var candidates = Set.of([Offset {}])
  rough_offsets =
    shortlist(shrink(moving), shrink(fixed), max_shift.ceil_div(2), budget, shortlist_size)
  for rough in rough_offsets { candidates.extend(allowed.around(2 * rough.x, 2 * rough.y)) }

  // Speckle can blur the halved sheets and leave every candidate short of the mark, so the
  // search goes on until the best offset has no better neighbor.
  var best = best_of(moving, fixed, candidates.keys(), wanted)
  loop {
    untried = allowed.around(best[0].x, best[0].y).filter(offset => not candidates.has(offset))
    if untried.is_empty() { return best }
    candidates.extend(untried)
    best = best_of(moving, fixed, best + untried, wanted)
  }
}

// Halves a sheet. It keeps even the thinnest lines, unless that would turn most of the sheet black,
// as it does with speckle or a dithered background, and so leave nothing to align by.
fn shrink(sheet: Sheet) -> Sheet {
  for quorum in 1..4 {
    half = sheet.halved(quorum)
    if 2 * half.ink <= half.bounds.width * half.bounds.height { return half }
  }

  sheet.halved(4)
}

// A range of offsets that includes both ends.
data Window { low: Offset, high: Offset }

fn Window.size(self) -> Int { (@high.x - @low.x + 1) * (@high.y - @low.y + 1) }

fn Window.offsets(self) -> List<Offset> {
  var offsets = List<Offset>()
  for x in @low.x..=@high.x {
    for y in @low.y..=@high.y { offsets.push(Offset { x, y }) }
  }

  offsets
}

// Returns the window's offsets that are within one step of a point.
fn Window.around(self, x: Int, y: Int) -> List<Offset> {
  low = Offset { x: max(x - 1, @low.x), y: max(y - 1, @low.y) }
  high = Offset { x: min(x + 1, @high.x), y: min(y + 1, @high.y) }
  Window { low, high }.offsets()
}

// Keeps the offsets with the fewest mismatches. The shorter move wins a tie.
fn best_of(moving: Sheet, fixed: Sheet, take offsets: List<Offset>, wanted: Size) -> List<Offset> {
  offsets.sort_by_int(offset => offset.x)
  counts = mismatches.count(moving, fixed, offsets, wanted)
  var ranking = List.filled_by(offsets.size, i => i)
  ranking.sort_by(i => (counts[i], offsets[i].x.abs() + offsets[i].y.abs()))
  ranking.first_items(wanted).map(i => offsets[i])
}
