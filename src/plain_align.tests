// The search that src/align.stet has to agree with. It counts every offset in full, on bitmaps.
import ./bitmap { Bitmap }
import ./plain_probes
import ./rect { Offset, Rect }

const default_budget = 1 << 28

const shortlist_size = 8

pub fn find_offset(
  before: Bitmap,
  after: Bitmap,
  max_shift: Size,
  budget: Size = default_budget,
) -> Offset {
  if sort_key(before) <= sort_key(after) { return search(before, after, max_shift, budget) }

  opposite = search(after, before, max_shift, budget)
  Offset { x: -opposite.x, y: -opposite.y }
}

fn sort_key(sheet: Bitmap) -> (Int, Int, [u64]) { (sheet.width, sheet.height, sheet.words[..]) }

// The probes are tried at every offset, so this is only for shifts of up to 1024.
fn search(moving: Bitmap, fixed: Bitmap, max_shift: Size, budget: Size) -> Offset {
  allowed = allowed_offsets(moving, fixed, max_shift)
  var best = shortlist(moving, fixed, max_shift, budget)[0]
  if can_try_all(moving, fixed, allowed, budget) { return best }

  (width, height) = (allowed.high.x - allowed.low.x + 1, allowed.high.y - allowed.low.y + 1)
  area = Rect { left: allowed.low.x, top: allowed.low.y, width, height }
  loop {
    var candidates = Set.of([best])
    for hint in plain_probes.suggest(moving, fixed, best, area, shortlist_size) {
      candidates.extend(allowed.around(hint.x, hint.y))
    }

    better = refine(moving, fixed, allowed, candidates)[0]
    if better == best { return best }
    best = better
  }
}

fn allowed_offsets(moving: Bitmap, fixed: Bitmap, max_shift: Size) -> OffsetRange {
  OffsetRange {
    low: Offset { x: -min(max_shift, moving.width - 1), y: -min(max_shift, moving.height - 1) },
    high: Offset { x: min(max_shift, fixed.width - 1), y: min(max_shift, fixed.height - 1) },
  }
}

fn can_try_all(moving: Bitmap, fixed: Bitmap, allowed: OffsetRange, budget: Size) -> Bool {
  words_per_offset = max(moving.height, fixed.height) * (max(moving.stride, fixed.stride) + 16)
  allowed.size() <= max(budget / words_per_offset, 9)
}

fn shortlist(moving: Bitmap, fixed: Bitmap, max_shift: Size, budget: Size) -> List<Offset> {
  allowed = allowed_offsets(moving, fixed, max_shift)
  if can_try_all(moving, fixed, allowed, budget) {
    return best_of(moving, fixed, allowed.offsets())
  }

  var candidates = Set.of([Offset {}])
  for rough in shortlist(shrink(moving), shrink(fixed), max_shift.ceil_div(2), budget) {
    candidates.extend(allowed.around(2 * rough.x, 2 * rough.y))
  }

  refine(moving, fixed, allowed, candidates)
}

fn refine(
  moving: Bitmap,
  fixed: Bitmap,
  allowed: OffsetRange,
  take candidates: Set<Offset>,
) -> List<Offset> {
  var best = best_of(moving, fixed, candidates.keys())
  loop {
    untried = allowed.around(best[0].x, best[0].y).filter(offset => not candidates.has(offset))
    if untried.is_empty() { return best }
    candidates.extend(untried)
    best = best_of(moving, fixed, best + untried)
  }
}

fn shrink(sheet: Bitmap) -> Bitmap {
  for quorum in 1..4 {
    half = sheet.halved(quorum)
    if 2 * half.count() <= half.width * half.height { return half }
  }

  sheet.halved(4)
}

data OffsetRange { low: Offset, high: Offset }

fn OffsetRange.size(self) -> Int { (@high.x - @low.x + 1) * (@high.y - @low.y + 1) }

fn OffsetRange.offsets(self) -> List<Offset> {
  var offsets = List<Offset>()
  for x in @low.x..=@high.x {
    for y in @low.y..=@high.y { offsets.push(Offset { x, y }) }
  }

  offsets
}

fn OffsetRange.around(self, x: Int, y: Int) -> List<Offset> {
  low = Offset { x: max(x - 1, @low.x), y: max(y - 1, @low.y) }
  high = Offset { x: min(x + 1, @high.x), y: min(y + 1, @high.y) }
  OffsetRange { low, high }.offsets()
}

fn best_of(moving: Bitmap, fixed: Bitmap, take offsets: List<Offset>) -> List<Offset> {
  offsets.sort_by_int(offset => offset.x)
  mismatches = offsets.map(offset => count_mismatches(moving, fixed, offset))
  var ranking = List.filled_by(offsets.size, i => i)
  ranking.sort_by(i => (mismatches[i], offsets[i].x.abs() + offsets[i].y.abs()))
  ranking.first_items(shortlist_size).map(i => offsets[i])
}

fn count_mismatches(moving: Bitmap, fixed: Bitmap, offset: Offset) -> Int {
  moved = moving.crop(fixed.bounds().moved(-offset.x, -offset.y))
  var shared_ink = 0
  for i, word in fixed.words { shared_ink += (word & moved.words[i]).count_ones() }
  moving.count() + fixed.count() - 2 * shared_ink
}
