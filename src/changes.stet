// Finds the real changes between two aligned sheets. A pixel of ink is a change if the other sheet
// has no ink within the tolerance of it, measured in a straight line.
import parallel
import ./bitmap { Bitmap }

// Changed pixels, by which sheet has the ink.
pub data Counts { added: Int = 0, removed: Int = 0 }

pub fn Counts.add(edit self, other: Counts) {
  @added += other.added
  @removed += other.removed
}

// The three pictures are the same size.
pub type Comparison {
  pub readonly before: Bitmap,
  pub readonly after: Bitmap,
  pub readonly changed: Bitmap,
}

pub fn compare(take before: Bitmap, take after: Bitmap, tolerance: Size) -> Comparison {
  require before.bounds() == after.bounds()

  // No two pixels are further apart than this, so a larger tolerance would find the same changes.
  reach = disc_reach(min(tolerance, before.width + before.height))
  changed = Bitmap.from_rows(before.width, before.height, (y, edit row) => {
    old_ink = before.row(y)
    new_ink = after.row(y)
    if old_ink == new_ink { return }

    near_old = near_ink(before, y, reach)
    near_new = near_ink(after, y, reach)
    for i in 0..row.size {
      row[i] = changed_bits(old_ink[i], new_ink[i], near_old[i], near_new[i])
    }
  })

  Comparison { before, after, changed }
}

fn changed_bits(old_ink: u64, new_ink: u64, near_old: u64, near_new: u64) -> u64 {
  // Where the sheets agree, there's no change.
  claim result & ~(old_ink ^ new_ink) == 0 by bits

  // Where they differ, there's a change unless the other sheet has ink nearby.
  spec excused = (new_ink & near_old) | (old_ink & near_new)
  claim (old_ink ^ new_ink) & ~excused & ~result == 0 by bits
  claim result & excused == 0 by bits

  (new_ink & ~(old_ink | near_old)) | (old_ink & ~(new_ink | near_new))
}

// Returns how far a disc reaches to each side, for each row from its middle outward.
fn disc_reach(radius: Size) -> List<Int> {
  List.filled_by(radius + 1, rows => (radius * radius - rows * rows).isqrt())
}

// Returns the pixels of row `y` that have ink within the disc that `reach` describes.
//
// It gathers rows from the middle outward, and widens all that it has so far before each new pair.
// So a row ends up widened by its own reach, and the work grows with the radius and not the area.
simd fn near_ink(sheet: Bitmap, y: Int, reach: [Int]) -> List<u64> {
  var near = copy sheet.row(y), spare = List.filled(sheet.stride, u64(0))
  for rows in 1..reach.size {
    for _ in reach[rows]..reach[rows - 1] {
      widen(near, edit spare)
      swap(edit near, edit spare)
    }

    if y - rows >= 0 { merge(sheet.row(y - rows), edit near) }
    if y + rows < sheet.height { merge(sheet.row(y + rows), edit near) }
  }

  near
}

// Spreads each pixel by one to the left and right.
inline fn widen(row: [u64], edit wider: [u64]) {
  require wider.size == row.size

  for i in 0..row.size { wider[i] = row[i] | (row[i] <<% 1) | (row[i] >> 1) }
  for i in 1..row.size { wider[i] |= row[i - 1] <<% 63 }
  for i in 1..row.size { wider[i - 1] |= row[i] >> 63 }
}

inline fn merge(row: [u64], edit merged: [u64]) {
  require merged.size == row.size

  for i in 0..row.size { merged[i] |= row[i] }
}

// Counts the changes in one word, among the pixels in `mask`.
pub fn Comparison.counts_in_word(self, index: Int, mask: u64) -> Counts {
  changed = @changed.words[index] & mask
  if changed == 0 { return Counts {} }
  count_word(@before.words[index], @after.words[index], changed)
}

fn count_word(old_ink: u64, new_ink: u64, changed: u64) -> Counts {
  Counts { added: (changed & new_ink).count_ones(), removed: (changed & old_ink).count_ones() }
}

pub proof fn swapping_swaps_the_counts(a: u64, b: u64, near_a: u64, near_b: u64) {
  spec forward = count_word(a, b, changed_bits(a, b, near_a, near_b))
  spec backward = count_word(b, a, changed_bits(b, a, near_b, near_a))
  claim forward.added == backward.removed and forward.removed == backward.added
}

pub fn Comparison.totals(self) -> Counts {
  stride = @changed.stride
  parallel.fold(
    @changed.height,
    16,
    Counts {},
    (edit totals, y) => {
      for i in y * stride..(y + 1) * stride { totals.add(@counts_in_word(i, u64.max_value())) }
    },
    (edit totals, take band) => totals.add(band),
  )
}
