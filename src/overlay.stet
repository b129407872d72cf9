// The colored picture of both sheets, their changes and the clouds.
//
// It's kept as three one-bit planes, which are the bits of each pixel's palette index. The two low
// bits are the sheets' own ink, so nothing that's drawn later can erase it.
import ./bitmap { Bitmap }
import ./changes { Comparison }
import ./png { Color }
import ./rect { Rect }
import ./sheet { Sheet }

// In the order of their palette indexes. The pale colors are differences within the tolerance.
pub table Paint | color: Color                              | meaning: Str {
  paper         | Color { red: 255, green: 255, blue: 255 } | "paper"
  old_only      | Color { red: 232, green: 165, blue: 165 } | "old only, within tolerance"
  new_only      | Color { red: 150, green: 180, blue: 235 } | "new only, within tolerance"
  unchanged     | Color { red: 70, green: 70, blue: 70 }    | "unchanged"
  cloud         | Color { red: 240, green: 150, blue: 0 }   | "cloud"
  removed       | Color { red: 215, green: 0, blue: 30 }    | "removed"
  added         | Color { red: 0, green: 80, blue: 255 }    | "added"
}

pub type Overlay { before: Bitmap, after: Bitmap, accents: Bitmap }

// `marks_sheet` has the clouds' outlines and numbers.
pub fn Overlay.new(comparison: Comparison, marks_sheet: Sheet) -> Overlay {
  marks = Bitmap.of(marks_sheet.bounds, [marks_sheet])
  before = Bitmap.of(marks.bounds(), [comparison.before])
  after = Bitmap.of(marks.bounds(), [comparison.after])
  all_changes = Bitmap.of(marks.bounds(), [comparison.added, comparison.removed])
  accents = Bitmap.from_rows(marks.width, marks.height, (y, edit row) => {
    (old_ink, new_ink) = (before.row(y), after.row(y))
    (changed, marked) = (all_changes.row(y), marks.row(y))
    for i in 0..row.size {
      row[i] = accent_bits(old_ink[i] | new_ink[i], changed[i], marked[i])
    }
  })

  Overlay { before, after, accents }
}

// On ink, an accent means a change. On paper, it means a cloud's mark.
fn accent_bits(ink: u64, changed: u64, marks: u64) -> u64 {
  // A mark never alters the color of ink.
  claim result & ink == changed & ink by bits

  // It shows wherever there's no ink.
  claim result & marks & ~ink == marks & ~ink by bits

  changed | (marks & ~ink)
}

pub fn Overlay.bounds(self) -> Rect { @accents.bounds() }

// Any part of the area that's off the canvas is paper.
pub fn Overlay.to_png(self, area: Rect) -> List<u8> {
  png.encode(area.width, area.height, Paint.all.map(paint => paint.color), (y, edit indexes) => {
    old_ink = row_of(@before, area, y)
    new_ink = row_of(@after, area, y)
    accents = row_of(@accents, area, y)
    indexes.fill(0)
    for i in 0..accents.size {
      if old_ink[i] | new_ink[i] | accents[i] == 0 { continue }
      block = interleave(old_ink[i], new_ink[i], accents[i])
      size = min(block.size, indexes.size - 32 * i)
      indexes[32 * i..32 * i + size].copy_from(block[..size])
    }
  })
}

fn row_of(plane: Bitmap, area: Rect, y: Int) -> List<u64> {
  var row = List.filled(area.width.ceil_div(64), u64(0))
  if 0 <= area.top + y < plane.height {
    bitmap.copy_pixels(plane.row(area.top + y), area.left, edit row)
  }

  row
}

// Turns a word of each plane into 64 palette indexes, two to a byte.
fn interleave(low: u64, middle: u64, high: u64) -> [u8; 32] {
  var block = [u8(0); 32]
  for i in 0..8 {
    block.store_be32(4 * i, spread(low, i) | (spread(middle, i) << 1) | (spread(high, i) << 2))
  }

  block
}

// Takes a word's byte, counting from the left, and gives each of its pixels four bits.
fn spread(word: u64, byte: Int) -> u32 {
  var bits = u32((word >> (56 - 8 * byte)) & 0xff)
  bits = (bits | (bits << 12)) & 0x000f_000f
  bits = (bits | (bits << 6)) & 0x0303_0303
  (bits | (bits << 3)) & 0x1111_1111
}
