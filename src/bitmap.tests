// Plain one-bit pictures, for the tests and their models. They're packed 64 pixels to a word, whose
// highest bit is its leftmost pixel. A picture is treated as lying on endless blank paper.
import parallel
import ./rect { Rect }
import ./samples { Height, Sketch, Width, dots_of, with_dots }
import ./sheet { Sheet }
import ./tile

// Each row takes `stride` words. Its bits past `width` are always clear, so whole words can be
// counted and compared.
pub type Bitmap {
  pub readonly width: Size,
  pub readonly height: Size,
  pub readonly stride: Size,
  pub readonly words: List<u64>,
}

pub fn Bitmap.blank(width: Size, height: Size) -> Bitmap {
  stride = width.ceil_div(64)
  Bitmap { width, height, stride, words: List.filled(stride * height, u64(0)) }
}

// Builds a picture on all cores. `draw` gets each row's number and its blank words.
pub fn Bitmap.from_rows(width: Size, height: Size, draw: pure fn(Int, edit [u64])) -> Bitmap {
  require width > 0

  var bitmap = Bitmap.blank(width, height)
  stride = bitmap.stride
  last_word_mask = span_mask(0, width - 64 * (stride - 1))
  bitmap.words.parallel_chunks(stride, (start, edit row) => {
    draw(start / stride, edit row)
    row[stride - 1] &= last_word_mask
  })

  bitmap
}

// Draws sheets on a canvas whose corner is at 0,0.
pub fn Bitmap.of(canvas: Rect, sheets: [read Sheet]) -> Bitmap {
  Bitmap.from_rows(canvas.width, canvas.height, (y, edit row) => {
    for sheet in sheets {
      sheet.each_tile(Rect { ..canvas, top: y, height: 1 }, (left, top, pixels) => {
        for x in max(left, 0)..min(left + 8, canvas.width) {
          if tile.has(pixels, x - left, y - top) { set_span(edit row, x, x + 1) }
        }
      })
    }
  })
}

pub fn Bitmap.bounds(self) -> Rect { Rect { left: 0, top: 0, width: @width, height: @height } }

pub fn Bitmap.row(self, y: Int) -> [u64] { @words[y * @stride..(y + 1) * @stride] }

pub fn Bitmap.has(self, x: Int, y: Int) -> Bool {
  0 <= x < @width and 0 <= y < @height and (@row(y)[x / 64] >> (63 - x % 64)) & 1 == 1
}

pub fn Bitmap.fill(edit self, area: Rect) {
  require area.left >= 0, area.right() <= @width

  stride = @stride
  for y in area.top..area.bottom() {
    set_span(edit @words[y * stride..(y + 1) * stride], area.left, area.right())
  }
}

pub fn Bitmap.clear(edit self, area: Rect) {
  require area.left >= 0, area.right() <= @width

  stride = @stride
  for y in area.top..area.bottom() {
    clear_span(edit @words[y * stride..(y + 1) * stride], area.left, area.right())
  }
}

// Counts the pixels that are set.
pub fn Bitmap.count(self) -> Int { parallel.filled_by(@height, y => count_bits(@row(y))).sum() }

pub fn Bitmap.count_in(self, area: Rect) -> Int {
  var total = 0
  for y in area.top..area.bottom() {
    row = @row(y)
    each_word_in_span(area.left, area.right(), (i, mask) => {
      total += (row[i] & mask).count_ones()
    })
  }

  total
}

simd fn count_bits(words: [u64]) -> Int {
  var total = 0
  for word in words { total += word.count_ones() }
  total
}

// Copies out an area, which may reach past the picture's edges.
pub fn Bitmap.crop(self, area: Rect) -> Bitmap {
  Bitmap.from_rows(area.width, area.height, (y, edit row) => {
    if 0 <= area.top + y < @height { copy_pixels(@row(area.top + y), area.left, edit row) }
  })
}

pub type Quorum = Int where 1 <= it <= 4

// Returns the picture at half its size. A pixel is set if at least `quorum` of the four that it
// replaces were.
pub fn Bitmap.halved(self, quorum: Quorum) -> Bitmap {
  blank_row = List.filled(@stride, u64(0))
  Bitmap.from_rows(@width.ceil_div(2), @height.ceil_div(2), (y, edit row) => {
    upper = @row(2 * y)
    lower = if 2 * y + 1 < @height { @row(2 * y + 1) } else { blank_row[..] }
    for i in 0..@stride {
      row[i / 2] |= pack_even_bits(vote(upper[i], lower[i], quorum)) << (32 - 32 * (i % 2))
    }
  })
}

// Each even bit of the result says whether a block of two by two pixels has the quorum.
inline fn vote(upper: u64, lower: u64, quorum: Quorum) -> u64 {
  either = upper | lower
  both = upper & lower
  match quorum {
    1 => either | (either >> 1)
    2 => both | (both >> 1) | (either & (either >> 1))
    3 => (both & (either >> 1)) | (either & (both >> 1))
    else => both & (both >> 1)
  }
}

fn pack_even_bits(word: u64) -> u64 {
  claim result >> 32 == 0 by bits
  claim every i in 0..32 { (result >> i) & 1 == (word >> (2 * i)) & 1 } by bits

  var packed = word & 0x5555_5555_5555_5555
  packed = (packed | (packed >> 1)) & 0x3333_3333_3333_3333
  packed = (packed | (packed >> 2)) & 0x0f0f_0f0f_0f0f_0f0f
  packed = (packed | (packed >> 4)) & 0x00ff_00ff_00ff_00ff
  packed = (packed | (packed >> 8)) & 0x0000_ffff_0000_ffff
  (packed | (packed >> 16)) & 0xffff_ffff
}

// Fills `target` with the pixels of `source` from `left` on. Any that it lacks are blank.
pub simd fn copy_pixels(source: [u64], left: Int, edit target: [u64]) {
  skip = left.floor_div(64)
  shift = left.floor_mod(64)

  // From `start` to `end`, both of the words that make up a target word are in the source.
  start = (-skip).clamp(0, target.size)
  end = (source.size - 1 - skip).clamp(start, target.size)
  for i in 0..start { target[i] = word_near_edge(source, i + skip, shift) }
  for i in end..target.size { target[i] = word_near_edge(source, i + skip, shift) }
  for i in start..end {
    target[i] = straddle(source[i + skip], source[i + skip + 1], shift)
  }
}

fn word_near_edge(row: [u64], index: Int, shift: Int) -> u64 {
  straddle(row.get(index) else 0, row.get(index + 1) else 0, shift)
}

// Returns the 64 pixels that start `shift` pixels into a pair of words.
inline fn straddle(first: u64, second: u64, shift: Int) -> u64 {
  require 0 <= shift < 64

  (first <<% shift) | (second >> 1 >> (63 - shift))
}

pub fn set_span(edit row: [u64], left: Int, right: Int) {
  each_word_in_span(left, right, (index, mask) => { row[index] |= mask })
}

pub fn clear_span(edit row: [u64], left: Int, right: Int) {
  each_word_in_span(left, right, (index, mask) => { row[index] &= ~mask })
}

// Visits each word that has pixels in `left..right`, with its index and a mask of those pixels.
pub inline fn each_word_in_span(left: Size, right: Size, visit: fn(Int, u64)) {
  if left >= right { return }
  for index in left / 64..right.ceil_div(64) {
    visit(index, span_mask(max(left - 64 * index, 0), min(right - 64 * index, 64)))
  }
}

fn span_mask(left: Int, right: Int) -> u64 {
  require 0 <= left < right <= 64
  claim every x in 0..64 { ((result >> (63 - x)) & 1 == 1) == (left <= x < right) } by bits

  (u64.max_value() >> left) & (u64.max_value() <<% (64 - right))
}

test "a filled area can cross words" {
  var sheet = Bitmap.blank(130, 2)
  sheet.fill(Rect { left: 62, top: 1, width: 67, height: 1 })
  expect sheet.words == [0, 0, 0, 0b11, u64.max_value(), u64(1) << 63]
  expect sheet.count() == 67
  expect sheet.has(62, 1) and not sheet.has(61, 1) and not sheet.has(62, 2)
}

type Left = Int where -210 <= it <= 210
type Top = Int where -12 <= it <= 12

test "a crop has just the pixels in its area" (
  sketch: Sketch,
  left: Left,
  top: Top,
  width: Width,
  height: Height,
) {
  sheet = sketch.draw()
  moved = dots_of(sheet).map(((x, y)) => (x - left, y - top))
  kept = moved.filter(((x, y)) => 0 <= x < width and 0 <= y < height)
  expect sheet.crop(Rect { left, top, width, height }) == with_dots(width, height, kept)
}

test "halving with a quorum of one keeps every dot" (sketch: Sketch) {
  sheet = sketch.draw()
  dots = dots_of(sheet).map(((x, y)) => (x / 2, y / 2))
  expect sheet.halved(1) == with_dots((sheet.width + 1) / 2, (sheet.height + 1) / 2, dots)
}

test "halving keeps the blocks that have the quorum" (sketch: Sketch, quorum: Quorum) {
  sheet = sketch.draw()
  half = sheet.halved(quorum)
  for y in 0..half.height {
    for x in 0..half.width {
      votes = [0, 1, 2, 3].count(i => sheet.has(2 * x + i % 2, 2 * y + i / 2))
      expect half.has(x, y) == (votes >= quorum)
    }
  }
}
