// Tiles of 8 by 8 pixels, each in one word. The lowest byte is the top row, and a byte's highest
// bit is its leftmost pixel, as in PBM.

pub const side = 8

// A position along one side of a tile, which includes the far edge.
pub type Edge = Int where 0 <= it <= side

const each_row: u64 = 0x0101_0101_0101_0101

pub inline fn has(pixels: u64, x: Int, y: Int) -> Bool { (pixels >> (8 * y + 7 - x)) & 1 == 1 }

// Whether a pixel is ink, for proofs. All around a tile is blank paper.
pub spec fn is_ink(pixels: u64, x: Int, y: Int) -> Bool {
  opaque

  claim if result { 0 <= x < 8 and 0 <= y < 8 and pixels != 0 }

  0 <= x < 8 and 0 <= y < 8 and (pixels >> (8 * y + 7 - x)) & 1 == 1
}

pub proof fn ink_adds_up(a: u64, b: u64) {
  claim every x in 0..8, y in 0..8 {
    is_ink(a | b, x, y) == (is_ink(a, x, y) or is_ink(b, x, y))
  } by bits
}

// Returns a mask of the columns from `left` on.
pub inline fn columns_from(left: Edge) -> u64 { (u64(0xff) >> left) * each_row }

// Returns a mask of the rows from `top` down.
pub inline fn rows_from(top: Edge) -> u64 { (u64.max_value() <<% (4 * top)) <<% (4 * top) }

// Returns a mask of the columns in `left..right`, which may reach past the tile.
pub fn columns(left: Int, right: Int) -> u64 {
  claim every x in 0..8, y in 0..8 { has(result, x, y) == (left <= x < right) } by bits

  columns_from(left.clamp(0, side)) & ~columns_from(right.clamp(0, side))
}

// Returns a mask of the rows in `top..bottom`, which may reach past the tile.
pub fn rows(top: Int, bottom: Int) -> u64 {
  claim every x in 0..8, y in 0..8 { has(result, x, y) == (top <= y < bottom) } by bits

  rows_from(top.clamp(0, side)) & ~rows_from(bottom.clamp(0, side))
}

// Whether all of a tile's ink is left of `right` and above `bottom`.
pub spec fn is_within(pixels: u64, right: Int, bottom: Int) -> Bool {
  every x in 0..8, y in 0..8 {
    if is_ink(pixels, x, y) { x < right and y < bottom }
  }
}

pub fn fits(pixels: u64, right: Int, bottom: Int) -> Bool {
  claim if result { is_within(pixels, right, bottom) } by bits

  pixels & ~(columns(0, right) & rows(0, bottom)) == 0
}

// Takes the pixels in `mask` from `first`, and the rest from `second`.
pub inline fn blend(mask: u64, first: u64, second: u64) -> u64 {
  ((first ^ second) & mask) ^ second
}

// Keeps the ink that's left of `right`.
pub inline fn left_of(pixels: u64, right: Int) -> u64 {
  claim every x in 0..8, y in 0..8 {
    is_ink(result, x, y) == (is_ink(pixels, x, y) and x < right)
  } by bits

  claim if pixels == 0 { result == 0 }

  pixels & columns(0, right)
}

// Inks or clears the pixels `left..right` in one row.
pub inline fn with_span(pixels: u64, row: Int, left: Int, right: Int, is_set: Bool) -> u64 {
  claim every x in 0..8, y in 0..8 {
    is_ink(result, x, y)
      == if y == row and left <= x < right { is_set } else { is_ink(pixels, x, y) }
  } by bits

  span = columns(left, right) & rows(row, row + 1)
  if is_set { pixels | span } else { pixels & ~span }
}

// Inks one pixel, or leaves it as it was.
pub inline fn with_dot(pixels: u64, column: Int, row: Int, is_set: Bool) -> u64 {
  require 0 <= column < side, 0 <= row < side
  claim every x in 0..8, y in 0..8 {
    is_ink(result, x, y) == (is_ink(pixels, x, y) or (is_set and x == column and y == row))
  } by bits

  pixels | (u64(is_set) << (8 * row + 7 - column))
}

// Returns the tile that starts `shift` pixels into two tiles that are side by side.
pub inline fn across(left: u64, right: u64, shift: Edge) -> u64 {
  claim every x in 0..8, y in 0..8 {
    is_ink(result, x, y) == (is_ink(left, x + shift, y) or is_ink(right, x + shift - 8, y))
  } by bits

  blend(columns_from(side - shift), right >> (side - shift), left <<% shift)
}

// Returns the tile that starts `shift` pixels down two tiles that are one above the other.
pub inline fn down(upper: u64, lower: u64, shift: Edge) -> u64 {
  claim every x in 0..8, y in 0..8 {
    is_ink(result, x, y) == (is_ink(upper, x, y + shift) or is_ink(lower, x, y + shift - 8))
  } by bits

  blend(rows_from(shift), upper, lower).rotate_right(8 * shift)
}

// Moves a tile left by less than its side, and up or down, and keeps what lands in its own rows.
pub type Shift { turn: Int where 0 <= it < 64, spilled: u64, kept: u64 }

pub inline fn Shift.new(left: Int, up: Int) -> Shift {
  require 0 <= left < side, -side <= up < side

  landing = if up >= 0 { ~rows_from(side - up) } else { rows_from(-up) }
  spilled = columns_from(side - left) & landing
  Shift { turn: (64 + left - 8 * up) & 63, spilled, kept: ~spilled & landing }
}

// Returns what moved onto the tile to the left, and what stayed on this one.
pub inline fn Shift.apply(self, pixels: u64) -> (u64, u64) {
  turned = pixels.rotate_left(@turn)
  (turned.rotate_right(8) & @spilled, turned & @kept)
}

pub proof fn a_shift_moves_each_pixel(pixels: u64, left: Edge, up: i8) {
  require left < side, -side <= up < side
  claim every x in 0..8, y in 0..8 {
    is_ink(Shift(left, up).apply(pixels).0, x, y) == is_ink(pixels, x + left - 8, y + up)
  } by bits

  claim every x in 0..8, y in 0..8 {
    is_ink(Shift(left, up).apply(pixels).1, x, y) == is_ink(pixels, x + left, y + up)
  } by bits
}

pub type Quorum = Int where 1 <= it <= 4

// Shrinks a tile into its top right quarter. A pixel is set if at least `quorum` of the four that
// it replaces were.
pub inline fn halved(pixels: u64, quorum: Quorum) -> u64 {
  either = pixels | (pixels >> 8)
  both = pixels & (pixels >> 8)
  votes = match quorum {
    1 => either | (either >> 1)
    2 => both | (both >> 1) | (either & (either >> 1))
    3 => (both & (either >> 1)) | (either & (both >> 1))
    else => both & (both >> 1)
  }

  pack_votes(votes)
}

// Gathers the top right pixel of each block of two by two.
inline fn pack_votes(votes: u64) -> u64 {
  claim result & ~0x0f0f_0f0f == 0 by bits
  claim every x in 0..4, y in 0..4 { has(result, 4 + x, y) == has(votes, 2 * x + 1, 2 * y) } by bits

  var packed = votes & 0x0055_0055_0055_0055
  packed = (packed | (packed >> 1)) & 0x0033_0033_0033_0033
  packed = (packed | (packed >> 2)) & 0x000f_000f_000f_000f
  packed = (packed | (packed >> 8)) & 0x0000_ffff_0000_ffff
  (packed | (packed >> 16)) & 0xffff_ffff
}
