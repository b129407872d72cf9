// Tiles of 8 by 8 pixels, each in one word. The lowest byte is the top row, and a byte's highest
// bit is its leftmost pixel, as in PBM.

pub const side = 8

// A position along one side of a tile, which includes the far edge.
pub type Edge = Int where 0 <= it <= side

const each_row: u64 = 0x0101_0101_0101_0101

pub inline fn has(pixels: u64, x: Int, y: Int) -> Bool { (pixels >> (8 * y + 7 - x)) & 1 == 1 }

// Returns a mask of the columns from `left` on.
pub inline fn columns_from(left: Edge) -> u64 { (u64(0xff) >> left) * each_row }

// Returns a mask of the rows from `top` down.
pub inline fn rows_from(top: Edge) -> u64 { (u64.max_value() <<% (4 * top)) <<% (4 * top) }

// Returns a mask of the columns in `left..right`, which may reach past the tile.
pub fn columns(left: Int, right: Int) -> u64 {
  claim every x in 0..8, y in 0..8 { has(result, x, y) == (left <= x < right) } by bits

  columns_from(left.clamp(0, side)) & ~columns_from(right.clamp(0, side))
}

// Returns a mask of the rows in `top..bottom`, which may reach past the tile.
pub fn rows(top: Int, bottom: Int) -> u64 {
  claim every x in 0..8, y in 0..8 { has(result, x, y) == (top <= y < bottom) } by bits

  rows_from(top.clamp(0, side)) & ~rows_from(bottom.clamp(0, side))
}
