// Eight rows in which every tile has its place, so that a span can be painted on them.
import ./band { Span }
import ./tile { Shift }

pub trait Surface {
  spec tile_at(self, number: Int) -> u64

  // Whether nothing but its tiles differs.
  spec is_like(self, earlier: Self) -> Bool

  add(edit self, number: Int, pixels: u64)
}

// Paints a span, moved left and up, with its column 0 on the tile `first`. Some may spill onto the
// tile before that.
pub inline fn paint<S: Surface>(span: Span, left: Int, up: Int, first: Size, edit surface: S) {
  require 0 <= left < 8, -8 <= up < 8
  claim surface.is_like(old surface)
  claim every number: Size {
    every x in 0..8, y in 0..8 {
      tile.is_ink(surface.tile_at(number), x, y)
        == (tile.is_ink((old surface).tile_at(number), x, y)
          or band.has(span.listed(), 8 * (number - first) + x + left, y + up))
    }
  }

  shift = Shift(left, up)
  span.each_tile((done, column, pixels) => {
    invariant every number: Size {
      every x in 0..8, y in 0..8 {
        tile.is_ink(surface.tile_at(number), x, y)
          == (tile.is_ink((old surface).tile_at(number), x, y)
            or band.has(span.listed()[..done], 8 * (number - first) + x + left, y + up))
      }
    }

    (spilled, kept) = shift.apply(pixels)
    proof tile.a_shift_moves_each_pixel(pixels, left, i8(up))
    proof tile.ink_adds_up(surface.tile_at(first + column - 1), spilled)
    proof tile.ink_adds_up(surface.tile_at(first + column), kept)
    proof band.one_more_tile(span.listed(), done)
    surface.add(first + column - 1, spilled)
    surface.add(first + column, kept)
  })
}

// The plainest surface.
pub data Row { tiles: List<u64> }

pub fn Row.blank(size: Size) -> Row { Row { tiles: List.filled(size, u64(0)) } }

pub Row is Surface {
  spec fn tile_at(self, number: Int) -> u64 { @tiles.get(number) else 0 }
  spec fn is_like(self, earlier: Row) -> Bool { @tiles.size == earlier.tiles.size }
  inline fn add(edit self, number: Int, pixels: u64) { @tiles[number] |= pixels }
}
