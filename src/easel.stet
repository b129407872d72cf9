// Eight rows of an overlay, on which its layers are put together.
import masks
import ./cutout { Cutout }
import ./strip { Planes, Strip, blank, index_in }
import ./surface { Surface }
import ./tile

pub type Layer = old_ink | new_ink | changed | marks

// Its first tile is just left of the picture, and it goes on past the picture's right edge.
// `touched` has a 1 for each tile that may not be blank. `layer` is the one that's being painted.
pub type Easel {
  pub readonly width: Size,
  tiles: List<[u64; 4]>,
  touched: List<u8>,
  layer: Layer = :old_ink,
}
  claim @touched.size == @tiles.size, @tiles.size % 64 == 0, @tiles.size >= @width.ceil_div(8) + 2
  claim every number in 0..@tiles.size { @touched[number] != 0 or @tiles[number] == [0; 4] }

spec fn Easel.tile_in(self, layer: Layer, number: Int) -> u64 {
  if 0 <= number < @tiles.size { @tiles[number][Int(layer)] } else { 0 }
}

pub spec fn Easel.has(self, layer: Layer, x: Int, y: Int) -> Bool {
  opaque

  claim if @is_blank() { not result }

  x >= 0 and tile.is_ink(@tile_in(layer, x / 8 + 1), x % 8, y)
}

// Returns a pixel's palette index.
pub spec fn Easel.index_at(self, x: Int, y: Int) -> Int {
  (is_old, is_new) = (@has(:old_ink, x, y), @has(:new_ink, x, y))
  is_accented = @has(:changed, x, y) or (@has(:marks, x, y) and not is_old and not is_new)
  Int(is_old) + 2 * Int(is_new) + 4 * Int(is_accented)
}

pub spec fn Easel.is_blank(self) -> Bool {
  every number in 0..@tiles.size { @tiles[number] == [0; 4] }
}

pub fn Easel.new(width: Size) -> Easel {
  claim result.width == width, result.is_blank()

  count = (width.ceil_div(8) + 2).round_up(64)
  Easel { width, tiles: List.filled(count, [u64(0); 4]), touched: List.filled(count, u8(0)) }
}

Easel is Surface {
  spec fn tile_at(self, number: Int) -> u64 { @tile_in(@layer, number) }

  spec fn is_like(self, earlier: Easel) -> Bool {
    @width == earlier.width
      and @layer == earlier.layer
      and @tiles.size == earlier.tiles.size
      and every number in 0..@tiles.size, slot in 0..4 {
        slot == Int(@layer) or @tiles[number][slot] == earlier.tiles[number][slot]
      }
  }

  inline fn add(edit self, number: Int, pixels: u64) {
    @tiles[number][Int(@layer)] |= pixels
    @touched[number] = 1
  }
}

// Adds a cutout's eight rows from `top` down to one layer.
pub simd fn Easel.paint(edit self, layer: Layer, edit cutout: Cutout, top: Int) {
  claim @width == old @width, every x: Int, y: Int { cutout.has(x, y) == (old cutout).has(x, y) }
  claim every other: Layer {
    every x in 0..@width, y in 0..8 {
      @has(other, x, y)
        == ((old self).has(other, x, y) or (other == layer and cutout.has(x, top + y)))
    }
  }

  @layer = layer
  cutout.paint(top, 1, edit self)
}

// Hands over the tiles that were painted, and leaves the easel blank.
pub simd fn Easel.move_to(edit self, edit strip: Strip) {
  proved require strip.count == 0
  claim @width == old @width, @is_blank()
  claim every x in 0..@width, y in 0..8 { strip.shows(x, y, (old self).index_at(x, y)) }

  @trim()
  spec trimmed = self
  for group in 0..@touched.size / 64 {
    invariant every number in 0..@tiles.size {
      if number < 64 * group {
        @tiles[number] == [0; 4]
      } else {
        @tiles[number] == trimmed.tiles[number] and @touched[number] == trimmed.touched[number]
      }
    }

    invariant has_tiles(strip, trimmed.tiles, 64 * group)

    first = 64 * group
    edit touched = @touched[first..first + 64]
    mask = masks.bitmask_x64(k => touched[k] != 0)
    if mask == 0 { continue }
    touched.fill(0)
    strip.take_each(mask, first - 1, edit @tiles[first..first + 64], planes_of)
  }

  prove every x in 0..@width, y in 0..8 { strip.shows(x, y, (old self).index_at(x, y)) } by {
    spec planes = planes_of(trimmed.tiles[x / 8 + 1])
    planes_have_the_index(trimmed.tiles[x / 8 + 1])
    prove index_in(planes, x % 8, y) == trimmed.index_at(x, y) == (old self).index_at(x, y)
  }
}

// Whether a strip has just the first `count` of an easel's tiles, apart from the blank ones.
spec fn has_tiles(strip: Strip, tiles: [[u64; 4]], count: Int) -> Bool {
  every column: Int, planes: Planes {
    strip.has(column, planes)
      == (0 <= column + 1 < min(count, tiles.size)
        and planes != blank
        and planes == planes_of(tiles[column + 1]))
  }
}

// Clears what spilled past either end of the picture.
inline fn Easel.trim(edit self) {
  claim @width == old @width
  claim every layer: Layer {
    every x in 0..@width, y in 0..8 { @has(layer, x, y) == (old self).has(layer, x, y) }
  }

  last = @width.ceil_div(8)
  (layers, room) = (@tiles[last], @width - 8 * (last - 1))
  @tiles[last] = [
    tile.left_of(layers[0], room),
    tile.left_of(layers[1], room),
    tile.left_of(layers[2], room),
    tile.left_of(layers[3], room),
  ]
  (@tiles[0], @touched[0]) = ([0; 4], 0)
  (@tiles[last + 1], @touched[last + 1]) = ([0; 4], 0)
}

inline fn planes_of(layers: [u64; 4]) -> Planes {
  (old_ink, new_ink) = (layers[Int(Layer.old_ink)], layers[Int(Layer.new_ink)])
  accents = accent_bits(old_ink | new_ink, layers[Int(Layer.changed)], layers[Int(Layer.marks)])
  (old_ink, new_ink, accents)
}

proof fn planes_have_the_index(layers: [u64; 4]) {
  spec (changed, marks) = (layers[2], layers[3])
  claim every x in 0..8, y in 0..8 {
    tile.is_ink(planes_of(layers).2, x, y)
      == (tile.is_ink(changed, x, y)
        or (tile.is_ink(marks, x, y)
          and not tile.is_ink(layers[0], x, y)
          and not tile.is_ink(layers[1], x, y)))
  } by bits
}

// On ink, an accent means a change. On paper, it means a cloud's mark.
fn accent_bits(ink: u64, changed: u64, marks: u64) -> u64 {
  // A mark never alters the color of ink.
  claim result & ink == changed & ink by bits

  // It shows wherever there's no ink.
  claim result & marks & ~ink == marks & ~ink by bits

  changed | (marks & ~ink)
}
