// The colored picture of both sheets, their changes and the clouds.
//
// A pixel's palette index has three bits. The two low ones are the sheets' own ink, so nothing
// that's drawn later can erase it.
import masks
import ./changes { Comparison }
import ./cutout { Cutout }
import ./png { Color }
import ./rect { Rect }
import ./sheet { Sheet }
import ./strip { Strip }
import ./surface { Surface }
import ./tile
import ./zlib

// In the order of their palette indexes. The pale colors are differences within the tolerance.
pub table Paint | color: Color                              | meaning: Str {
  paper         | Color { red: 255, green: 255, blue: 255 } | "paper"
  old_only      | Color { red: 232, green: 165, blue: 165 } | "old only, within tolerance"
  new_only      | Color { red: 150, green: 180, blue: 235 } | "new only, within tolerance"
  unchanged     | Color { red: 70, green: 70, blue: 70 }    | "unchanged"
  cloud         | Color { red: 240, green: 150, blue: 0 }   | "cloud"
  removed       | Color { red: 215, green: 0, blue: 30 }    | "removed"
  added         | Color { red: 0, green: 80, blue: 255 }    | "added"
}

// One core compresses about this many pixels at a time.
const piece_size = 4_000_000

// `marks` has the clouds' outlines and numbers, and covers the canvas.
pub data Overlay { comparison: read Comparison, marks: Sheet }

pub fn Overlay.bounds(self) -> Rect { @marks.bounds }

// Any part of the area that's off the canvas is paper.
pub fn Overlay.to_png(self, area: Rect) -> List<u8> {
  var file = png_start(area), checksum = zlib.Checksum()
  for rows in @split(area) {
    piece = @png_piece(rows)
    file.extend(piece.bytes)
    checksum.append(piece.checksum)
  }

  file.extend(png.end(checksum))
  file
}

// Returns what a PNG of an area starts with. Its pieces come next.
pub fn png_start(area: Rect) -> List<u8> {
  png.start(area.width, area.height, Paint.all.map(paint => paint.color))
}

// Splits an area into bands of rows, one for each piece of its PNG.
pub fn Overlay.split(self, area: Rect) -> List<Rect> {
  var pieces = List<Rect>()
  height = piece_size.ceil_div(area.width).round_up(8)
  for start in @strip_top(area.top)..area.bottom() by height {
    top = max(start, area.top)
    pieces.push(Rect { ..area, top, height: min(start + height, area.bottom()) - top })
  }

  pieces
}

// Strips line up with the new sheet's bands, so that it only has to be shifted sideways.
fn Overlay.strip_top(self, y: Int) -> Int { y - (y - @comparison.after.bounds.top).floor_mod(8) }

pub fn Overlay.png_piece(self, area: Rect) -> png.Piece {
  var layers = [
    (Layer.old_ink, Cutout(@comparison.before, area)),
    (Layer.new_ink, Cutout(@comparison.after, area)),
    (Layer.changed, Cutout(@comparison.added, area)),
    (Layer.changed, Cutout(@comparison.removed, area)),
    (Layer.marks, Cutout(@marks, area)),
  ]

  var easel = Easel(area.width), strip = Strip()
  png.piece(area.width, area.height, (edit writer, edit sums) => {
    for top in @strip_top(area.top)..area.bottom() by 8 {
      easel.paint(edit layers, top)
      easel.move_to(edit strip)

      (first, end) = (max(area.top - top, 0), min(area.bottom() - top, 8))
      start = png.row_start(area.width, top + first - area.top)
      strip.write(first, end, start, png.row_size(area.width), edit writer, edit sums)
    }
  })
}

type Layer = old_ink | new_ink | changed | marks

// Eight rows on which the layers are put together. Its first tile is just left of the picture, and
// it goes on past the picture's right edge. `touched` has a 1 for each tile that may not be blank.
type Easel { width: Size, tiles: List<[u64; 4]>, touched: List<u8>, layer: Layer = :old_ink }

fn Easel.new(width: Size) -> Easel {
  count = (width.ceil_div(8) + 2).round_up(64)
  Easel { width, tiles: List.filled(count, [u64(0); 4]), touched: List.filled(count, u8(0)) }
}

// An easel is painted one layer at a time.
Easel is Surface {
  spec fn tile_at(self, number: Int) -> u64 { @tile_in(Int(@layer), number) }

  spec fn is_like(self, earlier: Easel) -> Bool {
    @width == earlier.width
      and @layer == earlier.layer
      and @tiles.size == earlier.tiles.size
      and every slot in 0..4, number in 0..@tiles.size {
        slot == Int(@layer) or @tiles[number][slot] == earlier.tiles[number][slot]
      }
  }

  inline fn add(edit self, number: Int, pixels: u64) {
    @tiles[number][Int(@layer)] |= pixels
    @touched[number] = 1
  }
}

spec fn Easel.tile_in(self, slot: Int, number: Int) -> u64 {
  if 0 <= number < @tiles.size and 0 <= slot < 4 { @tiles[number][slot] } else { 0 }
}

simd fn Easel.paint(edit self, edit layers: [(Layer, Cutout)], top: Int) {
  for edit layer in layers {
    @layer = layer.0
    layer.1.paint(top, 1, edit self)
  }
}

// Hands over the tiles that were painted, and leaves the easel blank.
simd fn Easel.move_to(edit self, edit strip: Strip) {
  last = @width.ceil_div(8)
  for edit pixels in @tiles[last] { pixels &= tile.columns(0, @width - 8 * (last - 1)) }
  for outside in [0, last + 1] {
    @tiles[outside] = [0; 4]
    @touched[outside] = 0
  }

  for first in 0..@touched.size by 64 {
    edit touched = @touched[first..first + 64]
    mask = masks.bitmask_x64(k => touched[k] != 0)
    if mask == 0 { continue }
    touched.fill(0)

    edit tiles = @tiles[first..first + 64]
    strip.add_each(mask, first - 1, k => {
      edit layers = tiles[k]
      (old_ink, new_ink) = (layers[Int(Layer.old_ink)], layers[Int(Layer.new_ink)])
      accents = accent_bits(old_ink | new_ink, layers[Int(Layer.changed)], layers[Int(Layer.marks)])
      layers = [0; 4]
      (old_ink, new_ink, accents)
    })
  }
}

// On ink, an accent means a change. On paper, it means a cloud's mark.
fn accent_bits(ink: u64, changed: u64, marks: u64) -> u64 {
  // A mark never alters the color of ink.
  claim result & ink == changed & ink by bits

  // It shows wherever there's no ink.
  claim result & marks & ~ink == marks & ~ink by bits

  changed | (marks & ~ink)
}
