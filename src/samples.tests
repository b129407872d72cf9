// Pictures for the other tests.
import random
import ./draft { Cutter }
import ./changes
import ./clouds
import ./sheet { Sheet }
import ./tile
import ./bitmap { Bitmap }
import ./rect { Offset, Rect }

// These sizes give rows of up to four words.
pub type Width = Int where 1 <= it <= 200
pub type Height = Int where 1 <= it <= 24

// A small picture that a test can generate: a few blots of ink, placed by a seed.
pub data Sketch { width: Width, height: Height, seed: u32 }

pub fn Sketch.draw(self) -> Bitmap {
  var rng = random.new(@seed), sheet = Bitmap.blank(@width, @height)
  for _ in 0..rng.below(30) {
    left = rng.below(@width)
    top = rng.below(@height)
    width = 1 + rng.below(min(@width - left, 9))
    height = 1 + rng.below(min(@height - top, 4))
    sheet.fill(Rect { left, top, width, height })
  }

  sheet
}

pub fn with_dots(width: Size, height: Size, dots: [(Int, Int)]) -> Bitmap {
  var sheet = Bitmap.blank(width, height)
  for (left, top) in dots { sheet.fill(Rect { left, top, width: 1, height: 1 }) }
  sheet
}

// Lists the pixels that are set, in reading order.
pub fn dots_of(sheet: Bitmap) -> List<(Int, Int)> {
  var dots = List<(Int, Int)>()
  for y in 0..sheet.height {
    for x in 0..sheet.width {
      if sheet.has(x, y) { dots.push((x, y)) }
    }
  }

  dots
}

// Writes a raw PBM file, a pixel at a time.
pub fn to_pbm(sheet: Bitmap) -> List<u8> {
  row_size = sheet.width.ceil_div(8)
  var raster = List.filled(row_size * sheet.height, u8(0))
  for (x, y) in dots_of(sheet) { raster[y * row_size + x / 8] |= u8(0x80) >> (x % 8) }
  concat(["P4\n{sheet.width} {sheet.height}\n", raster])
}

// A sheet with long thin lines and small marks, and a blank border of 40 pixels.
pub fn drawing(seed: u32) -> Bitmap {
  var rng = random.new(seed), sheet = Bitmap.blank(320, 240)
  for i in 0..40 {
    width = if i % 8 == 0 { 120 } else { 1 + rng.below(4) }
    height = if i % 8 == 1 { 90 } else { 1 + rng.below(4) }
    left = 40 + rng.below(240 - width)
    top = 40 + rng.below(160 - height)
    sheet.fill(Rect { left, top, width, height })
  }

  sheet
}

pub fn slid(sheet: Bitmap, right: Int, down: Int) -> Bitmap {
  sheet.crop(Rect { ..sheet.bounds(), left: -right, top: -down })
}

// A sheet of 300 by 250 pixels with up to 11 dots, which leave room for clouds with 16-pixel or
// 17-pixel arcs.
pub fn scattered(seed: u32) -> Bitmap {
  var rng = random.new(seed)
  count = rng.below(12)
  with_dots(300, 250, List.filled_by(count, _ => (51 + rng.below(198), 51 + rng.below(148))))
}

// Cuts a picture into tiles.
pub fn tiled(picture: Bitmap) -> Sheet {
  Sheet.build(picture.bounds(), (first, end, edit part) => {
    var cutter = Cutter(picture.width)
    for top in 8 * first..8 * end by 8 {
      var rows = List<u8>()
      for y in top..min(top + 8, picture.height) {
        bytes = picture.row(y).flat_map(word => word.be_bytes().list())
        rows.extend(bytes[..picture.width.ceil_div(8)])
      }

      rows.grow_to(8 * picture.width.ceil_div(8), 0)
      rows.grow_by(draft.slack, 0xff)
      cutter.cut(rows, edit part)
    }
  })
}

// Lists a sheet's ink, in reading order. It panics at a blank tile, which a sheet never keeps.
pub fn ink_of(sheet: Sheet) -> List<(Int, Int)> {
  var dots = List<(Int, Int)>()
  sheet.each_tile(sheet.bounds.grown(64), (left, top, pixels) => {
    if pixels == 0 { panic("a tile is blank") }
    for i in 0..64 {
      if tile.has(pixels, i % 8, i / 8) { dots.push((left + i % 8, top + i / 8)) }
    }
  })

  dots.sorted_by(((x, y)) => (y, x))
}

pub fn plain_mismatches(before: Bitmap, after: Bitmap, offset: Offset) -> Int {
  dots_of(before).count(((x, y)) => not after.has(x + offset.x, y + offset.y))
    + dots_of(after).count(((x, y)) => not before.has(x - offset.x, y - offset.y))
}

// A sheet with a quarter of its pixels inked at random.
pub fn speckled(width: Size, height: Size, seed: u32) -> Bitmap {
  var rng = random.new(seed)
  with_dots(
    width,
    height,
    List.filled_by(width * height / 4, _ => (rng.below(width), rng.below(height))),
  )
}

// Groups the changes between two pictures of the same size, with no tolerance.
pub fn layout_of(
  before: Bitmap,
  after: Bitmap,
  arc: clouds.Arc,
  is_boxed: Bool = false,
) -> clouds.Layout {
  comparison = changes.compare(tiled(before), tiled(after), 0)
  clouds.group(comparison, after.width, after.height, arc, is_boxed)
}

// How a scan differs from its drawing. It's stretched, and turned clockwise about its middle.
pub data Skew {
  degrees: F64 = 0.0,
  across: F64 = 1.0,
  down: F64 = 1.0,
  right: F64 = 0.0,
  lower: F64 = 0.0,
}

// Returns the place on a drawing that a point of its scan shows.
pub fn Skew.origin(self, x: F64, y: F64, sheet: Rect) -> (F64, F64) {
  (middle_x, middle_y) = (F64(sheet.width) / 2.0, F64(sheet.height) / 2.0)
  (u, v) = (x - middle_x - @right, y - middle_y - @lower)
  (sin, cos) = (@degrees.to_radians().sin(), @degrees.to_radians().cos())
  (middle_x + (u * cos + v * sin) / @across, middle_y + (v * cos - u * sin) / @down)
}

pub fn scanned(picture: Bitmap, skew: Skew) -> Bitmap {
  Bitmap.from_rows(picture.width, picture.height, (y, edit row) => {
    for x in 0..picture.width {
      (u, v) = skew.origin(F64(x) + 0.5, F64(y) + 0.5, picture.bounds())
      if picture.has(u.floor().to_int_clamped(-1, 9999), v.floor().to_int_clamped(-1, 9999)) {
        bitmap.set_span(edit row, x, x + 1)
      }
    }
  })
}

// Draws a few patches of dots, lines or solid ink, and some dust.
pub fn patchwork(seed: u32) -> Bitmap {
  var rng = random.new(seed)
  var picture = Bitmap.blank(100 + rng.below(400), 100 + rng.below(300))
  for _ in 0..rng.below(9) {
    (width, height) = (32 + rng.below(69), 32 + rng.below(69))
    left = (rng.below(picture.width) - 50).clamp(0, picture.width - width)
    top = (rng.below(picture.height) - 50).clamp(0, picture.height - height)
    widest = 3 + rng.below(7)
    add_dots(
      edit picture,
      Rect { left, top, width, height },
      1 + rng.below(widest),
      1 + rng.below(widest),
    )
  }

  for _ in 0..rng.below(200) {
    (left, top) = (rng.below(picture.width), rng.below(picture.height))
    picture.fill(Rect { left, top, width: 1, height: 1 })
  }

  picture
}

pub fn add_dots(edit picture: Bitmap, area: Rect, across: Int, down: Int) {
  for top in area.top..area.bottom() by down {
    for left in area.left..area.right() by across {
      picture.fill(Rect { left, top, width: 1, height: 1 })
    }
  }
}

// Returns two sheets with the same black patches, and each with its own white specks and lines.
pub fn negatives(seed: u32) -> (Bitmap, Bitmap) {
  var rng = random.new(seed)
  var black = Bitmap.blank(100 + rng.below(200), 100 + rng.below(150))
  for _ in 0..1 + rng.below(4) {
    black.fill(some_area(black, 40 + rng.below(200), 40 + rng.below(200), edit rng))
  }

  (with_white_marks(black, edit rng), with_white_marks(black, edit rng))
}

fn with_white_marks(take picture: Bitmap, edit rng: random.Rng) -> Bitmap {
  for _ in 0..rng.below(8) {
    (width, height) = (1 + rng.below(1 << rng.below(8)), 1 + rng.below(1 << rng.below(5)))
    picture.clear(some_area(picture, width, height, edit rng))
  }

  picture
}

// The area is no larger than the picture.
fn some_area(picture: Bitmap, most_wide: Size, most_high: Size, edit rng: random.Rng) -> Rect {
  (width, height) = (min(most_wide, picture.width), min(most_high, picture.height))
  (left, top) = (rng.below(picture.width - width + 1), rng.below(picture.height - height + 1))
  Rect { left, top, width, height }
}

// A rectangle's left, top, width and height.
pub type Block = (Int, Int, Int, Int)

fn area_of(block: Block) -> Rect {
  Rect { left: block.0, top: block.1, width: block.2, height: block.3 }
}

// Returns a PBM file with some black blocks, out of which the `white` ones are cut.
pub fn sheet_with(width: Size, height: Size, black: [Block], white: [Block] = []) -> List<u8> {
  var sheet = Bitmap.blank(width, height)
  for block in black { sheet.fill(area_of(block)) }
  for block in white { sheet.clear(area_of(block)) }
  to_pbm(sheet)
}

pub fn frame(width: Int, height: Int) -> List<Block> {
  [(0, 0, width, 1), (0, height - 1, width, 1), (0, 0, 1, height), (width - 1, 0, 1, height)]
}

// Its pixels run down from a point, and `step` to the right for each row.
pub fn diagonal(left: Int, top: Int, length: Size, step: Int) -> List<Block> {
  List.filled_by(length, i => (left + step * i, top + i, 1, 1))
}
