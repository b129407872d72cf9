// Writes each cloud's number inside it, where the least ink is in the way.
import ./bitmap { Bitmap }
import ./changes { Comparison }
import ./clouds { Cloud, Grid, Layout }
import ./rect { Rect }

const glyph_width = 5
const glyph_height = 7
const glyph_pitch = glyph_width + 1

// The digits' rows, from the top.
const glyphs: [[u8; glyph_height]; 10] = [
  [0b01110, 0b10001, 0b10001, 0b10001, 0b10001, 0b10001, 0b01110],
  [0b00100, 0b01100, 0b00100, 0b00100, 0b00100, 0b00100, 0b01110],
  [0b01110, 0b10001, 0b00001, 0b00010, 0b00100, 0b01000, 0b11111],
  [0b01110, 0b10001, 0b00001, 0b00110, 0b00001, 0b10001, 0b01110],
  [0b00010, 0b00110, 0b01010, 0b10010, 0b11111, 0b00010, 0b00010],
  [0b11111, 0b10000, 0b11110, 0b00001, 0b00001, 0b10001, 0b01110],
  [0b00110, 0b01000, 0b10000, 0b11110, 0b10001, 0b10001, 0b01110],
  [0b11111, 0b00001, 0b00010, 0b00100, 0b01000, 0b01000, 0b01000],
  [0b01110, 0b10001, 0b10001, 0b01110, 0b10001, 0b10001, 0b01110],
  [0b01110, 0b10001, 0b10001, 0b01111, 0b00001, 0b00010, 0b01100],
]

pub fn draw_all(layout: Layout, sheets: Comparison, edit marks: Bitmap) {
  arc = layout.grid.arc
  for index, cloud in layout.clouds {
    digits = "{index + 1}"

    // Every cloud has three cells side by side, so a label of that size fits inside it.
    scale = min(arc / (glyph_height + 1), 3 * arc / (digits.size * glyph_pitch))
    width = (digits.size * glyph_pitch - 1) * scale
    spot = clearest_spot(cloud, layout.grid, sheets, width, glyph_height * scale)
    for i, digit in digits.bytes {
      draw_glyph(
        glyphs[digit - '0'],
        spot.left + i * glyph_pitch * scale,
        spot.top,
        scale,
        edit marks,
      )
    }
  }
}

fn clearest_spot(cloud: Cloud, grid: Grid, sheets: Comparison, width: Size, height: Size) -> Rect {
  centered = Rect { left: (grid.arc - width) / 2, top: (grid.arc - height) / 2, width, height }
  var best: Rect? = none, least_ink = Int.max_value()
  for cell in cloud.cells {
    if not [-1, 1].all(side => grid.is_covered(cell.column + side, cell.row)) { continue }
    spot = centered.moved(cell.column * grid.arc, cell.row * grid.arc)
    ink = sheets.before.count_in(spot) + sheets.after.count_in(spot)
    if ink == 0 { return spot }
    if ink < least_ink {
      best = spot
      least_ink = ink
    }
  }

  best else panic("a cloud is at least three cells wide")
}

fn draw_glyph(rows: [u8], left: Int, top: Int, scale: Size, edit marks: Bitmap) {
  dot = Rect { left, top, width: scale, height: scale }
  for y, row in rows {
    for x in 0..glyph_width {
      if (row >> (glyph_width - 1 - x)) & 1 == 1 { marks.fill(dot.moved(x * scale, y * scale)) }
    }
  }
}
