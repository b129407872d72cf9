// Writes each cloud's number inside it, where the least ink is in the way.
import parallel
import ./changes { Comparison }
import ./clouds { Cloud, Layout }
import ./marks { Marks }
import ./rect { Rect }
import ./sheet { Sheet }

const glyph_width = 5
const glyph_height = 7
const glyph_pitch = glyph_width + 1

// The digits' rows, from the top.
const glyphs: [[u8; glyph_height]; 10] = [
  [0b01110, 0b10001, 0b10001, 0b10001, 0b10001, 0b10001, 0b01110],
  [0b00100, 0b01100, 0b00100, 0b00100, 0b00100, 0b00100, 0b01110],
  [0b01110, 0b10001, 0b00001, 0b00010, 0b00100, 0b01000, 0b11111],
  [0b01110, 0b10001, 0b00001, 0b00110, 0b00001, 0b10001, 0b01110],
  [0b00010, 0b00110, 0b01010, 0b10010, 0b11111, 0b00010, 0b00010],
  [0b11111, 0b10000, 0b11110, 0b00001, 0b00001, 0b10001, 0b01110],
  [0b00110, 0b01000, 0b10000, 0b11110, 0b10001, 0b10001, 0b01110],
  [0b11111, 0b00001, 0b00010, 0b00100, 0b01000, 0b01000, 0b01000],
  [0b01110, 0b10001, 0b10001, 0b01110, 0b10001, 0b10001, 0b01110],
  [0b01110, 0b10001, 0b10001, 0b01111, 0b00001, 0b00010, 0b01100],
]

pub fn draw_all(layout: Layout, sheets: Comparison, edit drawn: Marks) {
  claim drawn.keeps(old drawn)

  arc = layout.arc
  spots = parallel.filled_by(layout.clouds.size, index => {
    length = "{index + 1}".size
    scale = scale_for(length, arc)
    width = (length * glyph_pitch - 1) * scale
    clearest_spot(layout.clouds[index], layout, sheets, width, glyph_height * scale)
  })

  // There are ten stamps for each length of number.
  first = drawn.add_stamps(parallel.filled_by(10 * "{spots.size}".size, i => {
    glyph_stamp(glyphs[i % 10], scale_for(i / 10 + 1, arc))
  }))

  for index, spot in spots {
    invariant drawn.keeps(old drawn)

    digits = "{index + 1}"
    pitch = glyph_pitch * scale_for(digits.size, arc)
    for i, digit in digits.bytes {
      drawn.print(first + 10 * (digits.size - 1) + (digit - '0'), spot.left + i * pitch, spot.top)
    }
  }
}

// Every cloud has three cells side by side, so a label of that size fits inside it.
fn scale_for(length: Int, arc: Int) -> Size {
  min(arc / (glyph_height + 1), 3 * arc / (length * glyph_pitch))
}

fn clearest_spot(
  cloud: Cloud,
  layout: Layout,
  sheets: Comparison,
  width: Size,
  height: Size,
) -> Rect {
  arc = layout.arc
  centered = Rect { left: (arc - width) / 2, top: (arc - height) / 2, width, height }
  var best: Rect? = none, least_ink = Int.max_value()
  for cell in cloud.cells {
    if not [-1, 1].all(side => layout.grid.is_covered(cell.column + side, cell.row)) { continue }
    spot = centered.moved(cell.column * arc, cell.row * arc)
    ink = sheets.before.count_in(spot) + sheets.after.count_in(spot)
    if ink == 0 { return spot }
    if ink < least_ink {
      best = spot
      least_ink = ink
    }
  }

  best else panic("a cloud is at least three cells wide")
}

fn glyph_stamp(rows: [u8], scale: Size) -> Sheet {
  marks.new_stamp(glyph_width * scale, glyph_height * scale, (y, edit draft) => {
    for x in 0..glyph_width {
      if (rows[y / scale] >> (glyph_width - 1 - x)) & 1 == 1 {
        draft.set_span(y % 8, x * scale, (x + 1) * scale, true)
      }
    }
  })
}
