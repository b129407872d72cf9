import ./png_reader { read_png }

fn color_at(x: Int, y: Int) -> u8 { u8((x / 9 + y * y / 5) % 16) }

test "a picture reads back, at odd widths and across bands" {
  (width, height) = (each(1, 2, 45), each(1, 64, 65, 130))
  palette = List.filled(16, Color { red: 1, green: 2, blue: 3 })
  var file = start(width, height, palette), checksum = Checksum()
  for top in 0..height by 64 {
    rows = min(64, height - top)
    band = piece(width, rows, (edit writer, edit sums) => {
      for y in top..top + rows {
        for i in 0..width.ceil_div(2) {
          byte = 16 * color_at(2 * i, y) + color_at(2 * i + 1, y)
          writer.put_byte(row_start(width, y - top) + i, byte)
          sums.add(row_start(width, y - top) + i, byte, 0)
        }
      }
    })

    file.extend(band.bytes)
    checksum.append(band.checksum)
  }

  file.extend(end(checksum))
  expect read_png(file) == List.filled_by(height, y => List.filled_by(width, x => color_at(x, y)))
}
