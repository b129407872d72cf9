import ./samples { Sketch, tiled, to_pbm, with_dots }

test "a raw file reads back as the picture that it was made from" (sketch: Sketch) {
  picture = sketch.draw()
  expect decode(to_pbm(picture)) == tiled(picture)
}

test "a large file is decoded in several parts and fetches" {
  (width, height) = each((3, 521), (40_001, 27))
  picture = with_dots(width, height, List.filled_by(height, y => (y * y * 61 % width, y)))
  expect decode(to_pbm(picture)) == tiled(picture)
}

test "a plain file may have comments and any spacing" {
  expect decode("P1 # sheet 4\r\n3\t2\n1 0 0\n# next row\n011\n")
    == tiled(with_dots(3, 2, [(0, 0), (1, 1), (2, 1)]))
}

test "raw pixels may look like whitespace or a comment" {
  expect decode("P4 8 2\n #") == tiled(with_dots(8, 2, [(2, 0), (2, 1), (6, 1), (7, 1)]))
  expect decode("P4 8 1# size\n \n") == tiled(with_dots(8, 1, [(2, 0)]))
}

test "the bits that pad a row aren't ink" {
  expect decode(concat(["P4 3 1\n", [u8(0xff)]])).ink == 3
}

test "a damaged file is refused" {
  expect decode("") fails :not_pbm
  expect decode("P5 1 1 255\nx") fails :not_pbm
  expect decode("P4 0 1\n") fails :bad_size
  expect decode("P4 8 -1\nx") fails :bad_size
  expect decode("P4 8 1xx") fails :bad_size
  expect decode("P4 99999999999999999999 1\nx") fails :bad_size
  expect decode("P4 9 2\nxxx") fails :truncated
  expect decode("P1 2 2\n101") fails :truncated
  expect decode("P1 2 1\n12") fails :bad_pixel
  expect decode("P1 2 1\n101") fails :extra_data
  expect decode("P4 8 1\nxP4 8 1\ny") fails :extra_data
}

test "a huge size in a short file takes no memory" {
  expect decode("{each("P1", "P4")} 9000000000000000 9000000000000000\n1") fails :truncated
}

test "no damage makes the reader panic" (is_raw: Bool, position: u8, new_byte: u8?) {
  var file = concat([if is_raw { "P4 #c\n12 2\nabcd" } else { "P1 #c\n2 2\n10 01" }])
  index = Int(position) % file.size
  if new_byte is some(byte) { file[index] = byte } else { file.truncate(index) }
  sheet = decode(file) catch _ { return }
  expect 1 <= sheet.bounds.width * sheet.bounds.height <= 8 * file.size
}
