import ./samples { Sketch, plain_mismatches, speckled, tiled }

test "counting by words agrees with counting by pixels" (first: Sketch, second: Sketch, x: i8) {
  (before, after) = (first.draw(), second.draw())
  offsets = [Offset { x, y: -2 }, Offset { x, y: 3 }, Offset { x: 64, y: 0 }]
  expect count(tiled(before), tiled(after), offsets)
    == offsets.map(offset => plain_mismatches(before, after, offset))
}

test "offsets that share a window are each counted, across batches and parts" {
  (before, after) = (speckled(70, 270, 1), speckled(61, 281, 2))
  offsets = List.filled_by(22, i => Offset { x: i / 2 - 3, y: i * 7 % 11 - 9 })
  expect count(tiled(before), tiled(after), offsets)
    == offsets.map(offset => plain_mismatches(before, after, offset))
}
