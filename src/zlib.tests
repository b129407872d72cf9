import ./png_reader { inflate }

fn stream_of(inputs: [List<u8>]) -> List<u8> {
  pieces = inputs.map(input => compress(input))
  concat([header, pieces.flat_map(piece => copy piece.bytes), trailer(pieces)])
}

test "pieces join into one stream" (inputs: List<List<u8>>) {
  expect inflate(stream_of(inputs)) == inputs.flat_map(input => copy input)
}

test "runs of every length" {
  for size in 0..600 {
    input = List.filled(size, u8.wrap(size)) + [7]
    expect inflate(stream_of([input, input])) == input + input
  }
}

test "blank paper shrinks over a hundred times" {
  expect compress(List.filled(100_000, u8(0))).bytes.size < 1000
}
