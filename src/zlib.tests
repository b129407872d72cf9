import ./png_reader { inflate }

fn checksum_of(input: [u8]) -> Checksum {
  var sums = Sums()
  for position, byte in input { sums.add(position, byte, 0) }
  sums.checksum(input.size)
}

fn compress(input: [u8]) -> List<u8> {
  var writer = Writer.append_to([]), at = 0
  for run in input.chunks_by(byte => byte) {
    if run[0] != 0 {
      writer.put_byte(at, run[0])
      writer.repeat(run[0], run.size - 1)
    }

    at += run.size
  }

  writer.finish(input.size)
}

fn stream_of(inputs: [List<u8>]) -> List<u8> {
  var stream = copy header, checksum = Checksum()
  for input in inputs {
    stream.extend(compress(input))
    checksum.append(checksum_of(input))
  }

  stream + checksum.trailer()
}

test "pieces join into one stream" (inputs: List<List<u8>>) {
  expect inflate(stream_of(inputs)) == inputs.flat_map(input => copy input)
}

test "runs of every length" {
  for size in 0..600 {
    input = List.filled(size, u8.wrap(size)) + [7]
    expect inflate(stream_of([input, input])) == input + input
  }
}

test "blank paper shrinks over a hundred times" {
  expect compress(List.filled(100_000, u8(0))).size < 1000
}

test "phrases may be any distance apart" {
  bytes: [u8; 4] = each([0, 0x33, 0, 0], [0x11, 0x22, 0x12, 0x21])
  for first_gap in [0, 250, 510, 1270, 1520] {
    positions = List.filled_by(30, i => i * (4 + first_gap) + i * i / 2)
    var writer = Writer.append_to(copy header), input = List.filled(positions[29] + 9, u8(0))
    for at in positions { input[at..at + 4].copy_from(bytes) }
    var offsets = [u32(0); 64]
    for i, at in positions { offsets[i] = u32(at) }
    writer.put_phrases((1 << 30) - 1, 0, offsets, _ => Phrase.of(bytes))

    var checksum = Checksum()
    checksum.append(checksum_of(input))
    expect inflate(writer.finish(input.size) + checksum.trailer()) == input
  }
}
