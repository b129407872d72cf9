test "the codes are complete, and none is longer than a block allows" {
  expect code_sizes.all(size => 1 <= size <= 15)
  expect code_sizes.sum(size => 1 << (15 - size)) == 1 << 15
}

test "sizes become codes as in the RFC's example" {
  codes = codes_for([3, 3, 3, 3, 3, 2, 4, 4])
  expect codes.map(code => code.bits.reverse_bits() >> (64 - code.size))
    == [2, 3, 4, 5, 6, 0, 14, 15]
}
