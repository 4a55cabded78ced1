test "a header and its codes, worked by hand" {
  coding = Coding.fitting(Order { across: 2, down: 1 }, -2, 1)
  var out = low_bits.Writer()
  coding.write_header(edit out)
  coding.write_codes([-2, 1, 0], edit out)

  // From the lowest bit: order 9, width 2, a base of 1 + 1 bits, the base -2, and codes 0, 3 and 2.
  expect out.finish() == [0b0010_1001, 0b0_00001_00, 0b0_10_11_00_1]
}

test "residuals read back at every width, in the bits that were promised" (
  order: Order,
  numbers: List<u32>,
) {
  for width in 0..=max_width {
    low = -((1 << width) / 2)
    residuals = numbers.map(number => i32(low + Int(number) % (1 << width)))
    coding = Coding.fitting(order, i32(low), i32(low + (1 << width) - 1))
    expect coding.width == width

    var out = low_bits.Writer()
    coding.write_header(edit out)
    coding.write_codes(residuals, edit out)
    written = out.finish()

    var input = low_bits.reader(written), restored = List.filled(residuals.size, i32(0))
    expect Coding.read_header(edit input) == coding
    coding.read_codes(edit input, edit restored)
    expect restored == residuals
    expect input.position == coding.bits(u32(residuals.size))
  }
}

test "a width of 33 is refused" {
  var input = low_bits.reader([0b0001_0000, 0b10])
  expect Coding.read_header(edit input) is none
}
