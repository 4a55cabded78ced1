// Writes residuals a group at a time, with rubbish in the last group's spare lanes.
fn write_codes(coding: Coding, residuals: [i32], edit out: low_bits.Writer) {
  for i, group in residuals.chunks(group_size).list() {
    var groups = [[i32(-1); group_size]; group_size], bytes = [u8(0); group_padding]
    row = i % group_size
    for k, residual in group { groups[row][k] = residual -% coding.base }
    if coding.width <= max_narrow_width {
      bytes.store_le32(0, u32.wrap(narrow_words(groups, coding.width)[row]))
    } else {
      write_wide(groups[row], coding.width, 0, edit bytes)
    }

    for at in 0..group.size * coding.width { out.put(bytes[at / 8] >> (at % 8), 1) }
  }
}

test "a header and its codes, worked by hand" {
  coding = Coding.fitting(Order { across: 2, down: 1 }, -2, 1)
  var out = low_bits.Writer()
  coding.write_header(edit out)
  write_codes(coding, [-2, 1, 0], edit out)

  // From the lowest bit: order 9, width 2, a base of 1 + 1 bits, the base -2, and codes 0, 3 and 2.
  expect out.finish() == [0b0010_1001, 0b0_00001_00, 0b0_10_11_00_1]
}

test "residuals read back at every width, in the bits that were promised" (
  order: Order,
  numbers: List<u32>,
  slack: u8,
) {
  for width in 0..=max_width {
    low = -((1 << width) / 2)
    residuals = numbers.map(number => i32(low + Int(number) % (1 << width)))
    coding = Coding.fitting(order, i32(low), i32(low + (1 << width) - 1))
    expect coding.width == width

    var out = low_bits.Writer()
    coding.write_header(edit out)
    write_codes(coding, residuals, edit out)
    written = out.finish()

    (header, start) = Coding.read_header(low_bits.peek_at(written, 0)) else panic("refused")
    expect header == coding and start + residuals.size * width == coding.bits(u32(residuals.size))
    for i, residual in residuals {
      expect coding.base +% read_one(written, start + i * width, coding.width) == residual
    }

    var bytes = List.filled((residuals.size * width / 8).round_up(8) + group_padding, u8(0))
    align(concat([written, [u8(0xff)].repeat(slack)]), start, edit bytes)
    for i in 0..residuals.size / group_size {
      codes = residuals.chunk(i, group_size).map(residual => residual -% coding.base)
      expect read_wide(bytes, i * width, coding.width)[..] == codes
      expect width > max_narrow_width or read_narrow(bytes, i * width, coding.width)[..] == codes
    }
  }
}

test "a width of 33 is refused" { expect Coding.read_header(0b10_0001_0000) is none }
