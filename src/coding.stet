// How one region's residuals are bit-packed, and the header that says so.
import cursor/low_bits
import ./differences { Order }

pub const max_width = 32

pub type Width = Int where 0 <= it <= max_width

// Each residual is stored as a *code* of `width` bits, which is how far it lies above `base`.
pub data Coding { order: Order, width: Width, base: i32 }

// The sizes of a header's fixed fields, which are followed by the base.
const order_bits = 4
const width_bits = 6
const base_length_bits = 5

// Codes that are narrow enough are moved a group at a time, as one 32-bit word.
const group_size = 8
const max_group_width = 32 / group_size

// Returns the narrowest coding for residuals from low to high.
pub inline fn Coding.fitting(order: Order, low: i32, high: i32) -> Coding {
  require low <= high

  claim every residual: i32 {
    if low <= residual <= high { Int(result.code(residual)) < 1 << result.width }
  }

  claim result.width == 0 or Int(high) - low >= 1 << (result.width - 1)

  Coding { order, width: u32(Int(high) - low).bit_width(), base: low }
}

inline fn Coding.code(self, residual: i32) -> u32 {
  claim @residual(result) == residual by bits

  u32.wrap(residual -% @base)
}

inline fn Coding.residual(self, code: u32) -> i32 { @base +% i32.wrap(code) }

// Returns how many bits the base takes in two's complement, which is from 1 to 32.
inline fn Coding.base_bits(self) -> Int { u32.wrap(@base ^ (@base >> 31)).bit_width() + 1 }

// Returns the size of the header and this many codes.
pub inline fn Coding.bits(self, count: u32) -> Size {
  order_bits + width_bits + base_length_bits + @base_bits() + Int(count) * @width
}

pub fn Coding.write_header(self, edit out: low_bits.Writer) {
  out.put(@order.number(), order_bits)
  out.put(@width, width_bits)
  out.put(@base_bits() - 1, base_length_bits)
  out.put(@base, @base_bits())
}

// Returns none if the width is impossible.
pub fn Coding.read_header(edit input: low_bits.Reader) -> Coding? {
  order = Order.from_number(input.unsigned(order_bits))
  width = try Width.of(input.unsigned(width_bits))
  base_bits = input.unsigned(base_length_bits) + 1
  Coding { order, width, base: i32(input.signed(base_bits)) }
}

pub inline fn Coding.write_codes(self, residuals: [i32], edit out: low_bits.Writer) {
  width = @width
  var at: Size = 0
  if width <= max_group_width {
    while at + group_size <= residuals.size {
      var word = u32(0)
      for k in 0..group_size { word |= @code(residuals[at + k]) <<% (k * width) }
      out.put(word, group_size * width)
      at += group_size
    }
  }

  for residual in residuals[at..] { out.put(@code(residual), width) }
}

pub inline fn Coding.read_codes(self, edit input: low_bits.Reader, edit residuals: [i32]) {
  width = @width
  var at: Size = 0
  if width <= max_group_width {
    mask = (u32(1) << width) - 1
    while at + group_size <= residuals.size {
      word = u32(input.unsigned(group_size * width))
      for k in 0..group_size { residuals[at + k] = @residual((word >> (k * width)) & mask) }
      at += group_size
    }
  }

  for edit residual in residuals[at..] { residual = @residual(u32(input.unsigned(width))) }
}
