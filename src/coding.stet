// How one region's residuals are bit-packed, and the header that says so.
part proofs/coding

import cursor/low_bits { bit_at, number_at }
import ./differences { Order }
import ./vectors { merge }

pub const max_width = 32

pub type Width = u8 where it <= max_width

// Each residual is stored as a *code* of `width` bits, which is how far it lies above `base`.
pub data Coding { order: Order, width: Width, base: i32 }

// The sizes of a header's fixed fields, which are followed by the base.
const order_bits = 4
const width_bits = 6
const base_length_bits = 5
pub const fixed_header_bits = order_bits + width_bits + base_length_bits

// Codes that are *narrow* enough are moved a group at a time, as one 32-bit word.
pub const group_size = 8
pub const max_narrow_width = 32 / group_size

// Moving a group of codes may touch this many bytes, counting from its first.
pub const group_padding = 40

pub type Group = [i32; group_size]

type Shift = u32 where it < 32

// Where each code of a narrow group begins in its word, and a mask of one code's bits.
data Layout { shifts: [Shift; group_size], masks: [u32; group_size] }

const layouts = make_layouts()

fn make_layouts() -> [Layout; max_narrow_width + 1] {
  var all = [Layout { shifts: [0; group_size], masks: [0; group_size] }; max_narrow_width + 1]
  for width in 0..=max_narrow_width {
    for k in 0..group_size { all[width].shifts[k] = u32(k * width) }
    all[width].masks = [(u32(1) << width) - 1; group_size]
  }

  all
}

// Returns the largest code of this width.
pub inline fn mask_of(width: Width) -> u32 { u32((u64(1) << width) - 1) }

// The format's rule: the code of this width that begins at a bit. Any bits past the end are zeros.
pub spec fn code_at(codes: [u8], position: Int, width: Width) -> i32 {
  opaque

  i32.wrap(number_at(codes, position, width))
}

// Whether the bits of `a` from start up to end are those of `b` that are `shift` further on.
pub spec fn same_bits(a: [u8], start: Int, end: Int, b: [u8], shift: Int) -> Bool {
  every i in start..end { bit_at(a, i) == bit_at(b, i + shift) }
}

// As much of a code as fits in this width.
pub spec fn masked(code: i32, width: Width) -> i32 { field(u64(u32.wrap(code)), 0, width) }

pub spec fn field(word: u64, start: Int, width: Width) -> i32 {
  opaque

  if 0 <= start < 64 { i32.wrap((word >> start) & low_bits.low_mask(width)) } else { 0 }
}

// The coding of a region that has no core points.
pub inline fn Coding.empty() -> Coding { Coding { order: Order.from_number(0), width: 0, base: 0 } }

// Returns the narrowest coding for residuals from low to high.
pub inline fn Coding.fitting(order: Order, low: i32, high: i32) -> Coding {
  require low <= high

  claim every residual: i32 {
    if low <= residual <= high { Int(u32.wrap(residual -% result.base)) < 1 << result.width }
  }

  claim result.width == 0 or Int(high) - low >= 1 << (result.width - 1)

  Coding { order, width: u8(u32(Int(high) - low).bit_width()), base: low }
}

// Returns how many bits the base takes in two's complement, which is from 1 to 32.
inline fn Coding.base_bits(self) -> Int { u32.wrap(@base ^ (@base >> 31)).bit_width() + 1 }

// Returns the size of the header and this many codes.
pub inline fn Coding.bits(self, count: u32) -> Size {
  fixed_header_bits + @base_bits() + Int(count) * @width
}

// The format's rule: whether this coding's header begins at a bit.
pub spec fn Coding.is_at(self, bytes: [u8], position: Int) -> Bool {
  number_at(bytes, position, 15)
      == @order.down + 4 * Int(@order.across) + 16 * Int(@width) + 1024 * (@base_bits() - 1)
    and code_at(bytes, position + 15, Width(@base_bits())) == masked(@base, Width(@base_bits()))
}

// Whether some bytes begin with all the bits that have been written.
pub spec fn begin_with(bytes: [u8], written: low_bits.Writer) -> Bool {
  opaque

  every i in 0..written.position() {
    bit_at(bytes, i) == low_bits.written_bit(written.out, written.out.size, written.buffer, i)
  }
}

// Writes a number's lowest bits.
pub inline fn put_field(number: Int, size: Width, edit out: low_bits.Writer) {
  spec start = (old out).position()
  claim out.position() == start + size
  claim every bytes: List<u8> {
    if begin_with(bytes, out) {
      begin_with(bytes, old out)
        and number_at(bytes, start, size) == u64.wrap(number) & low_bits.low_mask(size)
    }
  } by {
    low_bits.written_number_reads_back(bytes, out.out, out.out.size, out.buffer, start, size)
  }

  proof a_mask_takes_a_remainder(u64.wrap(number), size)
  out.put(number, size)
}

pub fn Coding.write_header(self, edit out: low_bits.Writer) {
  spec start = (old out).position()
  claim out.position() == start + @bits(0)
  claim every bytes: List<u8> {
    if begin_with(bytes, out) { begin_with(bytes, old out) and @is_at(bytes, start) }
  }

  lengths = Int(@width) | ((@base_bits() - 1) << width_bits)
  put_field(@order.number() | (lengths << order_bits), fixed_header_bits, edit out)
  put_field(@base, Width(@base_bits()), edit out)
  proof a_sign_is_masked_off(@base, Width(@base_bits()))
}

// Whether this coding's header is in the lowest bits.
pub spec fn Coding.is_in(self, bits: u64) -> Bool {
  bits & 0x7fff
      == @order.down + 4 * Int(@order.across) + 16 * Int(@width) + 1024 * (@base_bits() - 1)
    and field(bits, 15, Width(@base_bits())) == masked(@base, Width(@base_bits()))
}

// Reads the header in the lowest bits, and returns its size too. Returns none if it's impossible.
pub inline fn Coding.read_header(bits: u64) -> (Coding, Size)? {
  claim every written: Coding {
    if written.is_in(bits) {
      result is some((found, size)) and found == written and size == written.bits(0)
    }
  } by {
    a_base_reads_back(written, bits)
  }

  order = Order.from_number(Int(bits % (1 << order_bits)))
  width = try Width.of(u8((bits >> order_bits) % (1 << width_bits)))
  base_bits = Int((bits >> (order_bits + width_bits)) % (1 << base_length_bits)) + 1
  unused = 32 - base_bits
  base = (i32.wrap(bits >> fixed_header_bits) <<% unused) >> unused
  (Coding { order, width, base }, fixed_header_bits + base_bits)
}

// Packs each of eight groups of narrow codes into a word. Only a code's lowest bits count.
pub inline fn narrow_words(groups: [Group; group_size], width: Width) -> Group {
  require width <= max_narrow_width
  claim every i in 0..group_size {
    every k in 0..group_size {
      field(u64(u32.wrap(result[i])), k * width, width) == masked(groups[i][k], width)
    }
  } by {
    placed_codes_read_back(groups[i], width, result[i])
  }

  var placed = [[i32(0); group_size]; group_size]
  for i in 0..group_size { placed[i] = in_place(groups[i], width) }

  either_of_each(placed)
}

// Shifts each narrow code to its place in the group's word.
inline fn in_place(codes: Group, width: Width) -> Group {
  claim every k in 0..group_size { result[k] == placed_code(codes[k], k, width) } by { cases width }

  var placed = [i32(0); group_size]
  for k in 0..group_size {
    code = u32.wrap(codes[k]) & layouts[width].masks[k]
    placed[k] = i32.wrap(code <<% layouts[width].shifts[k])
  }

  placed
}

inline fn either_of_each(placed: [Group; group_size]) -> Group {
  claim every i in 0..group_size { result[i] == bits_in_any(placed[i]) }

  first =
    merge(merge(placed[0], placed[1], 1, either), merge(placed[2], placed[3], 1, either), 2, either)
  second =
    merge(merge(placed[4], placed[5], 1, either), merge(placed[6], placed[7], 1, either), 2, either)
  merge(first, second, 4, either)
}

inline fn either(a: i32, b: i32) -> i32 { a | b }

// Puts a group of codes of any width at the byte `start`. Only a code's lowest bits count.
pub inline fn write_wide(codes: Group, width: Width, start: Size, edit out: [u8]) {
  claim every k in 0..group_size {
    code_at(out, 8 * start + k * width, width) == masked(codes[k], width)
  }

  claim every i in 0..out.size { start <= i < start + group_padding or out[i] == (old out)[i] }

  mask = (u64(1) << width) - 1
  var at: Int = start, word = u64(0), count = 0
  for k in 0..group_size {
    invariant 0 <= count < 8 and 8 * at + count == 8 * start + k * width
    invariant word >> count == 0 and (count == 0 or at < out.size and out[at] == word)

    // A flush stores the waiting bits too, so every code so far is already in `out`.
    invariant every j in 0..k {
      code_at(out, 8 * start + j * width, width) == masked(codes[j], width)
    }

    invariant every i in 0..out.size {
      start <= i < start + group_padding or out[i] == (old out)[i]
    }

    spec (before, was_at, waiting, waiting_count) = (out, at, word, count)
    word |= (u64(u32.wrap(codes[k])) & mask) <<% count
    count += width
    low_bits.flush_bytes(edit out, edit at, edit word, edit count)
    proof storing_adds_a_code(before, out, was_at, waiting, waiting_count, codes[k], width)
    proof same_bits_give_same_codes(out, 0, 8 * was_at + waiting_count, before, 0)
  }
}

// Returns the code that begins at this bit. Any bits past the end read as zeros.
pub inline fn read_one(codes: [u8], position: Size, width: Width) -> i32 {
  claim result == code_at(codes, position, width)

  word = low_bits.peek_at(codes, position)
  proof low_bits.buffer_has_number(word, codes, position, 64 - (position & 7), width)
  i32.wrap(word & ((u64(1) << width) - 1))
}

// Returns the group of narrow codes that begins at the byte `at`.
pub inline fn read_narrow(codes: [u8], at: Size, width: Width) -> Group {
  claim every k in 0..group_size { result[k] == code_at(codes, 8 * at + k * width, width) } by {
    word_has_codes(codes, at, width)
  }

  word = codes.load_le32(at)
  var group = [i32(0); group_size]
  for k in 0..group_size {
    group[k] = i32.wrap((word >> layouts[width].shifts[k]) & layouts[width].masks[k])
  }

  group
}

// The same for codes of any width.
pub inline fn read_wide(codes: [u8], at: Size, width: Width) -> Group {
  claim every k in 0..group_size { result[k] == code_at(codes, 8 * at + k * width, width) }

  (bytes, mask) = (codes[at..at + group_padding], mask_of(width))
  var words = [u32(0); group_size], group = [i32(0); group_size]
  for k in 0..group_size {
    bit = k * Int(width)
    word = bytes.load_le64(bit / 8) >> (bit % 8)
    words[k] = u32.wrap(word)
    proof low_bits.shifted_load_matches(codes, 8 * at + bit)
    proof field_is_code(word, codes, 8 * at + bit, 0, width)
    prove i32.wrap(u32.wrap(word) & mask) == field(word, 0, width) by bits
  }

  for k in 0..group_size { group[k] = i32.wrap(words[k] & mask) }
  group
}

// Fills `bytes` with the bits from `position` on. Any bits past the end read as zeros.
pub inline fn align(codes: [u8], position: Size, edit bytes: [u8]) {
  require bytes.size % 8 == 0
  claim same_bits(bytes, 0, 8 * bytes.size, codes, position)

  (at, phase) = (position / 8, position % 8)
  if codes.slice(at, at + bytes.size + 1) is some(source) {
    for i in 0..bytes.size / 8 {
      invariant same_bits(bytes, 0, 64 * i, codes, position)

      (low, high) = (source.load_le64(8 * i), source.load_le64(8 * i + 1))
      bytes.store_le64(8 * i, (low >> phase) | (high <<% (8 - phase)))
      proof two_loads_give_a_word(codes, at + 8 * i, phase)
      proof low_bits.load_matches(bytes, 8 * i)
    }
  } else {
    for i in 0..bytes.size {
      word = low_bits.peek_at(codes, position + 8 * i)
      bytes[i] = u8.wrap(word)
      prove low_bits.word_matches(word, codes, position + 8 * i, 0, 8)
      prove low_bits.word_matches(word, bytes, 8 * i, 0, 8)
    }
  }
}
