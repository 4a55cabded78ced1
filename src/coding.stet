// How one region's residuals are bit-packed, and the header that says so.
import cursor/low_bits
import ./differences { Order }
import ./vectors { merge }

pub const max_width = 32

pub type Width = u8 where it <= max_width

// Each residual is stored as a *code* of `width` bits, which is how far it lies above `base`.
pub data Coding { order: Order, width: Width, base: i32 }

// The sizes of a header's fixed fields, which are followed by the base.
const order_bits = 4
const width_bits = 6
const base_length_bits = 5
pub const fixed_header_bits = order_bits + width_bits + base_length_bits

// Codes that are *narrow* enough are moved a group at a time, as one 32-bit word.
pub const group_size = 8
pub const max_narrow_width = 32 / group_size

// Moving a group of codes may touch this many bytes, counting from its first.
pub const group_padding = 40

pub type Group = [i32; group_size]

type Shift = u32 where it < 32

// Where each code of a narrow group begins in its word, and a mask of one code's bits.
data Layout { shifts: [Shift; group_size], masks: [u32; group_size] }

const layouts = make_layouts()

fn make_layouts() -> [Layout; max_narrow_width + 1] {
  var all = [Layout { shifts: [0; group_size], masks: [0; group_size] }; max_narrow_width + 1]
  for width in 0..=max_narrow_width {
    for k in 0..group_size { all[width].shifts[k] = u32(k * width) }
    all[width].masks = [(u32(1) << width) - 1; group_size]
  }

  all
}

// Returns the largest code of this width.
pub inline fn mask_of(width: Width) -> u32 { u32((u64(1) << width) - 1) }

// The coding of a region that has no core points.
pub inline fn Coding.empty() -> Coding { Coding { order: Order.from_number(0), width: 0, base: 0 } }

// Returns the narrowest coding for residuals from low to high.
pub inline fn Coding.fitting(order: Order, low: i32, high: i32) -> Coding {
  require low <= high

  claim every residual: i32 {
    if low <= residual <= high { Int(result.code(residual)) < 1 << result.width }
  }

  claim result.width == 0 or Int(high) - low >= 1 << (result.width - 1)

  Coding { order, width: u8(u32(Int(high) - low).bit_width()), base: low }
}

// This is the plain rule. The packer applies it to a whole cell at once.
inline fn Coding.code(self, residual: i32) -> u32 {
  claim @residual(result) == residual by bits

  u32.wrap(residual -% @base)
}

inline fn Coding.residual(self, code: u32) -> i32 { @base +% i32.wrap(code) }

// Returns how many bits the base takes in two's complement, which is from 1 to 32.
inline fn Coding.base_bits(self) -> Int { u32.wrap(@base ^ (@base >> 31)).bit_width() + 1 }

// Returns the size of the header and this many codes.
pub inline fn Coding.bits(self, count: u32) -> Size {
  fixed_header_bits + @base_bits() + Int(count) * @width
}

pub fn Coding.write_header(self, edit out: low_bits.Writer) {
  lengths = Int(@width) | ((@base_bits() - 1) << width_bits)
  out.put(@order.number() | (lengths << order_bits), fixed_header_bits)
  out.put(@base, @base_bits())
}

// Reads the header in the lowest bits, and returns its size too. Returns none if it's impossible.
pub inline fn Coding.read_header(bits: u64) -> (Coding, Size)? {
  order = Order.from_number(Int(bits % (1 << order_bits)))
  width = try Width.of(u8((bits >> order_bits) % (1 << width_bits)))
  base_bits = Int((bits >> (order_bits + width_bits)) % (1 << base_length_bits)) + 1
  unused = 32 - base_bits
  base = (i32.wrap(bits >> fixed_header_bits) <<% unused) >> unused
  (Coding { order, width, base }, fixed_header_bits + base_bits)
}

// Packs each of eight groups of narrow codes into a word. Only a code's lowest bits count.
pub inline fn narrow_words(groups: [Group; group_size], width: Width) -> Group {
  var placed = [[i32(0); group_size]; group_size]
  for i in 0..group_size {
    for k in 0..group_size {
      code = u32.wrap(groups[i][k]) & layouts[width].masks[k]
      placed[i][k] = i32.wrap(code <<% layouts[width].shifts[k])
    }
  }

  first =
    merge(merge(placed[0], placed[1], 1, either), merge(placed[2], placed[3], 1, either), 2, either)
  second =
    merge(merge(placed[4], placed[5], 1, either), merge(placed[6], placed[7], 1, either), 2, either)
  merge(first, second, 4, either)
}

inline fn either(a: i32, b: i32) -> i32 { a | b }

// Puts a group of codes of any width at the start of `out`.
pub inline fn write_wide(codes: Group, width: Width, edit out: [u8]) {
  mask = (u64(1) << width) - 1
  var at = 0, word = u64(0), count = 0
  for k in 0..group_size {
    word |= (u64(u32.wrap(codes[k])) & mask) <<% count
    count += width
    low_bits.flush_bytes(edit out, edit at, edit word, edit count)
  }
}

// Returns the code that begins at this bit. Any bits past the end read as zeros.
pub inline fn read_one(codes: [u8], position: Size, width: Width) -> i32 {
  i32.wrap(low_bits.peek_at(codes, position) & ((u64(1) << width) - 1))
}

// Returns the group of narrow codes that begins at the byte `at`.
pub inline fn read_narrow(codes: [u8], at: Size, width: Width) -> Group {
  word = codes.load_le32(at)
  var group = [i32(0); group_size]
  for k in 0..group_size {
    group[k] = i32.wrap((word >> layouts[width].shifts[k]) & layouts[width].masks[k])
  }

  group
}

// The same for codes of any width.
pub inline fn read_wide(codes: [u8], at: Size, width: Width) -> Group {
  (bytes, mask) = (codes[at..at + group_padding], mask_of(width))
  var words = [u32(0); group_size], group = [i32(0); group_size]
  for k in 0..group_size {
    bit = k * Int(width)
    words[k] = u32.wrap(bytes.load_le64(bit / 8) >> (bit % 8))
  }

  for k in 0..group_size { group[k] = i32.wrap(words[k] & mask) }
  group
}

// Fills `bytes` with the bits from `position` on. Any bits past the end read as zeros.
pub inline fn align(codes: [u8], position: Size, edit bytes: [u8]) {
  require bytes.size % 8 == 0

  (at, phase) = (position / 8, position % 8)
  if codes.slice(at, at + bytes.size + 1) is some(source) {
    for i in 0..bytes.size / 8 {
      (low, high) = (source.load_le64(8 * i), source.load_le64(8 * i + 1))
      bytes.store_le64(8 * i, (low >> phase) | (high <<% (8 - phase)))
    }
  } else {
    for i, edit byte in bytes { byte = u8.wrap(low_bits.peek_at(codes, position + 8 * i)) }
  }
}
