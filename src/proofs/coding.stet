part of coding

// A shift and a mask take a code out of a word that has its bits.
proof fn field_is_code(word: u64, codes: [u8], position: Int, start: Int, width: Width) {
  require 0 <= start < 32, low_bits.word_matches(word, codes, position, start, start + width)
  claim code_at(codes, position + start, width) == field(word, start, width)

  low_bits.field_is_number(word, codes, position, start, width)
}

spec fn placed_code(code: i32, k: Int, width: Width) -> i32 {
  if 0 <= k * width < 32 { masked(code, width) <<% (k * width) } else { 0 }
}

spec fn bits_in_any(group: Group) -> i32 {
  group[0] | group[1] | group[2] | group[3] | group[4] | group[5] | group[6] | group[7]
}

// No code of a narrow group spills into another.
proof fn placed_codes_read_back(codes: Group, width: Width, word: i32) {
  require width <= max_narrow_width, word == bits_in_any(in_place(codes, width))
  claim every k in 0..group_size {
    field(u64(u32.wrap(word)), k * width, width) == masked(codes[k], width)
  } by {
    cases width
    cases k
  }
}

// A group of narrow codes is all in one word.
pub proof fn word_has_codes(codes: [u8], at: Int, width: Width) {
  require 0 <= at, at + 4 <= codes.size, width <= max_narrow_width

  spec word = u64(codes.load_le32(at))
  claim every k in 0..group_size {
    code_at(codes, 8 * at + k * width, width) == field(word, k * width, width)
  } by {
    field_is_code(word, codes, 8 * at, k * width, width)
  }
}

// Codes move with their bits.
pub proof fn same_bits_give_same_codes(a: [u8], start: Int, end: Int, b: [u8], shift: Int) {
  require same_bits(a, start, end, b, shift)
  claim every position in start..end + 1 {
    every width: Width {
      if position + width <= end {
        code_at(a, position, width) == code_at(b, position + shift, width)
      }
    }
  } by {
    low_bits.same_bits_give_same_number(a, position, b, position + shift, width)
  }
}

pub spec fn same_bytes(a: [u8], b: [u8], start: Int, end: Int) -> Bool {
  every i in start..end { a.get(i) == b.get(i) }
}

// Codes stay as they are while their bytes do.
pub proof fn same_bytes_give_same_codes(a: [u8], b: [u8], start: Int, end: Int) {
  require same_bytes(a, b, start, end), start >= 0
  claim every position in 8 * start..8 * end + 1 {
    every width: Width {
      if position + width <= 8 * end { code_at(a, position, width) == code_at(b, position, width) }
    }
  }
}

// Storing the waiting bits with a code above them adds that code, and keeps all that's before it.
proof fn storing_adds_a_code(
  before: [u8],
  out: [u8],
  at: Int,
  word: u64,
  count: Int,
  code: i32,
  width: Width,
) {
  require 0 <= at, at + 8 <= out.size, before.size == out.size, 0 <= count < 8
  require word >> count == 0, count == 0 or before[at] == word, out[..at] == before[..at]

  spec stored = word | (u64(u32.wrap(code)) & ((u64(1) <<% width) -% 1)) <<% count

  require out.load_le64(at) == stored

  claim same_bits(out, 0, 8 * at + count, before, 0)
  claim code_at(out, 8 * at + count, width) == masked(code, width)

  low_bits.load_matches(out, at)
  field_is_code(stored, out, 8 * at, count, width)
}

// Two loads a byte apart give the 64 bits from any position on.
proof fn two_loads_give_a_word(codes: [u8], at: Int, phase: Int) {
  require 0 <= at, at + 9 <= codes.size, 0 <= phase < 8

  spec (low, high) = (codes.load_le64(at), codes.load_le64(at + 1))
  claim low_bits.word_matches((low >> phase) | (high <<% (8 - phase)), codes, 8 * at + phase, 0, 64)

  low_bits.load_matches(codes, at)
  low_bits.load_matches(codes, at + 1)
}

proof fn a_mask_takes_a_remainder(word: u64, size: Width) {
  claim word & low_bits.low_mask(size) == word % (u64(1) << size)
}

proof fn a_sign_is_masked_off(base: i32, size: Width) {
  claim i32.wrap(u64.wrap(Int(base)) & low_bits.low_mask(size)) == masked(base, size) by bits
}

// The bits that a base leaves out are copies of its sign.
proof fn a_base_reads_back(written: Coding, bits: u64) {
  spec size = Width(written.base_bits())

  require field(bits, 15, size) == masked(written.base, size)

  claim (i32.wrap(bits >> 15) <<% (32 - size)) >> (32 - size) == written.base
}

pub proof fn a_word_has_the_header(written: Coding, bits: u64, bytes: [u8], position: Int) {
  require written.is_at(bytes, position), low_bits.word_matches(bits, bytes, position, 0, 47)
  claim written.is_in(bits)

  low_bits.field_is_number(bits, bytes, position, 0, 15)
  field_is_code(bits, bytes, position, 15, Width(written.base_bits()))
}
