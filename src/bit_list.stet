// A stream of bits, lowest first, that long runs of bits can be added to quickly.
import cursor/low_bits
import ./coding { same_bits }

// Bits are copied in blocks of this many bytes.
const block_size = 32

// What's in `bytes` after the first `count` bits may be anything.
pub data BitList { bytes: List<u8> = [], count: Size = 0 }

// Adds the bits of `source` from `start` up to `end`.
pub simd fn BitList.add(edit self, source: [u8], start: Size, end: Size) {
  require start <= end
  claim @count == old @count + end - start, same_bits(@bytes, 0, old @count, old @bytes, 0)
  claim same_bits(@bytes, old @count, @count, source, start - old @count)

  (at, used) = (@count / 8, @count % 8)
  size = (end - start).ceil_div(8).round_up(block_size)
  @bytes.grow_to(at + 1 + size, 0)
  fill_byte(edit @bytes, @count, source, start)
  edit rest = @bytes[at + 1..at + 1 + size]
  coding.align(source, start + 8 - used, edit rest)
  @count += end - start
}

// Fills a byte from the bit `position` on, with the bits of `source` from `start` on.
inline fn fill_byte(edit bytes: [u8], position: Size, source: [u8], start: Size) {
  claim same_bits(bytes, 0, position, old bytes, 0)
  claim same_bits(bytes, position, 8 * (position / 8 + 1), source, start - position)

  (at, used, word) = (position / 8, position % 8, low_bits.peek_at(source, start))
  was = bytes[at]
  byte = (was & ((u8(1) << used) - 1)) | u8.wrap(word <<% used)
  prove low_bits.word_matches(word, source, start, 0, 8)
  prove every k in 0..8 {
    Int(byte >> k) % 2 == if k < used { Int(was >> k) % 2 } else { Int(has_bit(word, k - used)) }
  }

  bytes[at] = byte
}

// Passes on the whole bytes, and keeps only the bits after them.
pub fn BitList.drain<E>(edit self, pass_on: fn([u8]) fails E) {
  whole = @count / 8
  pass_on(@bytes[..whole])
  @count %= 8
  if @count > 0 { @bytes[0] = @bytes[whole] }
}

// Fills the rest of the last byte with zeros.
pub fn BitList.pad(edit self) { @add([0], 0, @count.round_up(8) - @count) }
