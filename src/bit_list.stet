// A stream of bits, lowest first, that long runs of bits can be added to quickly.
import cursor/low_bits
import ./coding

// Bits are copied in blocks of this many bytes.
const block_size = 32

// What's in `bytes` after the first `count` bits may be anything.
pub data BitList { bytes: List<u8> = [], count: Size = 0 }

// Adds the bits of `source` from `start` up to `end`.
pub simd fn BitList.add(edit self, source: [u8], start: Size, end: Size) {
  require start <= end

  (at, used) = (@count / 8, @count % 8)
  size = (end - start).ceil_div(8).round_up(block_size)
  @bytes.grow_to(at + 1 + size, 0)
  kept = @bytes[at] & ((u8(1) << used) - 1)
  @bytes[at] = kept | u8.wrap(low_bits.peek_at(source, start) <<% used)
  coding.align(source, start + 8 - used, edit @bytes[at + 1..at + 1 + size])
  @count += end - start
}

// Passes on the whole bytes, and keeps only the bits after them.
pub fn BitList.drain<E>(edit self, pass_on: fn([u8]) fails E) {
  whole = @count / 8
  pass_on(@bytes[..whole])
  @count %= 8
  if @count > 0 { @bytes[0] = @bytes[whole] }
}

// Fills the rest of the last byte with zeros.
pub fn BitList.pad(edit self) { @add([0], 0, @count.round_up(8) - @count) }
