// Decides what to do with one area: which coding suits it, and whether to split it.
import ./coding { Coding, Width, fixed_header_bits }
import ./differences { Order, order_count }
import ./regions { Axis, split_mark_bits, whole_mark_bits }
import ./survey { Ranges }
import ./vectors { Lanes, lane_count, merge }

// An order's number, and then a width in the low six bits. The two largest stand for splits.
pub type Head = u16 where it < head_count

const head_count = 1 << 10
pub const head_widths = 1 << 6

// The bits that an area takes, with all its marks and headers, and below them its head. So the
// smaller of two choices is the better. A tie goes to a whole region, with the lowest order, and
// then to a split by rows, since wide regions unpack faster.
pub type Choice = u64

pub inline fn bits_of(choice: Choice) -> u64 { choice / head_count }

pub inline fn head_of(choice: Choice) -> Head { u16(choice % head_count) }

pub inline fn split_head(axis: Axis) -> Head {
  if axis is :rows { head_count - 2 } else { head_count - 1 }
}

pub inline fn split_of(head: Head) -> Axis? {
  if head < split_head(:rows) { none } else if head == split_head(:rows) { :rows } else { :columns }
}

pub inline fn coding_of(head: Head, base: i32) -> Coding {
  Coding {
    order: Order.from_number(head / head_widths),
    width: Width(u8(head % head_widths)),
    base,
  }
}

// Returns the better of a choice and a split into pieces that take this many bits.
pub inline fn or_split(choice: Choice, axis: Axis, pieces: u64) -> Choice {
  require head_of(choice) <= split_head(axis)

  // A region is split only when its pieces and their headers are smaller than the whole.
  claim result == choice
    or split_of(head_of(result)) == axis
      and bits_of(result) == pieces + split_mark_bits < bits_of(choice)

  // No saving is passed up.
  claim bits_of(result) <= pieces + split_mark_bits

  min(choice, (pieces + split_mark_bits) * head_count + split_head(axis))
}

// Returns the best way to keep an area of this many core points whole.
pub fn whole(ranges: Ranges, count: u32) -> Choice {
  if count == 0 { return whole_with(Coding.empty(), 0) }
  var best = u64.max_value()
  for number in 0..order_count {
    coding = Coding.fitting(Order.from_number(number), ranges.lows[number], ranges.highs[number])
    best = min(best, whole_with(coding, count))
  }

  best
}

inline fn whole_with(coding: Coding, count: u32) -> Choice {
  head = coding.order.number() * head_widths + coding.width
  u64((whole_mark_bits + coding.bits(count)) * head_count + head)
}

const empty = u32(whole(Ranges {}, 0))

// Up to this many points, a choice fits in a lane.
const max_small_count = 60_000

// Does what `whole` does, for sixteen areas at once.
pub inline fn wholes(ranges: [Ranges], counts: [u32], edit choices: [Choice]) {
  require ranges.size == lane_count, counts.size == lane_count, choices.size == lane_count

  var most = u32(0)
  for k in 0..lane_count { most = max(most, counts[k]) }
  if most == 0 {
    for k in 0..lane_count { choices[k] = empty }
    return
  }

  best = merge(best_of_eight(ranges, counts, 0), best_of_eight(ranges, counts, 8), 8, min)
  var small = [u32(0); lane_count]
  for k in 0..lane_count {
    small[k] = if counts[k] == 0 { empty } else { u32.wrap(best[k]) }
  }

  for k in 0..lane_count { choices[k] = small[k] }
  if most > max_small_count { redo_large(ranges, counts, edit choices) }
}

fn redo_large(ranges: [Ranges], counts: [u32], edit choices: [Choice]) {
  for i, count in counts {
    if count > max_small_count { choices[i] = whole(ranges[i], count) }
  }
}

inline fn best_of_eight(ranges: [Ranges], counts: [u32], i: Size) -> Lanes {
  first = merge(best_of_two(ranges, counts, i), best_of_two(ranges, counts, i + 2), 2, min)
  second = merge(best_of_two(ranges, counts, i + 4), best_of_two(ranges, counts, i + 6), 2, min)
  merge(first, second, 4, min)
}

inline fn best_of_two(ranges: [Ranges], counts: [u32], i: Size) -> Lanes {
  merge(by_order(ranges, counts, i), by_order(ranges, counts, i + 1), 1, min)
}

// Returns an area's choice under each order. These wrap if it's empty or large, and aren't used.
inline fn by_order(ranges: [Ranges], counts: [u32], i: Size) -> Lanes {
  var choices = [i32(0); lane_count]
  for k in 0..order_count {
    (low, high) = (ranges[i].lows[k], ranges[i].highs[k])
    width = 32 -% u32(u32.wrap(high -% low).leading_zeros())
    spare_base_bits = u32(u32.wrap(low ^ (low >> 31)).leading_zeros())

    // A base takes a bit for its sign, and 32 less those that it can spare.
    fixed = u32((whole_mark_bits + fixed_header_bits + 1 + 32) * head_count + k * head_widths)
    choices[k] = i32.wrap((width *% counts[i] -% spare_base_bits) *% head_count +% width +% fixed)
  }

  choices
}
