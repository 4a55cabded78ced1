// Decides what to do with one area: which coding suits it, and whether to split it.
part proofs/choices

import ./coding { Coding, Width, fixed_header_bits, max_width }
import ./differences { Order, OrderNumber, order_count }
import ./regions { Axis, split_mark_bits, whole_mark_bits }
import ./survey { Ranges }
import ./vectors { Lanes, lane_count, merge }

// An order's number, and then a width in the low six bits. The two largest stand for splits.
pub type Head = u16 where it < head_count

pub const head_count = 1 << 10
pub const head_widths = 1 << 6

// The bits that an area takes, with all its marks and headers, and below them its head. So the
// smaller of two choices is the better. A tie goes to a whole region, with the lowest order, and
// then to a split by rows, since wide regions unpack faster.
pub type Choice = u64

pub inline fn bits_of(choice: Choice) -> u64 { choice / head_count }

pub inline fn head_of(choice: Choice) -> Head { u16(choice % head_count) }

pub inline fn split_head(axis: Axis) -> Head {
  if axis is :rows { head_count - 2 } else { head_count - 1 }
}

pub inline fn split_of(head: Head) -> Axis? {
  if head < split_head(:rows) { none } else if head == split_head(:rows) { :rows } else { :columns }
}

pub inline fn coding_of(head: Head, base: i32) -> Coding {
  Coding {
    order: Order.from_number(head / head_widths),
    width: Width(u8(head % head_widths)),
    base,
  }
}

// Returns the better of a choice and a split into pieces that take this many bits.
pub inline fn or_split(choice: Choice, axis: Axis, pieces: u64) -> Choice {
  require head_of(choice) <= split_head(axis)

  // A region is split only when its pieces and their headers are smaller than the whole.
  claim result == choice
    or split_of(head_of(result)) == axis
      and bits_of(result) == pieces + split_mark_bits < bits_of(choice)

  // No saving is passed up.
  claim bits_of(result) <= pieces + split_mark_bits

  min(choice, (pieces + split_mark_bits) * head_count + split_head(axis))
}

// The narrowest coding for an area's residuals of one order.
spec fn narrowest(ranges: Ranges, number: OrderNumber) -> Coding {
  (low, high) = (ranges.lows[number], ranges.highs[number])
  Coding {
    order: Order.from_number(number),
    width: u8(u32.wrap(high -% low).bit_width()),
    base: low,
  }
}

spec fn choice_for(ranges: Ranges, count: u32, number: Int) -> Int {
  opaque

  claim result >= 0, result % head_widths <= max_width

  if not (0 <= number < order_count) { return 0 }
  coding = narrowest(ranges, number)
  (whole_mark_bits + coding.bits(count)) * head_count + number * head_widths + coding.width
}

spec fn best_of_first(ranges: Ranges, count: u32, orders: Int) -> Int {
  claim result >= 0, result % head_widths <= max_width

  last = choice_for(ranges, count, orders - 1)
  if orders <= 1 { last } else { min(best_of_first(ranges, count, orders - 1), last) }
}

// The best way to keep an area of this many core points whole. With none, its base takes one bit.
pub spec fn best_whole(ranges: Ranges, count: u32) -> Int {
  opaque

  claim result >= 0, result % head_widths <= max_width

  if count == 0 {
    return (whole_mark_bits + fixed_header_bits + 1) * head_count
  }

  best_of_first(ranges, count, order_count)
}

pub fn whole(ranges: Ranges, count: u32) -> Choice {
  claim result == best_whole(ranges, count)

  if count == 0 { return whole_with(Coding.empty(), 0) }
  var best = u64.max_value()
  for number in 0..order_count {
    invariant if number == 0 {
      best == u64.max_value()
    } else {
      best == best_of_first(ranges, count, number)
    }

    coding = Coding.fitting(Order.from_number(number), ranges.lows[number], ranges.highs[number])
    best = min(best, whole_with(coding, count))
  }

  best
}

inline fn whole_with(coding: Coding, count: u32) -> Choice {
  head = coding.order.number() * head_widths + coding.width
  u64((whole_mark_bits + coding.bits(count)) * head_count + head)
}

const empty = u32(whole(Ranges {}, 0))

// Up to this many points, a choice fits in a lane.
const max_small_count = 60_000

// Does what `whole` does, for sixteen areas at once.
pub inline fn wholes(ranges: [Ranges], counts: [u32], edit choices: [Choice]) {
  require ranges.size == lane_count, counts.size == lane_count, choices.size == lane_count

  claim every i in 0..lane_count { choices[i] == best_whole(ranges[i], counts[i]) }

  var most = u32(0)
  for k in 0..lane_count { most = max(most, counts[k]) }
  if most == 0 {
    for k in 0..lane_count { choices[k] = empty }
    return
  }

  best = merge(best_of_eight(ranges, counts, 0), best_of_eight(ranges, counts, 8), 8, min)
  prove every i in 0..lane_count {
    if 0 < counts[i] <= max_small_count { best[i] == best_whole(ranges[i], counts[i]) }
  } by {
    grouping_makes_no_difference(ranges[i], counts[i])
  }

  var small = [u32(0); lane_count]
  for k in 0..lane_count {
    small[k] = if counts[k] == 0 { empty } else { u32.wrap(best[k]) }
  }

  for k in 0..lane_count { choices[k] = small[k] }
  if most > max_small_count { redo_large(ranges, counts, edit choices) }
}

fn redo_large(ranges: [Ranges], counts: [u32], edit choices: [Choice]) {
  require ranges.size == counts.size, choices.size == counts.size
  claim every i in 0..counts.size {
    choices[i]
      == if counts[i] > max_small_count {
        best_whole(ranges[i], counts[i])
      } else {
        Int((old choices)[i])
      }
  }

  for i, count in counts {
    if count > max_small_count { choices[i] = whole(ranges[i], count) }
  }
}

inline fn best_of_eight(ranges: [Ranges], counts: [u32], i: Size) -> Lanes {
  claim has_bests(result, ranges, counts, i, 8)

  merge(best_of_four(ranges, counts, i), best_of_four(ranges, counts, i + 4), 4, min)
}

inline fn best_of_four(ranges: [Ranges], counts: [u32], i: Size) -> Lanes {
  claim has_bests(result, ranges, counts, i, 4)

  merge(best_of_two(ranges, counts, i), best_of_two(ranges, counts, i + 2), 2, min)
}

inline fn best_of_two(ranges: [Ranges], counts: [u32], i: Size) -> Lanes {
  claim has_bests(result, ranges, counts, i, 2)

  merge(by_order(ranges, counts, i), by_order(ranges, counts, i + 1), 1, min)
}

// Returns an area's choice under each order. These wrap if it's empty or large, and aren't used.
inline fn by_order(ranges: [Ranges], counts: [u32], i: Size) -> Lanes {
  require i < ranges.size, i < counts.size
  claim if counts[i] <= max_small_count {
    every k in 0..order_count { result[k] == choice_for(ranges[i], counts[i], k) }
  }

  var choices = [i32(0); lane_count]
  for k in 0..order_count {
    (low, high) = (ranges[i].lows[k], ranges[i].highs[k])
    width = 32 -% u32(u32.wrap(high -% low).leading_zeros())
    spare_base_bits = u32(u32.wrap(low ^ (low >> 31)).leading_zeros())

    // A base takes a bit for its sign, and 32 less those that it can spare.
    fixed = u32((whole_mark_bits + fixed_header_bits + 1 + 32) * head_count + k * head_widths)
    choices[k] = i32.wrap((width *% counts[i] -% spare_base_bits) *% head_count +% width +% fixed)
  }

  choices
}
