part of choices

// A whole area's choice has the bits that its mark, its header and its codes take. Each residual in
// its range fits that header's width, and no other order takes fewer bits.
pub proof fn a_whole_choice_is_exact(ranges: Ranges, count: u32) {
  require count > 0

  spec choice = best_whole(ranges, count)
  spec number = choice % head_count / head_widths
  spec chosen = narrowest(ranges, number)
  claim choice % head_widths == chosen.width
  claim choice / head_count == whole_mark_bits + chosen.bits(count)
  claim holds_range(chosen, ranges) by { the_narrowest_fits(ranges, number) }
  claim every other in 0..order_count {
    chosen.bits(count) <= narrowest(ranges, other).bits(count)
  } by {
    prove choice <= choice_for(ranges, count, other)
    prove choice_for(ranges, count, other) / head_count
      == whole_mark_bits + narrowest(ranges, other).bits(count)
  }

  prove every n in 1..order_count + 1 {
    best = best_of_first(ranges, count, n)
    best == choice_for(ranges, count, best % head_count / head_widths)
      and every k in 0..n { best <= choice_for(ranges, count, k) }
  }
}

proof fn the_narrowest_fits(ranges: Ranges, number: OrderNumber) {
  claim holds_range(narrowest(ranges, number), ranges)

  (low, high, width) = (ranges.lows[number], ranges.highs[number], narrowest(ranges, number).width)
  prove u32.wrap(high -% low) <= coding.mask_of(width)
}

spec fn holds_range(region: Coding, ranges: Ranges) -> Bool {
  number = region.order.number()
  every residual: i32 {
    code = residual -% region.base
    if ranges.lows[number] <= residual <= ranges.highs[number] {
      coding.masked(code, region.width) == code
    }
  }
}

// The best choice among `size` orders: those in the same group of that many as order k.
spec fn best_in_group(ranges: Ranges, count: u32, k: Int, size: Int) -> Int {
  decreases size

  if size <= 1 { return choice_for(ranges, count, k) }
  first = k / size * size
  min(
    best_in_group(ranges, count, first, size / 2),
    best_in_group(ranges, count, first + size / 2, size / 2),
  )
}

proof fn grouping_makes_no_difference(ranges: Ranges, count: u32) {
  claim min(best_in_group(ranges, count, 0, 8), best_in_group(ranges, count, 8, 8))
    == best_of_first(ranges, count, order_count)
}

// Whether each group of `size` lanes has the best of those orders, for the areas from i on.
spec fn has_bests(lanes: Lanes, ranges: [Ranges], counts: [u32], i: Int, size: Int) -> Bool {
  size > 0
    and 0 <= i
    and i + size <= ranges.size
    and i + size <= counts.size
    and every k in 0..lane_count {
      area = i + k % size
      if 0 < counts[area] <= max_small_count {
        lanes[k] == best_in_group(ranges[area], counts[area], k, size)
      }
    }
}
