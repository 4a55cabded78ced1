import random

test "the best coding counts the base's bits as well as the codes'" {
  var ranges = Ranges { lows: [0; order_count], highs: [1000; order_count] }
  (ranges.lows[2], ranges.highs[2]) = (1_000_000, 1_000_000)
  (ranges.lows[9], ranges.highs[9]) = (-1, 0)
  expect coding_of(head_of(whole(ranges, 4)), -1)
    == Coding { order: Order { across: 2, down: 1 }, width: 1, base: -1 }
  expect coding_of(head_of(whole(ranges, 64)), 0).order == Order { across: 0, down: 2 }
}

fn choose(whole_bits: u64, by_columns: u64, by_rows: u64?) -> (Axis?, u64) {
  var best = whole_bits * head_count + 15 * head_widths + 32
  if by_rows is some(pieces) { best = or_split(best, :rows, pieces) }
  best = or_split(best, :columns, by_columns)
  (split_of(head_of(best)), bits_of(best))
}

test choose {
  100, 98, 98   => (none, 100)
  100, 97, none => (:columns, 99)
  100, 90, 90   => (:rows, 92)
}

test "sixteen areas at once get the choices that each would alone" (seed: u16) {
  var rng = random.new(seed), areas = List<Ranges>(), counts = List<u32>()
  sizes = [0, 1, 2, 7, 64, max_small_count, max_small_count + 1, 65_535 * 65_535]
  for _ in 0..lane_count {
    var ranges = Ranges {}
    least_bits = [0, 0, 30, 32][rng.below(4)]
    for k in 0..order_count {
      span = 1 << (least_bits + rng.below(33 - least_bits))
      (a, b) = (i32(rng.below(span) - span / 2), i32(rng.below(span) - span / 2))
      (ranges.lows[k], ranges.highs[k]) = (min(a, b), max(a, b))
    }

    areas.push(ranges)
    counts.push(u32(sizes[rng.below(sizes.size)]))
  }

  var chosen = [Choice(0); lane_count]
  wholes(areas, counts, edit chosen)
  for i, choice in chosen { expect choice == whole(areas[i], counts[i]) }
}
