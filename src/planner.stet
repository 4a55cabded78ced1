// Finds the tree of regions that takes the fewest bits.
//
// Halving the rows again and again gives *bands*, and halving the columns gives *strips*. Every
// area that a tree could have is where one band crosses one strip, and there are only about four
// of those for each cell. So all of them are solved, from the smallest up.
import ./choices { Choice, bits_of, head_of, head_widths, or_split }
import ./steps { Steps, Strips }
import ./survey { Cores, Ranges }
import ./vectors { lane_count }
import ./window { Rows }

// A solved band. All but its steps are only kept until the next larger one is solved.
pub type Solved {
  steps: Steps,
  // By strip.
  choices: List<Choice>,
  // By cell: the ranges of its residuals, and how many core points it has.
  ranges: List<Ranges>,
  counts: List<u32>,
}

// Takes bands from the top down, and joins each to the one above as soon as the halving allows.
pub type Planner {
  strips: Strips,
  waiting: List<Solved> = [],
  // The band that's being solved, by strip. These are padded to whole vectors.
  ranges: List<Ranges>,
  counts: List<u32>,
  choices: List<Choice>,
  bases: List<i32>,
}

pub fn Planner.new(take strips: Strips) -> Planner {
  size = strips.count().round_up(lane_count)
  Planner {
    strips,
    ranges: List.filled(size, Ranges {}),
    counts: List.filled(size, 0),
    choices: List.filled(size, 0),
    bases: List.filled(size, 0),
  }
}

// Adds a band that's one cell high. `joins` is how many larger bands end with it.
pub fn Planner.add_cells(edit self, rows: Rows, cores: Cores, joins: u8) {
  survey.measure(rows, cores, @strips.columns, edit @ranges, edit @counts)
  @climb(@solve([], []), joins)
}

// Adds a band that another planner has solved.
pub fn Planner.add(edit self, take band: Solved, joins: u8) {
  if joins == 0 { return @waiting.push(band) }
  @ranges[..band.ranges.size].copy_from(band.ranges)
  @counts[..band.counts.size].copy_from(band.counts)
  @choices = take band.choices
  @climb(take band.steps, joins)
}

// Returns the one band that all those added make up.
pub fn Planner.finish(edit self) -> Solved {
  require @waiting.size == 1

  @waiting.remove(0)
}

pub fn Planner.plan(take self) -> steps.Plan {
  var all = @finish()
  bits = Int(bits_of(all.choices[@strips.count() - 1]))
  steps.Plan { strips: take @strips, steps: take all.steps, bits }
}

simd fn Planner.climb(edit self, take latest: Steps, joins: u8) {
  cells = @strips.cells()
  for _ in 0..joins {
    var upper = @waiting.pop() else panic("a bottom half comes after its top half")
    join_cells(upper.ranges, upper.counts, edit @ranges[..cells], edit @counts[..cells])
    var by_rows = take upper.choices
    lower = @choices[..by_rows.size]
    for i, edit bits in by_rows { bits = bits_of(bits) + bits_of(lower[i]) }
    latest = @solve(by_rows, [take upper.steps, latest])
  }

  @waiting.push(Solved {
    steps: latest,
    choices: @choices,
    ranges: @ranges[..cells],
    counts: @counts[..cells],
  })
}

inline fn join_cells(
  above: [Ranges],
  counts_above: [u32],
  edit ranges: [Ranges],
  edit counts: [u32],
) {
  require above.size == ranges.size, counts_above.size == counts.size

  for i in 0..ranges.size { ranges[i] = ranges[i].joined(above[i]) }
  for i in 0..counts.size { counts[i] += counts_above[i] }
}

// Chooses a step for each strip, given the cells' ranges. If the band has halves, `by_rows` has the
// bits that each strip takes in the two of them.
simd fn Planner.solve(edit self, by_rows: [u64], take halves: List<Steps>) -> Steps {
  (cells, size) = (@strips.cells(), @choices.size)
  edit ranges = @ranges[..size]
  edit counts = @counts[..size]
  edit chosen = @choices[..size]
  edit bases = @bases[..size]
  for i, (left, right) in @strips.halves {
    ranges[cells + i] = ranges[left].joined(ranges[right])
    counts[cells + i] = counts[left] + counts[right]
  }

  for i in 0..size / lane_count {
    choices.wholes(
      ranges.chunk(i, lane_count),
      counts.chunk(i, lane_count),
      edit chosen.chunk(i, lane_count),
    )
  }

  for i in 0..size { bases[i] = ranges[i].lows[head_of(chosen[i]) / head_widths] }
  for i in 0..size {
    bases[i] = if counts[i] == 0 { 0 } else { bases[i] }
  }

  for i, edit choice in chosen[..by_rows.size] { choice = or_split(choice, :rows, by_rows[i]) }
  for i, (left, right) in @strips.halves {
    chosen[cells + i] =
      or_split(chosen[cells + i], :columns, bits_of(chosen[left]) + bits_of(chosen[right]))
  }

  Steps(chosen, bases, halves)
}
