// Finds the tree of regions that takes the fewest bits.
//
// Halving the rows again and again gives *slabs*, down to single bands, and halving the columns
// gives *strips*. Every area that a tree could have is where one slab crosses one strip, and there
// are only about four of those for each cell. So all of them are solved, from the smallest up.
import ./choices { Choice, best_whole, bits_of, head_of, head_widths, or_split, split_of }
import ./regions { split_mark_bits }
import ./steps { Steps, Strips }
import ./survey { Cores, Ranges }
import ./vectors { lane_count }
import ./window { Rows }

// A solved slab. All but its steps are only kept until the next larger one is solved.
pub type Solved {
  steps: Steps,
  // By strip.
  choices: List<Choice>,
  // By cell: the ranges of its residuals, and how many core points it has.
  ranges: List<Ranges>,
  counts: List<u32>,
}

// Takes slabs from the top down, and joins each to the one above as soon as the halving allows.
pub type Planner {
  strips: Strips,
  waiting: List<Solved> = [],
  // The slab that's being solved, by strip. These are padded to whole vectors.
  ranges: List<Ranges>,
  counts: List<u32>,
  choices: List<Choice>,
  bases: List<i32>,
}

pub fn Planner.new(take strips: Strips) -> Planner {
  size = strips.count().round_up(lane_count)
  Planner {
    strips,
    ranges: List.filled(size, Ranges {}),
    counts: List.filled(size, 0),
    choices: List.filled(size, 0),
    bases: List.filled(size, 0),
  }
}

// Adds a slab that's just one band. `joins` is how many larger slabs end with it.
pub fn Planner.add_cells(edit self, rows: Rows, cores: Cores, joins: u8) {
  survey.measure(rows, cores, @strips.columns, edit @ranges, edit @counts)
  @climb(@solve([], []), joins)
}

// Adds a slab that another planner has solved.
pub fn Planner.add(edit self, take slab: Solved, joins: u8) {
  if joins == 0 { return @waiting.push(slab) }
  @ranges[..slab.ranges.size].copy_from(slab.ranges)
  @counts[..slab.counts.size].copy_from(slab.counts)
  @choices = take slab.choices
  @climb(take slab.steps, joins)
}

// Returns the one slab that all those added make up.
pub fn Planner.finish(edit self) -> Solved {
  require @waiting.size == 1

  @waiting.remove(0)
}

pub fn Planner.plan(take self) -> steps.Plan {
  var all = @finish()
  bits = Int(bits_of(all.choices[@strips.count() - 1]))
  steps.Plan { strips: take @strips, steps: take all.steps, bits }
}

simd fn Planner.climb(edit self, take latest: Steps, joins: u8) {
  cells = @strips.cells()
  for _ in 0..joins {
    latest = @join(@waiting.pop() else panic("a bottom half comes after its top half"), latest)
  }

  @waiting.push(Solved {
    steps: latest,
    choices: @choices,
    ranges: @ranges[..cells],
    counts: @counts[..cells],
  })
}

// Solves the slab whose bottom half was solved last.
inline fn Planner.join(edit self, take upper: Solved, take lower_steps: Steps) -> Steps {
  claim every cell in 0..@strips.cells() {
    @ranges[cell] == (old @ranges)[cell].joined(upper.ranges[cell])
      and @counts[cell] == (old @counts)[cell] + upper.counts[cell]
  }

  claim every strip in 0..min(@strips.count(), upper.choices.size) {
    by_rows = bits_of(upper.choices[strip]) + bits_of((old @choices)[strip])
    @has_solved(strip, by_rows, result)
  }

  cells = @strips.cells()
  join_cells(upper.ranges, upper.counts, edit @ranges[..cells], edit @counts[..cells])
  var by_rows = take upper.choices
  add_sizes(edit by_rows, @choices[..by_rows.size])
  @solve(by_rows, [take upper.steps, lower_steps])
}

// Replaces each choice with the bits that it and the one below it take.
inline fn add_sizes(edit upper: [u64], lower: [Choice]) {
  require upper.size == lower.size
  claim every i in 0..upper.size { upper[i] == bits_of((old upper)[i]) + bits_of(lower[i]) }

  for i, edit bits in upper { bits = bits_of(bits) + bits_of(lower[i]) }
}

inline fn join_cells(
  above: [Ranges],
  counts_above: [u32],
  edit ranges: [Ranges],
  edit counts: [u32],
) {
  require above.size == ranges.size, counts_above.size == counts.size
  claim every i in 0..ranges.size { ranges[i] == (old ranges)[i].joined(above[i]) }
  claim every i in 0..counts.size { counts[i] == (old counts)[i] + counts_above[i] }

  for i in 0..ranges.size { ranges[i] = ranges[i].joined(above[i]) }
  for i in 0..counts.size { counts[i] += counts_above[i] }
}

// Whether a choice is the best for an area that takes `whole` if it isn't split, and whose pieces
// take these bits if it can be. It's only a split if that's smaller than the whole.
spec fn is_best(choice: Choice, whole: Int, by_rows: u64?, by_columns: u64?) -> Bool {
  opaque

  is_allowed = match split_of(head_of(choice)) {
    none => choice == whole
    some(axis) => (if axis is :rows { by_rows } else { by_columns }) is some(pieces)
      and bits_of(choice) == pieces + split_mark_bits < whole / choices.head_count
  }

  is_allowed and is_no_worse(choice, by_rows) and is_no_worse(choice, by_columns)
}

spec fn is_no_worse(choice: Choice, pieces: u64?) -> Bool {
  if pieces is some(bits) { bits_of(choice) <= bits + split_mark_bits } else { true }
}

// The bits that a strip's left and right halves take, if it has any.
spec fn by_columns(strips: Strips, chosen: [Choice], strip: Int) -> u64? {
  (left, right) = strips.halves.get(strip - strips.cells()) else return none
  bits_of(chosen.get(left) else 0) + bits_of(chosen.get(right) else 0)
}

// Whether the first few strips that have halves have those halves' ranges and counts.
spec fn are_joined(strips: Strips, ranges: [Ranges], counts: [u32], count: Int) -> Bool {
  cells = strips.cells()
  count <= strips.halves.size
    and strips.count() <= min(ranges.size, counts.size)
    and every i in 0..count {
      (left, right) = strips.halves[i]
      ranges[cells + i] == ranges[left].joined(ranges[right])
        and counts[cells + i] == counts[left] + counts[right]
    }
}

// The base of an area that's kept whole.
spec fn base_of(ranges: Ranges, count: u32) -> i32 {
  if count == 0 {
    0
  } else {
    ranges.lows[best_whole(ranges, count) % choices.head_count / head_widths]
  }
}

// Whether a strip of the latest slab has its best choice, and these steps record that.
spec fn Planner.has_solved(self, strip: Size, by_rows: u64?, steps: Steps) -> Bool {
  strip < min(@choices.size, min(@ranges.size, @counts.size))
    and is_best(
      @choices[strip],
      best_whole(@ranges[strip], @counts[strip]),
      by_rows,
      by_columns(@strips, @choices, strip),
    )
    and steps.has(strip, @choices[strip], base_of(@ranges[strip], @counts[strip]))
}

// Chooses a step for each strip, given the cells' ranges. If the slab has halves, `by_rows` has the
// bits that each strip takes in the two of them.
simd fn Planner.solve(edit self, by_rows: [u64], take halves: List<Steps>) -> Steps {
  claim every strip in 0..@strips.count() { @has_solved(strip, by_rows.get(strip), result) }
  claim are_joined(@strips, @ranges, @counts, @strips.halves.size)
  claim every cell in 0..@strips.cells() {
    @ranges[cell] == (old @ranges)[cell] and @counts[cell] == (old @counts)[cell]
  }

  join_strips(@strips, edit @ranges, edit @counts)
  choose_wholes(@ranges, @counts, edit @choices, edit @bases)
  choose_splits(@strips, by_rows, edit @choices)
  Steps(@choices, @bases, halves)
}

inline fn join_strips(strips: Strips, edit ranges: [Ranges], edit counts: [u32]) {
  require strips.count() <= ranges.size, ranges.size == counts.size
  claim are_joined(strips, ranges, counts, strips.halves.size)
  claim every cell in 0..strips.cells() {
    ranges[cell] == (old ranges)[cell] and counts[cell] == (old counts)[cell]
  }

  cells = strips.cells()
  for i, (left, right) in strips.halves {
    ranges[cells + i] = ranges[left].joined(ranges[right])
    counts[cells + i] = counts[left] + counts[right]
  }
}

inline fn choose_wholes(ranges: [Ranges], counts: [u32], edit chosen: [Choice], edit bases: [i32]) {
  require ranges.size % lane_count == 0
  require counts.size == ranges.size, chosen.size == ranges.size, bases.size == ranges.size
  claim every i in 0..ranges.size {
    chosen[i] == best_whole(ranges[i], counts[i]) and bases[i] == base_of(ranges[i], counts[i])
  }

  for i in 0..ranges.size / lane_count {
    choices.wholes(
      ranges.chunk(i, lane_count),
      counts.chunk(i, lane_count),
      edit chosen.chunk(i, lane_count),
    )
  }

  for i in 0..ranges.size { bases[i] = ranges[i].lows[head_of(chosen[i]) / head_widths] }
  for i in 0..ranges.size {
    bases[i] = if counts[i] == 0 { 0 } else { bases[i] }
  }
}

// Splits each whole area whose pieces are smaller.
inline fn choose_splits(strips: Strips, by_rows: [u64], edit chosen: [Choice]) {
  require strips.count() <= chosen.size, by_rows.size <= chosen.size
  proved require every choice in chosen { split_of(head_of(choice)) is none }
  claim every strip in 0..strips.count() {
    is_best(
      chosen[strip],
      Int((old chosen)[strip]),
      by_rows.get(strip),
      by_columns(strips, chosen, strip),
    )
  }

  for i in 0..by_rows.size { chosen[i] = or_split(chosen[i], :rows, by_rows[i]) }

  cells = strips.cells()
  for i, (left, right) in strips.halves {
    invariant every strip in 0..cells + i {
      is_best(
        chosen[strip],
        Int((old chosen)[strip]),
        by_rows.get(strip),
        by_columns(strips, chosen, strip),
      )
    }

    chosen[cells + i] =
      or_split(chosen[cells + i], :columns, bits_of(chosen[left]) + bits_of(chosen[right]))
  }
}
