// Undoes differencing with running sums. The only operations on a height, here and in `difference`,
// are adding and flipping bits.
import ./coding { Group, group_size }
import ./differences { Times, difference }
import ./grid { Above, bytes_per_point, point_at }
import ./oval { Coordinate, max_order }

// The latest value in a line, and its first and second differences.
pub data Sums { value: i32 = 0, slope: i32 = 0, curve: i32 = 0 }

// Returns the sums that carry on from three neighbors, whichever regions those came from.
pub inline fn Sums.after(a: i32, b: i32, c: i32) -> Sums {
  Sums { value: c, slope: difference(1, 0, a, b, c), curve: difference(2, 0, a, b, c) }
}

// Moves on by one point. Differences of a higher order than the residual's go out of date.
pub inline fn Sums.add(self, times: Times, residual: i32) -> Sums {
  curve = if times == 3 { @curve +% residual } else if times == 2 { residual } else { @curve }
  slope = if times >= 2 { @slope +% curve } else if times == 1 { residual } else { @slope }
  Sums { value: if times >= 1 { @value +% slope } else { residual }, slope, curve }
}

// Whether the sums that this order reads are those of a line that ends with a, b and c.
pub spec fn Sums.follow(self, times: Times, a: i32, b: i32, c: i32) -> Bool {
  @value == c and (times < 2 or @slope == c -% b) and (times < 3 or @curve == (c -% b) -% (b -% a))
}

// Each step restores its value exactly, whatever overflows, and is ready for the next.
pub proof fn adding_undoes_differencing(sums: Sums, times: Times, a: i32, b: i32, c: i32, d: i32) {
  claim Sums.after(a, b, c).follow(times, a, b, c)
  claim if sums.follow(times, a, b, c) {
    sums.add(times, difference(times, a, b, c, d)).follow(times, b, c, d)
  }
}

// Sums that move along a row a group at a time. Each is repeated in every lane of a vector.
pub type GroupSums { value: Group, slope: Group, curve: Group }

pub inline fn GroupSums.new(sums: Sums) -> GroupSums {
  GroupSums {
    value: [sums.value; group_size],
    slope: [sums.slope; group_size],
    curve: [sums.curve; group_size],
  }
}

// Does what `Sums.add` would do for each residual in turn, and returns the values.
pub inline fn GroupSums.add(edit self, times: Times, residuals: Group) -> Group {
  var values = residuals
  if times == 3 { values = carry_on(edit @curve, values) }
  if times >= 2 { values = carry_on(edit @slope, values) }
  if times >= 1 { values = carry_on(edit @value, values) }
  values
}

// Returns the running totals, and leaves the last one in every lane of `total`.
inline fn carry_on(edit total: Group, terms: Group) -> Group {
  // The lanes get just what adding one term at a time would give.
  claim if every k in 0..group_size { (old total)[k] == (old total)[0] } {
    every k in 0..group_size {
      result[k] == (if k == 0 { (old total)[0] } else { result[k - 1] }) +% terms[k]
        and total[k] == result[group_size - 1]
    }
  } by bits

  var pairs = terms, fours = terms, totals = terms
  for k in 0..group_size {
    pairs[k] = terms[k] +% (if k % 4 >= 1 { terms[k - 1] } else { 0 })
  }

  for k in 0..group_size {
    fours[k] = pairs[k] +% (if k % 4 >= 2 { pairs[k - 2] } else { 0 })
  }

  // The halves' sums are spread in two steps, since in one they'd go through a scalar register.
  var own_half = [i32(0); group_size], other_half = [i32(0); group_size]
  for k in 0..group_size { own_half[k] = fours[k | 3] }
  for k in 0..group_size { other_half[k] = own_half[k ^ 4] }
  for k in 0..group_size {
    totals[k] = total[k] +% fours[k] +% (if k >= 4 { other_half[k] } else { 0 })
  }

  for k in 0..group_size { total[k] = total[k] +% (own_half[k] +% other_half[k]) }
  totals
}

// Follows a seam: returns the sums that carry on along a row from the three points before x.
pub inline fn before(x: Coordinate, down: Times, above: Above, row: [u8]) -> Sums {
  require x >= max_order, above.has(x), x * bytes_per_point <= row.size

  Sums.after(
    differences.down_at(x - 3, down, above, row),
    differences.down_at(x - 2, down, above, row),
    differences.down_at(x - 1, down, above, row),
  )
}

// Undoes the differencing down one column, and returns the height.
pub inline fn add_down(
  down: Times,
  term: i32,
  above: i32,
  edit slope: i32,
  edit curve: i32,
) -> i32 {
  sums = Sums { value: above, slope, curve }.add(down, term)
  if down >= 2 { slope = sums.slope }
  if down == 3 { curve = sums.curve }
  sums.value
}

// Adds a term to one of the sums of each column from x on, and returns the new sums.
pub inline fn add_to_columns(edit sums: [i32], x: Size, terms: Group) -> Group {
  var totals = [i32(0); group_size]
  for k in 0..group_size { totals[k] = sums[x + k] +% terms[k] }
  for k in 0..group_size { sums[x + k] = totals[k] }
  totals
}
