// Undoes differencing with running sums.
part proofs/sums

import ./coding { group_size }
import ./differences { Times, delta }
import ./height { Height, Heights, Row }
import ./oval { Coordinate, max_order }

const zero = Height(0)

// The latest value in a line, and its first and second differences.
pub data Sums { value: Height = zero, slope: Height = zero, curve: Height = zero }

// Returns the sums that carry on from three neighbors, whichever regions those came from.
pub inline fn Sums.after(a: Height, b: Height, c: Height) -> Sums {
  Sums { value: c, slope: c.minus(b), curve: c.minus(b).minus(b.minus(a)) }
}

// Moves on by one point. Differences of a higher order than the residual's go out of date.
pub inline fn Sums.add(self, times: Times, residual: Height) -> Sums {
  curve = if times == 3 { @curve.plus(residual) } else if times == 2 { residual } else { @curve }
  slope = if times >= 2 { @slope.plus(curve) } else if times == 1 { residual } else { @slope }
  Sums { value: if times >= 1 { @value.plus(slope) } else { residual }, slope, curve }
}

// Whether the sums that this order reads are those of a line that ends with a, b and c.
pub spec fn Sums.follow(self, times: Times, a: i32, b: i32, c: i32) -> Bool {
  @value.number() == c
    and (times < 2 or @slope.number() == c -% b)
    and (times < 3 or @curve.number() == (c -% b) -% (b -% a))
}

// The sums after the first few of a group's residuals have been added, one at a time.
pub spec fn Sums.after_adding(self, times: Times, residuals: Heights, count: Int) -> Sums {
  if count <= 0 { return self }
  @after_adding(times, residuals, count - 1).add(times, Height(residuals.at(count - 1)))
}

// Whether the sums that this order adds to are the same in both.
pub spec fn Sums.agree(self, times: Times, other: Sums) -> Bool {
  (times < 1 or @value == other.value)
    and (times < 2 or @slope == other.slope)
    and (times < 3 or @curve == other.curve)
}

// Sums that move along a row a group at a time. Each is repeated in every lane of a vector.
pub type GroupSums { value: Heights, slope: Heights, curve: Heights }
  claim is_level(@value) and is_level(@slope) and is_level(@curve)

spec fn is_level(heights: Heights) -> Bool {
  every k in 0..group_size { heights.at(k) == heights.at(0) }
}

pub spec fn GroupSums.sums(self) -> Sums {
  Sums { value: Height(@value.at(0)), slope: Height(@slope.at(0)), curve: Height(@curve.at(0)) }
}

pub inline fn GroupSums.new(sums: Sums) -> GroupSums {
  claim result.sums() == sums

  GroupSums {
    value: Heights.all(sums.value),
    slope: Heights.all(sums.slope),
    curve: Heights.all(sums.curve),
  }
}

// Does what `Sums.add` would do for each residual in turn, and returns the values.
pub inline fn GroupSums.add(edit self, times: Times, residuals: Heights) -> Heights {
  spec start = (old self).sums()
  claim every k in 0..group_size {
    result.at(k) == start.after_adding(times, residuals, k + 1).value.number()
  }

  claim @sums().agree(times, start.after_adding(times, residuals, group_size))

  curves = if times == 3 { carry_on(edit @curve, residuals) } else { residuals }
  slopes = if times >= 2 { carry_on(edit @slope, curves) } else { curves }
  values = if times >= 1 { carry_on(edit @value, slopes) } else { slopes }
  prove every k in 0..group_size {
    lane = Sums {
      value: Height(values.at(k)),
      slope: Height(slopes.at(k)),
      curve: Height(curves.at(k)),
    }

    lane.agree(max(times, 1), start.after_adding(times, residuals, k + 1))
  }

  values
}

// Returns the running totals, and leaves the last one in every lane of `total`.
inline fn carry_on(edit total: Heights, terms: Heights) -> Heights {
  // The lanes get just what adding one term at a time would give.
  claim if is_level(old total) {
    every k in 0..group_size {
      result.at(k) == (if k == 0 { (old total).at(0) } else { result.at(k - 1) }) +% terms.at(k)
        and total.at(k) == result.at(group_size - 1)
    }
  } by bits

  pairs = terms.plus(terms.shuffled(k => if k % 4 >= 1 { k - 1 } else { -1 }))
  fours = pairs.plus(pairs.shuffled(k => if k % 4 >= 2 { k - 2 } else { -1 }))

  // The halves' sums are spread in two steps, since in one they'd go through a scalar register.
  own_half = fours.shuffled(k => k | 3)
  other_half = own_half.shuffled(k => k ^ 4)
  totals = total.plus(fours).plus(other_half.shuffled(k => if k >= 4 { k } else { -1 }))
  total = total.plus(own_half.plus(other_half))
  totals
}

// The three rows above another, from the top down.
pub data Above { a: Row, b: Row, c: Row }

pub inline fn Above.has(self, columns: Coordinate) -> Bool {
  @a.has(columns) and @b.has(columns) and @c.has(columns)
}

// The difference down column x, at the row that comes next.
pub spec fn Above.down(self, row: Row, x: Int, times: Times) -> i32 {
  delta(times, @a.at(x), @b.at(x), @c.at(x), row.at(x))
}

// The residual of a point in that row.
pub spec fn Above.residual(self, row: Row, x: Int, across: Times, down: Times) -> i32 {
  delta(
    across,
    @down(row, x - 3, down),
    @down(row, x - 2, down),
    @down(row, x - 1, down),
    @down(row, x, down),
  )
}

// Whether these sums are ready to carry on along a row at x.
pub spec fn Sums.reach(self, above: Above, row: Row, x: Int, across: Times, down: Times) -> Bool {
  @follow(
    across,
    above.down(row, x - 3, down),
    above.down(row, x - 2, down),
    above.down(row, x - 1, down),
  )
}

// Whether the sums down column x are ready for the row after a, b and c.
pub spec fn column_follows(
  slopes: Row,
  curves: Row,
  x: Int,
  down: Times,
  a: Row,
  b: Row,
  c: Row,
) -> Bool {
  Sums { value: Height(c.at(x)), slope: Height(slopes.at(x)), curve: Height(curves.at(x)) }.follow(
    down,
    a.at(x),
    b.at(x),
    c.at(x),
  )
}

// Follows a seam: returns the sums that carry on along a row from the three points before x.
pub inline fn before(x: Coordinate, down: Times, above: Above, row: Row) -> Sums {
  require x >= max_order, above.has(x), row.has(x)
  claim result.reach(above, row, x, max_order, down)

  Sums.after(
    down_at(x - 3, down, above, row),
    down_at(x - 2, down, above, row),
    down_at(x - 1, down, above, row),
  )
}

// Returns the difference down column x at a row.
inline fn down_at(x: Size, times: Times, above: Above, row: Row) -> Height {
  claim result.number() == above.down(row, x, times)

  match times {
    0 => row.get(x)
    1 => row.get(x).minus(above.c.get(x))
    2 => row.get(x).minus(above.c.get(x)).plus(above.b.get(x).minus(above.c.get(x)))
    else => {
      middle = above.b.get(x).minus(above.c.get(x))
      row.get(x).minus(above.a.get(x)).plus(middle).plus(middle).plus(middle)
    }
  }
}

// Undoes the differencing down column x, and returns the height.
pub inline fn add_down(
  x: Size,
  down: Times,
  term: Height,
  above: Above,
  edit slopes: Row,
  edit curves: Row,
) -> Height {
  claim slopes.is_same_outside(old slopes, x, x + 1), curves.is_same_outside(old curves, x, x + 1)
  claim if column_follows(old slopes, old curves, x, down, above.a, above.b, above.c) {
    delta(down, above.a.at(x), above.b.at(x), above.c.at(x), result.number()) == term.number()
      and Sums { value: result, slope: Height(slopes.at(x)), curve: Height(curves.at(x)) }.follow(
        down,
        above.b.at(x),
        above.c.at(x),
        result.number(),
      )
  }

  sums = Sums { value: above.c.get(x), slope: slopes.get(x), curve: curves.get(x) }.add(down, term)
  if down >= 2 { slopes.set(x, sums.slope) }
  if down == 3 { curves.set(x, sums.curve) }
  sums.value
}

// With no differences to undo, not even the latest value is kept.
pub spec fn GroupSums.reach(
  self,
  above: Above,
  row: Row,
  x: Int,
  across: Times,
  down: Times,
) -> Bool {
  across == 0 or @sums().reach(above, row, x, across, down)
}

// Restores a group of heights from x on, by summing their residuals across and then down.
pub inline fn GroupSums.restore(
  edit self,
  x: Size,
  across: Times,
  down: Times,
  residuals: Heights,
  above: Above,
  edit slopes: Row,
  edit curves: Row,
  edit row: Row,
) {
  spec end = x + group_size
  spec was_ready = (old self).reach(above, old row, x, across, down) and every i in x..end {
    column_follows(old slopes, old curves, i, down, above.a, above.b, above.c)
  }

  claim if was_ready {
    @reach(above, row, end, across, down) and every i in x..end {
      above.residual(row, i, across, down) == residuals.at(i - x)
        and column_follows(slopes, curves, i, down, above.b, above.c, row)
    }
  }

  claim row.is_same_outside(old row, x, end)
  claim slopes.is_same_outside(old slopes, x, end), curves.is_same_outside(old curves, x, end)

  spec (a, b, c) =
    (above.down(row, x - 3, down), above.down(row, x - 2, down), above.down(row, x - 1, down))
  terms = @add(across, residuals)
  add_group_down(x, down, terms, above, edit slopes, edit curves, edit row)
  proof {
    if was_ready {
      a_group_has_its_residuals((old self).sums(), across, a, b, c, residuals, terms)
    }
  }
}

// Does what `add_down` does, for a group of columns from x on, and puts the heights in the row.
inline fn add_group_down(
  x: Size,
  down: Times,
  terms: Heights,
  above: Above,
  edit slopes: Row,
  edit curves: Row,
  edit row: Row,
) {
  spec end = x + group_size
  claim slopes.is_same_outside(old slopes, x, end), curves.is_same_outside(old curves, x, end)
  claim row.is_same_outside(old row, x, end)
  claim every i in x..end {
    if column_follows(old slopes, old curves, i, down, above.a, above.b, above.c) {
      above.down(row, i, down) == terms.at(i - x)
        and column_follows(slopes, curves, i, down, above.b, above.c, row)
    }
  }

  var group = terms
  if down == 3 { group = add_to_columns(edit curves, x, group) }
  if down >= 2 { group = add_to_columns(edit slopes, x, group) }
  if down >= 1 { group = above.c.get_group(x).plus(group) }
  row.set_group(x, group)
}

// Adds a term to one of the sums of each column from x on, and returns the new sums.
inline fn add_to_columns(edit sums: Row, x: Size, terms: Heights) -> Heights {
  claim sums.is_same_outside(old sums, x, x + group_size)
  claim every i in x..x + group_size {
    sums.at(i) == result.at(i - x) == (old sums).at(i) +% terms.at(i - x)
  }

  totals = sums.get_group(x).plus(terms)
  sums.set_group(x, totals)
  totals
}
