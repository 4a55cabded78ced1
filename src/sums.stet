// Undoes differencing with running sums.
import ./coding { group_size }
import ./differences { Times, difference }
import ./height { Height, Heights, Row }
import ./oval { Coordinate, max_order }

const zero = Height(0)

// The latest value in a line, and its first and second differences.
pub data Sums { value: Height = zero, slope: Height = zero, curve: Height = zero }

// Returns the sums that carry on from three neighbors, whichever regions those came from.
pub inline fn Sums.after(a: Height, b: Height, c: Height) -> Sums {
  Sums { value: c, slope: c.minus(b), curve: c.minus(b).minus(b.minus(a)) }
}

// Moves on by one point. Differences of a higher order than the residual's go out of date.
pub inline fn Sums.add(self, times: Times, residual: Height) -> Sums {
  curve = if times == 3 { @curve.plus(residual) } else if times == 2 { residual } else { @curve }
  slope = if times >= 2 { @slope.plus(curve) } else if times == 1 { residual } else { @slope }
  Sums { value: if times >= 1 { @value.plus(slope) } else { residual }, slope, curve }
}

// Whether the sums that this order reads are those of a line that ends with a, b and c.
pub spec fn Sums.follow(self, times: Times, a: i32, b: i32, c: i32) -> Bool {
  @value.number() == c
    and (times < 2 or @slope.number() == c -% b)
    and (times < 3 or @curve.number() == (c -% b) -% (b -% a))
}

// Each step restores its value exactly, whatever overflows, and is ready for the next.
pub proof fn adding_undoes_differencing(sums: Sums, times: Times, a: i32, b: i32, c: i32, d: i32) {
  claim Sums.after(Height(a), Height(b), Height(c)).follow(times, a, b, c)
  claim if sums.follow(times, a, b, c) {
    sums.add(times, Height(difference(times, a, b, c, d))).follow(times, b, c, d)
  }
}

// Sums that move along a row a group at a time. Each is repeated in every lane of a vector.
pub type GroupSums { value: Heights, slope: Heights, curve: Heights }

pub inline fn GroupSums.new(sums: Sums) -> GroupSums {
  GroupSums {
    value: Heights.all(sums.value),
    slope: Heights.all(sums.slope),
    curve: Heights.all(sums.curve),
  }
}

// Does what `Sums.add` would do for each residual in turn, and returns the values.
pub inline fn GroupSums.add(edit self, times: Times, residuals: Heights) -> Heights {
  var values = residuals
  if times == 3 { values = carry_on(edit @curve, values) }
  if times >= 2 { values = carry_on(edit @slope, values) }
  if times >= 1 { values = carry_on(edit @value, values) }
  values
}

// Returns the running totals, and leaves the last one in every lane of `total`.
inline fn carry_on(edit total: Heights, terms: Heights) -> Heights {
  // The lanes get just what adding one term at a time would give.
  claim if every k in 0..group_size { (old total).get(k) == (old total).get(0) } {
    every k in 0..group_size {
      result.get(k)
          == (if k == 0 { (old total).get(0) } else { result.get(k - 1) }).plus(terms.get(k))
        and total.get(k) == result.get(group_size - 1)
    }
  } by bits

  pairs = terms.plus(terms.shuffled(k => if k % 4 >= 1 { k - 1 } else { -1 }))
  fours = pairs.plus(pairs.shuffled(k => if k % 4 >= 2 { k - 2 } else { -1 }))

  // The halves' sums are spread in two steps, since in one they'd go through a scalar register.
  own_half = fours.shuffled(k => k | 3)
  other_half = own_half.shuffled(k => k ^ 4)
  totals = total.plus(fours).plus(other_half.shuffled(k => if k >= 4 { k } else { -1 }))
  total = total.plus(own_half.plus(other_half))
  totals
}

// The three rows above another, from the top down.
pub data Above { a: Row, b: Row, c: Row }

pub inline fn Above.has(self, columns: Coordinate) -> Bool {
  @a.has(columns) and @b.has(columns) and @c.has(columns)
}

// Follows a seam: returns the sums that carry on along a row from the three points before x.
pub inline fn before(x: Coordinate, down: Times, above: Above, row: Row) -> Sums {
  require x >= max_order, above.has(x), row.has(x)

  Sums.after(
    down_at(x - 3, down, above, row),
    down_at(x - 2, down, above, row),
    down_at(x - 1, down, above, row),
  )
}

// Returns the difference down column x at a row.
inline fn down_at(x: Size, times: Times, above: Above, row: Row) -> Height {
  match times {
    0 => row.get(x)
    1 => row.get(x).minus(above.c.get(x))
    2 => row.get(x).minus(above.c.get(x)).plus(above.b.get(x).minus(above.c.get(x)))
    else => {
      middle = above.b.get(x).minus(above.c.get(x))
      row.get(x).minus(above.a.get(x)).plus(middle).plus(middle).plus(middle)
    }
  }
}

// Undoes the differencing down column x, and returns the height.
pub inline fn add_down(
  x: Size,
  down: Times,
  term: Height,
  above: Above,
  edit slopes: Row,
  edit curves: Row,
) -> Height {
  sums = Sums { value: above.c.get(x), slope: slopes.get(x), curve: curves.get(x) }.add(down, term)
  if down >= 2 { slopes.set(x, sums.slope) }
  if down == 3 { curves.set(x, sums.curve) }
  sums.value
}

// Adds a term to one of the sums of each column from x on, and returns the new sums.
pub inline fn add_to_columns(edit sums: Row, x: Size, terms: Heights) -> Heights {
  totals = sums.get_group(x).plus(terms)
  sums.set_group(x, totals)
  totals
}
