part of sums

// Whatever residual a step is given, the value that it makes has that residual.
pub proof fn differencing_undoes_adding(
  sums: Sums,
  times: Times,
  a: i32,
  b: i32,
  c: i32,
  residual: Height,
) {
  spec next = sums.add(times, residual)
  claim if times == 0 or sums.follow(times, a, b, c) {
    delta(times, a, b, c, next.value.number()) == residual.number()
      and next.follow(times, b, c, next.value.number())
  }
}

// A line in which a group of values comes after a, b and c, which are at -3, -2 and -1.
pub spec fn in_line(a: i32, b: i32, c: i32, values: Heights, k: Int) -> i32 {
  if k >= 0 { values.at(k) } else if k == -1 { c } else if k == -2 { b } else { a }
}

// `differencing_undoes_adding`, for each value of a group.
pub proof fn a_group_has_its_residuals(
  sums: Sums,
  times: Times,
  a: i32,
  b: i32,
  c: i32,
  residuals: Heights,
  values: Heights,
) {
  require times == 0 or sums.follow(times, a, b, c)
  require every k in 0..group_size {
    values.at(k) == sums.after_adding(times, residuals, k + 1).value.number()
  }

  claim every k in 0..group_size {
    (p, q, r) = (
      in_line(a, b, c, values, k - 3),
      in_line(a, b, c, values, k - 2),
      in_line(a, b, c, values, k - 1),
    )
    delta(times, p, q, r, values.at(k)) == residuals.at(k)
      and sums.after_adding(times, residuals, k + 1).follow(times, q, r, values.at(k))
  } by {
    differencing_undoes_adding(
      sums.after_adding(times, residuals, k),
      times,
      in_line(a, b, c, values, k - 3),
      in_line(a, b, c, values, k - 2),
      in_line(a, b, c, values, k - 1),
      Height(residuals.at(k)),
    )
  }
}

// Given its neighbors, no two heights have the same residual.
pub proof fn a_residual_fixes_its_height(
  above: Above,
  row: Row,
  other: Row,
  x: Int,
  across: Times,
  down: Times,
) {
  require every left in x - max_order..x { row.at(left) == other.at(left) }
  require above.residual(row, x, across, down) == above.residual(other, x, across, down)
  claim row.at(x) == other.at(x)

  (a, b, c) =
    (above.down(row, x - 3, down), above.down(row, x - 2, down), above.down(row, x - 1, down))
  differences.delta_loses_nothing(
    across,
    a,
    b,
    c,
    above.down(row, x, down),
    above.down(other, x, down),
  )
}
