// Takes differences of differences. What's left of a height is called its *residual*.
//
// All of this arithmetic wraps at 32 bits, and so do the sums that undo it. That's why a residual
// never needs more bits than a height, and why an overflow loses nothing.
import ./grid { Above, Grid, point_at }
import ./oval { Coordinate, Span, max_order }

pub type Times = u8 where it <= max_order

// How many times to difference along a row, and along a column.
pub data Order { across: Times, down: Times }

pub const order_count = (max_order + 1) * (max_order + 1)

pub type OrderNumber = Int where 0 <= it < order_count

pub inline fn Order.number(self) -> OrderNumber { Int(@across) * (max_order + 1) + @down }

pub inline fn Order.from_number(number: OrderNumber) -> Order {
  claim result.number() == number

  Order { across: u8(number / (max_order + 1)), down: u8(number % (max_order + 1)) }
}

// Subtracts by adding the complement. Unpacking takes differences at seams, and may only add.
inline fn minus(a: i32, b: i32) -> i32 {
  claim result == a -% b by bits

  a +% (~b +% 1)
}

// Returns the difference at d, the last of four neighbors in a line.
pub inline fn difference(times: Times, a: i32, b: i32, c: i32, d: i32) -> i32 {
  match times {
    0 => d
    1 => minus(d, c)
    2 => minus(d, c) +% minus(b, c)
    else => minus(d, a) +% minus(b, c) +% minus(b, c) +% minus(b, c)
  }
}

// Returns the difference across at the last of a raw line's four points from x on. This is for
// packing, so unlike `difference`, it may subtract.
pub inline fn across_at(line: [u8], x: Size, times: Times) -> i32 {
  (a, b) = (point_at(line, x), point_at(line, x + 1))
  (c, d) = (point_at(line, x + 2), point_at(line, x + 3))
  match times {
    0 => d
    1 => d -% c
    2 => (d -% c) -% (c -% b)
    else => (d -% a) +% (b -% c) +% (b -% c) +% (b -% c)
  }
}

// Returns the difference down column x at a raw row.
pub inline fn down_at(x: Size, times: Times, above: Above, row: [u8]) -> i32 {
  a = if times == 3 { point_at(above.a, x) } else { 0 }
  b = if times >= 2 { point_at(above.b, x) } else { 0 }
  c = if times >= 1 { point_at(above.c, x) } else { 0 }
  difference(times, a, b, c, point_at(row, x))
}

// Calls `run` with a literal, so that each order gets its own copy of a loop with no branch in it.
inline fn specialize(times: Times, run: fn(Times)) {
  match times {
    0 => run(0)
    1 => run(1)
    2 => run(2)
    else => run(3)
  }
}

// Puts the residuals of some core points of row y at the start of `out`.
pub inline fn residuals(grid: Grid, y: Coordinate, columns: Span, order: Order, edit out: [i32]) {
  require y >= max_order, columns.start >= max_order, out.size >= columns.size() + max_order

  (start, end) = (columns.start - max_order, columns.end)
  (a, b) = (grid.row(y - 3)[start..end], grid.row(y - 2)[start..end])
  (c, d) = (grid.row(y - 1)[start..end], grid.row(y)[start..end])
  edit line = out[..end - start]
  specialize(order.down, times => {
    for i in 0..line.size { line[i] = difference(times, a[i], b[i], c[i], d[i]) }
  })

  specialize(order.across, times => {
    for i in 0..line.size - max_order {
      line[i] = difference(times, line[i], line[i + 1], line[i + 2], line[i + 3])
    }
  })
}
