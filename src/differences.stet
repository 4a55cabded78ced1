// Takes differences of differences. What's left of a height is called its *residual*.
//
// All of this arithmetic wraps at 32 bits, and so do the sums that undo it. That's why a residual
// never needs more bits than a height, and why an overflow loses nothing.
part proofs/differences

import ./oval { max_order }

pub type Times = u8 where it <= max_order

// How many times to difference along a row, and along a column.
pub data Order { across: Times, down: Times }

pub const order_count = (max_order + 1) * (max_order + 1)

pub type OrderNumber = Int where 0 <= it < order_count

pub inline fn Order.number(self) -> OrderNumber { Int(@across) * (max_order + 1) + @down }

pub inline fn Order.from_number(number: OrderNumber) -> Order {
  claim result.number() == number

  Order { across: u8(number / (max_order + 1)), down: u8(number % (max_order + 1)) }
}

// The format's rule: the difference at d, the last of four neighbors in a line.
pub spec fn delta(times: Times, a: i32, b: i32, c: i32, d: i32) -> i32 {
  opaque

  match times {
    0 => d
    1 => d -% c
    2 => (d -% c) -% (c -% b)
    else => ((d -% c) -% (c -% b)) -% ((c -% b) -% (b -% a))
  }
}

// The points from three above and three to the left of a point, by row. That point is the last.
pub type Block = [[i32; 4]; 4]

pub spec fn delta_of(times: Times, line: [i32; 4]) -> i32 {
  delta(times, line[0], line[1], line[2], line[3])
}

pub spec fn across_first(order: Order, block: Block) -> i32 {
  delta(
    order.down,
    delta_of(order.across, block[0]),
    delta_of(order.across, block[1]),
    delta_of(order.across, block[2]),
    delta_of(order.across, block[3]),
  )
}

spec fn down_column(times: Times, block: Block, x: Int) -> i32 {
  require 0 <= x < 4

  delta(times, block[0][x], block[1][x], block[2][x], block[3][x])
}

pub spec fn down_first(order: Order, block: Block) -> i32 {
  delta(
    order.across,
    down_column(order.down, block, 0),
    down_column(order.down, block, 1),
    down_column(order.down, block, 2),
    down_column(order.down, block, 3),
  )
}

// Returns the difference at d, in fewer steps than the rule takes.
pub inline fn difference(times: Times, a: i32, b: i32, c: i32, d: i32) -> i32 {
  claim result == delta(times, a, b, c, d)

  match times {
    0 => d
    1 => d -% c
    2 => (d -% c) +% (b -% c)
    else => (d -% a) +% (b -% c) +% (b -% c) +% (b -% c)
  }
}
