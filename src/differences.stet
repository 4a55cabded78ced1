// Takes differences of differences. What's left of a height is called its *residual*.
//
// All of this arithmetic wraps at 32 bits, and so do the sums that undo it. That's why a residual
// never needs more bits than a height, and why an overflow loses nothing.
import ./oval { max_order }

pub type Times = u8 where it <= max_order

// How many times to difference along a row, and along a column.
pub data Order { across: Times, down: Times }

pub const order_count = (max_order + 1) * (max_order + 1)

pub type OrderNumber = Int where 0 <= it < order_count

pub inline fn Order.number(self) -> OrderNumber { Int(@across) * (max_order + 1) + @down }

pub inline fn Order.from_number(number: OrderNumber) -> Order {
  claim result.number() == number

  Order { across: u8(number / (max_order + 1)), down: u8(number % (max_order + 1)) }
}

// Returns the difference at d, the last of four neighbors in a line.
pub inline fn difference(times: Times, a: i32, b: i32, c: i32, d: i32) -> i32 {
  match times {
    0 => d
    1 => d -% c
    2 => (d -% c) +% (b -% c)
    else => (d -% a) +% (b -% c) +% (b -% c) +% (b -% c)
  }
}
