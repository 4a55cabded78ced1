// Undoes differencing with running sums. The only operations on a height, here and in `difference`,
// are adding and flipping bits.
import ./differences { Order, Times, difference, specialize }
import ./oval { Side, Span, max_order }

// The latest value in a line, and its first and second differences.
pub data Sums { value: i32 = 0, slope: i32 = 0, curve: i32 = 0 }

// Returns the sums that carry on from three neighbors, whichever regions those came from.
inline fn Sums.after(a: i32, b: i32, c: i32) -> Sums {
  Sums { value: c, slope: difference(1, 0, a, b, c), curve: difference(2, 0, a, b, c) }
}

// Moves on by one point. Differences of a higher order than the residual's go out of date.
pub inline fn Sums.add(self, times: Times, residual: i32) -> Sums {
  curve = if times == 3 { @curve +% residual } else if times == 2 { residual } else { @curve }
  slope = if times >= 2 { @slope +% curve } else if times == 1 { residual } else { @slope }
  Sums { value: if times >= 1 { @value +% slope } else { residual }, slope, curve }
}

// Whether the sums that this order reads are those of a line that ends with a, b and c.
pub spec fn Sums.follow(self, times: Times, a: i32, b: i32, c: i32) -> Bool {
  @value == c and (times < 2 or @slope == c -% b) and (times < 3 or @curve == (c -% b) -% (b -% a))
}

// Each step restores its value exactly, whatever overflows, and is ready for the next.
pub proof fn adding_undoes_differencing(sums: Sums, times: Times, a: i32, b: i32, c: i32, d: i32) {
  claim Sums.after(a, b, c).follow(times, a, b, c)
  claim if sums.follow(times, a, b, c) {
    sums.add(times, difference(times, a, b, c, d)).follow(times, b, c, d)
  }
}

// Restores part of a row. The line has three heights and then residuals, and ends up all heights.
pub inline fn sum_across(edit line: [i32], across: Times) {
  require line.size >= max_order

  specialize(across, times => {
    var sums = Sums.after(line[0], line[1], line[2])
    for i in max_order..line.size {
      sums = sums.add(times, line[i])
      line[i] = sums.value
    }
  })
}

// The sums that run down each column. They're in three lists so that vectors can add them.
pub type ColumnSums { values: List<i32>, slopes: List<i32>, curves: List<i32> }

pub fn ColumnSums.new(columns: Side) -> ColumnSums {
  zeros = List.filled(columns, i32(0))
  ColumnSums { values: zeros, slopes: zeros, curves: zeros }
}

// Follows a seam: starts the sums of some columns from the three rows of heights above them.
pub inline fn ColumnSums.start(
  edit self,
  columns: Span,
  order: Order,
  above: ([i32], [i32], [i32]),
) {
  require columns.start >= max_order

  if order.down == 0 { return }
  (start, end) = (columns.start, columns.end)
  (a, b, c) = (above.0[start - 3..end], above.1[start - 3..end], above.2[start - 3..end])
  edit values = @values[start..end]
  edit slopes = @slopes[start..end]
  edit curves = @curves[start..end]
  specialize(order.across, times => {
    for i in 0..end - start {
      sums = Sums.after(
        difference(times, a[i], a[i + 1], a[i + 2], a[i + 3]),
        difference(times, b[i], b[i + 1], b[i + 2], b[i + 3]),
        difference(times, c[i], c[i + 1], c[i + 2], c[i + 3]),
      )

      (values[i], slopes[i], curves[i]) = (sums.value, sums.slope, sums.curve)
    }
  })
}

// Undoes the differencing down the columns, for residuals that begin at the column `start`.
pub inline fn ColumnSums.sum_down(edit self, start: Size, down: Times, edit line: [i32]) {
  if down == 0 { return }
  edit values = @values[start..start + line.size]
  edit slopes = @slopes[start..start + line.size]
  edit curves = @curves[start..start + line.size]
  specialize(down, times => {
    for i in 0..line.size {
      sums = Sums { value: values[i], slope: slopes[i], curve: curves[i] }.add(times, line[i])
      (line[i], values[i]) = (sums.value, sums.value)
      if times >= 2 { slopes[i] = sums.slope }
      if times == 3 { curves[i] = sums.curve }
    }
  })
}
