// Measures how large the residuals would be, for every order at once.
//
// A residual doesn't depend on the region that it's in, because differences read across seams. So
// each cell is measured just once, and a larger area's ranges are joined from its halves'.
import ./coding { Coding }
import ./differences { Order, Times, difference, order_count }
import ./grid { Grid }
import ./oval { RowShape, max_order }
import ./regions { Area, cell_size }

// How many core points an area has, and their least and greatest residual by each order's number.
pub data Ranges {
  count: u32 = 0,
  lows: [i32; order_count] = [i32.max_value(); order_count],
  highs: [i32; order_count] = [i32.min_value(); order_count],
}

pub inline fn Ranges.join(edit self, other: Ranges) {
  @count += other.count
  for k in 0..order_count { @lows[k] = min(@lows[k], other.lows[k]) }
  for k in 0..order_count { @highs[k] = max(@highs[k], other.highs[k]) }
}

// Returns the coding that takes the fewest bits. A tie goes to the order with the lowest number.
pub inline fn Ranges.best_coding(self) -> Coding {
  if @count == 0 { return Coding.fitting(Order.from_number(0), 0, 0) }

  // Each order's size goes above its number, so that a plain minimum finds both with no branches.
  var least = Int.max_value()
  for number in 0..order_count {
    least = min(least, @coding(number).bits(@count) * order_count + number)
  }

  @coding(least % order_count)
}

inline fn Ranges.coding(self, number: Int) -> Coding {
  Coding.fitting(Order.from_number(number), @lows[number], @highs[number])
}

pub simd fn measure_cell(grid: Grid, shapes: [RowShape], cell: Area) -> Ranges {
  is_full = cell.rows.size() == cell_size and shapes[cell.rows.start..cell.rows.end].all(shape => {
    shape.core.start <= cell.columns.start and cell.columns.start + cell_size <= shape.core.end
  })

  if not is_full { return measure_by_points(grid, shapes, cell) }

  var ranges = Ranges { count: cell_size * cell_size }
  measure_full_cell(grid, cell, 0, edit ranges)
  measure_full_cell(grid, cell, 1, edit ranges)
  measure_full_cell(grid, cell, 2, edit ranges)
  measure_full_cell(grid, cell, 3, edit ranges)
  ranges
}

// Measures the four orders that difference this many times across, with a column in each lane.
inline fn measure_full_cell(grid: Grid, cell: Area, across: Times, edit ranges: Ranges) {
  var previous = [[i32(0); cell_size]; max_order + 1]
  var lows = [[i32.max_value(); cell_size]; max_order + 1]
  var highs = [[i32.min_value(); cell_size]; max_order + 1]
  var at = (cell.rows.start - max_order) * grid.oval.columns + cell.columns.start - max_order
  for row in -max_order..cell_size {
    line = grid.points[at..at + max_order + cell_size]
    at += grid.oval.columns

    var current = [[i32(0); cell_size]; max_order + 1]
    for k in 0..cell_size {
      current[0][k] = difference(across, line[k], line[k + 1], line[k + 2], line[k + 3])
    }

    for down in 0..max_order {
      for k in 0..cell_size { current[down + 1][k] = current[down][k] -% previous[down][k] }
    }

    previous = current
    if row < 0 { continue }  // The rows above the cell are only there to be differenced from.
    for down in 0..max_order + 1 {
      for k in 0..cell_size { lows[down][k] = min(lows[down][k], current[down][k]) }
      for k in 0..cell_size { highs[down][k] = max(highs[down][k], current[down][k]) }
    }
  }

  for down in 0..max_order + 1 {
    var low = i32.max_value(), high = i32.min_value()
    for k in 0..cell_size { low = min(low, lows[down][k]) }
    for k in 0..cell_size { high = max(high, highs[down][k]) }
    number = Order { across: u8(across), down: u8(down) }.number()
    (ranges.lows[number], ranges.highs[number]) = (low, high)
  }
}

// Measures a cell that's only partly in the core, and reads nothing outside the oval.
fn measure_by_points(grid: Grid, shapes: [RowShape], cell: Area) -> Ranges {
  var ranges = Ranges {}
  for y in cell.rows.start..cell.rows.end {
    share = cell.columns.overlap(shapes[y].core)
    for x in share.start..share.end {
      (a, b, c, d) = (grid.row(y - 3), grid.row(y - 2), grid.row(y - 1), grid.row(y))
      var residuals = [i32(0); order_count]
      for down in 0..=max_order {
        var line = [i32(0); max_order + 1]
        for k in 0..=max_order {
          i = x - max_order + k
          line[k] = difference(u8(down), a[i], b[i], c[i], d[i])
        }

        for across in 0..=max_order {
          number = Order { across: u8(across), down: u8(down) }.number()
          residuals[number] = difference(u8(across), line[0], line[1], line[2], line[3])
        }
      }

      ranges.join(Ranges { count: 1, lows: residuals, highs: residuals })
    }
  }

  ranges
}
