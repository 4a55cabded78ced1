// Measures how large the residuals would be, for every order at once.
//
// A residual doesn't depend on the region that it's in, because differences read across seams. So
// each cell is measured just once, and a larger area's ranges are joined from its halves'.
import ./differences { Times, order_count }
import ./oval { Coordinate, Side, Span, max_order, max_side }
import ./regions { cell_size }
import ./vectors { Lanes, lane_count, merge }
import ./window { Rows, band_rows }

// The core of each of a band's rows.
pub type Cores = [Span; cell_size]

// Returns the least span that has every row's core.
pub fn in_any(cores: Cores) -> Span {
  claim every core in cores {
    core.is_empty() or result.start <= core.start and core.end <= result.end
  }

  var start = max_side, end = 0
  for core in cores {
    if not core.is_empty() { (start, end) = (min(start, core.start), max(end, core.end)) }
  }

  Span { start: min(start, end), end }
}

// Returns the columns that are in every row's core.
pub fn in_all(cores: Cores) -> Span {
  claim every core in cores {
    result.is_empty() or core.start <= result.start and result.end <= core.end
  }

  var common = cores[0]
  for core in cores { common = common.overlap(core) }
  common
}

// The least and greatest residual of an area's core points, by each order's number.
pub data Ranges {
  lows: [i32; order_count] = [i32.max_value(); order_count],
  highs: [i32; order_count] = [i32.min_value(); order_count],
}

pub inline fn Ranges.joined(self, other: Ranges) -> Ranges {
  var lows = [i32(0); order_count], highs = [i32(0); order_count]
  for k in 0..order_count { lows[k] = min(@lows[k], other.lows[k]) }
  for k in 0..order_count { highs[k] = max(@highs[k], other.highs[k]) }
  Ranges { lows, highs }
}

// Finds the ranges of a band's cells, and how many core points each has. They're measured two at a
// time, with a column in each lane, so the lists need room for an even number.
pub simd fn measure(
  rows: Rows,
  cores: Cores,
  columns: Side,
  edit ranges: [Ranges],
  edit counts: [u32],
) {
  (partly, wholly) = (in_any(cores), in_all(cores))
  for pair in 0..columns.ceil_div(lane_count) {
    (x, cell) = (pair * lane_count, 2 * pair)
    if wholly.start <= x and x + lane_count <= wholly.end {
      measure_cells(rows, x, (_, _) => true, edit ranges[cell..cell + 2])
      (counts[cell], counts[cell + 1]) = (cell_size * cell_size, cell_size * cell_size)
    } else if partly.start < x + lane_count and x < partly.end {
      var starts = [i32(0); cell_size], ends = [i32(0); cell_size]
      for row, core in cores {
        (starts[row], ends[row]) = (i32(core.start - x), i32(core.end - x))
      }

      measure_cells(
        rows,
        x,
        (row, k) => (starts[row] <= i32(k)) & (i32(k) < ends[row]),
        edit ranges[cell..cell + 2],
      )
      (counts[cell], counts[cell + 1]) = (count_at(cores, x), count_at(cores, x + cell_size))
    } else {
      (ranges[cell], ranges[cell + 1]) = (Ranges {}, Ranges {})
      (counts[cell], counts[cell + 1]) = (0, 0)
    }
  }
}

// Counts the core points of the cell whose left column is x.
fn count_at(cores: Cores, x: Size) -> u32 {
  u32(cores.sum(core => max(min(core.end, x + cell_size) - max(core.start, x), 0)))
}

// `is_core` takes a row and a lane. What's computed for any other point is thrown away.
inline fn measure_cells(
  rows: Rows,
  x: Coordinate,
  is_core: fn(Int, Int) -> Bool,
  edit ranges: [Ranges],
) {
  (lows_0, highs_0) = measure_orders(rows, x, 0, is_core)
  (lows_1, highs_1) = measure_orders(rows, x, 1, is_core)
  (early_lows, early_highs) = (merge(lows_0, lows_1, 4, min), merge(highs_0, highs_1, 4, max))
  (lows_2, highs_2) = measure_orders(rows, x, 2, is_core)
  (lows_3, highs_3) = measure_orders(rows, x, 3, is_core)
  (late_lows, late_highs) = (merge(lows_2, lows_3, 4, min), merge(highs_2, highs_3, 4, max))
  ranges[0] = Ranges {
    lows: of_cell(early_lows, late_lows, 0),
    highs: of_cell(early_highs, late_highs, 0),
  }

  ranges[1] = Ranges {
    lows: of_cell(early_lows, late_lows, 1),
    highs: of_cell(early_highs, late_highs, 1),
  }
}

// Measures the four orders that difference this many times across. Each four lanes of the results
// have the lows or the highs of those orders, over four columns.
inline fn measure_orders(
  rows: Rows,
  x: Coordinate,
  across: Times,
  is_core: fn(Int, Int) -> Bool,
) -> (Lanes, Lanes) {
  var lines = rows.across<lane_count>(x, across)
  var lows = [[i32.max_value(); lane_count]; max_order + 1]
  var highs = [[i32.min_value(); lane_count]; max_order + 1]
  for down in 0..max_order + 1 {
    for row in 0..cell_size {
      residuals = lines[max_order - down + row]
      for k in 0..lane_count {
        residual = if is_core(row, k) { residuals[k] } else { i32.max_value() }
        lows[down][k] = if row == 0 { residual } else { min(lows[down][k], residual) }
      }

      for k in 0..lane_count {
        residual = if is_core(row, k) { residuals[k] } else { i32.min_value() }
        highs[down][k] = if row == 0 { residual } else { max(highs[down][k], residual) }
      }
    }

    // Each difference down leaves one row fewer.
    for row in 0..band_rows - 1 {
      for k in 0..lane_count { lines[row][k] = lines[row + 1][k] -% lines[row][k] }
    }
  }

  (
    merge(merge(lows[0], lows[1], 1, min), merge(lows[2], lows[3], 1, min), 2, min),
    merge(merge(highs[0], highs[1], 1, max), merge(highs[2], highs[3], 1, max), 2, max),
  )
}

// Returns one cell's lanes of two vectors.
inline fn of_cell(early: Lanes, late: Lanes, cell: Int) -> [i32; order_count] {
  var joined = [i32(0); order_count]
  for k in 0..order_count {
    lane = cell * cell_size + k % cell_size
    joined[k] = if k < cell_size { early[lane] } else { late[lane] }
  }

  joined
}
