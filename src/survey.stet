// Measures how large the residuals would be, for every order at once.
//
// A residual doesn't depend on the region that it's in, because differences read across seams. So
// each cell is measured just once, and a larger area's ranges are joined from its halves'.
part proofs/survey

import ./differences { Order, OrderNumber, Times, order_count }
import ./oval { Coordinate, Side, Span, max_order, max_side }
import ./regions { cell_size }
import ./vectors { Lanes, lane_count, merge }
import ./window { Rows, band_rows, once_down }

// The core of each of a band's rows.
pub type Cores = [Span; cell_size]

// Returns the least span that has every row's core.
pub fn in_any(cores: Cores) -> Span {
  claim every core in cores {
    core.is_empty() or result.start <= core.start and core.end <= result.end
  }

  var start = max_side, end = 0
  for core in cores {
    if not core.is_empty() { (start, end) = (min(start, core.start), max(end, core.end)) }
  }

  Span { start: min(start, end), end }
}

// Returns the columns that are in every row's core.
pub fn in_all(cores: Cores) -> Span {
  claim every core in cores {
    result.is_empty() or core.start <= result.start and result.end <= core.end
  }

  var common = cores[0]
  for core in cores { common = common.overlap(core) }
  common
}

// The least and greatest residual of an area's core points, by each order's number.
pub data Ranges {
  lows: [i32; order_count] = [i32.max_value(); order_count],
  highs: [i32; order_count] = [i32.min_value(); order_count],
}

pub inline fn Ranges.joined(self, other: Ranges) -> Ranges {
  claim every k in 0..order_count {
    result.lows[k] == min(@lows[k], other.lows[k])
      and result.highs[k] == max(@highs[k], other.highs[k])
  }

  var lows = [i32(0); order_count], highs = [i32(0); order_count]
  for k in 0..order_count { lows[k] = min(@lows[k], other.lows[k]) }
  for k in 0..order_count { highs[k] = max(@highs[k], other.highs[k]) }
  Ranges { lows, highs }
}

// Which end of a range is being found.
type End = low | high

// The end of a range that has nothing in it yet.
inline fn End.unset(self) -> i32 {
  if self is :low { i32.max_value() } else { i32.min_value() }
}

inline fn End.pick(self, a: i32, b: i32) -> i32 {
  if self is :low { min(a, b) } else { max(a, b) }
}

// The least or greatest residual of the core points in the first few rows of column x.
spec fn End.of_column(
  self,
  rows: Rows,
  cores: Cores,
  x: Int,
  across: Times,
  down: Times,
  count: Int,
) -> i32 {
  if not (0 < count <= cell_size) { return @unset() }
  (above, core) = (@of_column(rows, cores, x, across, down, count - 1), cores[count - 1])
  if core.start <= x < core.end {
    @pick(above, rows.residual(count - 1, x, across, down))
  } else {
    above
  }
}

// The same for four whole columns from x on.
spec fn End.of_four(self, rows: Rows, cores: Cores, x: Int, across: Times, down: Times) -> i32 {
  opaque

  @pick(
    @pick(
      @of_column(rows, cores, x, across, down, cell_size),
      @of_column(rows, cores, x + 1, across, down, cell_size),
    ),
    @pick(
      @of_column(rows, cores, x + 2, across, down, cell_size),
      @of_column(rows, cores, x + 3, across, down, cell_size),
    ),
  )
}

// The same for a cell, by an order's number.
spec fn End.of_cell(self, rows: Rows, cores: Cores, x: Int, number: OrderNumber) -> i32 {
  (across, down) = (Times(number / 4), Times(number % 4))
  @pick(@of_four(rows, cores, x, across, down), @of_four(rows, cores, x + 4, across, down))
}

// Whether these are the ranges of the cell whose left column is x.
pub spec fn is_measured(ranges: Ranges, rows: Rows, cores: Cores, x: Int) -> Bool {
  opaque

  every k in 0..order_count {
    ranges.lows[k] == End.low.of_cell(rows, cores, x, k)
      and ranges.highs[k] == End.high.of_cell(rows, cores, x, k)
  }
}

// How many core points the cell whose left column is x has.
pub spec fn core_count(cores: Cores, x: Int) -> Int {
  opaque

  cores.sum(core => range_list(x, x + cell_size).count(column => core.start <= column < core.end))
}

// Finds the ranges of a band's cells, and how many core points each has. They're measured two at a
// time, with a column in each lane, so the lists need room for an even number.
pub simd fn measure(
  rows: Rows,
  cores: Cores,
  columns: Side,
  edit ranges: [Ranges],
  edit counts: [u32],
) {
  // Only core points reach a range or a count, whatever else the vectors load.
  claim every cell in 0..columns.ceil_div(cell_size) {
    ranges.get(cell) is some(found)
      and is_measured(found, rows, cores, cell * cell_size)
      and counts.get(cell) is some(count)
      and count == core_count(cores, cell * cell_size)
  }

  (partly, wholly) = (in_any(cores), in_all(cores))
  for pair in 0..columns.ceil_div(lane_count) {
    invariant 2 * pair <= ranges.size and 2 * pair <= counts.size
    invariant every done in 0..2 * pair {
      is_measured(ranges[done], rows, cores, done * cell_size)
        and counts[done] == core_count(cores, done * cell_size)
    }

    (x, cell) = (pair * lane_count, 2 * pair)
    proof counting_by_rows(cores, x)
    proof counting_by_rows(cores, x + cell_size)
    if wholly.start <= x and x + lane_count <= wholly.end {
      (ranges[cell], ranges[cell + 1]) = measure_cells(rows, cores, x, true)
      (counts[cell], counts[cell + 1]) = (cell_size * cell_size, cell_size * cell_size)
    } else if partly.start < x + lane_count and x < partly.end {
      (ranges[cell], ranges[cell + 1]) = measure_cells(rows, cores, x, false)
      (counts[cell], counts[cell + 1]) = (count_at(cores, x), count_at(cores, x + cell_size))
    } else {
      proof an_empty_cell_is_measured(rows, cores, x)
      proof an_empty_cell_is_measured(rows, cores, x + cell_size)
      (ranges[cell], ranges[cell + 1]) = (Ranges {}, Ranges {})
      (counts[cell], counts[cell + 1]) = (0, 0)
    }
  }
}

// Counts the core points of the cell whose left column is x.
fn count_at(cores: Cores, x: Size) -> u32 {
  claim result == core_count(cores, x) by { counting_by_rows(cores, x) }

  u32(cores.sum(core => max(min(core.end, x + cell_size) - max(core.start, x), 0)))
}

// Measures two cells. If `is_inner`, all their points have to be in the core. Otherwise what's
// computed for the other points is thrown away.
inline fn measure_cells(
  rows: Rows,
  cores: Cores,
  x: Coordinate,
  is_inner: Bool,
) -> (Ranges, Ranges) {
  proved require if is_inner { covers(cores, x) }
  claim is_measured(result.0, rows, cores, x), is_measured(result.1, rows, cores, x + cell_size)

  (lows_0, highs_0) = measure_orders(rows, cores, x, 0, is_inner)
  (lows_1, highs_1) = measure_orders(rows, cores, x, 1, is_inner)
  (early_lows, early_highs) =
    (End.low.by_eights(lows_0, lows_1), End.high.by_eights(highs_0, highs_1))
  (lows_2, highs_2) = measure_orders(rows, cores, x, 2, is_inner)
  (lows_3, highs_3) = measure_orders(rows, cores, x, 3, is_inner)
  (late_lows, late_highs) =
    (End.low.by_eights(lows_2, lows_3), End.high.by_eights(highs_2, highs_3))
  (
    Ranges { lows: of_cell(early_lows, late_lows, 0), highs: of_cell(early_highs, late_highs, 0) },
    Ranges { lows: of_cell(early_lows, late_lows, 1), highs: of_cell(early_highs, late_highs, 1) },
  )
}

// Measures the four orders that difference this many times across. Each four lanes of the results
// have the lows or the highs of those orders, over four columns.
inline fn measure_orders(
  rows: Rows,
  cores: Cores,
  x: Coordinate,
  across: Times,
  is_inner: Bool,
) -> (Lanes, Lanes) {
  proved require if is_inner { covers(cores, x) }
  claim every k in 0..lane_count {
    result.0[k] == End.low.of_four(rows, cores, x + k / 4 * 4, across, Times(k % 4))
      and result.1[k] == End.high.of_four(rows, cores, x + k / 4 * 4, across, Times(k % 4))
  }

  lines_0 = rows.across<lane_count>(x, across)
  (lows_0, highs_0) = measure_columns(lines_0, cores, x, is_inner)
  lines_1 = once_down(lines_0)
  (lows_1, highs_1) = measure_columns(lines_1, cores, x, is_inner)
  lines_2 = once_down(lines_1)
  (lows_2, highs_2) = measure_columns(lines_2, cores, x, is_inner)
  lines_3 = once_down(lines_2)
  (lows_3, highs_3) = measure_columns(lines_3, cores, x, is_inner)
  proof lanes_are_columns(lines_0, rows, cores, x, across, 0)
  proof lanes_are_columns(lines_1, rows, cores, x, across, 1)
  proof lanes_are_columns(lines_2, rows, cores, x, across, 2)
  proof lanes_are_columns(lines_3, rows, cores, x, across, 3)
  (
    End.low.by_fours(lows_0, lows_1, lows_2, lows_3),
    End.high.by_fours(highs_0, highs_1, highs_2, highs_3),
  )
}

// Returns the lows and the highs of sixteen columns of residuals.
inline fn measure_columns(
  lines: [Lanes; band_rows],
  cores: Cores,
  x: Coordinate,
  is_inner: Bool,
) -> (Lanes, Lanes) {
  proved require if is_inner { covers(cores, x) }
  claim every k in 0..lane_count {
    result.0[k] == End.low.of_lane(lines, cores, x, k, cell_size)
      and result.1[k] == End.high.of_lane(lines, cores, x, k, cell_size)
  }

  var lows = [i32.max_value(); lane_count], highs = [i32.min_value(); lane_count]
  for row in 0..cell_size {
    (start, end) = (i32(cores[row].start - x), i32(cores[row].end - x))
    lows = End.low.with_row(lows, lines[max_order + row], row == 0, is_inner, start, end)
    highs = End.high.with_row(highs, lines[max_order + row], row == 0, is_inner, start, end)
  }

  (lows, highs)
}

// Takes in a row's residuals: all of them if `is_inner`, or else the lanes from start up to end.
inline fn End.with_row(
  self,
  so_far: Lanes,
  residuals: Lanes,
  is_first: Bool,
  is_inner: Bool,
  start: i32,
  end: i32,
) -> Lanes {
  claim every k in 0..lane_count {
    above = if is_first { @unset() } else { so_far[k] }
    result[k] == if is_inner or start <= k < end { @pick(above, residuals[k]) } else { above }
  }

  var found = so_far
  for k in 0..lane_count {
    is_core = is_inner | ((start <= i32(k)) & (i32(k) < end))
    residual = if is_core { residuals[k] } else { @unset() }
    found[k] = if is_first { residual } else { @pick(so_far[k], residual) }
  }

  found
}

// Each four lanes of the result have what those lanes of a, b, c and d come to.
inline fn End.by_fours(self, a: Lanes, b: Lanes, c: Lanes, d: Lanes) -> Lanes {
  claim every k in 0..lane_count {
    (lanes, first) = ([a, b, c, d][k % 4], k / 4 * 4)
    result[k]
      == @pick(@pick(lanes[first], lanes[first + 1]), @pick(lanes[first + 2], lanes[first + 3]))
  }

  @merged(@merged(a, b, 1), @merged(c, d, 1), 2)
}

// Joins the halves of each cell. Its eight lanes get what a's come to, and then what b's do.
inline fn End.by_eights(self, a: Lanes, b: Lanes) -> Lanes {
  claim every k in 0..lane_count {
    result[k] == if k % 8 < 4 { @pick(a[k], a[k + 4]) } else { @pick(b[k - 4], b[k]) }
  }

  @merged(a, b, 4)
}

inline fn End.merged(self, a: Lanes, b: Lanes, size: Int) -> Lanes {
  merge(a, b, size, (own, other) => @pick(own, other))
}

// Returns one cell's lanes of two vectors.
inline fn of_cell(early: Lanes, late: Lanes, cell: Int) -> [i32; order_count] {
  require 0 <= cell < 2
  claim every k in 0..order_count {
    result[k]
      == if k < cell_size { early[cell * cell_size + k] } else { late[(cell - 1) * cell_size + k] }
  }

  var joined = [i32(0); order_count]
  for k in 0..order_count {
    lane = cell * cell_size + k % cell_size
    joined[k] = if k < cell_size { early[lane] } else { late[lane] }
  }

  joined
}
