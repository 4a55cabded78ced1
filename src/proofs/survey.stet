part of survey

// A measured range has the residual of each of the cell's core points, and is no wider than that.
pub proof fn ranges_are_exact(ranges: Ranges, rows: Rows, cores: Cores, left: Size, order: Order) {
  require is_measured(ranges, rows, cores, left)

  spec low = ranges.lows[order.number()]
  spec high = ranges.highs[order.number()]
  claim every least: i32 {
    every greatest: i32 {
      (least <= low and high <= greatest) == every x in left..left + cell_size {
        column_is_within(least, greatest, rows, cores, x, order, cell_size)
      }
    }
  } by {
    prove every x in left..left + cell_size {
      every count in 0..cell_size + 1 {
        column_is_within(least, greatest, rows, cores, x, order, count)
          == (least <= End.low.of_column(rows, cores, x, order.across, order.down, count)
            and End.high.of_column(rows, cores, x, order.across, order.down, count) <= greatest)
      }
    }
  }
}

spec fn column_is_within(
  least: i32,
  greatest: i32,
  rows: Rows,
  cores: Cores,
  x: Int,
  order: Order,
  count: Int,
) -> Bool {
  every row in 0..min(count, cell_size) {
    if cores[row].start <= x < cores[row].end {
      least <= rows.residual(row, x, order.across, order.down) <= greatest
    }
  }
}

proof fn counting_by_rows(cores: Cores, x: Int) {
  claim core_count(cores, x)
    == cores.sum(core => max(min(core.end, x + cell_size) - max(core.start, x), 0))

  prove every core in cores {
    every n in 0..cell_size + 1 {
      range_list(x, x + n).count(column => core.start <= column < core.end)
        == max(min(core.end, x + n) - max(core.start, x), 0)
    }
  }
}

proof fn an_empty_cell_is_measured(rows: Rows, cores: Cores, x: Int) {
  require every core in cores {
    core.is_empty() or core.end <= x or x + cell_size <= core.start
  }

  claim is_measured(Ranges {}, rows, cores, x)

  prove every end: End {
    every k in 0..order_count { end.of_cell(rows, cores, x, k) == end.unset() }
  } by {
    prove every column in x..x + cell_size {
      every count in 0..cell_size + 1 {
        end.of_column(rows, cores, column, Times(k / 4), Times(k % 4), count) == end.unset()
      }
    }
  }
}

spec fn covers(cores: Cores, x: Int) -> Bool {
  every core in cores { core.start <= x and x + lane_count <= core.end }
}

spec fn End.of_lane(
  self,
  lines: [Lanes; band_rows],
  cores: Cores,
  x: Int,
  k: Int,
  count: Int,
) -> i32 {
  if not (0 < count <= cell_size and 0 <= k < lane_count) { return @unset() }
  (above, core) = (@of_lane(lines, cores, x, k, count - 1), cores[count - 1])
  if core.start <= x + k < core.end { @pick(above, lines[max_order + count - 1][k]) } else { above }
}

proof fn lanes_are_columns(
  lines: [Lanes; band_rows],
  rows: Rows,
  cores: Cores,
  x: Int,
  across: Times,
  down: Times,
) {
  require every row in 0..cell_size {
    every k in 0..lane_count {
      lines[max_order + row][k] == rows.residual(row, x + k, across, down)
    }
  }

  claim every end: End {
    every k in 0..lane_count {
      every count in 0..cell_size + 1 {
        end.of_lane(lines, cores, x, k, count)
          == end.of_column(rows, cores, x + k, across, down, count)
      }
    }
  }
}
