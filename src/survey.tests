import ./model
import ./oval { Span }

test "each cell's ranges are those of its core points' residuals" (
  surface: model.Surface,
  order: Order,
) {
  grid = each(surface, surface.enlarged()).grid()
  shapes = grid.oval.row_shapes()
  for top in 0..grid.oval.rows by cell_size {
    for left in 0..grid.oval.columns by cell_size {
      cell = Area {
        columns: Span { start: left, end: min(left + cell_size, grid.oval.columns) },
        rows: Span { start: top, end: min(top + cell_size, grid.oval.rows) },
      }

      ranges = measure_cell(grid, shapes, cell)
      expected = model.core_residuals(grid, cell, order.across, order.down)
      expect ranges.count == expected.size
      if expected.is_empty() { continue }
      expect expected.min() == ranges.lows[order.number()]
      expect expected.max() == ranges.highs[order.number()]
    }
  }
}

test "the best coding counts the base's bits as well as the codes'" {
  var ranges = Ranges { count: 4, lows: [0; order_count], highs: [1000; order_count] }
  (ranges.lows[2], ranges.highs[2]) = (1_000_000, 1_000_000)
  (ranges.lows[9], ranges.highs[9]) = (-1, 0)
  expect ranges.best_coding() == Coding { order: Order { across: 2, down: 1 }, width: 1, base: -1 }

  ranges.count = 64
  expect ranges.best_coding().order == Order { across: 0, down: 2 }
}
