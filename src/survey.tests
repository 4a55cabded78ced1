import ./differences { Order }
import ./in_memory
import ./model
import ./regions { Area }
import ./window { Window }

test "each cell's ranges are those of its core points' residuals" (
  surface: model.Surface,
  order: Order,
) {
  grid = each(surface, surface.enlarged()).grid()
  shapes = grid.oval.row_shapes()
  var window = Window(grid.oval, Area.of_grid(grid.oval).rows)
  for top in 0..grid.oval.rows by cell_size {
    var cores = [Span { start: 0, end: 0 }; cell_size]
    for row, shape in shapes[top..].first_items(cell_size) { cores[row] = shape.core }
    window.move_to(top, (at, edit raw) => in_memory.read(grid, at, edit raw))
    var measured = [Ranges {}; 6], counts = [u32(99); 6]
    measure(window.heights_at(top), cores, grid.oval.columns, edit measured, edit counts)

    for left in 0..grid.oval.columns by cell_size {
      cell = Area {
        columns: Span { start: left, end: min(left + cell_size, grid.oval.columns) },
        rows: Span { start: top, end: min(top + cell_size, grid.oval.rows) },
      }

      ranges = measured[left / cell_size]
      expected = model.core_residuals(grid, cell, order.across, order.down)
      expect counts[left / cell_size] == expected.size
      if expected.is_empty() { continue }
      expect expected.min() == ranges.lows[order.number()]
      expect expected.max() == ranges.highs[order.number()]
    }
  }
}
