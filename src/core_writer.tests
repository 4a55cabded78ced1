import ./differences { Order }
import ./in_memory
import ./model
import ./window { Window }

test "residuals match differences taken one at a time" (surface: model.Surface, order: Order) {
  grid = surface.grid()
  var window = Window(grid.oval, Span { start: 0, end: grid.oval.rows })
  for y, shape in grid.oval.row_shapes() {
    top = y - y % cell_size
    window.move_to(top, (at, edit raw) => in_memory.read(grid, at, edit raw))
    for x in shape.core.start..shape.core.end {
      cell = residuals(window.band(top), x - x % cell_size, order.across, order.down)
      expect cell[y - top][x % cell_size] == model.residual(grid, x, y, order.across, order.down)
    }
  }
}
