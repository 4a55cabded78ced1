import ./model

test difference {
  0, 1, 8, 27, 64                        => 64
  1, 1, 8, 27, 64                        => 37
  2, 1, 8, 27, 64                        => 18
  3, 1, 8, 27, 64                        => 6
  1, 0, 0, -2_147_483_648, 2_147_483_647 => -1
}

test "residuals match differences taken one at a time" (surface: model.Surface, order: Order) {
  grid = surface.grid()
  var out = List.filled(grid.oval.columns, i32(0))
  for y, shape in grid.oval.row_shapes() {
    if shape.core.is_empty() { continue }
    residuals(grid, y, shape.core, order, edit out)
    for x in shape.core.start..shape.core.end {
      expect out[x - shape.core.start] == model.residual(grid, x, y, order.across, order.down)
    }
  }
}
