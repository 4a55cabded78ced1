import ./model

test "cubes are restored from their constant third difference" {
  var line: [i32; 6] = [1, 8, 27, 6, 6, 6]
  sum_across(edit line, 3)
  expect line == [1, 8, 27, 64, 125, 216]
}

test "sums down and across restore a block from its neighbors" (
  surface: model.Surface,
  order: Order,
) {
  grid = surface.grid()
  if grid.oval.columns <= max_order or grid.oval.rows <= max_order { return }
  columns = Span { start: max_order, end: grid.oval.columns }
  var sums = ColumnSums(grid.oval.columns)
  sums.start(columns, order, (grid.row(0), grid.row(1), grid.row(2)))
  for y in max_order..grid.oval.rows {
    var line = copy grid.row(y)
    for x in columns.start..columns.end {
      line[x] = model.residual(grid, x, y, order.across, order.down)
    }

    sums.sum_down(max_order, order.down, edit line[max_order..])
    sum_across(edit line, order.across)
    expect line == grid.row(y)
  }
}
