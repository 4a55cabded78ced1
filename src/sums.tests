import ./differences { Order }
import ./model

test "cubes are restored from their constant third difference" {
  var sums = Sums.after(Height(1), Height(8), Height(27))
  for cube in [Height(64), Height(125), Height(216)] {
    sums = sums.add(3, Height(6))
    expect sums.value == cube
  }
}

test "a group is summed as its points would be, one at a time" (
  start: Sums,
  times: Times,
  groups: List<Heights>,
) {
  var singly = start, together = GroupSums(start)
  for residuals in groups {
    values = together.add(times, residuals)
    for k in 0..group_size {
      singly = singly.add(times, height.lane(residuals, k))
      expect height.lane(values, k) == singly.value
    }
  }
}

test "sums down and across restore a block from its neighbors" (
  surface: model.Surface,
  order: Order,
) {
  grid = surface.grid()
  if grid.oval.columns <= max_order or grid.oval.rows <= max_order { return }
  var slopes = Row(grid.oval.columns), curves = Row(grid.oval.columns)
  var rows = List.filled(grid.oval.rows, Row(grid.oval.columns))
  for x in 0..grid.oval.columns {
    for y, edit row in rows { row.set(x, Height(grid.row(y)[x])) }
    started = Sums.after(rows[0].get(x), rows[1].get(x), rows[2].get(x))
    slopes.set(x, started.slope)
    curves.set(x, started.curve)
  }

  for y in max_order..grid.oval.rows {
    above = Above { a: rows[y - 3], b: rows[y - 2], c: rows[y - 1] }
    var sums = before(max_order, order.down, above, rows[y])
    for x in max_order..grid.oval.columns {
      sums = sums.add(order.across, Height(model.residual(grid, x, y, order.across, order.down)))
      expect add_down(x, order.down, sums.value, above, edit slopes, edit curves)
        == Height(grid.row(y)[x])
    }
  }
}
