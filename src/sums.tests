import ./differences { Order }
import ./grid { raw_of }
import ./model

test "cubes are restored from their constant third difference" {
  var sums = Sums.after(1, 8, 27)
  for cube in [64, 125, 216] {
    sums = sums.add(3, 6)
    expect sums.value == cube
  }
}

test "a group is summed as its points would be, one at a time" (
  start: Sums,
  times: Times,
  groups: List<Group>,
) {
  var singly = start, together = GroupSums(start)
  for residuals in groups {
    for k, value in together.add(times, residuals) {
      singly = singly.add(times, residuals[k])
      expect value == singly.value
    }
  }
}

test "sums down and across restore a block from its neighbors" (
  surface: model.Surface,
  order: Order,
) {
  grid = surface.grid()
  if grid.oval.columns <= max_order or grid.oval.rows <= max_order { return }
  raw = List.filled_by(grid.oval.rows, y => raw_of(grid.row(y)))
  var columns = List.filled_by(
    grid.oval.columns,
    x => Sums.after(grid.row(0)[x], grid.row(1)[x], grid.row(2)[x]),
  )
  for y in max_order..grid.oval.rows {
    above = Above { a: raw[y - 3], b: raw[y - 2], c: raw[y - 1] }
    var sums = before(max_order, order.down, above, raw[y])
    for x in max_order..grid.oval.columns {
      sums = sums.add(order.across, model.residual(grid, x, y, order.across, order.down))
      edit column = columns[x]
      expect add_down(
        order.down,
        sums.value,
        grid.row(y - 1)[x],
        edit column.slope,
        edit column.curve,
      ) == grid.row(y)[x]
    }
  }
}
