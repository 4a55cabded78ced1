import ./grid { raw_of }
import ./model
import ./oval { Span }

test "a rim, worked by hand" {
  shape = RowShape { inside: Span { start: 1, end: 7 }, core: Span { start: 5, end: 6 } }
  var out = List<u8>()
  write(raw_of([999, 1, 8, 27, 64, 125, 216, 999]), shape, edit out)
  expect out == [2 * 1, 2 * 7, 2 * 12, 2 * 6, 2 * 6]
}

test "each row's rim reads back the same" (surface: model.Surface) {
  grid = surface.grid()
  for y, shape in grid.oval.row_shapes() {
    RowShape { inside, core } = shape
    var out = List<u8>(), row = Row(grid.oval.columns)
    write(raw_of(grid.row(y)), shape, edit out)

    var input = cursor.new(out)
    read_left(edit input, shape, edit row)
    for x in core.start..core.end { row.set(x, Height(grid.row(y)[x])) }
    read_right(edit input, shape, edit row)
    for x in inside.start..inside.end { expect point_at(row.raw(), x) == grid.row(y)[x] }
    expect input.is_at_end()
  }
}

test "a residual of more than 32 bits is refused" {
  var input = cursor.new([0x80, 0x80, 0x80, 0x80, 0x10])
  expect read_residual(edit input) fails cursor.Error { kind: :too_large, .. }
}
