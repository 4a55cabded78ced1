import ./model

fn drawing(oval: Oval) -> Text {
  lines = oval.row_shapes().map(shape => {
    var line = ""
    for x in 0..oval.columns {
      line.push(if shape.core.has(x) { '#' } else if shape.inside.has(x) { 'r' } else { '.' })
    }

    line
  })

  lines.join("\n")
}

test "the rim and the core of a small oval" {
  expect drawing(model.inscribed(14, 8)) == """
    ....rrrrrr....
    ..rrrrrrrrrr..
    .rrrrrrrrrrrr.
    rrrrrrr###rrrr
    rrrrr#######rr
    .rrr#########.
    ..rrr#######..
    ....rrr###....
    """
}

test "each point is where the ellipse's equation puts it" (small: model.SmallOval) {
  oval = small.oval()
  for y, shape in oval.row_shapes() {
    for x in 0..oval.columns {
      expect shape.inside.has(x) == model.is_inside(oval, x, y)
      expect shape.core.has(x) == model.is_core(oval, x, y)
    }
  }
}

test "an outline can start at any row" (small: model.SmallOval, row: Coordinate) {
  oval = small.oval()
  var outline = Outline(oval, row % oval.rows)
  for y in row % oval.rows..oval.rows { expect outline.next() == oval.row_shape(y) }
}

test "a row ends in the right place in an oval of any size" (oval: Oval, row: Coordinate) {
  y = row % oval.rows
  inside = oval.inside(y)
  for x in [inside.start - 1, inside.start, oval.columns / 2, inside.end - 1, inside.end] {
    expect inside.has(x) == model.is_inside(oval, x, y)
  }
}

expect model.inscribed(max_side, max_side).inside(max_side / 2) == Span { start: 0, end: max_side }
