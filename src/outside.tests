type Filler = i32 where -1 <= it <= 1

fn runs_of(pieces: [List<i32>]) -> List<u8> {
  var writer = Writer()
  for piece in pieces { writer.add(grid.raw_of(piece)) }
  writer.finish()
}

expect runs_of([]) == []
expect runs_of([[7, 7], [], [7, -2]]) == [3, 7, 0, 0, 0, 1, 0xfe, 0xff, 0xff, 0xff]

test "runs read back in the pieces that were added" (fillers: List<List<Filler>>) {
  pieces = fillers.map(piece => piece.map(filler => i32(filler)))
  runs = runs_of(pieces)
  var reader = Reader(runs)
  for piece in pieces {
    var row = Row(piece.size + 1)
    for x in 0..=piece.size { row.set(x, Height(99)) }
    reader.fill(Span { start: 0, end: piece.size }, edit row)
    expect grid.from_raw(row.raw()) == piece + [99]
  }

  expect reader.is_at_end()
}

test "writers that share the pieces give the same runs as one" (shares: List<List<List<Filler>>>) {
  var joined = Writer(), points = List<i32>()
  for share in shares {
    var writer = Writer()
    for fillers in share {
      piece = fillers.map(filler => i32(filler))
      writer.add(grid.raw_of(piece))
      points.extend(piece)
    }

    joined.append(writer)
  }

  expect joined.finish() == runs_of([points])
}
