// Unpacks a lens a row at a time. It keeps only four rows of heights, however large the grid is.
import cursor { Cursor }
import ./container { Damaged, Sections }
import ./core_reader { CoreReader }
import ./grid { stored_point }
import ./height { Row }
import ./outside
import ./oval { Outline, Oval, RowShape, Span }
import ./rim
import ./sums { Above }

pub type Unpacker {
  pub readonly oval: Oval,
  outline: Outline,
  // What's left of each section.
  runs: outside.Reader,
  rim: Cursor,
  core: CoreReader,
  // The latest row.
  pub readonly row: Row,
  above: Above,
}

// Whether it can go on, which it can unless a row has failed.
pub spec fn Unpacker.is_ready(self) -> Bool { @is_ready_after(@above.b, @above.c, @row) }

spec fn Unpacker.is_ready_after(self, a: Row, b: Row, c: Row) -> Bool {
  @outline.oval == @oval
    and @core.columns() == @oval.columns
    and @core.is_ready(@outline.y, a, b, c)
}

pub fn Unpacker.new(sections: Sections) -> Unpacker fails Damaged {
  claim if succeeds { result.is_ready() }

  oval = sections.oval
  blank = Row(oval.columns)
  Unpacker {
    oval,
    outline: Outline(oval, 0),
    runs: outside.Reader(sections.outside),
    rim: cursor.new(sections.rim),
    core: CoreReader.open(oval, sections.core) else fail :malformed,
    row: blank,
    above: Above { a: blank, b: blank, c: blank },
  }
}

// Restores the next row into `row`.
pub fn Unpacker.advance(edit self) fails Damaged {
  require @outline.y < @oval.rows
  proved require @is_ready()
  claim if succeeds { @is_ready() }

  // Rows come out in order, one for each call.
  claim @outline.y == old @outline.y + 1
  claim @above == Above { a: old @above.b, b: old @above.c, c: old @row }

  // A whole row comes back exactly, and the sections move on to the next row's parts.
  claim if succeeds { @has_restored(old self) }

  // Heights are restored by additions alone, since none is ever seen as a plain number.
  claim never uses Row.raw

  swap(edit @above.a, edit @above.b)
  swap(edit @above.b, edit @above.c)
  swap(edit @above.c, edit @row)
  @restore_row() catch _ { fail :malformed }

  if @core.has_overrun() { fail :malformed }
  if @outline.y == @oval.rows and not @is_at_end() { fail :malformed }
}

// Whether the latest row is whichever raw row the sections had next.
spec fn Unpacker.has_restored(self, earlier: Unpacker) -> Bool {
  (shape, columns) = (earlier.next_shape(), @oval.columns)
  @core.has_restored(earlier.core, shape.core, @above, @row)
    and columns - shape.inside.size() <= earlier.runs.points().size
    and @runs.points() == earlier.runs.points()[max(columns - shape.inside.size(), 0)..]
    and every raw: List<u8> {
      if @was_stored(earlier, raw) {
        (every x in 0..columns { @row.at(x) == stored_point(raw, x) })
          and earlier.rim.rest == rim.row_bytes(raw, shape) + @rim.rest
      }
    }
}

// Whether the sections had this raw row next, by the format's rules.
spec fn Unpacker.was_stored(self, earlier: Unpacker, raw: List<u8>) -> Bool {
  (shape, fillers) = (earlier.next_shape(), earlier.runs.points())
  earlier.rim.rest.starts_with(rim.row_bytes(raw, shape))
    and @core.has_restored(earlier.core, shape.core, @above, Row.of_raw(raw))
    and (every x in 0..shape.inside.start { fillers.get(x) == stored_point(raw, x) })
    and every x in shape.inside.end..@oval.columns {
      fillers.get(x - shape.inside.size()) == stored_point(raw, x)
    }
}

spec fn Unpacker.next_shape(self) -> RowShape { @outline.oval.row_shape(@outline.y) }

fn Unpacker.restore_row(edit self) fails cursor.Error {
  proved require @is_ready_after(@above.a, @above.b, @above.c)
  claim @outline.y == old @outline.y + 1
  claim if succeeds { @is_ready() and @has_restored(old self) }

  y = @outline.y
  shape = @outline.next()
  @runs.fill(Span { start: 0, end: shape.inside.start }, edit @row)
  rim.read_left(edit @rim, shape, edit @row)
  @core.read_row(y, shape.core, @above, edit @row)
  prove every raw: List<u8> {
    if @was_stored(old self, raw) {
      rim.has_points(@row, raw, shape.inside.start, shape.core.end)
    }
  } by {
    prove rim.has_points(@row, raw, shape.inside.start, shape.core.start)
    core_reader.a_restored_row_is_the_original(
      @core,
      old @core,
      shape.core,
      @above,
      @row,
      Row.of_raw(raw),
    )
  }

  rim.read_right(edit @rim, shape, edit @row)
  @runs.fill(Span { start: shape.inside.end, end: @oval.columns }, edit @row)
}

fn Unpacker.is_at_end(self) -> Bool { @runs.is_at_end() and @rim.is_at_end() and @core.is_at_end() }
