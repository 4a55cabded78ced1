// Unpacks a lens a row at a time. It keeps only four rows of heights, however large the grid is.
import cursor { Cursor }
import ./container { Damaged, Sections }
import ./core_reader { CoreReader }
import ./height { Row }
import ./outside
import ./oval { Outline, Oval, Span }
import ./rim
import ./sums { Above }

pub type Unpacker {
  pub readonly oval: Oval,
  outline: Outline,
  // What's left of each section.
  runs: outside.Reader,
  rim: Cursor,
  core: CoreReader,
  // The latest row.
  pub readonly row: Row,
  above: Above,
}

pub fn Unpacker.new(sections: Sections) -> Unpacker fails Damaged {
  oval = sections.oval
  blank = Row(oval.columns)
  Unpacker {
    oval,
    outline: Outline(oval, 0),
    runs: outside.Reader(sections.outside),
    rim: cursor.new(sections.rim),
    core: CoreReader.open(oval, sections.core) else fail :malformed,
    row: blank,
    above: Above { a: blank, b: blank, c: blank },
  }
}

// Restores the next row into `row`.
pub fn Unpacker.advance(edit self) fails Damaged {
  require @outline.y < @oval.rows

  // Heights are restored by additions alone, since none is ever seen as a plain number.
  claim never uses Row.raw

  swap(edit @above.a, edit @above.b)
  swap(edit @above.b, edit @above.c)
  swap(edit @above.c, edit @row)
  @restore_row() catch _ { fail :malformed }

  if @core.has_overrun() { fail :malformed }
  if @outline.y == @oval.rows and not @is_at_end() { fail :malformed }
}

fn Unpacker.restore_row(edit self) fails cursor.Error {
  y = @outline.y
  shape = @outline.next()
  @runs.fill(Span { start: 0, end: shape.inside.start }, edit @row)
  rim.read_left(edit @rim, shape, edit @row)
  @core.read_row(y, shape.core, @above, edit @row)
  rim.read_right(edit @rim, shape, edit @row)
  @runs.fill(Span { start: shape.inside.end, end: @oval.columns }, edit @row)
}

fn Unpacker.is_at_end(self) -> Bool { @runs.is_at_end() and @rim.is_at_end() and @core.is_at_end() }
