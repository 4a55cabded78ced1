// Unpacks a lens a row at a time. It keeps only four rows of heights, however large the grid is.
import cursor { Cursor }
import ./container { Damaged, Sections }
import ./core_reader { CoreReader }
import ./height { Row }
import ./outside
import ./oval { Outline, Oval, Span }
import ./rim
import ./sums { Above }

pub type Unpacker {
  pub readonly oval: Oval,
  outline: Outline,
  // What's left of each section.
  runs: outside.Reader,
  rim: Cursor,
  core: CoreReader,
  // The latest row.
  pub readonly row: Row,
  above: Above,
}

// Whether it can go on, which it can unless a row has failed.
pub spec fn Unpacker.is_ready(self) -> Bool {
  @core.columns() == @outline.oval.columns and @core.is_ready(@outline.y, @above.b, @above.c, @row)
}

pub fn Unpacker.new(sections: Sections) -> Unpacker fails Damaged {
  claim if succeeds { result.is_ready() }

  oval = sections.oval
  blank = Row(oval.columns)
  Unpacker {
    oval,
    outline: Outline(oval, 0),
    runs: outside.Reader(sections.outside),
    rim: cursor.new(sections.rim),
    core: CoreReader.open(oval, sections.core) else fail :malformed,
    row: blank,
    above: Above { a: blank, b: blank, c: blank },
  }
}

// Restores the next row into `row`.
pub fn Unpacker.advance(edit self) fails Damaged {
  require @outline.y < @oval.rows
  proved require @is_ready()
  claim if succeeds { @is_ready() }

  // Each height in the row's core has just the residual that the file gives for it.
  claim if succeeds { @has_restored(old self) }

  // Heights are restored by additions alone, since none is ever seen as a plain number.
  claim never uses Row.raw

  swap(edit @above.a, edit @above.b)
  swap(edit @above.b, edit @above.c)
  swap(edit @above.c, edit @row)
  @restore_row() catch _ { fail :malformed }

  if @core.has_overrun() { fail :malformed }
  if @outline.y == @oval.rows and not @is_at_end() { fail :malformed }
}

spec fn Unpacker.has_restored(self, earlier: Unpacker) -> Bool {
  shape = earlier.outline.oval.row_shape(earlier.outline.y)
  @core.has_restored(earlier.core, shape.core, @above, @row)
}

fn Unpacker.restore_row(edit self) fails cursor.Error {
  proved require @core.columns() == @outline.oval.columns
    and @core.is_ready(@outline.y, @above.a, @above.b, @above.c)
  claim if succeeds { @is_ready() and @has_restored(old self) }

  y = @outline.y
  shape = @outline.next()
  @runs.fill(Span { start: 0, end: shape.inside.start }, edit @row)
  rim.read_left(edit @rim, shape, edit @row)
  @core.read_row(y, shape.core, @above, edit @row)
  rim.read_right(edit @rim, shape, edit @row)
  @runs.fill(Span { start: shape.inside.end, end: @oval.columns }, edit @row)
}

fn Unpacker.is_at_end(self) -> Bool { @runs.is_at_end() and @rim.is_at_end() and @core.is_at_end() }
