// Unpacks a lens a row at a time. It keeps only four rows of heights, however large the grid is.
import cursor { Cursor }
import ./container { Damaged, Sections }
import ./core_reader { CoreReader }
import ./grid { Above, bytes_per_point }
import ./outside
import ./oval { Outline, Oval }
import ./rim

pub type Unpacker {
  pub readonly oval: Oval,
  outline: Outline,
  // What's left of each section.
  runs: outside.Reader,
  rim: Cursor,
  core: CoreReader,
  // The latest row, and the three rows above it from the top down, all in their raw form.
  pub readonly row: List<u8>,
  above: (List<u8>, List<u8>, List<u8>),
}

pub fn Unpacker.new(sections: Sections) -> Unpacker fails Damaged {
  oval = sections.oval
  blank = List.filled(oval.columns * bytes_per_point, u8(0))
  Unpacker {
    oval,
    outline: Outline(oval, 0),
    runs: outside.Reader(sections.outside),
    rim: cursor.new(sections.rim),
    core: CoreReader.open(oval, sections.core) else fail :malformed,
    row: blank,
    above: (blank, blank, blank),
  }
}

// Restores the next row into `row`.
pub fn Unpacker.advance(edit self) fails Damaged {
  require @outline.y < @oval.rows

  swap(edit @above.0, edit @above.1)
  swap(edit @above.1, edit @above.2)
  swap(edit @above.2, edit @row)
  @restore_row() catch _ { fail :malformed }

  if @core.has_overrun() { fail :malformed }
  if @outline.y == @oval.rows and not @is_at_end() { fail :malformed }
}

fn Unpacker.restore_row(edit self) fails cursor.Error {
  y = @outline.y
  shape = @outline.next()
  @runs.fill(edit @row[..shape.inside.start * bytes_per_point])
  rim.read_left(edit @rim, shape, edit @row)
  @core.read_row(y, shape.core, Above { a: @above.0, b: @above.1, c: @above.2 }, edit @row)
  rim.read_right(edit @rim, shape, edit @row)
  @runs.fill(edit @row[shape.inside.end * bytes_per_point..])
}

fn Unpacker.is_at_end(self) -> Bool { @runs.is_at_end() and @rim.is_at_end() and @core.is_at_end() }
