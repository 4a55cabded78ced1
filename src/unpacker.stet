// Unpacks a lens a row at a time. It keeps only four rows of heights, however large the grid is.
import cursor { Cursor }
import cursor/low_bits
import ./container { Damaged, Sections }
import ./outside
import ./oval { Coordinate, Oval, Span, max_order }
import ./regions { Area, Region, Sweep, Tree }
import ./rim
import ./sums { ColumnSums }

pub type Unpacker {
  pub readonly oval: Oval,
  pub readonly regions: List<Region>,
  // What's left of each section.
  runs: outside.Reader,
  rim: Cursor,
  codes: low_bits.Reader,
  sweep: Sweep,
  column_sums: ColumnSums,
  rows_done: Coordinate = 0,
  // The latest row, the core that it had, and the three rows above it from the top down.
  pub readonly row: List<i32>,
  core: Span = Span { start: 0, end: 0 },
  above: (List<i32>, List<i32>, List<i32>),
}

pub fn Unpacker.new(sections: Sections) -> Unpacker fails Damaged {
  oval = sections.oval
  area = Area.of_grid(oval)
  var codes = low_bits.reader(sections.core)
  tree = (Tree.read(area, edit codes) catch _ { fail :malformed }) else fail :malformed
  blank = List.filled(oval.columns, i32(0))
  Unpacker {
    oval,
    regions: tree.regions(area),
    runs: outside.Reader(sections.outside),
    rim: cursor.new(sections.rim),
    codes,
    sweep: Sweep(oval),
    column_sums: ColumnSums(oval.columns),
    row: blank,
    above: (blank, blank, blank),
  }
}

// Restores the next row into `row`.
pub fn Unpacker.advance(edit self) fails Damaged {
  require @rows_done < @oval.rows

  swap(edit @above.0, edit @above.1)
  swap(edit @above.1, edit @above.2)
  swap(edit @above.2, edit @row)
  @restore_row() catch _ { fail :malformed }

  @rows_done += 1
  if @rows_done == @oval.rows and not @is_at_end() { fail :malformed }
}

fn Unpacker.restore_row(edit self) fails cursor.Error {
  shape = @oval.row_shape(@rows_done)
  @runs.fill(edit @row[..shape.inside.start])
  rim.read_left(edit @rim, shape, edit @row)
  @restore_core(shape.core)
  rim.read_right(edit @rim, shape, edit @row)
  @runs.fill(edit @row[shape.inside.end..])
}

simd fn Unpacker.restore_core(edit self, core: Span) {
  y = @rows_done
  core_above = replace(edit @core, core)
  above = (@above.0[..], @above.1[..], @above.2[..])
  @sweep.cross(@regions, y, core, (region, share) => {
    order = region.coding.order

    // A column's sums start afresh below a seam, and where the oval has widened.
    if y == region.area.rows.start {
      @column_sums.start(share, order, above)
    } else if share.start < core_above.start or share.end > core_above.end {
      kept = share.overlap(core_above)
      @column_sums.start(Span { start: share.start, end: kept.start }, order, above)
      @column_sums.start(Span { start: kept.end, end: share.end }, order, above)
    }

    region.coding.read_codes(edit @codes, edit @row[share.start..share.end])
    @column_sums.sum_down(share.start, order.down, edit @row[share.start..share.end])
    sums.sum_across(edit @row[share.start - max_order..share.end], order.across)
  })
}

fn Unpacker.is_at_end(self) -> Bool {
  @runs.is_at_end() and @rim.is_at_end() and @codes.remaining() < 8 and @codes.peek() == 0
}
