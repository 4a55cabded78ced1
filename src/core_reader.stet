// Restores the heights in the oval's core, a row at a time.
import cursor/low_bits
import ./band { Band }
import ./coding { group_padding, read_narrow, read_one, read_wide }
import ./grid { bytes_per_point }
import ./height { Height, Heights, Row }
import ./oval { Coordinate, Oval, Span, max_order }
import ./regions { Area, cell_size }
import ./sums { Above, GroupSums, Sums }
import ./sweep { Sweep }

pub type CoreReader {
  // The core section, and how many of its bits have been read.
  section: [u8],
  position: Size,
  sweep: Sweep,
  band: Band,
  // The codes of one row's whole cells, shifted so that each cell's begin on a byte.
  aligned: List<u8>,
  // With its height in the row above, these are the sums that run down each column.
  slopes: Row,
  curves: Row,
  core_above: Span = Span { start: 0, end: 0 },
}

// Returns none if the tree is malformed.
pub fn CoreReader.open(oval: Oval, section: [u8]) -> CoreReader? {
  var sweep = Sweep(oval)
  position = try regions.read_tree(Area.of_grid(oval), section, (area, coding) => {
    sweep.add(area.columns, area.rows.start, coding)
  })

  CoreReader {
    section,
    position,
    sweep,
    band: Band(oval.columns),
    aligned: List.filled(oval.columns * bytes_per_point + group_padding, 0),
    slopes: Row(oval.columns),
    curves: Row(oval.columns),
  }
}

// Codes past the end of the section read as zeros, so ask this before using a row.
pub fn CoreReader.has_overrun(self) -> Bool { @position > @section.size * 8 }

pub fn CoreReader.is_at_end(self) -> Bool {
  @position.ceil_div(8) == @section.size and low_bits.peek_at(@section, @position) == 0
}

// Restores the core of the row y, once its left rim is there.
pub simd fn CoreReader.read_row(edit self, y: Coordinate, core: Span, above: Above, edit row: Row) {
  core_above = replace(edit @core_above, core)
  if y % cell_size == 0 {
    @sweep.each_starting_at(y, (columns, coding) => {
      @band.set(columns, coding)
      if coding.order.down >= 2 {
        start_columns(columns.overlap(core), above, edit @slopes, edit @curves)
      }
    })

    @band.find_runs()
  }

  if core.is_empty() { return }
  if core.start < core_above.start or core.end > core_above.end {
    kept = core.overlap(core_above)
    start_columns(Span { start: core.start, end: kept.start }, above, edit @slopes, edit @curves)
    start_columns(Span { start: kept.end, end: core.end }, above, edit @slopes, edit @curves)
  }

  (left, cells, right) = regions.cut_at_cells(core)
  if not left.is_empty() { @read_points(left, above, edit row) }
  if not cells.is_empty() {
    size = @band.bytes_per_row(cells)
    coding.align(@section, @position, edit @aligned[..size.round_up(32)])
    @position += size * 8
    restore_cells(@band, cells, @aligned, above, edit @slopes, edit @curves, edit row)
  }

  if not right.is_empty() { @read_points(right, above, edit row) }
}

// A column's sums start afresh below a seam, and where the oval has widened.
simd fn start_columns(columns: Span, above: Above, edit slopes: Row, edit curves: Row) {
  require above.has(columns.end), slopes.has(columns.end), curves.has(columns.end)

  for x in columns.start..columns.end {
    started = Sums.after(above.a.get(x), above.b.get(x), above.c.get(x))
    slopes.set(x, started.slope)
    curves.set(x, started.curve)
  }
}

// Restores part of one cell's row, a point at a time.
fn CoreReader.read_points(edit self, columns: Span, above: Above, edit row: Row) {
  require columns.start >= max_order, above.has(columns.end), row.has(columns.end)
  require @slopes.has(columns.end), @curves.has(columns.end)

  (cell, section) = (columns.start / cell_size, @section)
  coding = @band.coding(cell)
  var position = @position
  @band.with_kind(cell, (across, down, _) => {
    var running = sums.before(columns.start, down, above, row)
    for x in columns.start..columns.end {
      code = read_one(section, position, coding.width)
      position += coding.width
      running = running.add(across, Height(coding.base).plus(Height(code)))
      row.set(x, sums.add_down(x, down, running.value, above, edit @slopes, edit @curves))
    }
  })

  @position = position
}

// Restores one row of some whole cells, with a point in each lane.
simd fn restore_cells(
  band: Band,
  cells: Span,
  codes: [u8],
  above: Above,
  edit slopes: Row,
  edit curves: Row,
  edit row: Row,
) {
  require cells.start > 0, band.has(cells.end), cells.end * cell_size <= oval.max_side
  require above.has(cells.end * cell_size), row.has(cells.end * cell_size)
  require slopes.has(cells.end * cell_size), curves.has(cells.end * cell_size)

  (widths, bases) = (band.widths[..], band.bases[..])
  var at: Size = 0
  band.each_run(cells, run => band.with_kind(run.start, (across, down, is_narrow) => {
    var running = GroupSums(sums.before(run.start * cell_size, down, above, row))
    for cell in run.start..run.end {
      (width, x) = (widths[cell], cell * cell_size)
      stored = if is_narrow { read_narrow(codes, at, width) } else { read_wide(codes, at, width) }

      at += width

      terms = running.add(across, Heights.all(Height(bases[cell])).plus(Heights(stored)))
      sums.add_group_down(x, down, terms, above, edit slopes, edit curves, edit row)
    }
  }))
}
