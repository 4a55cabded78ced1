// Restores the heights in the oval's core, a row at a time.
part proofs/core_reader

import cursor/low_bits
import ./band_codings { BandCodings, cell_is_evenly_spaced, codes_are_in_order }
import ./coding { group_padding, read_narrow, read_one, read_wide }
import ./grid { bytes_per_point }
import ./height { Height, Heights, Row }
import ./oval { Coordinate, Oval, Span, max_order }
import ./regions { Area, cell_size }
import ./sums { Above, GroupSums, Sums }
import ./sweep { Sweep }

// Codes are aligned a whole number of vectors at a time, so that no slower loop has to finish them.
// The extra bytes fit in `group_padding`, and are never taken as codes.
const vector_size = 32

pub type CoreReader {
  // The core section, and how many of its bits have been read.
  section: [u8],
  position: Size,
  sweep: Sweep,
  band: BandCodings,
  // The codes of one row's whole cells, shifted so that each cell's begin on a byte.
  aligned: List<u8>,
  // With its height in the row above, these are the sums that run down each column.
  slopes: Row,
  curves: Row,
  core_above: Span = Span { start: 0, end: 0 },
}

// Returns none if the tree is malformed.
pub fn CoreReader.open(oval: Oval, section: [u8]) -> CoreReader? {
  claim if result is some(reader) {
    reader.columns() == oval.columns and reader.core_above.is_empty()
  }

  var sweep = Sweep(oval)
  position = try regions.read_tree(Area.of_grid(oval), section, (area, coding) => {
    sweep.add(area.columns, area.rows.start, coding)
  })

  CoreReader {
    section,
    position,
    sweep,
    band: BandCodings(oval.columns),
    aligned: List.filled(oval.columns * bytes_per_point + group_padding, 0),
    slopes: Row(oval.columns),
    curves: Row(oval.columns),
  }
}

// Codes past the end of the section read as zeros, so ask this before using a row.
pub fn CoreReader.has_overrun(self) -> Bool { @position > @section.size * 8 }

pub fn CoreReader.is_at_end(self) -> Bool {
  @position.ceil_div(8) == @section.size and low_bits.peek_at(@section, @position) == 0
}

// Whether it can read row y, which comes after the rows a, b and c.
pub spec fn CoreReader.is_ready(self, y: Int, a: Row, b: Row, c: Row) -> Bool {
  (y % cell_size == 0 or @band.has_runs())
    and columns_follow(@band, @slopes, @curves, @core_above.start, @core_above.end, a, b, c)
}

// Whether a row's core has the residuals whose codes lie between an earlier position and this one.
pub spec fn CoreReader.has_restored(
  self,
  earlier: CoreReader,
  core: Span,
  above: Above,
  row: Row,
) -> Bool {
  origin = earlier.position - @band.bits_before(core.start)
  @position == origin + @band.bits_before(core.end)
    and is_restored(@band, earlier.section, origin, core.start, core.end, above, row)
}

pub spec fn CoreReader.columns(self) -> Int { @sweep.columns }

// Restores the core of the row y, once its left rim is there.
pub simd fn CoreReader.read_row(edit self, y: Coordinate, core: Span, above: Above, edit row: Row) {
  proved require core.end <= @sweep.columns and @is_ready(y, above.a, above.b, above.c)
  claim @is_ready(y + 1, above.b, above.c, row), row.is_same_outside(old row, core.start, core.end)
  claim @has_restored(old self, core, above, row)

  @start_row(y, core, above)
  if core.is_empty() { return }

  (left, cells, right) = regions.cut_at_cells(core)
  if not left.is_empty() { @read_points(left, above, edit row) }
  if not cells.is_empty() { @read_cells(cells, above, edit row) }
  if not right.is_empty() { @read_points(right, above, edit row) }
}

// Takes up the regions that begin at row y, and gets the sums down its core's columns ready.
inline fn CoreReader.start_row(edit self, y: Coordinate, core: Span, above: Above) {
  proved require core.end <= @sweep.columns and @is_ready(y, above.a, above.b, above.c)
  claim @core_above == core, @band.has_runs()
  claim columns_follow(@band, @slopes, @curves, core.start, core.end, above.a, above.b, above.c)

  kept = core.overlap(replace(edit @core_above, core))
  if y % cell_size == 0 {
    @sweep.each_starting_at(y, (columns, coding) => {
      invariant columns_follow(
        @band, @slopes, @curves, kept.start, kept.end, above.a, above.b, above.c,
      )

      @band.set(columns, coding)
      if coding.order.down >= 2 {
        start_columns(columns.overlap(core), above, edit @slopes, edit @curves)
      }
    })

    @band.find_runs()
  }

  if kept != core {
    start_columns(Span { start: core.start, end: kept.start }, above, edit @slopes, edit @curves)
    start_columns(Span { start: kept.end, end: core.end }, above, edit @slopes, edit @curves)
  }
}

// Whether the sums down these columns are ready for the row after a, b and c.
spec fn columns_follow(
  band: BandCodings,
  slopes: Row,
  curves: Row,
  start: Int,
  end: Int,
  a: Row,
  b: Row,
  c: Row,
) -> Bool {
  every x in start..end {
    sums.column_follows(slopes, curves, x, band.down_at(x / cell_size), a, b, c)
  }
}

// Whether these columns of a row have the residuals that are stored for them.
pub spec fn is_restored(
  band: BandCodings,
  codes: [u8],
  origin: Int,
  start: Int,
  end: Int,
  above: Above,
  row: Row,
) -> Bool {
  every x in start..end {
    above.residual(row, x, band.across_at(x / cell_size), band.down_at(x / cell_size))
      == band.stored_residual(codes, origin, x)
  }
}

// A column's sums start afresh below a seam, and where the oval has widened.
simd fn start_columns(columns: Span, above: Above, edit slopes: Row, edit curves: Row) {
  require above.has(columns.end), slopes.has(columns.end), curves.has(columns.end)
  claim slopes.is_same_outside(old slopes, columns.start, columns.end)
  claim curves.is_same_outside(old curves, columns.start, columns.end)
  claim every x in columns.start..columns.end {
    sums.column_follows(slopes, curves, x, max_order, above.a, above.b, above.c)
  }

  for x in columns.start..columns.end {
    started = Sums.after(above.a.get(x), above.b.get(x), above.c.get(x))
    slopes.set(x, started.slope)
    curves.set(x, started.curve)
  }
}

// Restores part of one cell's row, a point at a time.
fn CoreReader.read_points(edit self, columns: Span, above: Above, edit row: Row) {
  require columns.start >= max_order, above.has(columns.end), row.has(columns.end)
  require @slopes.has(columns.end), @curves.has(columns.end)
  spec start = columns.start
  spec end = columns.end
  spec origin = old @position - (old @band).bits_before(start)
  proved require end <= (start / cell_size + 1) * cell_size
  proved require columns_follow(@band, @slopes, @curves, start, end, above.a, above.b, above.c)
  claim columns_follow(@band, @slopes, @curves, start, end, above.b, above.c, row)
  claim is_restored(@band, @section, origin, start, end, above, row)
  claim @position == origin + @band.bits_before(end), row.is_same_outside(old row, start, end)
  claim @slopes.is_same_outside(old @slopes, start, end),
    @curves.is_same_outside(old @curves, start, end)

  (cell, section) = (columns.start / cell_size, @section)
  coding = @band.coding(cell)
  var position = @position
  @band.with_kind(cell, (across, down, _) => {
    var running = sums.before(columns.start, down, above, row)
    for x in columns.start..columns.end {
      invariant position == origin + @band.bits_before(x)
      invariant running.reach(above, row, x, across, down)
      invariant columns_follow(@band, @slopes, @curves, start, x, above.b, above.c, row)
      invariant is_restored(@band, section, origin, start, x, above, row)
      invariant row.is_same_outside(old row, start, x)
      invariant @slopes.is_same_outside(old @slopes, start, x)
        and @curves.is_same_outside(old @curves, start, x)

      code = read_one(section, position, coding.width)
      position += coding.width
      proof sums.differencing_undoes_adding(
        running,
        across,
        above.down(row, x - 3, down),
        above.down(row, x - 2, down),
        above.down(row, x - 1, down),
        Height(coding.base).plus(Height(code)),
      )
      running = running.add(across, Height(coding.base).plus(Height(code)))
      row.set(x, sums.add_down(x, down, running.value, above, edit @slopes, edit @curves))
    }
  })

  @position = position
}

// Does the same for whole cells.
inline fn CoreReader.read_cells(edit self, cells: Span, above: Above, edit row: Row) {
  spec start = cells.start * cell_size
  spec end = cells.end * cell_size
  spec origin = old @position - (old @band).bits_before(start)
  proved require @band.has_runs()
  proved require columns_follow(@band, @slopes, @curves, start, end, above.a, above.b, above.c)
  claim columns_follow(@band, @slopes, @curves, start, end, above.b, above.c, row)
  claim is_restored(@band, @section, origin, start, end, above, row)
  claim @position == origin + @band.bits_before(end), row.is_same_outside(old row, start, end)
  claim @slopes.is_same_outside(old @slopes, start, end),
    @curves.is_same_outside(old @curves, start, end)

  size = @band.bytes_per_row(cells)
  edit codes = @aligned[..size.round_up(vector_size)]
  coding.align(@section, @position, edit codes)
  proof coding.same_bits_give_same_codes(@aligned, 0, 8 * size, @section, @position)
  proof codes_are_in_order(@band, start, end)
  @position += size * 8
  restore_cells(@band, cells, @aligned, above, edit @slopes, edit @curves, edit row)
}

// Restores one row of some whole cells, with a point in each lane.
simd fn restore_cells(
  band: BandCodings,
  cells: Span,
  codes: [u8],
  above: Above,
  edit slopes: Row,
  edit curves: Row,
  edit row: Row,
) {
  require cells.start > 0, band.has(cells.end), cells.end * cell_size <= oval.max_side
  require above.has(cells.end * cell_size), row.has(cells.end * cell_size)
  require slopes.has(cells.end * cell_size), curves.has(cells.end * cell_size)
  spec start = cells.start * cell_size
  spec end = cells.end * cell_size
  spec origin = -band.bits_before(start)
  proved require band.has_runs()
  proved require columns_follow(band, slopes, curves, start, end, above.a, above.b, above.c)
  claim columns_follow(band, slopes, curves, start, end, above.b, above.c, row)
  claim is_restored(band, codes, origin, start, end, above, row)
  claim row.is_same_outside(old row, start, end)
  claim slopes.is_same_outside(old slopes, start, end),
    curves.is_same_outside(old curves, start, end)

  var at: Size = 0
  spec var done = start
  band.each_run(cells, run => {
    invariant start <= done and 8 * at == origin + band.bits_before(done)

    // The columns up to `done` are restored, and their sums are ready for the next row.
    invariant is_restored(band, codes, origin, start, done, above, row)
      and columns_follow(band, slopes, curves, start, done, above.b, above.c, row)

    prove run.start * cell_size == done
    spec done = run.end * cell_size
    band.with_kind(run.start, (across, down, is_narrow) => {
      var running = GroupSums(sums.before(run.start * cell_size, down, above, row))
      for cell in run.start..run.end {
        spec left = cell * cell_size

        invariant 8 * at == origin + band.bits_before(left)
        invariant running.reach(above, row, left, across, down)
        invariant columns_follow(band, slopes, curves, start, left, above.b, above.c, row)
        invariant is_restored(band, codes, origin, start, left, above, row)
        invariant slopes.is_same_outside(old slopes, start, left)
          and curves.is_same_outside(old curves, start, left)

        (width, x) = (band.widths[cell], cell * cell_size)
        stored = if is_narrow { read_narrow(codes, at, width) } else { read_wide(codes, at, width) }
        residuals = Heights.all(Height(band.bases[cell])).plus(Heights(stored))
        proof cell_is_evenly_spaced(band, cell)
        prove every i in x..x + cell_size {
          residuals.at(i - x) == band.stored_residual(codes, origin, i)
        }

        at += width
        running.restore(x, across, down, residuals, above, edit slopes, edit curves, edit row)
      }
    })
  })
}
