// Writes the codes of the oval's core, a band of cells at a time.
//
// A cell at the oval's edge is coded whole, with zeros for its points that aren't in the core. Then
// only the codes of core points are copied out.
import ./band { Band }
import ./bit_list { BitList }
import ./coding { Group, Width, group_padding }
import ./differences { Times }
import ./oval { Span, max_order }
import ./regions { cell_size }
import ./survey { Cores }
import ./window { Changed, Rows, band_rows }

// A number for each point of a cell, by row.
type Cell = [Group; cell_size]

// Fails if a code doesn't fit its width, as then these aren't the rows that were planned for.
// `scratch` gets the codes of each of the band's rows, where each cell's begin on a byte.
pub fn write_band(band: Band, rows: Rows, cores: Cores, edit scratch: List<u8>, edit out: BitList)
    fails Changed {
  proved require band.has_runs()

  columns = survey.in_any(cores)
  if columns.is_empty() { return }
  cells = Span { start: columns.start / cell_size, end: columns.end.ceil_div(cell_size) }
  size = band.bytes_per_row(cells)
  stride = size + 2 * group_padding
  scratch.grow_to(cell_size * stride, 0)
  if not write_cells(band, cells, rows, cores, stride, edit scratch) { fail Changed {} }

  for row, core in cores {
    if core.is_empty() { continue }
    start = band.bits_per_row(cells.start * cell_size, core.start)
    end = size * 8 - band.bits_per_row(core.end, cells.end * cell_size)
    out.add(scratch.chunk(row, stride), start, end)
  }
}

// Returns whether every code fit its width.
simd fn write_cells(
  band: Band,
  cells: Span,
  rows: Rows,
  cores: Cores,
  stride: Size,
  edit out: [u8],
) -> Bool {
  require band.has(cells.end), stride < 1 << 20
  proved require band.has_runs()

  (widths, bases, inner) = (band.widths[..], band.bases[..], survey.in_all(cores))
  var at: Size = 0, excess = [u32(0); cell_size]
  band.each_run(cells, run => band.with_kind(run.start, (across, down, is_narrow) => {
    for cell in run.start..run.end {
      (width, x) = (widths[cell], cell * cell_size)
      var codes = residuals(rows, x, across, down)
      for row in 0..cell_size {
        for k in 0..cell_size { codes[row][k] = codes[row][k] -% bases[cell] }
      }

      if x < inner.start or x + cell_size > inner.end { codes = only_core(codes, cores, x) }
      excess = with_excess(excess, codes, width)
      if is_narrow {
        words = coding.narrow_words(codes, width)
        edit column = out[at..at + (cell_size - 1) * stride + 4]
        for row in 0..cell_size { column.store_le32(row * stride, u32.wrap(words[row])) }
      } else {
        for row in 0..cell_size {
          coding.write_wide(codes[row], width, at + row * stride, edit out)
        }
      }

      at += width
    }
  }))

  excess == [0; cell_size]
}

// Clears the codes of a cell's points that aren't in the core.
inline fn only_core(codes: Cell, cores: Cores, x: Size) -> Cell {
  var kept = codes
  for row in 0..cell_size {
    (start, end) = (i32(cores[row].start - x), i32(cores[row].end - x))
    for k in 0..cell_size {
      kept[row][k] = if (start <= i32(k)) & (i32(k) < end) { codes[row][k] } else { 0 }
    }
  }

  kept
}

// Adds the bits that a cell's codes have beyond their width to those found so far.
inline fn with_excess(so_far: [u32; cell_size], codes: Cell, width: Width) -> [u32; cell_size] {
  var any_bits = [u32(0); cell_size], excess = so_far
  for row in 0..cell_size {
    for k in 0..cell_size { any_bits[k] |= u32.wrap(codes[row][k]) }
  }

  for k in 0..cell_size { excess[k] |= any_bits[k] & ~coding.mask_of(width) }
  excess
}

// Returns the residuals of the cell whose left column is x, by row.
inline fn residuals(rows: Rows, x: Size, across: Times, down: Times) -> Cell {
  var lines = rows.across<cell_size>(x, across)
  for pass in 1..max_order + 1 {
    if pass <= down {
      for i in 0..band_rows - 1 {
        row = band_rows - 1 - i
        for k in 0..cell_size { lines[row][k] = lines[row][k] -% lines[row - 1][k] }
      }
    }
  }

  var found = [[i32(0); cell_size]; cell_size]
  for row in 0..cell_size { found[row] = lines[max_order + row] }
  found
}
