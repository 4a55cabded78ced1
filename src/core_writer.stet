// Writes the codes of the oval's core, a band of cells at a time.
//
// A cell at the oval's edge is coded as if all of it were in the core. Then only the codes of real
// core points are copied out, so the rest influence nothing.
import ./band { Band }
import ./bit_list { BitList }
import ./coding { Group, group_padding }
import ./differences { Times }
import ./oval { Span, max_order }
import ./regions { cell_size }
import ./survey { Cores }
import ./window { Rows, band_rows }

// `scratch` gets the codes of each of the band's rows, where each cell's begin on a byte.
pub fn write_band(band: Band, rows: Rows, cores: Cores, edit scratch: List<u8>, edit out: BitList) {
  columns = survey.in_any(cores)
  if columns.is_empty() { return }
  cells = Span { start: columns.start / cell_size, end: columns.end.ceil_div(cell_size) }
  size = band.bytes_per_row(cells)
  stride = size + 2 * group_padding
  scratch.grow_to(cell_size * stride, 0)
  write_cells(band, cells, rows, stride, edit scratch)

  for row, core in cores {
    if core.is_empty() { continue }
    start = band.bits_per_row(cells.start * cell_size, core.start)
    end = size * 8 - band.bits_per_row(core.end, cells.end * cell_size)
    out.add(scratch.chunk(row, stride), start, end)
  }
}

simd fn write_cells(band: Band, cells: Span, rows: Rows, stride: Size, edit out: [u8]) {
  require band.has(cells.end), stride < 1 << 20

  (widths, bases) = (band.widths[..], band.bases[..])
  var at: Size = 0
  band.each_run(cells, run => band.with_kind(run.start, (across, down, is_narrow) => {
    for cell in run.start..run.end {
      width = widths[cell]
      var codes = residuals(rows, cell * cell_size, across, down)
      for row in 0..cell_size {
        for k in 0..cell_size { codes[row][k] = codes[row][k] -% bases[cell] }
      }

      if is_narrow {
        words = coding.narrow_words(codes, width)
        edit column = out[at..at + (cell_size - 1) * stride + 4]
        for row in 0..cell_size { column.store_le32(row * stride, u32.wrap(words[row])) }
      } else {
        for row in 0..cell_size {
          coding.write_wide(codes[row], width, edit out[at + row * stride..])
        }
      }

      at += width
    }
  }))
}

// Returns the residuals of the cell whose left column is x, by row.
inline fn residuals(rows: Rows, x: Size, across: Times, down: Times) -> [Group; cell_size] {
  var lines = rows.across<cell_size>(x, across)
  for pass in 1..max_order + 1 {
    if pass <= down {
      for i in 0..band_rows - 1 {
        row = band_rows - 1 - i
        for k in 0..cell_size { lines[row][k] = lines[row][k] -% lines[row - 1][k] }
      }
    }
  }

  var found = [[i32(0); cell_size]; cell_size]
  for row in 0..cell_size { found[row] = lines[max_order + row] }
  found
}
