part of core_writer

// The packer's residual of a point is the one that the unpacker restores it from. It depends only
// on the sixteen points that end with it, which for a core point are all inside the oval.
pub proof fn both_sides_have_one_residual(
  rows: Rows,
  y: Int,
  above: Above,
  row: Row,
  x: Int,
  order: Order,
) {
  require every i in x - max_order..x + 1 {
    rows.point(y, i) == above.a.at(i)
      and rows.point(y + 1, i) == above.b.at(i)
      and rows.point(y + 2, i) == above.c.at(i)
      and rows.point(y + 3, i) == row.at(i)
  }

  claim rows.residual(y, x, order.across, order.down)
    == above.residual(row, x, order.across, order.down)

  differences.either_direction_can_go_first(order, [
    line(above.a, x),
    line(above.b, x),
    line(above.c, x),
    line(row, x),
  ])
}

spec fn line(row: Row, x: Int) -> [i32; 4] {
  [row.at(x - 3), row.at(x - 2), row.at(x - 1), row.at(x)]
}

// Whether each row of the scratch space begins with the same `size` bytes in both.
spec fn rows_begin_alike(a: [u8], b: [u8], stride: Int, size: Int) -> Bool {
  every row in 0..cell_size { same_bytes(a, b, row * stride, row * stride + size) }
}

// Whether the scratch space has the residual of each core point from `start` up to `end`.
spec fn is_coded(
  band: BandCodings,
  rows: Rows,
  cores: Cores,
  start: Int,
  end: Int,
  stride: Int,
  scratch: [u8],
) -> Bool {
  opaque

  every row in 0..cell_size {
    every x in start..end {
      if cores[row].has(x) {
        band.stored_residual(scratch, 8 * (row * stride) - band.bits_before(start), x)
          == residual_in(band, rows, row, x)
      }
    }
  }
}

spec fn is_clear(excess: [u32; cell_size]) -> Bool {
  every k in 0..cell_size { excess[k] == 0 }
}

// Putting a cell's codes in the scratch space keeps those of the cells to its left.
proof fn one_more_cell(
  band: BandCodings,
  rows: Rows,
  cores: Cores,
  start: Int,
  cell: Size,
  codes: Cell,
  at: Int,
  stride: Int,
  before: [u8],
  scratch: [u8],
) {
  spec left = cell * cell_size
  spec width = band.width_at(cell)

  require 0 <= start <= left,
    8 * at == band.bits_before(left) - band.bits_before(start),
    stride >= 0
  require are_codes(
    codes,
    rows,
    cores,
    left,
    band.across_at(cell),
    band.down_at(cell),
    band.base_at(cell),
  )
  require has_cell(scratch, codes, width, at, stride, cell_size),
    rows_begin_alike(scratch, before, stride, at)

  claim all_fit(band, rows, cores, start, left + cell_size)
    == (all_fit(band, rows, cores, start, left) and fits(codes, width))
  claim if fits(codes, width) and is_coded(band, rows, cores, start, left, stride, before) {
    is_coded(band, rows, cores, start, left + cell_size, stride, scratch)
  }

  cell_is_evenly_spaced(band, cell)
  codes_are_in_order(band, start, left)
  prove every row in 0..cell_size {
    every x in start..left {
      origin = 8 * (row * stride) - band.bits_before(start)
      band.stored_residual(scratch, origin, x) == band.stored_residual(before, origin, x)
    }
  } by {
    coding.same_bytes_give_same_codes(scratch, before, row * stride, row * stride + at)
  }

  prove every row in 0..cell_size {
    every x in left..left + cell_size {
      code = codes[row][x - left]
      code
          == (if cores[row].has(x) {
            residual_in(band, rows, row, x) -% band.base_at(cell)
          } else {
            0
          })
        and band.stored_residual(scratch, 8 * (row * stride) - band.bits_before(start), x)
          == band.base_at(cell) +% masked(code, width)
    }
  }
}

// Whether these are the codes of a cell's core points, with zeros for its other points.
spec fn are_codes(
  codes: Cell,
  rows: Rows,
  cores: Cores,
  x: Int,
  across: Times,
  down: Times,
  base: i32,
) -> Bool {
  opaque

  every row in 0..cell_size {
    every k in 0..cell_size {
      codes[row][k]
        == if cores[row].has(x + k) { rows.residual(row, x + k, across, down) -% base } else { 0 }
    }
  }
}

spec fn fits(codes: Cell, width: Width) -> Bool {
  opaque

  every row in 0..cell_size {
    every k in 0..cell_size { masked(codes[row][k], width) == codes[row][k] }
  }
}

// Whether each row of the scratch space has its row of these codes at the byte `at`.
spec fn has_cell(
  scratch: [u8],
  codes: Cell,
  width: Width,
  at: Int,
  stride: Int,
  row_count: Int,
) -> Bool {
  opaque

  every row in 0..min(row_count, cell_size) {
    every k in 0..cell_size {
      code_at(scratch, 8 * (at + row * stride) + k * width, width) == masked(codes[row][k], width)
    }
  }
}

proof fn a_row_is_copied(
  band: BandCodings,
  rows: Rows,
  cores: Cores,
  row: Int,
  cells: Span,
  stride: Int,
  scratch: [u8],
  codes: [u8],
  position: Int,
) {
  require 0 <= row < cell_size

  spec core = cores[row]
  spec left = cells.start * cell_size
  spec start = position + bits_above(band, cores, row)
  spec end = position + bits_above(band, cores, row + 1)
  spec shift = 8 * (row * stride) + band.bits_before(core.start) - band.bits_before(left) - start

  require left <= core.start, core.end <= cells.end * cell_size
  require is_coded(band, rows, cores, left, cells.end * cell_size, stride, scratch)
  require same_bits(codes, start, end, scratch, shift)

  claim has_row(band, rows, cores, row, codes, position)

  codes_are_in_order(band, core.start, core.end)
  coding.same_bits_give_same_codes(codes, start, end, scratch, shift)
}

proof fn a_row_is_kept(
  band: BandCodings,
  rows: Rows,
  cores: Cores,
  row: Int,
  before: [u8],
  codes: [u8],
  position: Size,
) {
  spec end = position + bits_above(band, cores, row + 1)

  require 0 <= row < cell_size,
    has_row(band, rows, cores, row, before, position),
    same_bits(codes, 0, end, before, 0)

  claim has_row(band, rows, cores, row, codes, position)

  codes_are_in_order(band, cores[row].start, cores[row].end)
  coding.same_bits_give_same_codes(codes, 0, end, before, 0)
}
