// Writes the codes of the oval's core, a band at a time.
//
// A cell at the oval's edge is coded whole, with zeros for its points that aren't in the core. Then
// only the codes of core points are copied out.
part proofs/core_writer

import ./band_codings { BandCodings, cell_is_evenly_spaced, codes_are_in_order }
import ./bit_list { BitList }
import ./coding { Group, Width, code_at, group_padding, masked, same_bits, same_bytes }
import ./differences { Order, Times }
import ./height { Row }
import ./oval { Span, max_order }
import ./regions { cell_size }
import ./sums { Above }
import ./survey { Cores }
import ./vectors { less }
import ./window { Changed, Rows, once_down }

// A number for each point of a cell, by row.
type Cell = [Group; cell_size]

// A point's residual, by the order of its cell.
spec fn residual_in(band: BandCodings, rows: Rows, row: Int, x: Int) -> i32 {
  rows.residual(row, x, band.across_at(x / cell_size), band.down_at(x / cell_size))
}

// Whether the code of each core point from `start` up to `end` fits the width of its cell.
spec fn all_fit(band: BandCodings, rows: Rows, cores: Cores, start: Int, end: Int) -> Bool {
  opaque

  every row in 0..cell_size {
    every x in start..end {
      code = residual_in(band, rows, row, x) -% band.base_at(x / cell_size)
      if cores[row].has(x) { masked(code, band.width_at(x / cell_size)) == code }
    }
  }
}

// How many bits the codes of a band's first few rows take. Only core points have one.
spec fn bits_above(band: BandCodings, cores: Cores, row: Int) -> Int {
  if not (0 < row <= cell_size) { return 0 }
  bits_above(band, cores, row - 1)
    + band.bits_before(cores[row - 1].end)
    - band.bits_before(cores[row - 1].start)
}

// Whether a row's codes give its core's residuals back, if its band's codes begin at `position`.
spec fn has_row(
  band: BandCodings,
  rows: Rows,
  cores: Cores,
  row: Int,
  codes: [u8],
  position: Int,
) -> Bool {
  opaque

  core = cores.get(row) else return false
  origin = position + bits_above(band, cores, row) - band.bits_before(core.start)
  every x in core.start..core.end {
    band.stored_residual(codes, origin, x) == residual_in(band, rows, row, x)
  }
}

// Fails if a code doesn't fit its width, as then these aren't the rows that were planned for.
// `scratch` gets the codes of each of the band's rows, where each cell's begin on a byte.
pub fn write_band(
  band: BandCodings,
  rows: Rows,
  cores: Cores,
  edit scratch: List<u8>,
  edit out: BitList,
) fails Changed {
  proved require band.has_runs()

  // All that's added is a code for each core point, and each gives its residual back.
  claim if succeeds {
    out.count == old out.count + bits_above(band, cores, cell_size)
      and every row in 0..cell_size { has_row(band, rows, cores, row, out.bytes, old out.count) }
  }

  claim same_bits(out.bytes, 0, old out.count, old out.bytes, 0)
  claim succeeds == all_fit(band, rows, cores, 0, oval.max_side)

  columns = survey.in_any(cores)
  if columns.is_empty() { return }
  cells = Span { start: columns.start / cell_size, end: columns.end.ceil_div(cell_size) }
  size = band.bytes_per_row(cells)
  stride = size + 2 * group_padding
  scratch.grow_to(cell_size * stride, 0)
  if not write_cells(band, cells, rows, cores, stride, edit scratch) { fail Changed {} }

  for row, core in cores {
    invariant old out.count <= out.count == old out.count + bits_above(band, cores, row)

    // The earlier rows' codes all lie before this row's, so writing it leaves them as they are.
    invariant every done in 0..row {
      bits_above(band, cores, done + 1) <= bits_above(band, cores, row)
        and has_row(band, rows, cores, done, out.bytes, old out.count)
    }

    if core.is_empty() { continue }
    start = band.bits_per_row(cells.start * cell_size, core.start)
    end = size * 8 - band.bits_per_row(core.end, cells.end * cell_size)
    spec before = out
    out.add(scratch, 8 * (row * stride) + start, 8 * (row * stride) + end)
    proof a_row_is_copied(band, rows, cores, row, cells, stride, scratch, out.bytes, old out.count)
    prove every done in 0..row { has_row(band, rows, cores, done, out.bytes, old out.count) } by {
      a_row_is_kept(band, rows, cores, done, before.bytes, out.bytes, old out.count)
    }
  }
}

// Returns whether every code fit its width.
simd fn write_cells(
  band: BandCodings,
  cells: Span,
  rows: Rows,
  cores: Cores,
  stride: Size,
  edit out: [u8],
) -> Bool {
  require band.has(cells.end)
  spec start = cells.start * cell_size
  spec end = cells.end * cell_size
  proved require band.has_runs()
  proved require band.bits_before(end) - band.bits_before(start) <= 8 * (stride - group_padding)
  claim result == all_fit(band, rows, cores, start, end)
  claim if result { is_coded(band, rows, cores, start, end, stride, out) }

  (widths, bases, inner) = (band.widths[..], band.bases[..], survey.in_all(cores))
  var at: Size = 0, excess = [u32(0); cell_size]
  spec var done = start
  band.each_run(cells, run => {
    invariant start <= done and 8 * at == band.bits_before(done) - band.bits_before(start)
    invariant is_clear(excess) == all_fit(band, rows, cores, start, done)
    invariant if is_clear(excess) { is_coded(band, rows, cores, start, done, stride, out) }

    prove run.start * cell_size == done
    spec done = run.end * cell_size
    band.with_kind(run.start, (across, down, is_narrow) => {
      for cell in run.start..run.end {
        invariant 8 * at == band.bits_before(cell * cell_size) - band.bits_before(start)
        invariant is_clear(excess) == all_fit(band, rows, cores, start, cell * cell_size)
        invariant if is_clear(excess) {
          is_coded(band, rows, cores, start, cell * cell_size, stride, out)
        }

        (width, x) = (widths[cell], cell * cell_size)
        codes = cell_codes(rows, cores, inner, x, across, down, bases[cell])
        excess = with_excess(excess, codes, width)
        spec before = out
        put_cell(codes, width, is_narrow, at, stride, edit out)
        proof codes_are_in_order(band, x, end)
        proof one_more_cell(band, rows, cores, start, cell, codes, at, stride, before, out)
        at += width
      }
    })
  })

  excess == [0; cell_size]
}

// Returns the codes of the cell whose left column is x. `inner` is in every row's core.
inline fn cell_codes(
  rows: Rows,
  cores: Cores,
  inner: Span,
  x: Size,
  across: Times,
  down: Times,
  base: i32,
) -> Cell {
  claim if inner == survey.in_all(cores) { are_codes(result, rows, cores, x, across, down, base) }

  found = residuals(rows, x, across, down)
  var codes = found
  for row in 0..cell_size { codes[row] = less(found[row], [base; cell_size]) }
  if x < inner.start or x + cell_size > inner.end { only_core(codes, cores, x) } else { codes }
}

// Clears the codes of a cell's points that aren't in the core.
inline fn only_core(codes: Cell, cores: Cores, x: Size) -> Cell {
  claim every row in 0..cell_size {
    every k in 0..cell_size {
      result[row][k] == if cores[row].has(x + k) { codes[row][k] } else { 0 }
    }
  }

  var kept = codes
  for row in 0..cell_size {
    (start, end) = (i32(cores[row].start - x), i32(cores[row].end - x))
    for k in 0..cell_size {
      kept[row][k] = if (start <= i32(k)) & (i32(k) < end) { codes[row][k] } else { 0 }
    }
  }

  kept
}

// Adds the bits that a cell's codes have beyond their width to those found so far.
inline fn with_excess(so_far: [u32; cell_size], codes: Cell, width: Width) -> [u32; cell_size] {
  claim is_clear(result) == (is_clear(so_far) and fits(codes, width))

  var any_bits = [u32(0); cell_size], excess = so_far
  beyond = ~coding.mask_of(width)

  for row in 0..cell_size {
    invariant every k in 0..cell_size {
      (any_bits[k] & beyond == 0)
        == every above in 0..row { masked(codes[above][k], width) == codes[above][k] }
    }

    for k in 0..cell_size { any_bits[k] |= u32.wrap(codes[row][k]) }
  }

  for k in 0..cell_size { excess[k] |= any_bits[k] & beyond }
  excess
}

// Puts each row of a cell's codes at the byte `at` of a row of `out`.
inline fn put_cell(
  codes: Cell,
  width: Width,
  is_narrow: Bool,
  at: Size,
  stride: Size,
  edit out: [u8],
) {
  spec has_room = at + group_padding <= stride
  claim if has_room {
    has_cell(out, codes, width, at, stride, cell_size)
      and rows_begin_alike(out, old out, stride, at)
  }

  if is_narrow {
    words = coding.narrow_words(codes, width)
    put_words(words, at, stride, edit out)
    prove every row in 0..cell_size {
      every k in 0..cell_size {
        if has_room {
          code_at(out, 8 * (at + row * stride) + k * width, width) == masked(codes[row][k], width)
        }
      }
    } by {
      coding.word_has_codes(out, at + row * stride, width)
    }
  } else {
    for row in 0..cell_size {
      spec before = out
      coding.write_wide(codes[row], width, at + row * stride, edit out)
      proof coding.same_bytes_give_same_codes(out, before, 0, row * stride)
    }
  }
}

inline fn put_words(words: Group, at: Size, stride: Size, edit out: [u8]) {
  require at + (cell_size - 1) * stride + 4 <= out.size
  claim if at + 4 <= stride {
    rows_begin_alike(out, old out, stride, at)
      and every row in 0..cell_size { out.load_le32(at + row * stride) == u32.wrap(words[row]) }
  }

  for row in 0..cell_size { out.store_le32(at + row * stride, u32.wrap(words[row])) }
}

// Returns the residuals of the cell whose left column is x, by row.
inline fn residuals(rows: Rows, x: Size, across: Times, down: Times) -> Cell {
  claim every row in 0..cell_size {
    every k in 0..cell_size { result[row][k] == rows.residual(row, x + k, across, down) }
  }

  var lines = rows.across<cell_size>(x, across)
  if down >= 1 { lines = once_down(lines) }
  if down >= 2 { lines = once_down(lines) }
  if down == 3 { lines = once_down(lines) }

  var found = [[i32(0); cell_size]; cell_size]
  for row in 0..cell_size { found[row] = lines[max_order + row] }
  found
}
