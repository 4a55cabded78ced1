// The codings of one band's cells, laid out for the loops that pack and unpack it.
//
// Regions are often only a few cells wide, but their neighbors tend to have the same order. So the
// loops go through *runs* of cells of one *kind*, and look up each cell's width and base.
part proofs/band_codings

import masks
import ./coding { Coding, Width, max_narrow_width }
import ./differences { Order, Times, order_count }
import ./oval { Side, Span }
import ./regions { cell_size }

// The number of a cell's order, plus `order_count` if its codes aren't narrow.
type Kind = u8 where it < 2 * order_count

// The kinds are compared this many at a time, so their list is longer by that much.
const block = 32

pub type BandCodings {
  kinds: List<Kind>,
  pub readonly widths: List<Width>,
  pub readonly bases: List<i32>,
  // The cell after each run.
  run_ends: List<u16> = [],
}

spec fn BandCodings.kind_at(self, cell: Int) -> Kind { @kinds.get(cell) else 0 }

pub spec fn BandCodings.across_at(self, cell: Int) -> Times { Times(@kind_at(cell) % 16 / 4) }

pub spec fn BandCodings.down_at(self, cell: Int) -> Times { Times(@kind_at(cell) % 4) }

pub spec fn BandCodings.width_at(self, cell: Int) -> Width { @widths.get(cell) else 0 }

pub spec fn BandCodings.base_at(self, cell: Int) -> i32 { @bases.get(cell) else 0 }

pub spec fn BandCodings.coding_at(self, cell: Int) -> Coding {
  Coding {
    order: Order { across: @across_at(cell), down: @down_at(cell) },
    width: @width_at(cell),
    base: @base_at(cell),
  }
}

// How many bits a row's codes would take to the left of column x, if every point had one.
pub spec fn BandCodings.bits_before(self, x: Int) -> Int {
  claim result >= 0

  if x <= 0 { 0 } else { @bits_before(x - 1) + @width_at((x - 1) / cell_size) }
}

// The residual that's stored for column x, in a row of codes where column 0's would be at `origin`.
pub spec fn BandCodings.stored_residual(self, codes: [u8], origin: Int, x: Int) -> i32 {
  cell = x / cell_size
  @base_at(cell) +% coding.code_at(codes, origin + @bits_before(x), @width_at(cell))
}

// Whether `find_runs` has been called since the last change.
pub spec fn BandCodings.has_runs(self) -> Bool {
  opaque

  are_runs(@kinds, @run_ends, 0) and run_start(@run_ends, @run_ends.size) == @widths.size
}

pub fn BandCodings.new(columns: Side) -> BandCodings {
  cells = columns.ceil_div(cell_size)
  BandCodings {
    kinds: List.filled(cells + block, 0),
    widths: List.filled(cells, 0),
    bases: List.filled(cells, 0),
  }
}

// Gives a region's cells their coding. Call `find_runs` after the last region.
pub inline fn BandCodings.set(edit self, columns: Span, coding: Coding) {
  claim every cell: Int {
    if columns.start / cell_size <= cell < columns.end.ceil_div(cell_size) {
      @coding_at(cell) == coding
    } else {
      @coding_at(cell) == (old self).coding_at(cell)
    }
  }

  (first, end) = (columns.start / cell_size, columns.end.ceil_div(cell_size))
  kind = Kind(u8(coding.order.number() + Int(coding.width > max_narrow_width) * order_count))
  edit kinds = @kinds[first..end]
  edit widths = @widths[first..end]
  edit bases = @bases[first..end]
  for i in 0..end - first {
    (kinds[i], widths[i], bases[i]) = (kind, coding.width, coding.base)
  }
}

pub simd fn BandCodings.find_runs(edit self) {
  claim @has_runs(), identical(self, BandCodings { ..old self, run_ends: @run_ends })

  @run_ends.clear()
  for number in 0..@widths.size.ceil_div(block) {
    at = number * block
    kinds = @kinds[at..at + block + 1]
    var changes = u64(masks.bitmask_x32(k => kinds[k] != kinds[k + 1]))
    spec var done = 0
    while changes != 0 {
      invariant 0 <= done <= block and are_runs(@kinds, @run_ends, at + done + 1)
      invariant every k in 0..64 {
        has_bit(changes, k) == (done <= k < block and @kinds[at + k] != @kinds[at + k + 1])
      }

      spec done = masks.first_set_bit(changes) + 1
      @run_ends.push(u16(at + 1 + masks.first_set_bit(changes)))
      changes = masks.clear_first_set_bit(changes)
    }
  }

  @run_ends.push(u16(@widths.size))
}

pub inline fn BandCodings.has(self, cells: Size) -> Bool {
  cells <= @kinds.size and cells <= @widths.size and cells <= @bases.size
}

pub inline fn BandCodings.coding(self, cell: Size) -> Coding {
  claim result == @coding_at(cell)

  order = Order.from_number(@kinds[cell] % order_count)
  Coding { order, width: @widths[cell], base: @bases[cell] }
}

// A cell's row has eight codes, so it takes as many bytes as one of them takes bits.
pub inline fn BandCodings.bytes_per_row(self, cells: Span) -> Size {
  spec start = @bits_before(cells.start * cell_size)
  claim 8 * result == @bits_before(cells.end * cell_size) - start

  var total = 0
  for width in @widths[cells.start..cells.end] { total += width }

  total
}

// The same in bits, for a few columns from `start` up to `end`.
pub fn BandCodings.bits_per_row(self, start: Size, end: Size) -> Size {
  require start <= end
  claim result == @bits_before(end) - @bits_before(start)

  var total = 0
  for cell in start / cell_size..end.ceil_div(cell_size) {
    invariant total == @bits_before(min(max(start, cell * cell_size), end)) - @bits_before(start)

    proof cell_is_evenly_spaced(self, cell)
    total += (min(end, (cell + 1) * cell_size) - max(start, cell * cell_size)) * @widths[cell]
  }

  total
}

// Visits the runs in a span of cells.
pub inline fn BandCodings.each_run(self, cells: Span, visit: fn(Span)) {
  proved require @has_runs()

  var start = cells.start
  for number, run_end in @run_ends {
    invariant cells.start <= start <= cells.end
      and start >= min(run_start(@run_ends, number), cells.end)

    end = min(Int(run_end), cells.end)
    if end <= start { continue }

    // The visitors' proofs rest on this: all of a run is of its first cell's kind.
    prove every cell in start..end { @kind_at(cell) == @kind_at(start) }
    visit(Span { start, end })
    start = end
  }
}

// Passes on a cell's order across and down, and whether its codes are narrow. If they are, it
// passes literals, so that each order gets its own copy of a loop with no branch in it.
pub inline fn BandCodings.with_kind(self, cell: Size, visit: fn(Times, Times, Bool)) {
  match @kinds[cell] {
    0 => visit(0, 0, true)
    1 => visit(0, 1, true)
    2 => visit(0, 2, true)
    3 => visit(0, 3, true)
    4 => visit(1, 0, true)
    5 => visit(1, 1, true)
    6 => visit(1, 2, true)
    7 => visit(1, 3, true)
    8 => visit(2, 0, true)
    9 => visit(2, 1, true)
    10 => visit(2, 2, true)
    11 => visit(2, 3, true)
    12 => visit(3, 0, true)
    13 => visit(3, 1, true)
    14 => visit(3, 2, true)
    15 => visit(3, 3, true)
    kind => {
      order = Order.from_number(kind - order_count)
      visit(order.across, order.down, false)
    }
  }
}
