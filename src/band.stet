// The codings of one row of cells, laid out for the loops that pack and unpack it.
//
// Regions are often only a few cells wide, but their neighbors tend to have the same order. So the
// loops go through *runs* of cells of one *kind*, and look up each cell's width and base.
import masks
import ./coding { Coding, Width, max_narrow_width }
import ./differences { Order, Times, order_count }
import ./oval { Side, Span }
import ./regions { cell_size }

// The number of a cell's order, plus `order_count` if its codes aren't narrow.
type Kind = u8 where it < 2 * order_count

// The kinds are compared this many at a time, so their list is longer by that much.
const block = 32

pub type Band {
  kinds: List<Kind>,
  pub readonly widths: List<Width>,
  pub readonly bases: List<i32>,
  // The cell after each run.
  run_ends: List<u16> = [],
}

pub fn Band.new(columns: Side) -> Band {
  cells = columns.ceil_div(cell_size)
  Band {
    kinds: List.filled(cells + block, 0),
    widths: List.filled(cells, 0),
    bases: List.filled(cells, 0),
  }
}

// Gives a region's cells their coding. Call `find_runs` after the last region.
pub inline fn Band.set(edit self, columns: Span, coding: Coding) {
  (first, end) = (columns.start / cell_size, columns.end.ceil_div(cell_size))
  kind = Kind(u8(coding.order.number() + Int(coding.width > max_narrow_width) * order_count))
  edit kinds = @kinds[first..end]
  edit widths = @widths[first..end]
  edit bases = @bases[first..end]
  for i in 0..end - first {
    (kinds[i], widths[i], bases[i]) = (kind, coding.width, coding.base)
  }
}

pub simd fn Band.find_runs(edit self) {
  @run_ends.clear()
  for at in 0..@widths.size by block {
    kinds = @kinds[at..at + block + 1]
    var changes = u64(masks.bitmask_x32(k => kinds[k] != kinds[k + 1]))
    while changes != 0 {
      @run_ends.push(u16(at + 1 + masks.first_set_bit(changes)))
      changes = masks.clear_first_set_bit(changes)
    }
  }

  @run_ends.push(u16(@widths.size))
}

pub inline fn Band.has(self, cells: Size) -> Bool {
  cells <= @kinds.size and cells <= @widths.size and cells <= @bases.size
}

pub inline fn Band.coding(self, cell: Size) -> Coding {
  order = Order.from_number(@kinds[cell] % order_count)
  Coding { order, width: @widths[cell], base: @bases[cell] }
}

// A cell's row has eight codes, so it takes as many bytes as one of them takes bits.
pub inline fn Band.bytes_per_row(self, cells: Span) -> Size {
  var total = 0
  for width in @widths[cells.start..cells.end] { total += width }
  total
}

// The same in bits, for a few columns from `start` up to `end`.
pub fn Band.bits_per_row(self, start: Size, end: Size) -> Size {
  var total = 0
  for cell in start / cell_size..end.ceil_div(cell_size) {
    total += (min(end, (cell + 1) * cell_size) - max(start, cell * cell_size)) * @widths[cell]
  }

  total
}

// Visits the runs in a span of cells.
pub inline fn Band.each_run(self, cells: Span, visit: fn(Span)) {
  var start = cells.start
  for run_end in @run_ends {
    end = min(Int(run_end), cells.end)
    if end <= start { continue }
    visit(Span { start, end })
    start = end
  }
}

// Passes on a cell's order across and down, and whether its codes are narrow. If they are, it
// passes literals, so that each order gets its own copy of a loop with no branch in it.
pub inline fn Band.with_kind(self, cell: Size, visit: fn(Times, Times, Bool)) {
  match @kinds[cell] {
    0 => visit(0, 0, true)
    1 => visit(0, 1, true)
    2 => visit(0, 2, true)
    3 => visit(0, 3, true)
    4 => visit(1, 0, true)
    5 => visit(1, 1, true)
    6 => visit(1, 2, true)
    7 => visit(1, 3, true)
    8 => visit(2, 0, true)
    9 => visit(2, 1, true)
    10 => visit(2, 2, true)
    11 => visit(2, 3, true)
    12 => visit(3, 0, true)
    13 => visit(3, 1, true)
    14 => visit(3, 2, true)
    15 => visit(3, 3, true)
    kind => {
      order = Order.from_number(kind - order_count)
      visit(order.across, order.down, false)
    }
  }
}
