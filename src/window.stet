// Holds a few rows of a raw grid, so that packing never needs all of them in memory.
import ./grid { bytes_per_point }
import ./oval { Coordinate, Oval, Span, max_order, max_side }
import ./regions { cell_size }

// Narrow grids are read several bands at a time, in pieces of up to this size.
const read_size = 1 << 16

// Vectors may be loaded up to this many points beyond either end of a row.
const margin = 2 * cell_size

// A band of cells has this many rows, counting those above it that its differences reach.
pub const band_rows = max_order + cell_size

type Stride = Int where 0 < it <= max_side * bytes_per_point

// A band and the three rows above it. Whatever isn't in the grid may hold anything.
pub type Rows { bytes: [u8], stride: Stride }

// Returns the points of a row, counting from the top one. The row begins three points before x.
pub inline fn Rows.line(self, row: Size, x: Coordinate, count: Size) -> [u8] {
  at = row * @stride + (margin + x - max_order) * bytes_per_point
  @bytes[at..at + (max_order + count) * bytes_per_point]
}

// Returns the whole of the grid's row y, which has to be in this band.
pub fn Rows.raw(self, y: Coordinate) -> [u8] {
  at = (max_order + y % cell_size) * @stride + margin * bytes_per_point
  @bytes[at..at + @stride]
}

pub type Window {
  bytes: List<u8>,
  stride: Stride,
  // How many rows it can hold, which ones it does, and the row that it never reads up to.
  capacity: Size,
  held: Span = Span { start: 0, end: 0 },
  end: Coordinate,
}

// Returns a window that can move down these rows.
pub fn Window.new(oval: Oval, rows: Span) -> Window {
  stride = oval.columns * bytes_per_point
  bands = (read_size / (cell_size * stride)).clamp(1, rows.size().ceil_div(cell_size))
  capacity = bands * cell_size
  size = (max_order + capacity) * stride + 2 * margin * bytes_per_point
  Window { bytes: List.filled(size, 0), stride, capacity, end: rows.end }
}

// Moves to the band whose top row is y. `read` fills a buffer from an offset in the raw grid.
pub fn Window.move_to<E>(edit self, y: Coordinate, read: fn(Size, edit [u8]) fails E) {
  if @held.has(y) { return }
  (stride, end) = (@stride, min(y + @capacity, @end))
  edit rows = @bytes[margin * bytes_per_point..]
  var first = max(y - max_order, 0)
  if y > 0 and y == @held.end {
    rows.copy_items(@capacity * stride, 0, max_order * stride)
    first = y
  }

  top = y - max_order
  read(first * stride, edit rows[(first - top) * stride..(end - top) * stride])
  @held = Span { start: y, end }
}

pub fn Window.band(self, y: Coordinate) -> Rows {
  require @held.has(y)

  Rows { bytes: @bytes[(y - @held.start) * @stride..], stride: @stride }
}
