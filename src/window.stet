// Holds a few rows of a raw grid, so that packing never needs all of them in memory.
import crc
import ./differences { Times, delta, difference }
import ./grid { bytes_per_point }
import ./oval { Coordinate, Oval, Span, max_order, max_side }
import ./regions { cell_size }
import ./vectors

// Narrow grids are read several bands at a time, in pieces of up to this size.
const read_size = 1 << 16

// Vectors may be loaded up to this many points beyond either end of a row.
const margin = 2 * cell_size

// How many rows a band needs, counting those above it that its differences reach.
pub const band_rows = max_order + cell_size

type Stride = Int where 0 < it <= max_side * bytes_per_point

// A band and the three rows above it. Whatever isn't in the grid may hold anything.
//
// `d` has the rows, and `c`, `b` and `a` begin one, two and three points earlier. If the compiler
// could see that they overlap, it would build each one's vectors from the next's, which is slower.
pub type Rows { a: [u8], b: [u8], c: [u8], d: [u8], stride: Stride }
  where a.size == d.size and b.size == d.size and c.size == d.size
  claim every at in 0..@d.size - 3 {
    word_in(@a, at) == @word(at - 12)
      and word_in(@b, at) == @word(at - 8)
      and word_in(@c, at) == @word(at - 4)
  }

spec fn word_in(raw: [u8], at: Int) -> i32 {
  opaque

  if 0 <= at <= raw.size - 4 { i32.wrap(raw.load_le32(at)) } else { 0 }
}

// The word that's this many bytes into `d`, or up to three points before it.
spec fn Rows.word(self, at: Int) -> i32 {
  if at >= 0 { return word_in(@d, at) }
  if at >= -4 { return word_in(@c, at + 4) }
  if at >= -8 { word_in(@b, at + 8) } else { word_in(@a, at + 12) }
}

// The point in column x of a line. The first three lines are those above the band.
pub spec fn Rows.point(self, line: Int, x: Int) -> i32 {
  @word(line * @stride + x * bytes_per_point)
}

pub spec fn Rows.across_at(self, line: Int, x: Int, times: Times) -> i32 {
  opaque

  delta(times, @point(line, x - 3), @point(line, x - 2), @point(line, x - 1), @point(line, x))
}

// The residual of the point in column x of one of the band's own rows.
pub spec fn Rows.residual(self, row: Int, x: Int, across: Times, down: Times) -> i32 {
  delta(
    down,
    @across_at(row, x, across),
    @across_at(row + 1, x, across),
    @across_at(row + 2, x, across),
    @across_at(row + 3, x, across),
  )
}

// Returns the differences across at n columns from x on, for each row from the top.
pub inline fn Rows.across<n>(self, x: Coordinate, times: Times) -> [[i32; n]; band_rows] {
  require (band_rows - 1) * @stride + (x + n) * bytes_per_point <= @d.size
  claim every line in 0..band_rows {
    every k in 0..n { result[line][k] == @across_at(line, x + k, times) }
  }

  var lines = [[i32(0); n]; band_rows]
  for line in 0..band_rows { lines[line] = @line_across<n>(line, x, times) }
  lines
}

inline fn Rows.line_across<n>(self, line: Size, x: Coordinate, times: Times) -> [i32; n] {
  require line * @stride + (x + n) * bytes_per_point <= @d.size
  claim every k in 0..n { result[k] == @across_at(line, x + k, times) }

  var found = [i32(0); n]
  at = line * @stride + x * bytes_per_point
  match times {
    0 => for k in 0..n { found[k] = difference(0, 0, 0, 0, lane(@d, at, k)) }
    1 => for k in 0..n {
      found[k] = difference(1, 0, 0, lane(@c, at, k), lane(@d, at, k))
    }
    2 => for k in 0..n {
      found[k] = difference(2, 0, lane(@b, at, k), lane(@c, at, k), lane(@d, at, k))
    }
    else => for k in 0..n {
      found[k] = difference(3, lane(@a, at, k), lane(@b, at, k), lane(@c, at, k), lane(@d, at, k))
    }
  }

  found
}

// Differences each line but the first against the one above it.
pub inline fn once_down<n>(lines: [[i32; n]; band_rows]) -> [[i32; n]; band_rows] {
  claim every line in 1..band_rows {
    every k in 0..n { result[line][k] == lines[line][k] -% lines[line - 1][k] }
  }

  var found = lines
  for line in 1..band_rows { found[line] = vectors.less(lines[line], lines[line - 1]) }
  found
}

inline fn lane(raw: [u8], at: Size, k: Size) -> i32 {
  claim result == word_in(raw, at + k * bytes_per_point)

  i32.wrap(raw.load_le32(at + k * bytes_per_point))
}

// Returns the whole of the grid's row y, which has to be in this band.
pub fn Rows.raw(self, y: Coordinate) -> [u8] { @d.chunk(max_order + y % cell_size, @stride) }

pub type Window {
  bytes: List<u8>,
  stride: Stride,
  // How many rows it can hold, which ones it does, and where its share's rows end.
  capacity: Size,
  held: Span = Span { start: 0, end: 0 },
  end: Coordinate,
  // Checksums of the three rows above its share, and of all that it has read.
  above: u32 = 0,
  all: u32 = 0,
}

// Tells whether two readings of the same rows agreed. `last` covers a share's last three rows,
// which are those `above` the next share.
pub data Fingerprint { above: u32, all: u32, last: u32 }

// The raw grid wasn't the same each time that it was read.
pub data Changed {}

// Returns a window that can move down these rows.
pub fn Window.new(oval: Oval, rows: Span) -> Window {
  stride = oval.columns * bytes_per_point
  bands = (read_size / (cell_size * stride)).clamp(1, rows.size().ceil_div(cell_size))
  capacity = bands * cell_size
  size = (max_order + capacity) * stride + 2 * margin * bytes_per_point
  Window { bytes: List.filled(size, 0), stride, capacity, end: rows.end }
}

// Moves to the band whose top row is y. `read` fills a buffer from an offset in the raw grid.
pub fn Window.move_to<E>(edit self, y: Coordinate, read: fn(Size, edit [u8]) fails E) {
  if @held.has(y) { return }
  (stride, end) = (@stride, min(y + @capacity, @end))
  edit rows = @bytes[margin * bytes_per_point..]
  var first = max(y - max_order, 0)
  if y > 0 and y == @held.end {
    rows.copy_items(@capacity * stride, 0, max_order * stride)
    first = y
  }

  top = y - max_order
  edit fresh = rows[(first - top) * stride..(end - top) * stride]
  read(first * stride, edit fresh)
  if first < y { @above = crc.crc32(0, fresh[..(y - first) * stride]) }
  @all = crc.crc32(@all, fresh)
  @held = Span { start: y, end }
}

// Call this once the window has moved down all its share's rows.
pub fn Window.fingerprint(self) -> Fingerprint {
  last_rows = @bytes[margin * bytes_per_point + @held.size() * @stride..][..max_order * @stride]
  Fingerprint { above: @above, all: @all, last: crc.crc32(0, last_rows) }
}

// Returns the heights of the band whose top row is y.
pub fn Window.heights_at(self, y: Coordinate) -> Rows {
  require @held.has(y)

  start = (y - @held.start) * @stride + margin * bytes_per_point
  (a, b, c) = (@shifted(start, 3), @shifted(start, 2), @shifted(start, 1))
  Rows { a, b, c, d: @bytes[start..], stride: @stride }
}

inline fn Window.shifted(self, start: Size, points: Size) -> [u8] {
  @bytes[start - points * bytes_per_point..@bytes.size - points * bytes_per_point]
}
