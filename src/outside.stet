// Keeps the points outside the oval, apart from every height, so that a file comes back unchanged.
//
// They usually all hold one filler, so they're stored as runs, which carry on from row to row. A
// run is a varint count and then a 32-bit little-endian value.
import cursor { Cursor }
import leb128
import ./grid { bytes_per_point, point_at }
import ./height { Height, Row }
import ./oval { Span }

pub type Writer { out: List<u8> = [], value: i32 = 0, count: Size = 0 }

pub fn Writer.new() -> Writer { Writer {} }

pub simd fn Writer.add(edit self, raw: [u8]) {
  (size, filler) = (raw.size / bytes_per_point, @value)
  var changes = i32(0)
  for x in 0..size { changes |= point_at(raw, x) ^ filler }
  if changes == 0 { return @add_run(filler, size) }

  for x in 0..size { @add_run(point_at(raw, x), 1) }
}

// Adds the points that another writer was given. Its first run may carry on from this one's last.
pub fn Writer.append(edit self, later: Writer) {
  var at = 0
  if leb128.read(later.out, edit at) is some(count) {
    @add_run(i32.wrap(later.out.load_le32(at)), Size(count))
    @end_run()
    @out.extend(later.out[at + bytes_per_point..])
  }

  if later.count > 0 { @add_run(later.value, later.count) }
}

inline fn Writer.add_run(edit self, value: i32, count: Size) {
  if value != @value { @end_run() }
  (@value, @count) = (value, @count + count)
}

pub fn Writer.finish(take self) -> List<u8> {
  @end_run()
  @out
}

fn Writer.end_run(edit self) {
  if @count == 0 { return }
  leb128.put(edit @out, u64(@count))
  @out.put_le32(u32.wrap(@value))
  @count = 0
}

pub type Reader { input: Cursor, value: i32 = 0, count: Size = 0 }

pub fn Reader.new(runs: [u8]) -> Reader { Reader { input: cursor.new(runs) } }

pub simd fn Reader.fill(edit self, columns: Span, edit row: Row) {
  require row.has(columns.end)
  claim row.is_same_outside(old row, columns.start, columns.end)

  var at: Size = columns.start
  while at < columns.end {
    if @count == 0 {
      @count = @input.varint_size()
      @value = i32.wrap(@input.le32())
    }

    repeats = min(@count, columns.end - at)
    value = Height(@value)
    for x in at..at + repeats { row.set(x, value) }
    @count -= repeats
    at += repeats
  }
}

pub fn Reader.is_at_end(self) -> Bool { @count == 0 and @input.is_at_end() }
