// Keeps the points outside the oval, apart from every height, so that a file comes back unchanged.
//
// They usually all hold one filler, so they're stored as runs, which carry on from row to row. A
// run is a varint count and then a 32-bit little-endian value.
import cursor { Cursor }
import leb128
import ./grid { bytes_per_point, set_point }

pub type Writer { out: List<u8> = [], value: i32 = 0, count: Size = 0 }

pub fn Writer.new() -> Writer { Writer {} }

pub simd fn Writer.add(edit self, points: [i32]) {
  var rest = points
  loop {
    value = @value
    repeats = rest.find_where(point => point != value) else rest.size
    @count += repeats
    if repeats == rest.size { return }

    @end_run()
    (@value, @count) = (rest[repeats], 1)
    rest = rest[repeats + 1..]
  }
}

pub fn Writer.finish(take self) -> List<u8> {
  @end_run()
  @out
}

fn Writer.end_run(edit self) {
  if @count == 0 { return }
  leb128.put(edit @out, u64(@count))
  @out.put_le32(u32.wrap(@value))
}

pub type Reader { input: Cursor, value: i32 = 0, count: Size = 0 }

pub fn Reader.new(runs: [u8]) -> Reader { Reader { input: cursor.new(runs) } }

pub simd fn Reader.fill(edit self, edit raw: [u8]) {
  size = raw.size / bytes_per_point
  var at: Size = 0
  while at < size {
    if @count == 0 {
      @count = @input.varint_size()
      @value = i32.wrap(@input.le32())
    }

    repeats = min(@count, size - at)
    value = @value
    for x in at..at + repeats { set_point(edit raw, x, value) }
    @count -= repeats
    at += repeats
  }
}

pub fn Reader.is_at_end(self) -> Bool { @count == 0 and @input.is_at_end() }
