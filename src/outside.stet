// Keeps the points outside the oval, apart from every height, so that a file comes back unchanged.
//
// They usually all hold one filler, so they're stored as runs, which carry on from row to row. A
// run is a varint count and then a 32-bit little-endian value.
part proofs/outside

import cursor { Cursor }
import leb128
import ./grid { bytes_per_point, point_at, stored_point }
import ./height { Height, Row }
import ./oval { Span }

// The format's rule: the points that these runs stand for.
pub spec fn points_in(runs: [u8]) -> [i32] {
  decreases runs.size

  at = leb128.end(runs, 0)
  if at == 0 or at + 4 > runs.size { return [] }
  repeated(i32.wrap(runs.load_le32(at)), Int(leb128.first(runs))) + points_in(runs[at + 4..])
}

// Whether none of these runs is cut short.
spec fn are_whole(runs: [u8]) -> Bool {
  decreases runs.size

  at = leb128.end(runs, 0)
  runs.size == 0 or at > 0 and at + 4 <= runs.size and are_whole(runs[at + 4..])
}

spec fn repeated(value: i32, count: Int) -> [i32] {
  claim result.size == max(count, 0) and every point in result { point == value }

  if count <= 0 { [] } else { repeated(value, count - 1) + [value] }
}

pub spec fn points_of(raw: [u8]) -> [i32] {
  range_list(0, raw.size / 4).map(x => stored_point(raw, x))
}

pub type Writer { out: List<u8> = [], value: i32 = 0, count: Size = 0 }
  claim are_whole(@out)

// All the points that it has been given.
pub spec fn Writer.points(self) -> [i32] { points_in(@out) + repeated(@value, @count) }

pub fn Writer.new() -> Writer {
  claim result.points() == []

  Writer {}
}

pub simd fn Writer.add(edit self, raw: [u8]) {
  claim @points() == (old self).points() + points_of(raw)

  (size, filler) = (raw.size / bytes_per_point, @value)
  var changes = i32(0)
  for x in 0..size {
    invariant changes != 0 or every i in 0..x { stored_point(raw, i) == filler }

    changes |= point_at(raw, x) ^ filler
  }

  if changes == 0 { return @add_run(filler, size) }

  for x in 0..size {
    invariant @points() == (old self).points() + points_of(raw)[..x]

    @add_run(point_at(raw, x), 1)
  }
}

// Adds the points that another writer was given. Its first run may carry on from this one's last.
pub fn Writer.append(edit self, later: Writer) {
  claim @points() == (old self).points() + later.points()

  var at = 0
  if leb128.read(later.out, edit at) is some(count) {
    @add_run(i32.wrap(later.out.load_le32(at)), Size(count))
    @end_run()
    proof runs_can_be_joined(@out, later.out[at + bytes_per_point..])
    @out.extend(later.out[at + bytes_per_point..])
  }

  if later.count > 0 { @add_run(later.value, later.count) }
}

inline fn Writer.add_run(edit self, value: i32, count: Size) {
  claim @points() == (old self).points() + repeated(value, count)

  if value != @value { @end_run() }
  (@value, @count) = (value, @count + count)
}

pub fn Writer.finish(take self) -> List<u8> {
  claim points_in(result) == @points()

  @end_run()
  @out
}

fn Writer.end_run(edit self) {
  claim @points() == (old self).points(), @count == 0

  if @count == 0 { return }
  proof a_run_reads_back(@value, @count)
  proof runs_can_be_joined(@out, run_bytes(@value, @count))
  leb128.put(edit @out, u64(@count))
  @out.put_le32(u32.wrap(@value))
  @count = 0
}

pub type Reader { input: Cursor, value: i32 = 0, count: Size = 0 }

// The points that it hasn't given yet.
pub spec fn Reader.points(self) -> [i32] { repeated(@value, @count) + points_in(@input.rest) }

pub fn Reader.new(runs: [u8]) -> Reader {
  claim result.points() == points_in(runs)

  Reader { input: cursor.new(runs) }
}

pub simd fn Reader.fill(edit self, columns: Span, edit row: Row) {
  require row.has(columns.end)
  claim row.is_same_outside(old row, columns.start, columns.end)
  claim if succeeds { @has_given(old self, row, columns.start, columns.end) }

  var at: Size = columns.start
  while at < columns.end {
    if @count == 0 { @read_run() }
    repeats = min(@count, columns.end - at)
    value = Height(@value)
    for x in at..at + repeats { row.set(x, value) }
    @count -= repeats
    at += repeats
  }
}

// Whether the points that it has given since `earlier` are those of a row from start up to end.
pub spec fn Reader.has_given(self, earlier: Reader, row: Row, start: Int, end: Int) -> Bool {
  0 <= end - start <= earlier.points().size
    and @points() == earlier.points()[end - start..]
    and every x in start..end { row.at(x) == earlier.points()[x - start] }
}

inline fn Reader.read_run(edit self) {
  require @count == 0
  claim if succeeds { @points() == (old self).points() }

  @count = @input.varint_size()
  @value = i32.wrap(@input.le32())
}

pub fn Reader.is_at_end(self) -> Bool { @count == 0 and @input.is_at_end() }
