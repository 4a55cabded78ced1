// A height map in memory, and its raw form: signed 32-bit little-endian numbers, row by row.
import ./oval { Coordinate, Oval }

pub const bytes_per_point = 4

// The points outside the oval are here too, and may hold anything.
pub data Grid { oval: Oval, points: List<i32> } where points.size == oval.columns * oval.rows

pub fn Grid.filled_by(oval: Oval, point_at: fn(Int, Int) -> i32) -> Grid {
  count = oval.columns * oval.rows
  Grid { oval, points: List.filled_by(count, i => point_at(i % oval.columns, i / oval.columns)) }
}

pub inline fn Grid.row(self, y: Coordinate) -> [i32] {
  @points[y * @oval.columns..(y + 1) * @oval.columns]
}

pub fn raw_size(oval: Oval) -> Size { oval.columns * oval.rows * bytes_per_point }

pub spec fn stored_point(raw: [u8], x: Int) -> i32 {
  opaque

  if 0 <= x and 4 * x + 4 <= raw.size { i32.wrap(raw.load_le32(4 * x)) } else { 0 }
}

pub inline fn point_at(raw: [u8], x: Size) -> i32 {
  require (x + 1) * bytes_per_point <= raw.size
  claim result == stored_point(raw, x)

  i32.wrap(raw.load_le32(x * bytes_per_point))
}

pub inline fn set_point(edit raw: [u8], x: Size, point: i32) {
  require (x + 1) * bytes_per_point <= raw.size
  claim every i: Int {
    stored_point(raw, i) == if i == x { point } else { stored_point(old raw, i) }
  }

  raw.store_le32(x * bytes_per_point, u32.wrap(point))
}

pub fn raw_of(points: [i32]) -> List<u8> {
  var raw = List.filled(points.size * bytes_per_point, u8(0))
  for x, point in points { set_point(edit raw, x, point) }
  raw
}
