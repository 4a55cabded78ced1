// Stores the heights on the oval's rim, where a region's order could reach outside.
//
// Each is differenced along its own row, once for each point inside the oval to its left, up to
// three. So a row begins with a height and a slope, which are far larger than the residuals after
// them. That's why these are zigzag varints, and don't share a region's width.
import cursor { Cursor }
import leb128
import ./differences { difference }
import ./grid { point_at }
import ./height { Height, Row }
import ./oval { RowShape, max_order }
import ./sums { Sums }

pub fn write(row: [u8], shape: RowShape, edit out: List<u8>) {
  RowShape { inside, core } = shape
  for x in inside.start..core.start { leb128.put_zigzag(edit out, residual(row, inside.start, x)) }
  for x in core.end..inside.end { leb128.put_zigzag(edit out, residual(row, inside.start, x)) }
}

// `start` is the row's first column inside the oval.
inline fn residual(row: [u8], start: Size, x: Size) -> i32 {
  d = point_at(row, x)
  match x - start {
    0 => d
    1 => difference(1, 0, 0, point_at(row, x - 1), d)
    2 => difference(2, 0, point_at(row, x - 2), point_at(row, x - 1), d)
    else => difference(3, point_at(row, x - 3), point_at(row, x - 2), point_at(row, x - 1), d)
  }
}

// Restores the rim to the left of the core, or the whole row's if it has no core.
pub fn read_left(edit input: Cursor, shape: RowShape, edit row: Row) {
  var running = Sums {}
  for x in shape.inside.start..shape.core.start {
    running = running.add(u8(min(x - shape.inside.start, max_order)), read_residual(edit input))
    row.set(x, running.value)
  }
}

// Restores the rim to the right of the core, once the core is restored.
pub fn read_right(edit input: Cursor, shape: RowShape, edit row: Row) {
  claim row.is_same_outside(old row, shape.core.end, shape.inside.end)

  start = shape.core.end
  if start == shape.inside.end { return }
  var running = Sums.after(row.get(start - 3), row.get(start - 2), row.get(start - 1))
  for x in start..shape.inside.end {
    running = running.add(max_order, read_residual(edit input))
    row.set(x, running.value)
  }
}

inline fn read_residual(edit input: Cursor) -> Height {
  offset = input.position()
  Height(i32.of(input.zigzag_varint()) else fail cursor.Error { offset, kind: :too_large })
}
