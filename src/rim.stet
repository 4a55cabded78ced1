// Stores the heights on the oval's rim, where a region's order could reach outside.
//
// Each is differenced along its own row, once for each point inside the oval to its left, up to
// three. So a row begins with a height and a slope, which are far larger than the residuals after
// them. That's why these are zigzag varints, and don't share a region's width.
import cursor { Cursor }
import leb128
import ./differences { difference }
import ./grid { point_at, set_point }
import ./oval { RowShape, max_order }
import ./sums { Sums }

pub fn write(row: [i32], shape: RowShape, edit out: List<u8>) {
  inside = row[shape.inside.start..shape.inside.end]
  for at in 0..shape.core.start - shape.inside.start {
    leb128.put_zigzag(edit out, residual(inside, at))
  }

  for at in shape.core.end - shape.inside.start..inside.size {
    leb128.put_zigzag(edit out, residual(inside, at))
  }
}

fn residual(inside: [i32], at: Size) -> i32 {
  match at {
    0 => inside[0]
    1 => difference(1, 0, 0, inside[0], inside[1])
    2 => difference(2, 0, inside[0], inside[1], inside[2])
    else => difference(3, inside[at - 3], inside[at - 2], inside[at - 1], inside[at])
  }
}

// Restores the rim to the left of the core, or the whole row's if it has no core.
pub fn read_left(edit input: Cursor, shape: RowShape, edit row: [u8]) {
  var running = Sums {}
  for x in shape.inside.start..shape.core.start {
    running = running.add(u8(min(x - shape.inside.start, max_order)), read_residual(edit input))
    set_point(edit row, x, running.value)
  }
}

// Restores the rim to the right of the core, once the core is restored.
pub fn read_right(edit input: Cursor, shape: RowShape, edit row: [u8]) {
  start = shape.core.end
  if start == shape.inside.end { return }
  var running =
    Sums.after(point_at(row, start - 3), point_at(row, start - 2), point_at(row, start - 1))
  for x in start..shape.inside.end {
    running = running.add(max_order, read_residual(edit input))
    set_point(edit row, x, running.value)
  }
}

inline fn read_residual(edit input: Cursor) -> i32 {
  offset = input.position()
  i32.of(input.zigzag_varint()) else fail cursor.Error { offset, kind: :too_large }
}
