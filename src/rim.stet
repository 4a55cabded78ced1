// Stores the heights on the oval's rim, where a region's order could reach outside.
//
// Each is differenced along its own row, once for each point inside the oval to its left, up to
// three. So a row begins with a height and a slope, which are far larger than the residuals after
// them. That's why these are zigzag varints, and don't share a region's width.
part proofs/rim

import cursor { Cursor }
import leb128
import ./differences { Times, delta, difference }
import ./grid { point_at, stored_point }
import ./height { Height, Row }
import ./oval { RowShape, max_order }
import ./sums { Sums }

// The format's rule for a point of a raw row. `first` is the row's first column inside the oval.
spec fn residual_of(raw: [u8], first: Int, x: Int) -> i32 {
  delta(
    u8((x - first).clamp(0, max_order)),
    stored_point(raw, x - 3),
    stored_point(raw, x - 2),
    stored_point(raw, x - 1),
    stored_point(raw, x),
  )
}

// What's stored for the columns from start up to end.
spec fn bytes_of(raw: [u8], first: Int, start: Int, end: Int) -> [u8] {
  decreases end - start

  if start >= end { return [] }
  varint_of(residual_of(raw, first, start)) + bytes_of(raw, first, start + 1, end)
}

spec fn varint_of(residual: i32) -> [u8] { leb128.encoding(Int(leb128.zigzag(residual))) }

// Points outside the oval make no difference to the rim.
pub proof fn only_the_inside_counts(raw: [u8], other: [u8], first: Int, start: Int, end: Int) {
  require first <= start, every x in first..end { stored_point(raw, x) == stored_point(other, x) }
  claim bytes_of(raw, first, start, end) == bytes_of(other, first, start, end)
  decreases end - start

  if start < end { only_the_inside_counts(raw, other, first, start + 1, end) }
}

// What's stored for a row's rim.
pub spec fn row_bytes(raw: [u8], shape: RowShape) -> [u8] {
  first = shape.inside.start
  bytes_of(raw, first, first, shape.core.start)
    + bytes_of(raw, first, shape.core.end, shape.inside.end)
}

pub fn write(row: [u8], shape: RowShape, edit out: List<u8>) {
  claim out == old out + row_bytes(row, shape)

  RowShape { inside, core } = shape
  write_columns(row, inside.start, inside.start, core.start, edit out)
  write_columns(row, inside.start, core.end, inside.end, edit out)
}

inline fn write_columns(row: [u8], first: Size, start: Size, end: Size, edit out: List<u8>) {
  require first <= start <= end
  claim out == old out + bytes_of(row, first, start, end)

  for x in start..end {
    invariant out + bytes_of(row, first, x, end) == old out + bytes_of(row, first, start, end)

    leb128.put_zigzag(edit out, residual(row, first, x))
  }
}

inline fn residual(row: [u8], first: Size, x: Size) -> i32 {
  require first <= x
  claim result == residual_of(row, first, x)

  d = point_at(row, x)
  match x - first {
    0 => d
    1 => difference(1, 0, 0, point_at(row, x - 1), d)
    2 => difference(2, 0, point_at(row, x - 2), point_at(row, x - 1), d)
    else => difference(3, point_at(row, x - 3), point_at(row, x - 2), point_at(row, x - 1), d)
  }
}

pub spec fn has_points(row: Row, raw: [u8], start: Int, end: Int) -> Bool {
  every x in start..end { row.at(x) == stored_point(raw, x) }
}

// Restores the rim to the left of the core, or the whole row's if it has no core.
pub fn read_left(edit input: Cursor, shape: RowShape, edit row: Row) {
  spec first = shape.inside.start
  spec end = shape.core.start
  claim row.is_same_outside(old row, first, end)
  claim every raw: List<u8> {
    if (old input.rest).starts_with(bytes_of(raw, first, first, end)) {
      succeeds
        and has_points(row, raw, first, end)
        and input.rest == (old input.rest)[bytes_of(raw, first, first, end).size..]
    }
  }

  var running = Sums {}
  for x in shape.inside.start..shape.core.start {
    invariant every raw: List<u8> {
      if (old input.rest).starts_with(bytes_of(raw, first, first, end)) {
        has_points(row, raw, first, x)
          and follows(running, u8(min(x - first, max_order)), raw, x)
          and input.rest
            == bytes_of(raw, first, x, end)
              + (old input.rest)[bytes_of(raw, first, first, end).size..]
      }
    }

    proof a_step_restores(running, first, x)
    running = running.add(u8(min(x - shape.inside.start, max_order)), read_residual(edit input))
    row.set(x, running.value)
  }
}

// Restores the rim to the right of the core, once the core is restored.
pub fn read_right(edit input: Cursor, shape: RowShape, edit row: Row) {
  spec first = shape.inside.start
  spec right = shape.core.end
  spec end = shape.inside.end
  proved require right == end or right >= first + max_order
  claim row.is_same_outside(old row, right, end)
  claim every raw: List<u8> {
    if has_points(old row, raw, first, right)
        and (old input.rest).starts_with(bytes_of(raw, first, right, end)) {
      succeeds
        and has_points(row, raw, first, end)
        and input.rest == (old input.rest)[bytes_of(raw, first, right, end).size..]
    }
  }

  start = shape.core.end
  if start == shape.inside.end { return }
  var running = Sums.after(row.get(start - 3), row.get(start - 2), row.get(start - 1))
  for x in start..shape.inside.end {
    invariant every raw: List<u8> {
      if has_points(old row, raw, first, right)
          and (old input.rest).starts_with(bytes_of(raw, first, right, end)) {
        has_points(row, raw, first, x)
          and follows(running, max_order, raw, x)
          and input.rest
            == bytes_of(raw, first, x, end)
              + (old input.rest)[bytes_of(raw, first, right, end).size..]
      }
    }

    proof a_step_restores(running, first, x)
    running = running.add(max_order, read_residual(edit input))
    row.set(x, running.value)
  }
}

inline fn read_residual(edit input: Cursor) -> Height {
  claim every stored: i32 {
    if (old input.rest).starts_with(varint_of(stored)) {
      succeeds and result == Height(stored) and old input.rest == varint_of(stored) + input.rest
    }
  }

  offset = input.position()
  Height(i32.of(input.zigzag_varint()) else fail cursor.Error { offset, kind: :too_large })
}
