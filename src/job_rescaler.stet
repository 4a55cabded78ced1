// Gives a job's surface as a raw grid in a chosen unit, a row at a time.
import ./container { Damaged }
import ./grid { bytes_per_point, point_at, set_point, stored_point }
import ./job_container { PackedSurface }
import ./numbers { Decimals, rescale }
import ./oval { Span }
import ./repeats
import ./unpacker { Unpacker }

// A height inside the oval that the unit can't hold. Rounding or capping it would change the lens.
pub data Misfit { row: Size, column: Size, from: Decimals, to: Decimals }

// Rows and columns count from 0 in the code, and from 1 in a message.
pub fn Misfit.message(self) -> Text {
  problem = if @to < @from { "isn't a whole number" } else { "doesn't fit a signed 32-bit number" }
  "row {@row + 1}: height {@column + 1} {problem} in units of {numbers.unit_text(@to)}"
}

// Fails if `write_raw` would meet a misfit, so that no part of such a lens need be written.
pub fn check(surface: PackedSurface, unit: Decimals) {
  (own_unit, oval) = (surface.parts.style.unit, surface.sections.oval)
  if unit == own_unit { return }

  var unpacker = Unpacker(surface.sections)
  var row = List.filled(oval.columns * bytes_per_point, u8(0))
  for y in 0..oval.rows {
    unpacker.advance()
    rescale_inside(unpacker.row.raw(), y, oval.inside(y), own_unit, unit, edit row)
  }
}

pub fn write_raw<E>(surface: PackedSurface, unit: Decimals, add: fn([u8]) fails E) {
  (own_unit, oval) = (surface.parts.style.unit, surface.sections.oval)
  var unpacker = Unpacker(surface.sections), outside = repeats.Reader(surface.parts.outside)
  var row = List.filled(oval.columns * bytes_per_point, u8(0))
  for y in 0..oval.rows {
    unpacker.advance()
    (points, span) = (unpacker.row.raw(), oval.inside(y))
    for x in 0..oval.columns {
      if span.has(x) { continue }
      point = outside_point(outside.next(), point_at(points, x), own_unit, unit)
      set_point(edit row, x, point)
    }

    rescale_inside(points, y, span, own_unit, unit, edit row)
    add(row)
  }

  if not outside.is_at_end() { fail Damaged.malformed }
}

fn rescale_inside(points: [u8], y: Size, span: Span, from: Decimals, to: Decimals, edit row: [u8]) {
  // A row is refused just when the unit can't hold one of its heights, and none is ever rounded.
  claim succeeds
    == every x in span.start..span.end { rescale(stored_point(points, x), from, to) is not none }
  claim if succeeds {
    every x in span.start..span.end {
      stored_point(row, x) == rescale(stored_point(points, x), from, to)
    }
  }

  for x in span.start..span.end {
    point = rescale(point_at(points, x), from, to) else fail Misfit { row: y, column: x, from, to }
    set_point(edit row, x, point)
  }
}

// The grid has 0 for a number that didn't suit the surface's own unit. It may suit this one, so a
// spelling comes first.
fn outside_point(spelling: [u8], stored: i32, from: Decimals, to: Decimals) -> i32 {
  point = if spelling.is_empty() {
    rescale(stored, from, to)
  } else {
    numbers.read(spelling)?.in_units(to)
  }

  point else 0
}
