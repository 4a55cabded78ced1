// Gives a packed job's text back, a row at a time.
import ./container { Damaged }
import ./grid { point_at }
import ./job_container { PackedJob, PackedSurface }
import ./job_text { row_prefix }
import ./repeats
import ./unpacker { Unpacker }

pub fn write_text<E>(job: PackedJob, add: fn([u8]) fails E) {
  for surface in job.surfaces { write_surface(surface, add) }
  add(job.after)
}

fn write_surface<E>(surface: PackedSurface, add: fn([u8]) fails E) {
  (parts, oval) = (surface.parts, surface.sections.oval)
  var unpacker = Unpacker(surface.sections), endings = repeats.Reader(parts.endings)
  var inside = repeats.Reader(parts.inside), outside = repeats.Reader(parts.outside)
  add(parts.before)
  add(parts.start)
  add(endings.next())

  var line = List<u8>()
  for y in 0..oval.rows {
    unpacker.advance()
    (points, span) = (unpacker.row.raw(), oval.inside(y))
    line.clear()
    line.extend(row_prefix)
    for x in 0..oval.columns {
      if x > 0 { line.push(';') }
      spelling = if span.has(x) { inside.next() } else { outside.next() }
      if spelling.is_empty() {
        parts.style.write(point_at(points, x), edit line)
      } else {
        line.extend(spelling)
      }
    }

    line.extend(endings.next())
    add(line)
  }

  if not (endings.is_at_end() and inside.is_at_end() and outside.is_at_end()) {
    fail Damaged.malformed
  }
}
