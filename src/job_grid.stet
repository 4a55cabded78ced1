// Turns a surface's rows of text into a raw grid, and notes how each point was spelled.
import ./grid { bytes_per_point, set_point }
import ./job_text { Fault, Line, Problem, row_prefix }
import ./numbers { Decimals, Number, Style, decimals_in, max_decimals }
import ./oval { Oval, Span }
import ./repeats

// `inside` and `outside` are repeats, with a text for each point on that side of the oval. It's
// empty if the style gives the point's spelling. They're apart so that a filler makes just one run.
pub data Converted { raw: List<u8>, style: Style, inside: List<u8>, outside: List<u8> }

pub fn convert(rows: [Line], oval: Oval) -> Converted fails Fault {
  require rows.size == oval.rows

  // With no height to take the unit from, every point with a fraction would become 0.
  proved require oval.holds_a_point()
  claim if succeeds { result.style.unit == unit_of(rows, oval) }

  // This comes first, so that no memory is taken for points that the text doesn't have.
  style = find_style(rows, oval)

  var raw = List.filled(grid.raw_size(oval), u8(0)), usual = List<u8>()
  var inside = repeats.Writer(), outside = repeats.Writer()
  for y, row in rows {
    span = oval.inside(y)
    edit points = raw.chunk(y, oval.columns * bytes_per_point)
    for x, height in heights_of(row) {
      point =
        point_of(height, style.unit, span.has(x)) else fail row.fault(:too_large(x, style.unit))

      set_point(edit points, x, point)
      usual.clear()
      style.write(point, edit usual)
      spelling = if height == usual { height[..0] } else { height }
      if span.has(x) { inside.add(spelling) } else { outside.add(spelling) }
    }
  }

  Converted { raw, style, inside: inside.finish(), outside: outside.finish() }
}

fn heights_of(row: Line) -> List<[u8]> { row.text[row_prefix.size..].split(';').list() }

// Returns none for a height inside the oval that doesn't fit. One outside becomes 0.
fn point_of(height: [u8], unit: Decimals, is_inside: Bool) -> i32? {
  point = numbers.read(height)?.in_units(unit)
  if is_inside { point } else { point else 0 }
}

// A surface's unit: the most decimals that are written in any height inside the oval.
spec fn unit_of(rows: [Line], oval: Oval) -> Int {
  last = rows.last() else return 0
  y = rows.size - 1
  if y >= oval.rows { return 0 }
  max(unit_of(rows[..y], oval), most_decimals(heights_in(last), oval.inside(y)))
}

spec fn heights_in(row: Line) -> [[u8]] { row.text[min(3, row.text.size)..].parts(';') }

spec fn most_decimals(heights: [[u8]], inside: Span) -> Int {
  last = heights.last() else return 0
  x = heights.size - 1
  max(most_decimals(heights[..x], inside), if inside.has(x) { decimals_in(last) } else { 0 })
}

// Nothing outside the oval changes the unit.
pub proof fn the_outside_is_ignored(a: [Line], b: [Line], oval: Oval) {
  require a.size == b.size, a.size <= oval.rows
  require every y in 0..a.size { agree(heights_in(a[y]), heights_in(b[y]), oval.inside(y)) }
  claim unit_of(a, oval) == unit_of(b, oval)

  if a.size == 0 { return }
  y = a.size - 1
  the_outside_is_ignored(a[..y], b[..y], oval)
  a_rows_outside_is_ignored(heights_in(a[y]), heights_in(b[y]), oval.inside(y))
}

proof fn a_rows_outside_is_ignored(a: [[u8]], b: [[u8]], inside: Span) {
  require agree(a, b, inside)
  claim most_decimals(a, inside) == most_decimals(b, inside)

  if a.size > 0 {
    a_rows_outside_is_ignored(a[..a.size - 1], b[..b.size - 1], inside)
  }
}

spec fn agree(a: [[u8]], b: [[u8]], inside: Span) -> Bool {
  a.size == b.size and every x in 0..a.size { not inside.has(x) or a[x] == b[x] }
}

// Checks the form of every row too.
fn find_style(rows: [Line], oval: Oval) -> Style fails Fault {
  require rows.size == oval.rows
  claim if succeeds { result.unit == unit_of(rows, oval) }

  var tally = Tally {}
  for y, row in rows {
    heights = heights_of(row)
    if heights.size != oval.columns { fail row.fault(:wrong_count(heights.size, oval.columns)) }
    tally.add_row(heights, oval.inside(y)) catch problem { fail row.fault(problem) }
  }

  tally.style()
}

// What's been seen inside the oval. The arrays count heights by their decimals, and a height is
// padded if its last decimal is 0.
data Tally {
  unit: Decimals = 0,
  padded: [Size; max_decimals + 1] = [0; max_decimals + 1],
  bare: [Size; max_decimals + 1] = [0; max_decimals + 1],
}

fn Tally.add_row(edit self, heights: [[u8]], inside: Span) fails Problem {
  claim if succeeds { @unit == max(old @unit, most_decimals(heights, inside)) }

  for x, height in heights {
    if height == "?" {
      if inside.has(x) { fail :unknown_inside(x) }
    } else {
      number = numbers.read(height) else fail :not_a_number(x)
      if inside.has(x) { @add(number) }
    }
  }
}

fn Tally.add(edit self, number: Number) {
  decimals = number.fraction.size
  @unit = max(@unit, decimals)
  if number.fraction.ends_with("0") { @padded[decimals] += 1 } else { @bare[decimals] += 1 }
}

// Picks the style that spells the most heights, so that a few odd ones cost only themselves.
fn Tally.style(self) -> Style {
  spelled = List.filled_by(@unit + 1, fewest => @padded[fewest] + @bare[fewest..].sum())
  min_decimals = spelled.find_max_by(count => count) else panic("the list isn't empty")
  Style { unit: @unit, min_decimals }
}
