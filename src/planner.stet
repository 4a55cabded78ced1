// Finds the tree of regions that takes the fewest bits.
//
// Halving the rows again and again gives *bands*, and halving the columns gives *strips*. Every
// area that a tree could have is where one band crosses one strip, and there are only about four
// of those for each cell. So all of them are solved, from the smallest up.
import parallel
import ./coding { Coding }
import ./differences { Order }
import ./grid { Grid }
import ./oval { RowShape, Span }
import ./regions { Area, Axis, Tree, halves, split_mark_bits, whole_mark_bits }
import ./survey { Ranges }

// A band with fewer points than this isn't worth sharing between cores.
const min_parallel_points = 1 << 15

// `bits` is the size of the tree and of all its regions' codes.
pub data Plan { tree: Tree, bits: Size }

// What to do with one area, and the bits that it then takes, with all its marks and headers.
data Choice { split: Axis?, bits: Size }

// `halves` has the positions of a strip's halves, which come before it in the list of strips.
data Strip { columns: Span, halves: (Size, Size)? }

// What the best tree does with an area, if it has that area at all. A Step is kept for every area,
// so it holds a Coding's fields in as few bytes as they fit.
type Step = whole(order: u8, width: u8, base: i32) | split(Axis)

// A band's step for each strip, and the same for the two halves of the band, if it has any.
data Steps { by_strip: List<Step>, halves: List<Steps> }

// A solved band. Its ranges and bits, by strip, are only kept until the next larger one is solved.
data Band { steps: Steps, ranges: List<Ranges>, bits: List<Size> }

pub fn plan(grid: Grid, shapes: [RowShape]) -> Plan {
  area = Area.of_grid(grid.oval)
  var strips = List<Strip>()
  widest = add_strips(area.columns, edit strips)
  band = solve(grid, shapes, strips, area.rows)
  Plan { tree: band.steps.tree(strips, widest), bits: band.bits[widest] }
}

// Takes an area's bits as one region, and its two pieces' bits along each axis that can be split.
inline fn choose(whole: Size, by_columns: Size?, by_rows: Size?) -> Choice {
  // A region is split only when its pieces and their headers are smaller than the whole.
  claim match result.split {
    none => result.bits == whole
    some(:columns) => by_columns is some(pieces) and result.bits == pieces + split_mark_bits < whole
    some(:rows) => by_rows is some(pieces) and result.bits == pieces + split_mark_bits < whole
  }

  // No saving is passed up.
  claim if by_columns is some(pieces) { result.bits <= pieces + split_mark_bits }
  claim if by_rows is some(pieces) { result.bits <= pieces + split_mark_bits }

  // Rows win a tie, since wide regions unpack faster.
  var best = Choice { split: none, bits: whole }
  if by_rows is some(pieces) and pieces + split_mark_bits < best.bits {
    best = Choice { split: :rows, bits: pieces + split_mark_bits }
  }

  if by_columns is some(pieces) and pieces + split_mark_bits < best.bits {
    best = Choice { split: :columns, bits: pieces + split_mark_bits }
  }

  best
}

// Adds a strip after all its smaller strips, and returns its position.
fn add_strips(columns: Span, edit strips: List<Strip>) -> Size {
  positions = halves(columns).map(((left, right)) => {
    (add_strips(left, edit strips), add_strips(right, edit strips))
  })

  strips.push(Strip { columns, halves: positions })
  strips.size - 1
}

fn solve(grid: Grid, shapes: [RowShape], strips: [Strip], rows: Span) -> Band {
  (top, bottom) = halves(rows) else return solve_cells(grid, shapes, strips, rows)
  (upper, lower) = if rows.size() * grid.oval.columns < min_parallel_points {
    (solve(grid, shapes, strips, top), solve(grid, shapes, strips, bottom))
  } else {
    parallel.both_complete(
      () => solve(grid, shapes, strips, top),
      () => solve(grid, shapes, strips, bottom),
    )
  }

  join_bands(strips, upper, lower)
}

// Solves a band that's one cell high.
simd fn solve_cells(grid: Grid, shapes: [RowShape], strips: [Strip], rows: Span) -> Band {
  var ranges = List<Ranges>()
  ranges.reserve(strips.size)
  for strip in strips {
    if strip.halves is some((left, right)) {
      var joined = ranges[left]
      joined.join(ranges[right])
      ranges.push(joined)
    } else {
      ranges.push(survey.measure_cell(grid, shapes, Area { columns: strip.columns, rows }))
    }
  }

  decide(strips, ranges, [], _ => none)
}

simd fn join_bands(strips: [Strip], take upper: Band, take lower: Band) -> Band {
  var ranges = take upper.ranges
  for i, edit joined in ranges { joined.join(lower.ranges[i]) }
  (upper_bits, lower_bits) = (take upper.bits, take lower.bits)
  decide(strips, ranges, [take upper.steps, take lower.steps], i => upper_bits[i] + lower_bits[i])
}

// Chooses a step for each strip of a band. `by_rows` gives the bits of a strip's top and bottom.
inline fn decide(
  strips: [Strip],
  take ranges: List<Ranges>,
  take half_bands: List<Steps>,
  by_rows: fn(Int) -> Size?,
) -> Band {
  var steps = List<Step>(), bits = List.filled(strips.size, Size(0))
  steps.reserve(strips.size)
  for i, strip in strips {
    coding = ranges[i].best_coding()
    by_columns = strip.halves.map(((left, right)) => Size(bits[left] + bits[right]))
    choice = choose(whole_mark_bits + coding.bits(ranges[i].count), by_columns, by_rows(i))
    steps.push(if choice.split is some(axis) { :split(axis) } else { Step.of_coding(coding) })
    bits[i] = choice.bits
  }

  Band { steps: Steps { by_strip: steps, halves: half_bands }, ranges, bits }
}

inline fn Step.of_coding(coding: Coding) -> Step {
  :whole(u8(coding.order.number()), u8(coding.width), coding.base)
}

fn Steps.tree(self, strips: [Strip], strip: Size) -> Tree {
  match @by_strip[strip] {
    :whole(order, width, base) => :whole(Coding { order: Order.from_number(order), width, base })
    :split(:rows) => :split(:rows, @halves[0].tree(strips, strip), @halves[1].tree(strips, strip))
    :split(:columns) => {
      (left, right) = strips[strip].halves else panic("only a strip that has halves is split")
      :split(:columns, @tree(strips, left), @tree(strips, right))
    }
  }
}
