// Records what the best tree does with each area, if it has that area at all.
//
// There are four areas for each cell, so this is most of what packing keeps in memory.
import ./choices { Choice, Head, coding_of, head_of, head_widths, split_head, split_of }
import ./coding { Coding }
import ./oval { Side, Span }
import ./regions { Area, Axis, cell_size }

// Strips are numbered with the columns of cells first, and each wider one after its two halves.
pub type Strips { pub readonly columns: Side, pub readonly halves: List<(u16, u16)> = [] }
  claim every i, pair in @halves { max(pair.0, pair.1) < @columns.ceil_div(cell_size) + i }

pub fn Strips.new(columns: Side) -> Strips {
  var strips = Strips { columns }
  _ = strips.add(Span { start: 0, end: columns })
  strips
}

fn Strips.add(edit self, columns: Span) -> u16 {
  require columns.start < columns.end <= @columns
  claim result < @count(), @count() >= (old self).count(), @columns == old @columns

  (left, right) = regions.halves(columns) else return u16(columns.start / cell_size)
  numbers = (@add(left), @add(right))
  @halves.push(numbers)
  u16(@count() - 1)
}

pub inline fn Strips.cells(self) -> Size { @columns.ceil_div(cell_size) }

pub inline fn Strips.count(self) -> Size { @cells() + @halves.size }

// A slab's step for each strip. A step is a head and a base, and on a smooth surface they all fit
// in 16 bits each: from the top, 9 for the base, 4 for the order and 3 for the width or the split.
type Table = short(List<i16>) | long(heads: List<Head>, bases: List<i32>)

const max_short_width = 5  // 6 and 7 stand for the two splits.
const short_base_limit = 1 << 8

// A slab's table, and the same for the two halves of the slab, if it has any.
pub type Steps { table: Table, halves: List<Steps> }

// Whether a strip's step is this choice's, with this base unless it's a split.
pub spec fn Steps.has(self, strip: Size, choice: Choice, base: i32) -> Bool {
  opaque

  is_there = match @table {
    :short(steps) => strip < steps.size
    :long(heads, bases) => strip < heads.size and strip < bases.size
  }

  is_there and is_step(@table.step(strip), head_of(choice), base)
}

spec fn is_step(step: (Head, i32), head: Head, base: i32) -> Bool {
  step.0 == head and (step.1 == base or split_of(head) is not none)
}

pub simd fn Steps.new(chosen: [Choice], bases: [i32], take halves: List<Steps>) -> Steps {
  require chosen.size == bases.size
  claim every strip in 0..chosen.size { result.has(strip, chosen[strip], bases[strip]) }

  var short = List.filled(chosen.size, i16(0)), misfits = u32(0)
  for i in 0..chosen.size {
    invariant misfits != 0 or every done in 0..i {
      is_step(lengthened(short[done]), head_of(chosen[done]), bases[done])
    }

    (step, is_too_long) = shortened(head_of(chosen[i]), bases[i])
    short[i] = step
    misfits |= u32(is_too_long)
  }

  table: Table = if misfits == 0 { :short(short) } else { :long(chosen.map(head_of), bases) }
  Steps { table, halves }
}

// Returns a step in 16 bits, and whether that loses any of it.
inline fn shortened(head: Head, base: i32) -> (i16, Bool) {
  claim result.1 or is_step(lengthened(result.0), head, base)

  (order, width) = (u32(head) / head_widths, u32(head) % head_widths)
  is_long = (width > max_short_width) | (base < -short_base_limit) | (base >= short_base_limit)
  (
    i16.wrap((u32.wrap(base) <<% 7) | (order << 3) | (width % 8)),
    is_long & (u32(head) < split_head(:rows)),
  )
}

inline fn lengthened(step: i16) -> (Head, i32) {
  (order, width) = (u16.wrap(step) / 8 % 16, u16.wrap(step) % 8)

  // A split's head ends in one of the two largest widths, 62 or 63. Only its low three bits were
  // kept, as 6 or 7, so this puts the high three back.
  full_width = if width > max_short_width { width + (head_widths - 8) } else { width }
  (order * head_widths + full_width, step >> 7)
}

inline fn Table.step(self, strip: Size) -> (Head, i32) {
  match self {
    :short(steps) => lengthened(steps[strip])
    :long(heads, bases) => (heads[strip], bases[strip])
  }
}

// `bits` is the size of the tree and of all its regions' codes.
pub data Plan { strips: Strips, steps: Steps, bits: Size }

pub trait Walker {
  split(edit self, axis: Axis)
  region(edit self, area: Area, coding: Coding)
}

// Walks the tree in the order that it's stored, but leaves out what's wholly above or below `rows`.
pub fn Plan.walk<W: Walker>(self, grid: Area, rows: Span, edit walker: W) {
  @steps.walk(@strips, @strips.count() - 1, grid, rows, edit walker)
}

fn Steps.walk<W: Walker>(
  self,
  strips: Strips,
  strip: Size,
  area: Area,
  rows: Span,
  edit walker: W,
) {
  (head, base) = @table.step(strip)
  axis = split_of(head) else return walker.region(area, coding_of(head, base))
  (first, second) = area.split(axis) else panic("a single cell is never split")
  walker.split(axis)
  match axis {
    :columns => {
      (left, right) = strips.halves[strip - strips.cells()]
      @walk(strips, left, first, rows, edit walker)
      @walk(strips, right, second, rows, edit walker)
    }
    :rows => {
      if rows.start < first.rows.end { @halves[0].walk(strips, strip, first, rows, edit walker) }
      if rows.end > first.rows.end { @halves[1].walk(strips, strip, second, rows, edit walker) }
    }
  }
}
