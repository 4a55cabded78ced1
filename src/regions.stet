// The tree that divides a grid into regions, and how it's stored.
import cursor/low_bits { bit_at }
import ./coding { Coding, a_word_has_the_header, begin_with, put_field }
import ./oval { Oval, Span }

// The smallest regions are *cells* of this many points each way, and every seam runs between cells.
// A *band* is one row of cells.
pub const cell_size = 8

// A whole region is marked by a 0, and a split by a 1 and then its axis.
pub const whole_mark_bits = 1
pub const split_mark_bits = 2

// What a split divides in two.
pub type Axis = columns | rows

pub data Area { columns: Span, rows: Span }

pub data Region { area: Area, coding: Coding }

// Returns none for a single cell. If the cells are odd in number, the first half has one more.
pub inline fn halves(span: Span) -> (Span, Span)? {
  claim (result is none) == (span.size() <= cell_size)
  claim if result is some((first, second)) {
    span.start == first.start < first.end and first.end == second.start < second.end == span.end
  }

  if span.size() <= cell_size { return none }
  middle = span.start + span.size().ceil_div(2 * cell_size) * cell_size
  (Span { start: span.start, end: middle }, Span { start: middle, end: span.end })
}

// A piece of a span, and how many larger pieces end where it does.
pub data Piece { span: Span, joins: u8 }

// Halves a span again and again, until no piece is larger than `max_size` or a cell.
pub fn pieces(span: Span, max_size: Size) -> List<Piece> {
  var found = List<Piece>()
  add_pieces(Piece { span, joins: 0 }, max_size, edit found)
  found
}

fn add_pieces(piece: Piece, max_size: Size, edit found: List<Piece>) {
  if piece.span.size() > max_size and halves(piece.span) is some((first, second)) {
    add_pieces(Piece { span: first, joins: 0 }, max_size, edit found)
    add_pieces(Piece { span: second, joins: piece.joins + 1 }, max_size, edit found)
  } else {
    found.push(piece)
  }
}

pub fn Area.of_grid(oval: Oval) -> Area {
  Area { columns: Span { start: 0, end: oval.columns }, rows: Span { start: 0, end: oval.rows } }
}

pub inline fn Area.split(self, axis: Axis) -> (Area, Area)? {
  match axis {
    :columns => {
      (left, right) = try halves(@columns)
      (Area { ..self, columns: left }, Area { ..self, columns: right })
    }
    :rows => {
      (top, bottom) = try halves(@rows)
      (Area { ..self, rows: top }, Area { ..self, rows: bottom })
    }
  }
}

// What a tree has for one area.
type Node = split(Axis) | whole(Coding)

// The format's rule: whether this node begins at a bit.
spec fn Node.is_at(self, bytes: [u8], position: Int) -> Bool {
  match self {
    :split(axis) =>
      bit_at(bytes, position) == 1 and bit_at(bytes, position + 1) == Int(axis is :rows)
    :whole(coding) => bit_at(bytes, position) == 0 and coding.is_at(bytes, position + 1)
  }
}

// The size that the planner counts for a node, apart from any codes.
spec fn Node.bits(self) -> Int {
  if self is :whole(coding) { whole_mark_bits + coding.bits(0) } else { split_mark_bits }
}

// Whether a writer has what it had earlier, and then just this node.
spec fn Node.was_added(self, earlier: low_bits.Writer, out: low_bits.Writer) -> Bool {
  out.position() == earlier.position() + @bits() and every bytes: List<u8> {
    if begin_with(bytes, out) {
      begin_with(bytes, earlier) and @is_at(bytes, earlier.position())
    }
  }
}

pub inline fn write_split(axis: Axis, edit out: low_bits.Writer) {
  claim Node.split(axis).was_added(old out, out)

  put_field(1 | (Int(axis) << 1), split_mark_bits, edit out)
}

pub inline fn write_region(coding: Coding, edit out: low_bits.Writer) {
  claim Node.whole(coding).was_added(old out, out)

  put_field(0, whole_mark_bits, edit out)
  coding.write_header(edit out)
}

// Returns the node that begins at a bit, and its size. Returns none if its header is impossible.
inline fn read_node(core: [u8], position: Size) -> (Node, Size)? {
  claim every node: Node {
    if node.is_at(core, position) {
      result is some((found, size)) and found == node and size == node.bits()
    }
  }

  bits = low_bits.peek_at(core, position)
  proof low_bits.right_shift_matches(bits, core, position, 48, 1)
  prove every written: Coding {
    if written.is_at(core, position + 1) { written.is_in(bits >> 1) }
  } by {
    a_word_has_the_header(written, bits >> 1, core, position + 1)
  }

  if bits & 1 == 1 {
    return (:split(if bits & 2 == 0 { :columns } else { :rows }), split_mark_bits)
  }

  (coding, header_bits) = try Coding.read_header(bits >> whole_mark_bits)
  (:whole(coding), whole_mark_bits + header_bits)
}

// Visits the regions of the tree that `core` begins with, and returns how many bits it takes.
// Returns none if it's cut short, a header is impossible, or a single cell is split.
pub inline fn read_tree(whole: Area, core: [u8], visit: fn(Area, Coding)) -> Size? {
  var area = whole, waiting = List<Area>(), position: Size = 0
  loop {
    (node, size) = try read_node(core, position)
    position += size
    match node {
      :split(axis) => {
        (first, second) = try area.split(axis)
        waiting.push(second)
        area = first
      }
      :whole(coding) => {
        if position > core.size * 8 { return none }
        visit(area, coding)
        area = waiting.pop() else return position
      }
    }
  }
}

// Cuts some columns into part of a cell, whole cells and part of a cell. Any of them may be empty.
// The middle span counts cells, and the others columns.
pub inline fn cut_at_cells(columns: Span) -> (Span, Span, Span) {
  Span { start, end } = columns
  first = min(start.round_up(cell_size), end)
  last = max(end - end % cell_size, first)
  (
    Span { start, end: first },
    Span { start: first / cell_size, end: last / cell_size },
    Span { start: last, end },
  )
}
