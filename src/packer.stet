// Packs a raw grid, which it reads twice: once to plan the regions, and once to write their codes.
// The rows are divided into *shares*, so that several processors can work at once. In each pass,
// a share reads its own rows and the three above them.
//
// Residuals of one lens, summed from the heights of another, would give heights that neither had.
// So all the readings of a row have to agree.
import cores as processors  // Elsewhere, a core is part of the oval.
import cursor/low_bits
import ./band_codings { BandCodings }
import ./bit_list { BitList }
import ./coding { Coding }
import ./container { Seal }
import ./core_writer
import ./grid { bytes_per_point }
import ./outside
import ./oval { Outline, Oval, Span }
import ./planner { Planner, Solved }
import ./regions { Area, Axis, Piece, cell_size }
import ./rim
import ./steps { Plan, Strips, Walker }
import ./sweep { Sweep }
import ./window { Changed, Fingerprint, Window }

// A share has up to this many points, or this many rows if that's more.
const share_points = 1 << 18
const share_rows = 128

const no_core = Span { start: 0, end: 0 }

// Divides a grid's rows into shares. Any other pieces from halving them give the same packed file.
pub fn shares_for(oval: Oval) -> List<Piece> {
  regions.pieces(Area.of_grid(oval).rows, max(share_points / oval.columns, share_rows))
}

// `read` fills a buffer from an offset in the raw grid, and `add` adds packed bytes to the sink.
pub fn pack<S: Owned, E: Copy>(
  oval: Oval,
  shares: [Piece],
  read: concurrent fn(Size, edit [u8]) fails E,
  take sink: S,
  add: concurrent fn(edit S, [u8]) fails E,
) -> S {
  FirstPass { plan, front, fingerprints } = first_pass(oval, shares, read)
  for i in 1..fingerprints.size {
    if fingerprints[i].above != fingerprints[i - 1].last { fail Changed {} }
  }

  var seal = Seal {}
  seal.cover(front)
  add(edit sink, front)

  var parts: List<Part> = [:tree]
  for i, share in shares { parts.push(:codes(share.span, fingerprints[i])) }
  var output = processors.fold(
    parts,
    :in_order,
    Output { sink, seal },
    part => match part {
      :tree => write_tree(oval, plan)
      :codes(rows, planned_for) => write_codes(oval, plan, rows, planned_for, read)
    },
    (edit so_far, take bits) => {
      so_far.bits.add(bits.bytes, 0, bits.count)
      so_far.core_bits += bits.count
      so_far.drain(add)
    },
  )

  // The splits were chosen by these sizes, and the front has promised their total.
  if output.core_bits != plan.bits { panic("the core didn't take the bits that were planned") }
  output.bits.pad()
  output.drain(add)
  add(edit output.sink, output.seal.bytes())
  take output.sink
}

// Does the same for a raw grid that's in memory.
pub fn pack_from_memory<S: Owned, E: Copy>(
  oval: Oval,
  raw: [u8],
  take sink: S,
  add: concurrent fn(edit S, [u8]) fails E,
) -> S {
  pack(
    oval,
    shares_for(oval),
    (at, edit into) => into.copy_from(raw[at..at + into.size]),
    sink,
    add,
  ) catch Changed(_) {
    panic("a grid in memory can't change")
  }
}

// A part of the core section.
type Part = tree | codes(Span, Fingerprint)

data Output<S> { sink: S, seal: Seal, bits: BitList = BitList {}, core_bits: Size = 0 }

fn Output.drain<S, E>(edit self, add: fn(edit S, [u8]) fails E) {
  @bits.drain(bytes => {
    @seal.cover(bytes)
    add(edit @sink, bytes)
  })
}

// What the first pass finds in one share's rows, and in all the rows so far.
data Finding { slab: Solved, joins: u8, runs: outside.Writer, rim: List<u8>, read: Fingerprint }
data Findings { planner: Planner, runs: outside.Writer, rim: List<u8>, read: List<Fingerprint> }

// `front` is the packed file as far as its core section, and there's a fingerprint for each share.
pub data FirstPass { plan: Plan, front: List<u8>, fingerprints: List<Fingerprint> }

pub fn first_pass<E: Copy>(
  oval: Oval,
  shares: [Piece],
  read: concurrent fn(Size, edit [u8]) fails E,
) -> FirstPass {
  strips = Strips(oval.columns)
  var all = processors.fold(
    shares,
    :in_order,
    Findings { planner: Planner(strips), runs: outside.Writer(), rim: [], read: [] },
    share => examine(oval, share, Planner(strips), read),
    (edit so_far, take found) => {
      so_far.runs.append(found.runs)
      so_far.rim.extend(found.rim)
      so_far.read.push(found.read)
      so_far.planner.add(take found.slab, found.joins)
    },
  )

  plan = (take all.planner).plan()
  front = container.front(oval, (take all.runs).finish(), all.rim, plan.bits.ceil_div(8))
  FirstPass { plan, front, fingerprints: take all.read }
}

fn examine<E>(
  oval: Oval,
  share: Piece,
  take planner: Planner,
  read: fn(Size, edit [u8]) fails E,
) -> Finding {
  var window = Window(oval, share.span), outline = Outline(oval, share.span.start)
  var runs = outside.Writer(), rim_bytes = List<u8>()
  for band in regions.pieces(share.span, cell_size) {
    window.move_to(band.span.start, read)
    rows = window.heights_at(band.span.start)
    var spans = [no_core; cell_size]
    for y in band.span.start..band.span.end {
      (row, shape) = (rows.raw(y), outline.next())
      runs.add(row[..shape.inside.start * bytes_per_point])
      runs.add(row[shape.inside.end * bytes_per_point..])
      rim.write(row, shape, edit rim_bytes)
      spans[y % cell_size] = shape.core
    }

    planner.add_cells(rows, spans, band.joins)
  }

  Finding {
    slab: planner.finish(),
    joins: share.joins,
    runs,
    rim: rim_bytes,
    read: window.fingerprint(),
  }
}

data TreeWriter { out: low_bits.Writer }

TreeWriter is Walker {
  fn split(edit self, axis: Axis) { regions.write_split(axis, edit @out) }

  fn region(edit self, _area: Area, coding: Coding) { regions.write_region(coding, edit @out) }
}

// Collects regions as if none began above the row `top`.
data Collector { top: Size, sweep: Sweep }

Collector is Walker {
  fn split(edit self, _axis: Axis) {}

  fn region(edit self, area: Area, coding: Coding) {
    @sweep.add(area.columns, max(area.rows.start, @top), coding)
  }
}

fn write_tree(oval: Oval, plan: Plan) -> BitList {
  var tree = TreeWriter { out: low_bits.Writer() }
  plan.walk(Area.of_grid(oval), Area.of_grid(oval).rows, edit tree)
  count = tree.out.out.size * 8 + tree.out.pending
  BitList { bytes: (take tree.out).finish(), count }
}

fn write_codes<E>(
  oval: Oval,
  plan: Plan,
  rows: Span,
  planned_for: Fingerprint,
  read: fn(Size, edit [u8]) fails E,
) -> BitList {
  var found = Collector { top: rows.start, sweep: Sweep(oval) }
  plan.walk(Area.of_grid(oval), rows, edit found)

  var window = Window(oval, rows)
  var outline = Outline(oval, rows.start)
  var codings = BandCodings(oval.columns)
  var scratch = List<u8>(), out = BitList {}
  for y in rows.start..rows.end by cell_size {
    found.sweep.each_starting_at(y, (columns, coding) => codings.set(columns, coding))
    codings.find_runs()
    window.move_to(y, read)
    var spans = [no_core; cell_size]
    for row in 0..min(cell_size, rows.end - y) { spans[row] = outline.next().core }
    core_writer.write_band(codings, window.heights_at(y), spans, edit scratch, edit out)
  }

  if window.fingerprint() != planned_for { fail Changed {} }
  out
}
