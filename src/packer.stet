// Packs a grid.
import cores
import cursor/low_bits
import ./band { Band }
import ./bit_list { BitList }
import ./coding { Coding }
import ./container { Sections }
import ./core_writer
import ./grid { Grid }
import ./outside
import ./oval { Outline, Oval, Span }
import ./planner { Planner, Solved }
import ./regions { Area, Axis, cell_size }
import ./rim
import ./steps { Plan, Strips, Walker }
import ./survey { Cores }
import ./sweep { Sweep }
import ./window { Window }

pub fn pack(grid: Grid) -> List<u8> {
  shapes = grid.oval.row_shapes()
  var runs = outside.Writer(), rim_bytes = List<u8>()
  for y, shape in shapes {
    row = grid.row(y)
    runs.add(row[..shape.inside.start])
    runs.add(row[shape.inside.end..])
    rim.write(row, shape, edit rim_bytes)
  }

  outside_bytes = runs.finish()
  core = write_core(grid, plan(grid))
  Sections { oval: grid.oval, outside: outside_bytes, rim: rim_bytes, core }.seal()
}

// The cores share jobs of up to this many points, or this many rows if that's more.
const job_points = 1 << 18
const job_rows = 128

pub fn plan(grid: Grid) -> Plan {
  strips = Strips(grid.oval.columns)
  jobs = regions.pieces(Area.of_grid(grid.oval).rows, max(job_points / grid.oval.columns, job_rows))
  cores
    .fold(
      jobs,
      :in_order,
      Planner(strips),
      job => (solve(grid, job.span, Planner(strips)), job.joins),
      (edit planner, take done) => planner.add(take done.0, done.1),
    )
    .plan()
}

fn solve(grid: Grid, rows: Span, take planner: Planner) -> Solved {
  var window = Window(grid.oval, rows), outline = Outline(grid.oval, rows.start)
  for band in regions.pieces(rows, cell_size) {
    window.move_to(band.span.start, (at, edit raw) => grid.read(at, edit raw))
    planner.add_cells(window.band(band.span.start), next_cores(edit outline, band.span), band.joins)
  }

  planner.finish()
}

fn next_cores(edit outline: Outline, rows: Span) -> Cores {
  var spans = [Span { start: 0, end: 0 }; cell_size]
  for row in 0..rows.size() { spans[row] = outline.next().core }
  spans
}

data TreeWriter { out: low_bits.Writer }

TreeWriter is Walker {
  fn split(edit self, axis: Axis) { regions.write_split(axis, edit @out) }

  fn region(edit self, _area: Area, coding: Coding) { regions.write_region(coding, edit @out) }
}

// Collects regions as if none began above the row `top`.
data Collector { top: Size, sweep: Sweep }

Collector is Walker {
  fn split(edit self, _axis: Axis) {}

  fn region(edit self, area: Area, coding: Coding) {
    @sweep.add(area.columns, max(area.rows.start, @top), coding)
  }
}

fn write_core(grid: Grid, planned: Plan) -> List<u8> {
  jobs = regions.pieces(Area.of_grid(grid.oval).rows, max(job_points / grid.oval.columns, job_rows))
  var parts: List<Span?> = [none]
  for job in jobs { parts.push(job.span) }
  var bits = cores.fold(
    parts,
    :in_order,
    BitList {},
    part => {
      if part is some(rows) {
        write_codes(grid, planned, rows)
      } else {
        write_tree(grid.oval, planned)
      }
    },
    (edit all, take part) => all.add(part.bytes, 0, part.count),
  )

  bits.pad()
  bits.bytes.truncate(bits.count / 8)
  bits.bytes
}

fn write_tree(oval: Oval, planned: Plan) -> BitList {
  var tree = TreeWriter { out: low_bits.Writer() }
  planned.walk(Area.of_grid(oval), Area.of_grid(oval).rows, edit tree)
  count = tree.out.out.size * 8 + tree.out.pending
  BitList { bytes: (take tree.out).finish(), count }
}

fn write_codes(grid: Grid, planned: Plan, rows: Span) -> BitList {
  oval = grid.oval
  var found = Collector { top: rows.start, sweep: Sweep(oval) }
  planned.walk(Area.of_grid(oval), rows, edit found)

  var window = Window(oval, rows), outline = Outline(oval, rows.start), band = Band(oval.columns)
  var scratch = List<u8>(), out = BitList {}
  for y in rows.start..rows.end by cell_size {
    found.sweep.each_starting_at(y, (columns, coding) => band.set(columns, coding))
    band.find_runs()
    window.move_to(y, (at, edit raw) => grid.read(at, edit raw))
    spans = next_cores(edit outline, Span { start: y, end: min(y + cell_size, rows.end) })
    core_writer.write_band(band, window.band(y), spans, edit scratch, edit out)
  }

  out
}
