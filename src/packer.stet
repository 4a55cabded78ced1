// Packs a grid.
import cores
import parallel
import cursor/low_bits
import ./coding { Coding }
import ./container { Sections }
import ./differences
import ./grid { Grid }
import ./outside
import ./oval { Outline, RowShape, Span }
import ./planner { Planner, Solved }
import ./regions { Area, Axis, Region, Sweep, cell_size }
import ./rim
import ./steps { Plan, Strips, Walker }
import ./window { Window }

// The rows are coded in this many batches, which the cores share.
const batch_count = 16

pub fn pack(grid: Grid) -> List<u8> {
  shapes = grid.oval.row_shapes()
  var runs = outside.Writer(), rim_bytes = List<u8>()
  for y, shape in shapes {
    row = grid.row(y)
    runs.add(row[..shape.inside.start])
    runs.add(row[shape.inside.end..])
    rim.write(row, shape, edit rim_bytes)
  }

  outside_bytes = runs.finish()
  core = write_core(grid, shapes, plan(grid))
  Sections { oval: grid.oval, outside: outside_bytes, rim: rim_bytes, core }.seal()
}

// The cores share jobs of up to this many points, or this many rows if that's more.
const job_points = 1 << 18
const job_rows = 128

pub fn plan(grid: Grid) -> Plan {
  strips = Strips(grid.oval.columns)
  jobs = regions.pieces(Area.of_grid(grid.oval).rows, max(job_points / grid.oval.columns, job_rows))
  cores
    .fold(
      jobs,
      :in_order,
      Planner(strips),
      job => (solve(grid, job.span, Planner(strips)), job.joins),
      (edit planner, take done) => planner.add(take done.0, done.1),
    )
    .plan()
}

fn solve(grid: Grid, rows: Span, take planner: Planner) -> Solved {
  var window = Window(grid.oval, rows), outline = Outline(grid.oval, rows.start)
  for band in regions.pieces(rows, cell_size) {
    window.move_to(band.span.start, (at, edit raw) => grid.read(at, edit raw))
    var spans = [Span { start: 0, end: 0 }; cell_size]
    for row in 0..band.span.size() { spans[row] = outline.next().core }
    planner.add_cells(window.band(band.span.start), spans, band.joins)
  }

  planner.finish()
}

data TreeWriter { out: low_bits.Writer, regions: List<Region> = [] }

TreeWriter is Walker {
  fn split(edit self, axis: Axis) { regions.write_split(axis, edit @out) }

  fn region(edit self, area: Area, coding: Coding) {
    regions.write_region(coding, edit @out)
    @regions.push(Region { area, coding })
  }
}

fn write_core(grid: Grid, shapes: [RowShape], planned: Plan) -> List<u8> {
  var tree = TreeWriter { out: low_bits.Writer() }
  planned.walk(Area.of_grid(grid.oval), Area.of_grid(grid.oval).rows, edit tree)
  tree.regions.sort_by_int(region => region.area.rows.start)
  batches = parallel.filled_by(batch_count, i => {
    rows = Span { start: shapes.size * i / batch_count, end: shapes.size * (i + 1) / batch_count }
    write_codes(grid, shapes, tree.regions, rows)
  })

  // The batches are joined with no padding between them.
  var out = take tree.out
  for batch in batches {
    for at in 0..batch.out.size by 4 { out.put(batch.out.load_le32(at), 32) }
    out.put(Int(batch.buffer), batch.pending)
  }

  out.finish()
}

simd fn write_codes(
  grid: Grid,
  shapes: [RowShape],
  regions: [Region],
  rows: Span,
) -> low_bits.Writer {
  var out = low_bits.Writer()
  var sweep = Sweep(grid.oval), residuals = List.filled(grid.oval.columns, i32(0))
  for y in rows.start..rows.end {
    sweep.cross(regions, y, shapes[y].core, (region, share) => {
      differences.residuals(grid, y, share, region.coding.order, edit residuals)
      region.coding.write_codes(residuals[..share.size()], edit out)
    })
  }

  out
}
