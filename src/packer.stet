// Packs a grid.
import parallel
import cursor/low_bits
import ./container { Sections }
import ./differences
import ./grid { Grid }
import ./outside
import ./oval { RowShape, Span }
import ./planner
import ./regions { Area, Region, Sweep, Tree }
import ./rim

// The rows are coded in this many batches, which the cores share.
const batch_count = 16

pub fn pack(grid: Grid) -> List<u8> {
  shapes = grid.oval.row_shapes()
  var runs = outside.Writer(), rim_bytes = List<u8>()
  for y, shape in shapes {
    row = grid.row(y)
    runs.add(row[..shape.inside.start])
    runs.add(row[shape.inside.end..])
    rim.write(row, shape, edit rim_bytes)
  }

  outside_bytes = runs.finish()
  core = write_core(grid, shapes, planner.plan(grid, shapes).tree)
  Sections { oval: grid.oval, outside: outside_bytes, rim: rim_bytes, core }.seal()
}

fn write_core(grid: Grid, shapes: [RowShape], tree: Tree) -> List<u8> {
  regions = tree.regions(Area.of_grid(grid.oval))
  batches = parallel.filled_by(batch_count, i => {
    rows = Span { start: shapes.size * i / batch_count, end: shapes.size * (i + 1) / batch_count }
    write_codes(grid, shapes, regions, rows)
  })

  // The batches are joined with no padding between them.
  var out = low_bits.Writer()
  tree.write(edit out)
  for batch in batches {
    for at in 0..batch.out.size by 4 { out.put(batch.out.load_le32(at), 32) }
    out.put(Int(batch.buffer), batch.pending)
  }

  out.finish()
}

simd fn write_codes(
  grid: Grid,
  shapes: [RowShape],
  regions: [Region],
  rows: Span,
) -> low_bits.Writer {
  var out = low_bits.Writer()
  var sweep = Sweep(grid.oval), residuals = List.filled(grid.oval.columns, i32(0))
  for y in rows.start..rows.end {
    sweep.cross(regions, y, shapes[y].core, (region, share) => {
      differences.residuals(grid, y, share, region.coding.order, edit residuals)
      region.coding.write_codes(residuals[..share.size()], edit out)
    })
  }

  out
}
