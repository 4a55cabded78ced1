// Packs a grid.
import cursor/low_bits
import ./container { Sections }
import ./differences
import ./grid { Grid }
import ./outside
import ./oval { RowShape }
import ./planner
import ./regions { Area, Sweep, Tree }
import ./rim

pub fn pack(grid: Grid) -> List<u8> {
  shapes = grid.oval.row_shapes()
  var runs = outside.Writer(), rim_bytes = List<u8>()
  for y, shape in shapes {
    row = grid.row(y)
    runs.add(row[..shape.inside.start])
    runs.add(row[shape.inside.end..])
    rim.write(row, shape, edit rim_bytes)
  }

  outside_bytes = runs.finish()
  core = write_core(grid, shapes, planner.plan(grid, shapes).tree)
  Sections { oval: grid.oval, outside: outside_bytes, rim: rim_bytes, core }.seal()
}

simd fn write_core(grid: Grid, shapes: [RowShape], tree: Tree) -> List<u8> {
  var out = low_bits.Writer()
  tree.write(edit out)

  regions = tree.regions(Area.of_grid(grid.oval))
  var sweep = Sweep(grid.oval), residuals = List.filled(grid.oval.columns, i32(0))
  for y, shape in shapes {
    sweep.cross(regions, y, shape.core, (region, share) => {
      differences.residuals(grid, y, share, region.coding.order, edit residuals)
      region.coding.write_codes(residuals[..share.size()], edit out)
    })
  }

  out.finish()
}
