// Made-up lenses to try the packer on. Each is 70 mm across, with its heights in nanometers.
import ./grid { Grid }
import ./oval { Oval }

const diameter_mm = 70.0
const nanometers_per_mm = 1_000_000.0

pub type Design = toric | progressive | bifocal

// The points outside the oval are 0.
pub fn lens(design: Design, oval: Oval) -> Grid {
  half_step_mm = diameter_mm / F64(2 * max(oval.width, oval.height))
  shapes = oval.row_shapes()
  Grid.filled_by(oval, (column, row) => {
    if not shapes[row].inside.has(column) { return 0 }
    x = F64(2 * column + 1 - oval.columns) * half_step_mm
    y = F64(2 * row + 1 - oval.rows) * half_step_mm
    height = (design.height_mm(x, y) * nanometers_per_mm).round()
    i32(height.to_int() else panic("every design is finite inside its oval"))
  })
}

// x and y are in millimeters, to the right of the center and below it.
fn Design.height_mm(self, x: F64, y: F64) -> F64 {
  match self {
    :toric => base_curve(x, y)
    :progressive => base_curve(x, y) + corridor(x, y)
    :bifocal => base_curve(x, y) + reading_segment(x, y)
  }
}

// A surface with radii of 120 mm and 95 mm, whose axes are turned by 20 degrees.
fn base_curve(x: F64, y: F64) -> F64 {
  (cosine, sine) = (0.93969, 0.34202)
  (u, v) = (x * cosine + y * sine, y * cosine - x * sine)
  (slope_u, slope_v) = (u / 120.0, v / 95.0)
  (u * slope_u + v * slope_v) / (1.0 + (1.0 - slope_u * slope_u - slope_v * slope_v).sqrt())
}

// Curvature that comes in smoothly toward the bottom of the lens.
fn corridor(x: F64, y: F64) -> F64 { (x * x + y * y) / 500.0 / (1.0 + ((6.0 - y) / 4.0).exp()) }

// A 28 mm flat-top segment, which has a crease around its arc and a ledge along its top.
fn reading_segment(x: F64, y: F64) -> F64 {
  if y < 4.0 {
    0.0
  } else {
    max(14.0 * 14.0 - x * x - (y - 9.0) * (y - 9.0), 0.0) / 500.0
  }
}
