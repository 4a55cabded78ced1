// Slow and obvious versions of the rules, for tests to compare with. They share only plain data
// types with the real code.
import random
import ./grid { Grid }
import ./oval { Oval, Side }
import ./regions { Area }

pub type SmallSide = Int where 1 <= it <= 48

pub data SmallOval { columns: SmallSide, rows: SmallSide, width: SmallSide?, height: SmallSide? }

// An oval's own width and height are doubled, so that it's often larger than its grid.
pub fn SmallOval.oval(self) -> Oval {
  Oval {
    columns: @columns,
    rows: @rows,
    width: @width.map(half => 2 * half - 1) else @columns,
    height: @height.map(half => 2 * half) else @rows,
  }
}

// Returns the oval that touches all four sides of a grid.
pub fn inscribed(columns: Side, rows: Side) -> Oval {
  Oval { columns, rows, width: columns, height: rows }
}

pub fn is_inside(oval: Oval, x: Int, y: Int) -> Bool {
  if not (0 <= x < oval.columns and 0 <= y < oval.rows) { return false }
  across = i128((2 * x + 1 - oval.columns) * oval.height)
  down = i128((2 * y + 1 - oval.rows) * oval.width)
  edge = i128(oval.width * oval.height)
  across * across + down * down <= edge * edge
}

pub fn is_empty(oval: Oval) -> Bool {
  every y in 0..oval.rows {
    every x in 0..oval.columns { not is_inside(oval, x, y) }
  }
}

pub fn is_core(oval: Oval, x: Int, y: Int) -> Bool {
  every left in 0..=3 {
    every up in 0..=3 { is_inside(oval, x - left, y - up) }
  }
}

pub type NoiseBits = Int where 0 <= it <= 32

// A cubic, with some noise, that's added to the points from one corner down and to the right.
pub data Patch { left: SmallSide, top: SmallSide, weights: [i8; 6], noise_bits: NoiseBits? }

pub type Patches = List<Patch> where it.size <= 4

// A surface that's smooth in places and has seams, so that its best plan has several regions.
pub data Surface { shape: SmallOval, level: i32, patches: Patches, seed: u16 }

// Generated surfaces lean toward tiny ones, so this makes one that's sure to have many cells.
pub fn Surface.enlarged(self) -> Surface {
  var rng = random.new(@seed), patches = List<Patch>()
  for _ in 0..4 {
    var weights = [i8(0); 6]
    for edit weight in weights { weight = i8(rng.below(2) * (rng.below(256) - 128)) }
    noise_bits = [0, 0, 1, 2, rng.below(33)][rng.below(5)]
    patches.push(Patch { left: 1 + rng.below(40), top: 1 + rng.below(40), weights, noise_bits })
  }

  (columns, rows) = (25 + rng.below(24), 25 + rng.below(24))
  shape = SmallOval { columns, rows, width: 12 + rng.below(18), height: 12 + rng.below(18) }
  Surface { ..self, shape, patches }
}

pub fn Surface.grid(self) -> Grid {
  var rng = random.new(@seed)
  Grid.filled_by(@shape.oval(), (x, y) => {
    var height = Int(@level)
    for patch in @patches {
      if x + 1 < patch.left or y + 1 < patch.top { continue }
      for i, term in [x, y, x * x, x * y, y * y * y, x * x * y] {
        height += patch.weights[i] * term
      }

      if patch.noise_bits is some(bits) { height += rng.below(1 << bits) }
    }

    i32.wrap(height)
  })
}

// Returns a surface that's left as plain noise by this order, which therefore suits it best.
pub fn summed_noise(across: Int, down: Int, noise_bits: NoiseBits) -> Grid {
  var rng = random.new(1), grid = Grid.filled_by(inscribed(61, 37), (_, _) => 0)
  for y in 3..grid.oval.rows {
    for x in 3..grid.oval.columns {
      height = rng.below(1 << noise_bits) - residual(grid, x, y, across, down)
      grid.points[y * grid.oval.columns + x] = i32.wrap(height)
    }
  }

  grid
}

// Takes the differences exactly, and keeps the low 32 bits only at the end.
pub fn residual(grid: Grid, x: Int, y: Int, across: Int, down: Int) -> i32 {
  i32.wrap(exact_residual(grid, x, y, across, down))
}

fn exact_residual(grid: Grid, x: Int, y: Int, across: Int, down: Int) -> Int {
  if across > 0 {
    exact_residual(grid, x, y, across - 1, down) - exact_residual(grid, x - 1, y, across - 1, down)
  } else if down > 0 {
    exact_residual(grid, x, y, 0, down - 1) - exact_residual(grid, x, y - 1, 0, down - 1)
  } else {
    grid.points[y * grid.oval.columns + x]
  }
}

pub fn core_residuals(grid: Grid, area: Area, across: Int, down: Int) -> List<i32> {
  core_points(grid.oval, area).map(((x, y)) => residual(grid, x, y, across, down))
}

fn core_points(oval: Oval, area: Area) -> List<(Int, Int)> {
  var points = List<(Int, Int)>()
  for y in area.rows.start..area.rows.end {
    for x in area.columns.start..area.columns.end {
      if is_core(oval, x, y) { points.push((x, y)) }
    }
  }

  points
}

// Each point's sixteen residuals, by row and column. A point that isn't in the core has none.
pub type Costs { residuals: List<List<List<i32>>> }

pub fn Costs.new(grid: Grid) -> Costs {
  Costs {
    residuals: List.filled_by(grid.oval.rows, y => List.filled_by(grid.oval.columns, x => {
      count = if is_core(grid.oval, x, y) { 16 } else { 0 }
      List.filled_by(count, order => residual(grid, x, y, order / 4, order % 4))
    })),
  }
}

// Returns the fewest bits that an area can take as one region, with its mark and its header.
pub fn Costs.whole_bits(self, area: Area) -> Int { @best_header(area).region_bits }

pub data Header { order: Int, width: Int, base: Int, base_bits: Int, region_bits: Int }

// A tie goes to the first order.
pub fn Costs.best_header(self, area: Area) -> Header {
  headers = List.filled_by(16, order => {
    var values = List<Int>()
    for row in @residuals[area.rows.start..area.rows.end] {
      for point in row[area.columns.start..area.columns.end] {
        if not point.is_empty() { values.push(point[order]) }
      }
    }

    (low, high) = (values.min() else 0, values.max() else 0)
    var width = 0, base_bits = 1
    while high - low >= 1 << width { width += 1 }
    while not (-(1 << (base_bits - 1)) <= low < 1 << (base_bits - 1)) { base_bits += 1 }
    region_bits = 1 + 4 + 6 + 5 + base_bits + values.size * width
    Header { order, width, base: low, base_bits, region_bits }
  })

  headers.sorted_by(header => header.region_bits)[0]
}
