import ./coding { Coding }
import ./differences { Order }
import ./grid { Grid }
import ./in_memory
import ./model
import ./window { Window }

test "residuals match differences taken one at a time" (surface: model.Surface, order: Order) {
  grid = surface.grid()
  var window = Window(grid.oval, Span { start: 0, end: grid.oval.rows })
  for y, shape in grid.oval.row_shapes() {
    top = y - y % cell_size
    window.move_to(top, (at, edit raw) => in_memory.read(grid, at, edit raw))
    for x in shape.core.start..shape.core.end {
      cell = residuals(window.heights_at(top), x - x % cell_size, order.across, order.down)
      expect cell[y - top][x % cell_size] == model.residual(grid, x, y, order.across, order.down)
    }
  }
}

// Codes the second band of a level grid that has one bump, without differences and from a base
// of 0.
fn write_bump(at: (Int, Int), bump: i32, width: Width, cores: Cores) {
  (all, rows) = (Span { start: 0, end: 24 }, Span { start: 8, end: 16 })
  grid = Grid.filled_by(model.inscribed(24, 16), (x, y) => if (x, y - 8) == at { bump } else { 0 })
  var window = Window(grid.oval, rows)
  var band = BandCodings(24)
  var scratch = List<u8>()
  var out = BitList {}
  window.move_to(8, (offset, edit raw) => in_memory.read(grid, offset, edit raw))
  band.set(all, Coding { order: Order { across: 0, down: 0 }, width, base: 0 })
  band.find_runs()
  write_band(band, window.heights_at(8), cores, edit scratch, edit out)
}

test "a code that doesn't fit is refused at each core point, and nowhere else" {
  (width, row) = (Width(each(0, 4, 5, 31)), each(0..cell_size))
  var cores = [Span { start: 0, end: 0 }; cell_size]
  for y, edit core in cores { core = Span { start: 3 + y % 4, end: 17 + y } }
  for x in 0..24 {
    expect write_bump((x, row), i32((1 << width) - 1), width, cores) succeeds
    for misfit in [i32.wrap(1 << width), -1] {
      if cores[row].has(x) {
        expect write_bump((x, row), misfit, width, cores) fails Changed {}
      } else {
        expect write_bump((x, row), misfit, width, cores) succeeds
      }
    }
  }
}
