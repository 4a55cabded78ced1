import ./coding { Coding }
import ./differences { Order }
import ./grid { Grid }
import ./in_memory
import ./model
import ./oval { Oval }
import ./regions { Area, Axis }
import ./trees { Tree }

data Planned { tree: Tree, bits: Size }

fn plan_of(grid: Grid) -> Planned {
  plan = in_memory.plan(grid)
  Planned { tree: Tree.of_plan(plan, Area.of_grid(grid.oval)), bits: plan.bits }
}

// Returns a tree's size by the model, and checks that each of its splits pays.
fn checked_bits(tree: Tree, area: Area, costs: model.Costs) -> Int {
  :split(axis, first, second) = tree else return costs.whole_bits(area)
  pieces = area.split(axis) else panic("a cell was split")
  bits = 2 + checked_bits(first, pieces.0, costs) + checked_bits(second, pieces.1, costs)
  expect bits < costs.whole_bits(area)
  bits
}

fn least_bits(area: Area, costs: model.Costs, edit known: Map<Area, Int>) -> Int {
  if known.get(area) is some(bits) { return bits }
  var least = costs.whole_bits(area)
  for axis in Axis.all {
    (first, second) = area.split(axis) else continue
    pieces = least_bits(first, costs, edit known) + least_bits(second, costs, edit known)
    least = min(least, 2 + pieces)
  }

  known[area] = least
  least
}

test "every split pays, and no other tree is smaller" (surface: model.Surface) {
  grid = each(surface, surface.enlarged()).grid()
  (planned, area, costs) = (plan_of(grid), Area.of_grid(grid.oval), model.Costs(grid))
  expect planned.bits == checked_bits(planned.tree, area, costs)
  var known = Map<Area, Int>()
  expect planned.bits == least_bits(area, costs, edit known)
}

test "a paraboloid is one region, with nothing left of its heights" {
  bowl = Grid.filled_by(model.inscribed(256, 192), (x, y) => i32(5 * x * x + 7 * y * y))
  expect plan_of(bowl).tree
    == :whole(Coding { order: Order { across: 0, down: 3 }, width: 0, base: 0 })
}

test "each side of a seam gets the order that suits it" {
  // The left is rough from row to row, and the right from column to column.
  oval = Oval { columns: 64, rows: 32, width: 999, height: 999 }
  grid = Grid.filled_by(oval, (x, y) => i32((if x < 29 { y } else { x }).pow(5) % 101))
  regions = plan_of(grid).tree.regions(Area.of_grid(oval))
  expect regions.map(region => (region.area.columns.start, region.coding.width > 0))
    == [(0, false), (16, false), (24, true), (32, false)]
  expect regions[0].coding.order == Order { across: 1, down: 0 }
  expect regions[3].coding.order == Order { across: 0, down: 1 }
}
