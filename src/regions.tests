import random
import ./band_codings { BandCodings }
import ./differences { Order }
import ./model
import ./sweep { Sweep }
import ./trees { Tree }

fn random_tree(area: Area, edit rng: random.Rng) -> Tree {
  axis = Axis.all[rng.below(2)]
  if rng.below(5) > 0 and area.split(axis) is some((first, second)) {
    return :split(axis, random_tree(first, edit rng), random_tree(second, edit rng))
  }

  order = Order.from_number(rng.below(16))
  :whole(Coding { order, width: u8(rng.below(33)), base: i32.wrap(rng.below(1 << 32)) })
}

expect halves(Span { start: 8, end: 16 }) is none

expect halves(Span { start: 8, end: 25 })
  == (Span { start: 8, end: 24 }, Span { start: 24, end: 25 })

test "a tree reads back the same" (small: model.SmallOval, seed: u16) {
  area = Area.of_grid(small.oval())
  var rng = random.new(seed), out = low_bits.Writer()
  tree = random_tree(area, edit rng)
  tree.write(edit out)
  written = out.finish()
  var found = List<Region>()
  bits = read_tree(area, written, (part, coding) => found.push(Region { area: part, coding }))
  expect bits?.ceil_div(8) == written.size
  expect found.sorted_by(region => region.area.rows.start) == tree.regions(area)
}

test "a tree that splits a single cell is refused" {
  expect read_tree(Area.of_grid(model.inscribed(65_535, 65_535)), [0xff; 100], (_, _) => {}) is none
}

test "a sweep gives each point to the one region that holds it" (
  small: model.SmallOval,
  seed: u16,
) {
  oval = small.oval()
  var rng = random.new(seed), sweep = Sweep(oval), band = BandCodings(oval.columns)
  regions = random_tree(Area.of_grid(oval), edit rng).regions(Area.of_grid(oval))
  for region in regions {
    sweep.add(region.area.columns, region.area.rows.start, region.coding)
  }

  for y in 0..oval.rows {
    if y % cell_size == 0 {
      sweep.each_starting_at(y, (columns, coding) => band.set(columns, coding))
      band.find_runs()
    }

    inside = oval.inside(y)
    cells = Span { start: inside.start / cell_size, end: inside.end.ceil_div(cell_size) }
    var next = cells.start
    band.each_run(cells, run => {
      expect run.start == next
      for x in run.start * cell_size..min(run.end * cell_size, oval.columns) {
        holders = regions.filter(other => other.area.columns.has(x) and other.area.rows.has(y))
        expect holders.map(region => region.coding) == [band.coding(x / cell_size)]
        band.with_kind(run.start, (across, down, is_narrow) => {
          expect Order { across, down } == holders[0].coding.order
          expect is_narrow == (holders[0].coding.width <= 4)
        })
      }

      next = run.end
    })

    expect next == cells.end
  }
}
