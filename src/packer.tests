import random
import ./grid { Grid }
import ./in_memory
import ./model
import ./oval { Oval }
import ./plain_reader
import ./plain_writer
import ./samples { Design }

test "a small plane, worked by hand" {
  plane = Grid.filled_by(Oval { columns: 5, rows: 4, width: 9, height: 9 }, (x, y) => {
    i32(10 + x + 2 * y)
  })

  packed = in_memory.pack(plane)
  sections = container.open(packed)
  expect sections.outside == []
  expect sections.rim == [20, 2, 0, 0, 0, 24, 2, 0, 0, 0, 28, 2, 0, 0, 0, 32, 2, 0]

  // One region, differenced twice down, with a width and a base of 0.
  expect sections.core == [0b00_10_0, 0, 0]
}

test "what's outside the oval changes nothing that's stored for the inside" (
  surface: model.Surface,
  seed: u16,
) {
  grid = each(surface, surface.enlarged()).grid()
  var rng = random.new(seed)
  littered = Grid.filled_by(grid.oval, (x, y) => {
    if model.is_inside(grid.oval, x, y) { grid.row(y)[x] } else { i32.wrap(rng.below(1 << 32)) }
  })

  (first, second) = (in_memory.pack(grid), in_memory.pack(littered))
  expect container.open(first).rim == container.open(second).rim
  expect container.open(first).core == container.open(second).core
}

test "the core takes the space that its plan counted on" (surface: model.Surface) {
  grid = each(surface, surface.enlarged()).grid()
  packed = in_memory.pack(grid)
  planned = in_memory.plan(grid)
  expect container.open(packed).core.size == planned.bits.ceil_div(8)
}

test "a plain reader of the format gets every point back" (surface: model.Surface) {
  grid = each(surface, surface.enlarged()).grid()
  expect plain_reader.unpack(in_memory.pack(grid)) == grid
}

test "a plain packer writes the same bytes" (surface: model.Surface) {
  grid = each(surface, surface.enlarged()).grid()
  expect in_memory.pack(grid) == plain_writer.pack(grid)
}

test "a plain packer writes the same bytes for lenses, in nanometers and in micrometers" {
  (lens, unit) = (samples.lens(each(Design.all), model.inscribed(101, 75)), each(1, 1000))
  grid = Grid { ..lens, points: lens.points.map(height => height / i32(unit)) }
  expect in_memory.pack(grid) == plain_writer.pack(grid)
}

test "a plain packer writes the same bytes for a long, rough lens with litter outside it" {
  set_time_limit(120s)
  oval = each(model.inscribed(299, 30), Oval { columns: 30, rows: 299, width: 25, height: 260 })
  var rng = random.new(1)
  grid = Grid.filled_by(oval, (x, y) => {
    noise_bits = if model.is_inside(oval, x, y) {
      [0, 0, 1, 3, 9, 32][(x / 21 + y / 13) % 6]
    } else {
      32
    }

    i32.wrap(99_991 * (x * x + y * y) + rng.below(1 << noise_bits))
  })

  expect in_memory.pack(grid) == plain_writer.pack(grid)
}

test "the size of the shares makes no difference" (surface: model.Surface) {
  grid = surface.enlarged().grid()
  expect in_memory.pack(grid, share_rows: each(8, 16, 48)) == in_memory.pack(grid)
}

test "a grid that's too wide for its window to hold at once" {
  grid = samples.lens(:bifocal, model.inscribed(each(701, 1031), 35))
  expect plain_reader.unpack(in_memory.pack(grid, share_rows: 35)) == grid
}

// A raw file with no modification time. Each bit of `turns` says which of two grids a read finds.
shared type Flicker { turns: Size }

fn Flicker.next(edit self) -> Size { replace(edit @turns, @turns / 2) % 2 }

shared port Turns = Flicker { next }

// There are three shares, and each reads once in each pass.
fn pack_flickering(grids: [Grid; 2], turns: Size) -> List<u8> {
  oval = grids[0].oval
  with Turns = Flicker { turns } {
    pack(
      oval,
      regions.pieces(Area.of_grid(oval).rows, cell_size),
      (at, edit raw) => in_memory.read(grids[Turns.next()], at, edit raw),
      List<u8>(),
      (edit out, bytes) => out.extend(bytes),
    )
  }
}

fn slope(bump: fn(Int, Int) -> Int) -> Grid {
  Grid.filled_by(model.inscribed(40, 24), (x, y) => i32(900 * y + (x * y) % 7 + bump(x, y)))
}

test "a grid that changes between any two reads is refused, or packed as one lens" {
  // A new surface, a new level, and one new point: above a share, within one, and outside the oval.
  other = each(
    slope((x, y) => (x * 7 + y).pow(3) % 1009),
    slope((_, _) => 1000),
    slope((x, y) => Int(x == 21 and y == 7)),
    slope((x, y) => Int(x == 21 and y == 19)),
    slope((x, y) => Int(x == 0 and y == 0)),
  )

  (grids, turns) = ([slope((_, _) => 0), other], each(0..64))
  packed = pack_flickering(grids, turns) catch Changed(_) {
    expect 0 < turns < 63
    return
  }

  expect grids.any(grid => packed == in_memory.pack(grid))
}

test "a share that always finds other rows above it than the share before did is refused" {
  (grid, raised) = (slope((_, _) => 0), slope((_, y) => y * y))
  shares = regions.pieces(Area.of_grid(grid.oval).rows, 16)
  expect pack(
    grid.oval,
    shares,
    (at, edit raw) => in_memory.read(if at == 0 { grid } else { raised }, at, edit raw),
    List<u8>(),
    (edit out, bytes) => out.extend(bytes),
  ) fails Changed {}
}
