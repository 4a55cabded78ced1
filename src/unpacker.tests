import ./grid { Grid, from_raw }
import ./model
import ./in_memory { pack }

fn points_of(sections: Sections) -> List<i32> {
  var unpacker = Unpacker(sections), points = List<i32>()
  for _ in 0..sections.oval.rows {
    unpacker.advance()
    points.extend(from_raw(unpacker.row.raw()))
  }

  points
}

fn round_trip(grid: Grid) -> List<i32> { points_of(container.open(pack(grid))) }

test "every point comes back" (surface: model.Surface) {
  grid = each(surface, surface.enlarged()).grid()
  expect round_trip(grid) == grid.points
}

test "heights come back when every difference overflows" {
  (columns, rows) = (each(1, 2, 3, 4, 5, 8, 9, 16, 17, 41), each(1, 2, 3, 4, 5, 8, 9, 16, 17, 41))
  grid = Grid.filled_by(model.inscribed(columns, rows), (x, y) => {
    [i32.min_value(), i32.max_value(), -2, 1][(x + y) % 2 + 2 * Int(x * y % 7 == 3)]
  })

  expect round_trip(grid) == grid.points
}

test "a smooth surface that wraps around is still small" {
  grid = Grid.filled_by(model.inscribed(64, 48), (x, y) => i32.wrap(99_999_989 * (x * x + y * y)))
  packed = pack(grid)
  expect container.open(packed).core.size == 3
  expect round_trip(grid) == grid.points
}

test "every order comes back, with narrow codes and with wide ones" {
  grid = model.summed_noise(each(0..4), each(0..4), noise_bits: each(2, 11))
  expect round_trip(grid) == grid.points
}

type Part = outside | rim | core

// Unpacks a surface as if one of its sections had been changed, and the checksum forged.
fn unpack_forged(surface: model.Surface, part: Part, change: fn(edit List<u8>)) -> List<i32> {
  packed = pack(surface.grid())
  real = container.open(packed)
  var parts = [copy real.outside, copy real.rim, copy real.core]
  change(edit parts[Int(part)])
  points_of(Sections { oval: real.oval, outside: parts[0], rim: parts[1], core: parts[2] })
}

test "a section that's too short or too long is refused" (patches: model.Patches, part: Part) {
  shape = model.SmallOval { columns: 30, rows: 20, width: none, height: none }
  surface = model.Surface { shape, level: 0, patches, seed: 1 }
  expect unpack_forged(surface, part, bytes => bytes.push(0)) fails :malformed
  expect unpack_forged(surface, part, bytes => bytes.truncate(bytes.size - 1)) fails :malformed
}

test "a forged file gives a whole grid or is refused, and never panics" (
  surface: model.Surface,
  part: Part,
  changes: List<(u8, u8)>,
) {
  original = each(surface, surface.enlarged())
  points = unpack_forged(original, part, bytes => {
    for (at, byte) in changes {
      if not bytes.is_empty() { bytes[Int(at) % bytes.size] = byte }
    }
  }) catch reason {
    expect reason == :malformed
    return
  }

  expect points.size == original.shape.columns * original.shape.rows
}
