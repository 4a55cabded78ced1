import random
import ./job_container
import ./job_model { fixed, text_of, trimmed }
import ./job_packer
import ./model
import ./oval { Oval }
import ./tampering

type Outcome = points(List<i32>) | misfit(row: Int, column: Int)

fn outcome_of(packed: [u8], unit: Decimals) -> Outcome {
  surface = job_container.open(packed).surfaces[0]
  check(surface, unit) catch Misfit(misfit) { return :misfit(misfit.row, misfit.column) }
  var raw = List<u8>()
  write_raw(surface, unit, row => raw.extend(row))
  :points(grid.from_raw(raw))
}

// What --unit should give, worked out from the text alone, by moving each number's point.
fn plain_outcome(text: Str, oval: Oval, unit: Int) -> Outcome {
  var points = List<i32>()
  for y, line in text.lines()[1..] {
    for x, height in line.trim_prefix("ZZ=").split(';').list() {
      point = plain_point(height, unit)
      if point is none and model.is_inside(oval, x, y) { return :misfit(y, x) }
      points.push(point else 0)
    }
  }

  :points(points)
}

fn plain_point(height: Str, unit: Int) -> i32? {
  (whole, fraction) = height.cut('.')
  decimals = (fraction else "").pad_end(9, '0')
  if decimals[unit..] != "0".repeat(9 - unit) { return none }
  i32.of(try "{whole}{decimals[..unit]}".to_int())
}

test "any surface gives what its text says in any unit, or its first misfit is named" (
  surface: job_model.PackableSurface,
) {
  oval = surface.heights.shape.oval()
  (text, _) = surface.written("RB", oval)
  packed = job_packer.pack(text, oval.width, oval.height)
  for unit in 0..=9 {
    expect outcome_of(packed, unit) == plain_outcome(text, oval, unit)
  }
}

// Most of the surfaces above suit only their own unit. These have small heights, which suit many.
test "a surface gives the same grid however its numbers are spelled" (
  shape: job_model.PackableOval,
  decimals: Decimals,
  seed: u16,
) {
  oval = shape.oval()
  var packed = List<List<u8>>(), texts = List<Text>()
  for zeros in 0..=min(9 - decimals, 5) {
    var values = random.new(seed), spellings = random.new(Int(seed) + zeros + 1)
    text = text_of("RB", oval, "\n", (x, y) => {
      own = if model.is_inside(oval, x, y) { decimals } else { values.below(10) }
      respelled(edit spellings, values.below(4001) - 2000, own, min(zeros, 9 - own))
    })

    packed.push(job_packer.pack(text, oval.width, oval.height))
    texts.push(text)
  }

  for unit in 0..=9 {
    expected = plain_outcome(texts[0], oval, unit)
    if decimals <= unit <= decimals + 6 { expect expected is :points(_) }
    for version in packed { expect outcome_of(version, unit) == expected }
  }
}

fn respelled(edit rng: random.Rng, point: Int, decimals: Int, zeros: Int) -> Text {
  match rng.below(4) {
    0 => trimmed(point, decimals)
    1 => "{if point <= 0 { "-" } else { "" }}00{fixed(point.abs(), decimals)}"
    else => fixed(point * 10.pow(zeros), decimals + zeros)
  }
}

// In a grid of 4 by 4, just the corners are outside the oval.
fn with_corner(corner: Str, others: Str) -> List<u8> {
  text = text_of("RB", model.inscribed(4, 4), "\n", (x, y) => {
    if x + y == 0 { "{corner}" } else { "{others}" }
  })

  job_packer.pack(text, none, none)
}

fn corner_in(corner: Str, others: Str, unit: Decimals) -> i32 {
  :points(points) = outcome_of(with_corner(corner, others), unit) else panic("the inside fits")
  points[0]
}

test corner_in {
  "?", "1.00", 3          => 0
  "0.001", "1.00", 3      => 1
  "0.001", "1.00", 2      => 0
  "0.25", "1.00", 1       => 0
  "0.20", "1.00", 1       => 2
  "9999999", "1.00000", 2 => 999_999_900
  "9999999.00", "1.00", 3 => 0
}

test "a forged job gives a whole grid or is refused, and never panics" (
  changes: List<(u8, u8)>,
  unit: Decimals,
) {
  packed = tampering.forged(with_corner("0.001", "1.00"), changes)
  outcome = outcome_of(packed, unit) catch Damaged(reason) {
    expect reason is :malformed | :unknown_version
    return
  }

  if outcome is :points(points) { expect points.size == 16 }
}

test "too few or too many spellings outside the oval are refused" {
  packed = with_corner("1", "1")
  surface = job_container.open(packed).surfaces[0]
  runs: List<u8> = [each(3, 5), 0]
  forged = PackedSurface {
    ..surface,
    parts: job_container.Parts { ..surface.parts, outside: runs },
  }

  expect write_raw(forged, 3, _ => {}) fails Damaged.malformed
}
