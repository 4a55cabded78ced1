// Makes job files from plain values, so that tests know their grids without reading the text.
import random
import ./grid { Grid }
import ./model
import ./numbers { Decimals }
import ./oval { Oval }

// Writes a number of units with all its decimals.
pub fn fixed(point: Int, decimals: Int) -> Text {
  digits = point.abs().zero_pad(decimals + 1)
  (whole, fraction) = (digits[..digits.size - decimals], digits[digits.size - decimals..])
  "{if point < 0 { "-" } else { "" }}{whole}{if decimals > 0 { "." } else { "" }}{fraction}"
}

pub fn trimmed(point: Int, decimals: Int) -> Text {
  if decimals > 0 and point % 10 == 0 {
    trimmed(point / 10, decimals - 1)
  } else {
    fixed(point, decimals)
  }
}

pub fn text_of(name: Str, oval: Oval, ending: Str, height: fn(Int, Int) -> Text) -> Text {
  var text = "SURFMT=1;{name[..1]};{name[1..]};{oval.columns};{oval.rows};70;60.5{ending}"
  for y in 0..oval.rows {
    text.add("ZZ={List.filled_by(oval.columns, x => height(x, y)).join(";")}{ending}")
  }

  text
}

// `litter` decides only what's outside the oval.
pub data SpelledSurface { heights: model.Surface, unit: Decimals, litter: u16 }

// pack-job refuses an oval that holds no point, so tests of what it makes draw these.
pub type PackableOval = model.SmallOval where not model.is_empty(it.oval())
pub type PackableSurface = SpelledSurface where not model.is_empty(it.heights.shape.oval())

// Returns a surface's text, in every kind of spelling, and the raw grid that it stands for.
pub fn SpelledSurface.written(self, name: Str, oval: Oval) -> (Text, Grid) {
  var rng = random.new(@heights.seed), litter = random.new(@litter)
  var points = List<i32>(), has_unit = false
  (source, unit) = (@heights.grid(), @unit)
  text = text_of(name, oval, ["\n", "\r\n"][rng.below(2)], (x, y) => {
    if not model.is_inside(oval, x, y) {
      (spelling, point) = outside_point(edit litter, unit)
      points.push(i32(point))
      return spelling
    }

    point = source.row(y)[x]
    points.push(point)
    if replace(edit has_unit, true) { spelled(edit rng, point, unit) } else { fixed(point, unit) }
  })

  (text, Grid { oval, points })
}

fn spelled(edit rng: random.Rng, point: Int, unit: Int) -> Text {
  match rng.below(8) {
    0 => "{if point <= 0 { "-" } else { "" }}00{fixed(point.abs(), unit)}"
    1 | 2 => trimmed(point, unit)
    else => fixed(point, unit)
  }
}

fn outside_point(edit rng: random.Rng, unit: Int) -> (Text, Int) {
  point = rng.below(1 << 32) - (1 << 31)
  match rng.below(7) {
    0 => (spelled(edit rng, point, unit), point)
    1 if unit < 9 => (fixed(point * 10, unit + 1), point)
    2 if unit < 9 => (fixed(point * 10 + 1, unit + 1), 0)
    3 => (fixed(1 << 31, unit), 0)
    4 => ("-123456789012345678901234567890.123456789", 0)
    else => ("?", 0)
  }
}
