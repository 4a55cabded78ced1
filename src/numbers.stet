// Millimeters as a job file writes them, and as whole numbers of a surface's unit.

pub const max_decimals = 9

// How many digits follow a number's point. As a unit, 3 means 0.001 mm.
pub type Decimals = Int where 0 <= it <= max_decimals

const digits = ascii_set("0123456789")

// The digits before and after the point. There may be any number of them before it.
pub data Number { is_negative: Bool, whole: [u8], fraction: [u8] }
  where fraction.size <= max_decimals

// How many digits are written after a number's point.
pub spec fn decimals_in(text: [u8]) -> Int {
  if text.find('.') is some(point) { text.size - point - 1 } else { 0 }
}

spec fn Number.text(self) -> [u8] {
  sign = if @is_negative { "-".bytes } else { [] }
  sign + @whole + if @fraction.size > 0 { ".".bytes + @fraction } else { [] }
}

spec fn Number.is_well_formed(self) -> Bool {
  @whole.size > 0
    and (every digit in @whole { '0' <= digit <= '9' })
    and every digit in @fraction { '0' <= digit <= '9' }
}

spec fn Number.nanometers(self) -> Int {
  size = value_of_digits(@whole, 10) * 1_000_000_000
    + value_of_digits(@fraction, 10) * nanometers_in(@fraction.size)
  if @is_negative { -size } else { size }
}

// Reads an optional minus, digits, and optionally a point and one to nine digits.
pub inline fn read(text: [u8]) -> Number? {
  claim if result is some(number) { number.is_well_formed() and number.text() == text }
  claim if result is some(number) { number.fraction.size == decimals_in(text) }
  claim every number: Number {
    if number.is_well_formed() and number.text() == text { result is not none }
  }

  is_negative = text.starts_with("-")
  start = if is_negative { 1 } else { 0 }
  point = text.skip(start, digits)
  if point == start { return none }
  fraction = text[min(point + 1, text.size)..]
  if point < text.size {
    if text[point] != '.' or not 1 <= fraction.size <= max_decimals { return none }
    if fraction.skip(0, digits) < fraction.size { return none }
  }

  Number { is_negative, whole: text[start..point], fraction }
}

pub fn Number.is_positive(self) -> Bool {
  not @is_negative and (@whole.any(digit => digit != '0') or @fraction.any(digit => digit != '0'))
}

// Returns none unless this is a whole number of units that fits.
pub inline fn Number.in_units(self, unit: Decimals) -> i32? {
  claim every units: i32 {
    if @is_well_formed() {
      (result == units) == (Int(units) * nanometers_in(unit) == @nanometers())
    }
  }

  whole = try @whole.parse_digits_max(10, 1 << 31)
  fraction = if @fraction.is_empty() { 0 } else { try @fraction.parse_digits(10) }
  size = whole * nanometers_in(0) + fraction * nanometers_in(@fraction.size)
  if size % nanometers_in(unit) != 0 { return none }
  units = size / nanometers_in(unit)
  i32.of(if @is_negative { -units } else { units })
}

// Puts a point in another unit. Returns none unless it's a whole number of those units that fits.
pub inline fn rescale(point: i32, from: Decimals, to: Decimals) -> i32? {
  claim every units: i32 {
    (result == units) == (Int(units) * nanometers_in(to) == Int(point) * nanometers_in(from))
  }

  nanometers = Int(point) * nanometers_in(from)
  if nanometers % nanometers_in(to) != 0 { return none }
  i32.of(nanometers / nanometers_in(to))
}

// However a length is spelled, and whichever unit it was stored in, it's the same in a chosen unit.
pub proof fn spelling_is_ignored(a: Number, b: Number, stored: i32, from: Decimals, to: Decimals) {
  require a.is_well_formed(), b.is_well_formed(), a.nanometers() == b.nanometers()
  claim a.in_units(to) == b.in_units(to)
  claim if a.in_units(from) == stored { rescale(stored, from, to) == b.in_units(to) }
}

table nanometers_in(unit: Decimals) -> Int {
  0    => 1_000_000_000
  1    => 100_000_000
  2    => 10_000_000
  3    => 1_000_000
  4    => 100_000
  5    => 10_000
  6    => 1000
  7    => 100
  8    => 10
  else => 1
}

claim every unit: Decimals { nanometers_in(unit) == 10.pow(max_decimals - unit) }

pub fn unit_text(unit: Decimals) -> Text { "{Unit { decimals: unit }} mm" }

// A unit in millimeters, as `info` prints it and `--unit` takes it.
pub data Unit { decimals: Decimals }

pub Unit is Shown {
  fn text(self) -> Text {
    if @decimals == 0 { "1" } else { "0.{"0".repeat(@decimals - 1)}1" }
  }
}

pub Unit is FromText {
  misfit = "must be 1, 0.1, 0.01 and so on, down to 0.000000001"

  fn read(text: Str) -> Unit? {
    for decimals in 0..=max_decimals {
      unit = Unit { decimals }
      if text == unit.text() { return unit }
    }

    none
  }
}

// How a surface's points are usually written: with trailing zeros dropped, but only as long as
// `min_decimals` are left. So fixed decimals have both fields the same.
pub data Style { unit: Decimals, min_decimals: Decimals } where min_decimals <= unit

// The most that a signed 32-bit number has.
const max_digits = 10

pub fn Style.write(self, point: i32, edit out: List<u8>) {
  var text = [u8('0'); max_digits], rest = u32(Int(point).abs()), start = max_digits
  while rest > 0 and start > 0 {
    start -= 1
    text[start] = '0' + u8(rest % 10)
    rest /= 10
  }

  whole_end = max_digits - @unit
  var end = max_digits
  while end > whole_end + @min_decimals and text[end - 1] == '0' { end -= 1 }

  if point < 0 { out.push('-') }
  out.extend(text[min(start, whole_end - 1)..whole_end])
  if end > whole_end {
    out.push('.')
    out.extend(text[whole_end..end])
  }
}
