// Millimeters as a job file writes them, and as whole numbers of a surface's unit.

pub const max_decimals = 9

// How many digits follow a number's point. As a unit, 3 means 0.001 mm.
pub type Decimals = Int where 0 <= it <= max_decimals

const digits = ascii_set("0123456789")

// The digits before and after the point. There may be any number of them before it.
pub data Number { is_negative: Bool, whole: [u8], fraction: [u8] }
  where fraction.size <= max_decimals

// Reads an optional minus, digits, and optionally a point and one to nine digits.
pub inline fn read(text: [u8]) -> Number? {
  is_negative = text.starts_with("-")
  start = if is_negative { 1 } else { 0 }
  point = text.skip(start, digits)
  if point == start { return none }
  fraction = text[min(point + 1, text.size)..]
  if point < text.size {
    if text[point] != '.' or not 1 <= fraction.size <= max_decimals { return none }
    if fraction.skip(0, digits) < fraction.size { return none }
  }

  Number { is_negative, whole: text[start..point], fraction }
}

pub fn Number.is_positive(self) -> Bool {
  not @is_negative and (@whole.any(digit => digit != '0') or @fraction.any(digit => digit != '0'))
}

// Returns none unless this is a whole number of units that fits.
pub fn Number.in_units(self, unit: Decimals) -> i32? {
  whole = try @whole.parse_digits_max(10, 1 << 31)
  fraction = if @fraction.is_empty() { 0 } else { try @fraction.parse_digits(10) }
  size = whole * nanometers_in(0) + fraction * nanometers_in(@fraction.size)
  if size % nanometers_in(unit) != 0 { return none }
  units = size / nanometers_in(unit)
  i32.of(if @is_negative { -units } else { units })
}

table nanometers_in(unit: Decimals) -> Int {
  0    => 1_000_000_000
  1    => 100_000_000
  2    => 10_000_000
  3    => 1_000_000
  4    => 100_000
  5    => 10_000
  6    => 1000
  7    => 100
  8    => 10
  else => 1
}

pub fn unit_text(unit: Decimals) -> Text {
  if unit == 0 { "1 mm" } else { "0.{"0".repeat(unit - 1)}1 mm" }
}

// How a surface's points are usually written: with trailing zeros dropped, but only as long as
// `min_decimals` are left. So fixed decimals have both fields the same.
pub data Style { unit: Decimals, min_decimals: Decimals } where min_decimals <= unit

// The most that a signed 32-bit number has.
const max_digits = 10

pub fn Style.write(self, point: i32, edit out: List<u8>) {
  var text = [u8('0'); max_digits], rest = u32(Int(point).abs()), start = max_digits
  while rest > 0 and start > 0 {
    start -= 1
    text[start] = '0' + u8(rest % 10)
    rest /= 10
  }

  whole_end = max_digits - @unit
  var end = max_digits
  while end > whole_end + @min_decimals and text[end - 1] == '0' { end -= 1 }

  if point < 0 { out.push('-') }
  out.extend(text[min(start, whole_end - 1)..whole_end])
  if end > whole_end {
    out.push('.')
    out.extend(text[whole_end..end])
  }
}
