fn units(text: Str, unit: Decimals) -> i32? {
  (read(text) else panic("it should be a number")).in_units(unit)
}

fn written(point: i32, unit: Decimals, min_decimals: Decimals) -> Text {
  var out = List<u8>()
  Style { unit, min_decimals }.write(point, edit out)
  out.utf8_lossy()
}

test "only a job file's own form of number is read" {
  text = each(
    "",
    "-",
    "?",
    "+1",
    "--1",
    "1-",
    ".5",
    "-.5",
    "1.",
    "1.2.3",
    "1.-2",
    "1,5",
    "1e3",
    " 1",
    "1 ",
    "1\r",
    "0.1234567890",
  )

  expect read(text) is none
}

test units {
  "1.250", 3                             => 1250
  "-0.000", 3                            => 0
  "007", 3                               => 7000
  "0.7500", 2                            => 75
  "0.001", 2                             => none
  "-2147.483648", 6                      => -2147483648
  "-2147.483649", 6                      => none
  "2.147483647", 9                       => 2147483647
  "2.147483648", 9                       => none
  "-2147483648.000000000", 0             => -2147483648
  "2147483648", 0                        => none
  "2147483648.999999999", 9              => none
  "18446744073709551617", 0              => none
  "000000000000000000000000000012.50", 1 => 125
}

test rescale {
  7, 2, 3           => 70
  7000, 5, 3        => 70
  -2, 0, 3          => -2000
  705, 4, 3         => none
  -705, 4, 3        => none
  0, 0, 9           => 0
  2, 0, 9           => 2_000_000_000
  3, 0, 9           => none
  214748364, 0, 1   => 2147483640
  214748365, 0, 1   => none
  -214748365, 0, 1  => none
  -2147483648, 0, 9 => none
  -2147483648, 9, 9 => -2147483648
  -2000000000, 9, 0 => -2
}

test written {
  1500, 3, 3        => "1.500"
  1500, 3, 0        => "1.5"
  1000, 3, 1        => "1.0"
  10_000, 3, 0      => "10"
  0, 3, 0           => "0"
  0, 3, 3           => "0.000"
  -5, 9, 0          => "-0.000000005"
  -2147483648, 9, 9 => "-2.147483648"
  -2147483648, 0, 0 => "-2147483648"
}

test "a point reads back in any style" (point: i32, style: Style) {
  expect units(written(point, style.unit, style.min_decimals), style.unit) == point
}

test "a positive number has no minus, and some digit that isn't 0" {
  for text in ["1", "0.001", "010", "99999999999999999999999"] {
    expect read(text)?.is_positive() == true
  }

  for text in ["0", "00.000", "-0", "-1"] { expect read(text)?.is_positive() == false }
}

expect [0, 1, 3, 9].map(unit => unit_text(unit)) == ["1 mm", "0.1 mm", "0.001 mm", "0.000000001 mm"]

test "a unit is read only as it's printed" {
  for decimals in 0..=9 {
    expect Unit.read(unit_text(decimals).trim_suffix(" mm")) == Unit { decimals }
  }

  for text in [
    "", "0", "10", "1.0", "01", ".1", "-0.1", "0.005", "0.0010", "1e-3", "0.0000000001",
  ] {
    expect Unit.read(text) is none
  }
}
