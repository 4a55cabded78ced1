pub fn from_raw(raw: [u8]) -> List<i32> {
  require raw.size % bytes_per_point == 0

  raw.load_le32s(word => i32.wrap(word))
}

expect from_raw([1, 2, 0, 0, 0xfe, 0xff, 0xff, 0xff]) == [513, -2]

test "raw points read back the same" (points: List<i32>) {
  expect from_raw(raw_of(points)) == points
}
