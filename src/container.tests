const sample_oval = Oval { columns: 258, rows: 3, width: 4, height: 5 }

fn Sections.seal(self) -> List<u8> {
  pieces = [front(@oval, @outside, @rim, @core.size), copy @core]
  var seal = Seal {}
  for piece in pieces { seal.cover(piece) }
  concat([pieces[0], pieces[1], seal.bytes()])
}

fn sample() -> List<u8> {
  Sections { oval: sample_oval, outside: [7], rim: [], core: [8, 9] }.seal()
}

fn with_checksum(body: [u8]) -> List<u8> { concat([body, crc.crc32(0, body).le_bytes()]) }

expect sample() == with_checksum(concat(["LENS", [1, 2, 1, 3, 0, 4, 0, 5, 0, 1, 7, 0, 2, 8, 9]]))

test "sections read back the same" (oval: Oval, outside: List<u8>, rim: List<u8>, core: List<u8>) {
  sections = Sections { oval, outside, rim, core }
  expect open(sections.seal()) == sections
}

test "any flipped bit, and any lost ending, is noticed" {
  for at in 0..sample().size {
    expected = if at < 4 { Damaged.not_a_lens } else { :wrong_checksum }
    expect failure_of(sample()[..at]) == expected
    for bit in 0..8 {
      var damaged = sample()
      damaged[at] ^= u8(1) << bit
      expect failure_of(damaged) == expected
    }
  }
}

fn failure_of(packed: [u8]) -> Damaged? {
  _ = open(packed) catch reason { return reason }
  none
}

test "a right checksum doesn't excuse a wrong frame" {
  body = copy sample()[..sample().size - 4]
  expect open(with_checksum(concat(["LENS", [2]]))) fails :unknown_version
  expect open(with_checksum(concat([body[..5], [0, 0], body[7..]]))) fails :malformed
  expect open(with_checksum(concat([body, [0]]))) fails :malformed
  expect open(with_checksum(body[..body.size - 1])) fails :malformed
}
