import ./tampering { expect_any_damage_is_noticed, with_checksum }

const sample_oval = Oval { columns: 258, rows: 3, width: 4, height: 5 }

fn Sections.seal(self) -> List<u8> {
  pieces = [front(@oval, @outside, @rim, @core.size), copy @core]
  var seal = Seal {}
  for piece in pieces { seal.cover(piece) }
  concat([pieces[0], pieces[1], seal.bytes()])
}

fn sample() -> List<u8> {
  Sections { oval: sample_oval, outside: [7], rim: [], core: [8, 9] }.seal()
}

expect sample() == with_checksum(concat(["LENS", [1, 2, 1, 3, 0, 4, 0, 5, 0, 1, 7, 0, 2, 8, 9]]))

test "sections read back the same" (oval: Oval, outside: List<u8>, rim: List<u8>, core: List<u8>) {
  sections = Sections { oval, outside, rim, core }
  expect open(sections.seal()) == sections
}

test "any flipped bit, and any lost ending, is noticed" {
  expect_any_damage_is_noticed(sample(), bytes => { _ = open(bytes) })
}

test "a right checksum doesn't excuse a wrong frame" {
  body = copy sample()[..sample().size - 4]
  expect open(with_checksum(concat(["LENS", [2]]))) fails :unknown_version
  expect open(with_checksum(concat([body[..5], [0, 0], body[7..]]))) fails :malformed
  expect open(with_checksum(concat([body, [0]]))) fails :malformed
  expect open(with_checksum(body[..body.size - 1])) fails :malformed
}
