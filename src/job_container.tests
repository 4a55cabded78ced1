import ./tampering { expect_any_damage_is_noticed, with_checksum }

// A grid of 2 by 1, whose sections are empty.
const empty_lens: [u8] = ['L', 'E', 'N', 'S', 1, 2, 0, 1, 0, 2, 0, 1, 0, 0, 0, 0]

fn parts_for(start: Str) -> Parts {
  Parts {
    before: "A\n",
    start,
    style: Style { unit: 3, min_decimals: 1 },
    endings: "e",
    inside: "i",
    outside: "o",
    lens: empty_lens,
  }
}

const right = "SURFMT=1;R;B;2;1;7;8"
const left = "SURFMT=1;L;B;2;1;7;8"

fn job_of(surfaces: [Parts]) -> List<u8> {
  var out = front(u8(surfaces.size))
  for parts in surfaces { put_surface(edit out, parts) }
  finish(edit out, "Z")
  out
}

expect job_of([parts_for(right)]) == with_checksum(concat([
  "LJOB",
  [1, 1, 3, 1, 2],
  "A\n",
  [20],
  right,
  [1, 'e', 1, 'i', 1, 'o', 16],
  empty_lens,
  [1, 'Z'],
]))

test "a job's parts read back the same" {
  packed = job_of([parts_for(right), parts_for(left)])
  job = open(packed)
  expect job.surfaces.map(surface => surface.parts) == [parts_for(right), parts_for(left)]
  expect job.surfaces[1].header.name == "LB" and job.after == "Z"
}

test "any flipped bit, and any lost ending, is noticed" {
  packed = job_of([parts_for(right), parts_for(left)])
  expect_any_damage_is_noticed(packed, bytes => { _ = open(bytes) })
}

test "a right checksum doesn't excuse a wrong frame, even in a later surface" {
  expect open(job_of([])) fails :malformed
  for second in [
    parts_for(right),
    parts_for("SURFMT=1;L;B;3;1;7;8"),
    parts_for("SURFMT=1;L;B"),
    Parts { ..parts_for(left), lens: empty_lens[..15] },
  ] {
    expect open(job_of([parts_for(right), second])) fails :malformed
  }

  packed = job_of([parts_for(right)])
  body = packed[..packed.size - 4]
  expect open(with_checksum(concat(["LJOB", [2]]))) fails :unknown_version
  expect open(with_checksum(concat([body, [0]]))) fails :malformed
  for style in [[u8(10), 0], [3, 4]] {
    expect open(with_checksum(concat([body[..6], style, body[8..]]))) fails :malformed
  }
}
