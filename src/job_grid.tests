import ./model

// In a grid of 4 by 4, just the corners are outside the oval.
fn converted(rows: [Str]) -> Converted {
  text = "SURFMT=1;R;B;4;4;1;1\n{rows.map(row => "ZZ={row}\n").join("")}"
  convert(job_text.read(text).surfaces[0].rows, model.inscribed(4, 4))
}

fn with_top(top: Str, others: Str = "1;1;1;1") -> Converted {
  converted([top, others, others, others])
}

test "an outside point is kept in the grid only if it's a whole number of units that fits" {
  found = converted([
    "?;0.65;0.66;0.001", "0.67;0.68;0.69;0.7", "0.71;0.72;0.73;1", "0.7500;0.76;0.77;99999999",
  ])

  expect found.style == Style { unit: 2, min_decimals: 0 }
  expect grid.from_raw(found.raw) == [0, 65, 66, 0, 67, 68, 69, 70, 71, 72, 73, 100, 75, 76, 77, 0]
  expect found.inside == [12, 0]
  expect found.outside
    == concat([[1, 1], "?", [1, 5], "0.001", [1, 6], "0.7500", [1, 8], "99999999"])
}

test "the unit counts the decimals that are written inside, even if they're zeros" {
  expect with_top("1.000000001;1;1;1").style.unit == 0
  expect with_top("1;1;1.000;1").style.unit == 3
}

test "an odd spelling doesn't change the style" {
  found = with_top("?;007;-0.00;?", "1.50;1.25;2.00;0.10")
  expect found.style == Style { unit: 2, min_decimals: 2 }
  expect found.inside == concat([[1, 3], "007", [1, 5], "-0.00", [10, 0]])
}

test "a faulty row is named" {
  (top, problem) = each(
    ("1;1;1", Problem.wrong_count(3, 4)),
    ("1;1;1;1;", Problem.wrong_count(5, 4)),
    ("1;?;1;1", Problem.unknown_inside(1)),
    ("1;1;;1", Problem.not_a_number(2)),
    ("1;1;1;??", Problem.not_a_number(3)),
    ("0.0000000001;1;1;1", Problem.not_a_number(0)),
    ("1;2147484;0.001;1", Problem.too_large(1, 3)),
  )

  found = with_top(top) catch fault {
    expect fault == Fault.at(2, problem)
    return
  }

  panic("it was accepted, with a unit of {found.style.unit}")
}
