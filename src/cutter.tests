fn verdict(buffer_rows: BufferRows) -> Verdict {
  Cutter { row_time: 10ms, buffer_rows }.judge([1ms, 1ms, 1ms, 25ms, 1ms])
}

test "a buffer hides a slow row only if it's large enough" {
  expect not verdict(2).stayed_ahead
  expect verdict(2).report == """
    unpacked 5 rows in 29ms
    the cutter started after 2ms, and wanted a row every 10ms
    fell behind: the cutter waited 5ms for 1 row

    """

  expect verdict(3).stayed_ahead and verdict(3).report.ends_with("ahead by at least 5ms\n")
  expect verdict(9).stayed_ahead and verdict(9).report.ends_with("fit in the buffer\n")
}

test "a row that's ready just as it's wanted is on time" {
  expect Cutter { row_time: 1ms, buffer_rows: 1 }.judge([1ms, 1ms, 1ms]).stayed_ahead
}

type Small = Int where 1 <= it <= 5

test "rows are taken when a clock that ticks would take them" (
  work: List<Small>,
  pace: Small,
  buffer_rows: Small,
) {
  var now = 0, unpacked = 0, progress = 0, taken = List<Int>()
  while taken.size < work.size {
    wants_row = match taken.last() {
      some(last) => now >= last + pace
      none => unpacked == min(buffer_rows, work.size)
    }

    if wants_row and unpacked > taken.size { taken.push(now) }
    if unpacked < work.size and unpacked - taken.size < buffer_rows {
      progress += 1
      if progress == work[unpacked] { (unpacked, progress) = (unpacked + 1, 0) }
    }

    now += 1
  }

  deliveries = Cutter { row_time: pace * 1us, buffer_rows }.simulate(work.map(ticks => ticks * 1us))
  expect deliveries.map(row => row.taken.micros()) == taken
}
