test "a step reads back the same, on either side of what fits a short table" {
  head = Head(each(0, 15) * head_widths + each(0, 5, 6, 7, 8, 32))
  base: i32 = each(i32.min_value(), -257, -256, 0, 255, 256, i32.max_value())
  steps = Steps([head, split_head(:rows), split_head(:columns)], [base, 99_999, -99_999], [])
  expect steps.table.step(0) == (head, base)
  expect split_of(steps.table.step(1).0) == :rows and split_of(steps.table.step(2).0) == :columns
}

expect Strips(33).halves == [(0, 1), (5, 2), (3, 4), (6, 7)]
