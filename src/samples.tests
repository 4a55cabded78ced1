import ./in_memory
import ./model

test "a sample is level at its center, and a few millimeters deep at its edge" {
  sample = lens(each(Design.all), model.inscribed(71, 55))
  expect sample.row(27)[35] == 0 and sample.row(0)[0] == 0
  expect 5_000_000 < sample.row(27)[0] < 6_000_000
}

test "even on a coarse grid, a sample packs to a fifth of its size" {
  oval = model.inscribed(280, 220)
  expect in_memory.pack(lens(each(Design.all), oval)).size < grid.raw_size(oval) / 5
}
