part of band_codings

// Within a cell, the codes are evenly spaced from the start of a byte.
pub proof fn cell_is_evenly_spaced(band: BandCodings, cell: Int) {
  require cell >= 0

  spec left = cell * cell_size
  claim every x in left..left + cell_size + 1 {
    band.bits_before(x) == band.bits_before(left) + (x - left) * band.width_at(cell)
  }
}

// No two columns' codes overlap.
pub proof fn codes_are_in_order(band: BandCodings, start: Int, end: Int) {
  require 0 <= start <= end
  claim band.bits_before(start) <= band.bits_before(end)
  claim every x in start..end {
    band.bits_before(start) <= band.bits_before(x)
      and band.bits_before(x) + band.width_at(x / cell_size) <= band.bits_before(end)
  }

  decreases end - start

  if start < end { codes_are_in_order(band, start, end - 1) }
}

spec fn run_start(run_ends: [u16], number: Int) -> Int {
  if 0 < number <= run_ends.size { run_ends[number - 1] } else { 0 }
}

// Whether the cells from start up to end are all of one kind.
spec fn is_steady(kinds: [Kind], start: Int, end: Int) -> Bool {
  every cell in start + 1..end { kinds.get(cell) == kinds.get(cell - 1) }
}

// Whether each of these runs is of one kind, and so are the cells after them, up to `end`.
spec fn are_runs(kinds: [Kind], run_ends: [u16], end: Int) -> Bool {
  is_steady(kinds, run_start(run_ends, run_ends.size), end) and every number in 0..run_ends.size {
    is_steady(kinds, run_start(run_ends, number), run_ends[number])
  }
}
