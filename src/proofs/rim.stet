part of rim

spec fn follows(sums: Sums, times: Times, raw: [u8], x: Int) -> Bool {
  times == 0
    or sums.follow(
      times,
      stored_point(raw, x - 3),
      stored_point(raw, x - 2),
      stored_point(raw, x - 1),
    )
}

// A step restores its point, and leaves the sums ready for one more difference than it undid.
proof fn a_step_restores(sums: Sums, first: Int, x: Int) {
  require first <= x

  spec times = u8(min(x - first, max_order))
  claim every raw: List<u8> {
    next = sums.add(times, Height(residual_of(raw, first, x)))
    if follows(sums, times, raw, x) { follows(next, u8(min(x + 1 - first, max_order)), raw, x + 1) }
  }
}
