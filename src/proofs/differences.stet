part of differences

// No two values have the same difference, whatever overflows.
pub proof fn delta_loses_nothing(times: Times, a: i32, b: i32, c: i32, d: i32, other: i32) {
  claim (delta(times, a, b, c, d) == delta(times, a, b, c, other)) == (d == other)
}

// The packer differences across first, and the unpacker undoes differencing that went down first.
pub proof fn either_direction_can_go_first(order: Order, block: Block) {
  claim across_first(order, block) == down_first(order, block)

  [a, b, c, d] = block
  (ab, bc, cd) = (less(b, a), less(c, b), less(d, c))
  delta_is_linear(order.across, b, a)
  delta_is_linear(order.across, c, b)
  delta_is_linear(order.across, d, c)
  delta_is_linear(order.across, bc, ab)
  delta_is_linear(order.across, cd, bc)
  delta_is_linear(order.across, less(cd, bc), less(bc, ab))
}

spec fn less(a: [i32; 4], b: [i32; 4]) -> [i32; 4] {
  [a[0] -% b[0], a[1] -% b[1], a[2] -% b[2], a[3] -% b[3]]
}

proof fn delta_is_linear(times: Times, a: [i32; 4], b: [i32; 4]) {
  claim delta_of(times, less(a, b)) == delta_of(times, a) -% delta_of(times, b) by { cases times }
}
