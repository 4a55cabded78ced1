// What the packer's vector loops share.

pub const lane_count = 16

pub type Lanes = [i32; lane_count]

pub inline fn less<n>(a: [i32; n], b: [i32; n]) -> [i32; n] {
  claim every k in 0..n { result[k] == a[k] -% b[k] }

  var found = [i32(0); n]
  for k in 0..n { found[k] = a[k] -% b[k] }
  found
}

// Takes two vectors as groups of `size` lanes, and combines each pair of neighboring groups. In
// place of a pair, the result has what a's gave and then what b's gave. Merging at sizes 1, 2, 4
// and so on reduces many vectors at once, and leaves each one's result in a lane of its own.
pub inline fn merge<n>(
  a: [i32; n],
  b: [i32; n],
  size: Int,
  combine: fn(i32, i32) -> i32,
) -> [i32; n] {
  claim every k in 0..n {
    0 <= k ^ size < n
      and result[k]
        == if k & size == 0 { combine(a[k], a[k ^ size]) } else { combine(b[k], b[k ^ size]) }
  }

  var own = [i32(0); n], other = [i32(0); n], merged = [i32(0); n]
  for k in 0..n {
    own[k] = if k & size == 0 { a[k] } else { b[k] }
  }

  for k in 0..n {
    other[k] = if k & size == 0 { a[k ^ size] } else { b[k ^ size] }
  }

  for k in 0..n { merged[k] = combine(own[k], other[k]) }
  merged
}
