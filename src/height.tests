pub fn lane(heights: Heights, k: Size) -> Height { Height { bits: heights.lanes[k] } }

const source: [u8] = embed "height.stet"

// The compiler keeps other modules to this one's operations, so this watches what those are.
test "this module's code has no arithmetic but adding, except on a row's size" {
  for line in source.utf8_lossy().lines() {
    code = line.cut_text("//").0.replace("columns * bytes_per_point", "").replace("->", "").trim()
    if code.starts_with("import ") or code.starts_with("claim ") { continue }
    for other in ["*", "/", " % ", "-", "<<", ">>", "mul", "div", "pow", "sub", "rotate"] {
      expect not code.contains(other)
    }
  }
}
