// Slow and obvious versions of the rules, for tests to compare with. They share only plain data
// types with the real code.
import ./oval { Oval }

pub type SmallSide = Int where 1 <= it <= 48

pub data SmallOval { columns: SmallSide, rows: SmallSide, width: SmallSide?, height: SmallSide? }

// An oval's own width and height are doubled, so that it's often larger than its grid.
pub fn SmallOval.oval(self) -> Oval {
  Oval {
    columns: @columns,
    rows: @rows,
    width: @width.map(half => 2 * half - 1) else @columns,
    height: @height.map(half => 2 * half) else @rows,
  }
}

pub fn is_inside(oval: Oval, x: Int, y: Int) -> Bool {
  if not (0 <= x < oval.columns and 0 <= y < oval.rows) { return false }
  across = i128((2 * x + 1 - oval.columns) * oval.height)
  down = i128((2 * y + 1 - oval.rows) * oval.width)
  edge = i128(oval.width * oval.height)
  across * across + down * down <= edge * edge
}

pub fn is_core(oval: Oval, x: Int, y: Int) -> Bool {
  every left in 0..=3 {
    every up in 0..=3 { is_inside(oval, x - left, y - up) }
  }
}
