// A slow reader that follows FORMAT.md a bit and a point at a time. A round trip would still pass
// if the packer and the unpacker shared a mistake, so this calls neither.
import cursor
import ./grid { Grid }
import ./model
import ./oval { Oval }

data Header { down: Int, across: Int, width: Int, base: Int }

data Bits { bytes: [u8], at: Int }

fn Bits.next(edit self, count: Int) -> Int {
  var number = 0
  for place in 0..count {
    number += Int((@bytes[@at / 8] >> (@at % 8)) & 1) << place
    @at += 1
  }

  number
}

pub fn unpack(packed: [u8]) -> Grid {
  var file = cursor.new(packed[5..])
  oval = Oval { columns: file.le16(), rows: file.le16(), width: file.le16(), height: file.le16() }
  var outside = cursor.new(file.length_prefixed()), rim = cursor.new(file.length_prefixed())
  var core = Bits { bytes: file.length_prefixed(), at: 0 }, headers = Map<(Int, Int), Header>()
  read_tree(edit core, [0, 0], [oval.columns, oval.rows], edit headers)

  var grid = Grid.filled_by(oval, (_, _) => 0), filler = 0, repeats = 0
  for y in 0..oval.rows {
    for x in 0..oval.columns {
      // While this point is still 0, its residual is short by exactly its height.
      value = if model.is_core(oval, x, y) {
        Header { down, across, width, base } = headers.get((x, y)) else panic("no region")
        base + core.next(width) - model.residual(grid, x, y, across, down)
      } else if model.is_inside(oval, x, y) {
        across = [1, 2, 3].count(left => model.is_inside(oval, x - left, y))
        rim.zigzag_varint() - model.residual(grid, x, y, across, 0)
      } else {
        if repeats == 0 { (repeats, filler) = (outside.varint_size(), outside.le32()) }
        repeats -= 1
        filler
      }

      grid.points[y * oval.columns + x] = i32.wrap(value)
    }
  }

  grid
}

fn read_tree(edit core: Bits, from: [Int; 2], to: [Int; 2], edit headers: Map<(Int, Int), Header>) {
  if core.next(1) == 1 {
    axis = core.next(1)
    cells = (to[axis] - from[axis] + 7) / 8
    middle = from[axis] + (cells + 1) / 2 * 8
    read_tree(edit core, from, [[middle, to[1]], [to[0], middle]][axis], edit headers)
    read_tree(edit core, [[middle, from[1]], [from[0], middle]][axis], to, edit headers)
    return
  }

  (down, across, width, base_bits) = (core.next(2), core.next(2), core.next(6), core.next(5) + 1)
  base = core.next(base_bits - 1) - (core.next(1) << (base_bits - 1))
  for y in from[1]..to[1] {
    for x in from[0]..to[0] { headers[(x, y)] = Header { down, across, width, base } }
  }
}
