// A slow packer that follows FORMAT.md a bit and a point at a time. The real one has to write the
// same bytes, ties included, and this calls none of its code.
import crc
import cursor
import leb128
import ./grid { Grid }
import ./model
import ./oval { Span }
import ./regions { Area }

data Bits { bytes: List<u8> = [], count: Int = 0 }

fn Bits.put(edit self, number: Int, count: Int) {
  for place in 0..count {
    if @count % 8 == 0 { @bytes.push(0) }
    @bytes[@count / 8] |= u8((number >> place) & 1) << (@count % 8)
    @count += 1
  }
}

pub fn pack(grid: Grid) -> List<u8> {
  oval = grid.oval
  var planner = Planner { costs: model.Costs(grid) }, core = Bits {}
  all = Area {
    columns: Span { start: 0, end: oval.columns },
    rows: Span { start: 0, end: oval.rows },
  }

  planner.write_tree(all, edit core)

  var rim = List<u8>(), fillers = List<i32>()
  for y in 0..oval.rows {
    for x in 0..oval.columns {
      if model.is_core(oval, x, y) {
        header = planner.headers.get((x / 8, y / 8)) else panic("no region")
        residual = model.residual(grid, x, y, header.order / 4, header.order % 4)
        core.put(Int(residual) - header.base, header.width)
      } else if model.is_inside(oval, x, y) {
        across = [1, 2, 3].count(left => model.is_inside(oval, x - left, y))
        leb128.put_zigzag(edit rim, model.residual(grid, x, y, across, 0))
      } else {
        fillers.push(grid.points[y * oval.columns + x])
      }
    }
  }

  var outside = List<u8>()
  for run in fillers.chunks_by(filler => filler) {
    leb128.put(edit outside, u64(run.size))
    outside.put_le32(u32.wrap(run[0]))
  }

  var file = concat(["LENS", [1]])
  for side in [oval.columns, oval.rows, oval.width, oval.height] { file.put_le16(u16(side)) }
  for section in [outside, rim, core.bytes] { cursor.put_length_prefixed(edit file, section) }
  file.put_le32(crc.crc32(0, file))
  file
}

// The bits of an area's smallest tree, and the axis of its first split.
data Best { bits: Int, axis: Int? }

data Planner {
  costs: model.Costs,
  known: Map<Area, Best> = Map(),
  headers: Map<(Int, Int), model.Header> = Map(),
}

fn Planner.best(edit self, area: Area) -> Best {
  if @known.get(area) is some(found) { return found }
  var best = Best { bits: @costs.whole_bits(area), axis: none }
  for axis in [1, 0] {
    (first, second) = pieces(area, axis) else continue
    bits = 2 + @best(first).bits + @best(second).bits
    if bits < best.bits { best = Best { bits, axis } }
  }

  @known[area] = best
  best
}

fn Planner.write_tree(edit self, area: Area, edit core: Bits) {
  if @best(area).axis is some(axis) and pieces(area, axis) is some((first, second)) {
    core.put(1, 1)
    core.put(axis, 1)
    @write_tree(first, edit core)
    @write_tree(second, edit core)
    return
  }

  header = @costs.best_header(area)
  core.put(0, 1)
  core.put(header.order, 4)
  core.put(header.width, 6)
  core.put(header.base_bits - 1, 5)
  core.put(header.base, header.base_bits)
  for y in area.rows.start..area.rows.end by 8 {
    for x in area.columns.start..area.columns.end by 8 { @headers[(x / 8, y / 8)] = header }
  }
}

fn pieces(area: Area, axis: Int) -> (Area, Area)? {
  Span { start, end } = [area.columns, area.rows][axis]
  cells = (end - start + 7) / 8
  if cells < 2 { return none }
  middle = start + (cells + 1) / 2 * 8
  (first, second) = (Span { start, end: middle }, Span { start: middle, end })
  if axis == 0 {
    (Area { ..area, columns: first }, Area { ..area, columns: second })
  } else {
    (Area { ..area, rows: first }, Area { ..area, rows: second })
  }
}
