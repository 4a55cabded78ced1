// Sorts a packed file's regions by their top rows, so that they can be met from top to bottom.
import ./coding { Coding }
import ./oval { Oval, Span }
import ./regions { Area, cell_size }

// A region. `earlier` is the number, counting from 1, of the last one that has the same top, or 0.
data Entry { coding: Coding, left: u16, right: u16, earlier: u32 }

pub type Sweep {
  entries: List<Entry>,
  // For each band, the number of the last entry whose top is there, or 0.
  latest: List<u32>,
  pub readonly tree_bits: Size,
}

// Reads the tree that `core` begins with. Returns none if it's malformed.
pub fn Sweep.read(oval: Oval, core: [u8]) -> Sweep? {
  var entries = List<Entry>(), latest = List.filled(oval.rows.ceil_div(cell_size), u32(0))
  tree_bits = try regions.read_tree(Area.of_grid(oval), core, (area, coding) => {
    (left, right) = (u16(area.columns.start), u16(area.columns.end))
    edit number = latest[area.rows.start / cell_size]
    entries.push(Entry { coding, left, right, earlier: number })
    number = u32(entries.size)
  })

  Sweep { entries, latest, tree_bits }
}

// Visits the regions whose top is the row y.
pub inline fn Sweep.each_starting_at(self, y: Size, visit: fn(Span, Coding)) {
  require y % cell_size == 0

  var number = @latest[y / cell_size]
  while number > 0 {
    entry = @entries[number - 1]
    visit(Span { start: entry.left, end: entry.right }, entry.coding)
    number = entry.earlier
  }
}
