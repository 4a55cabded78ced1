// Sorts a tree's regions by their top rows, so that they can be met from top to bottom.
import ./coding { Coding }
import ./oval { Oval, Side, Span }
import ./regions { cell_size }

// A region. `earlier` is the number, counting from 1, of the last one that has the same top, or 0.
data Entry { coding: Coding, left: u16, right: u16, earlier: u32 }

pub type Sweep {
  pub readonly columns: Side,
  entries: List<Entry>,
  // For each band, the number of the last entry whose top is there, or 0.
  latest: List<u32>,
}
  // No seam runs through a cell.
  claim every entry in @entries {
    entry.left % cell_size == 0 and (entry.right % cell_size == 0 or entry.right == @columns)
  }

pub fn Sweep.new(oval: Oval) -> Sweep {
  Sweep {
    columns: oval.columns,
    entries: [],
    latest: List.filled(oval.rows.ceil_div(cell_size), 0),
  }
}

pub inline fn Sweep.add(edit self, columns: Span, top: Size, coding: Coding) {
  require columns.start % cell_size == 0, columns.end % cell_size == 0 or columns.end == @columns

  edit number = @latest[top / cell_size]
  @entries.push(Entry {
    coding,
    left: u16(columns.start),
    right: u16(columns.end),
    earlier: number,
  })

  number = u32(@entries.size)
}

// Visits the regions whose top is the row y.
pub inline fn Sweep.each_starting_at(self, y: Size, visit: fn(Span, Coding)) {
  require y % cell_size == 0

  var number = @latest[y / cell_size]
  while number > 0 {
    entry = @entries[number - 1]
    visit(Span { start: entry.left, end: entry.right }, entry.coding)
    number = entry.earlier
  }
}
