// Describes a packed lens: where its bytes went, and which orders were chosen.
import unicode
import ./coding { Coding }
import ./container { Damaged, Sections }
import ./differences { Order, order_count }
import ./grid
import ./oval { RowShape }
import ./regions { Area, Region, read_tree }

pub fn overview(packed: [u8]) -> Text {
  sections = container.open(packed)
  oval = sections.oval
  shapes = oval.row_shapes()
  regions = regions_of(sections)
  inside = shapes.sum(shape => Int(shape.inside.size()))
  core = shapes.sum(shape => Int(shape.core.size()))
  share_of_raw = 100.0 * F64(packed.size) / F64(grid.raw_size(oval))
  """
    grid     {oval.columns} by {oval.rows}
    oval     {oval.width} by {oval.height}
    packed   {packed.size} bytes, {share_of_raw.to_fixed(1)}% of the raw grid
    outside  {oval.columns * oval.rows - inside} points in {sections.outside.size} bytes
    rim      {inside - core} points in {sections.rim.size} bytes
    core     {core} points in {sections.core.size} bytes

    {orders_table(regions, shapes)}
    """
}

// Lists every region, from the top down.
pub fn regions_table(packed: [u8]) -> Text {
  lines = regions_of(container.open(packed)).map(region => {
    Area { columns, rows } = region.area
    Coding { order, width, base } = region.coding
    [
      columns.start,
      rows.start,
      columns.size(),
      rows.size(),
      order.across,
      order.down,
      width,
      base,
    ].list()
  })

  table_of(["left", "top", "columns", "rows", "across", "down", "bits", "base"], lines)
}

// Returns the regions in the order of their top rows.
fn regions_of(sections: Sections) -> List<Region> fails Damaged {
  var found = List<Region>()
  _ = read_tree(Area.of_grid(sections.oval), sections.core, (area, coding) => {
    found.push(Region { area, coding })
  }) else fail :malformed

  found.sort_by_int(region => region.area.rows.start)
  found
}

fn orders_table(regions: [Region], shapes: [RowShape]) -> Text {
  var rows = List<List<Int>>()
  for number in 0..order_count {
    order = Order.from_number(number)
    chosen = regions.filter(region => region.coding.order == order)
    if chosen.is_empty() { continue }
    points = chosen.sum(region => core_points(region.area, shapes))
    rows.push([order.across, order.down, chosen.size, points])
  }

  table_of(["across", "down", "regions", "points"], rows)
}

fn core_points(area: Area, shapes: [RowShape]) -> Int {
  shapes[area.rows.start..area.rows.end].sum(shape => Int(shape.core.overlap(area.columns).size()))
}

fn table_of(headings: [Str], rows: [List<Int>]) -> Text {
  lines = [headings.map(heading => "{heading}")] + rows.map(row => row.map(number => "{number}"))
  unicode.format_table(lines, List.filled(headings.size, unicode.Align.right))
}
