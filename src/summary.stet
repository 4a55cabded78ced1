// Describes a packed lens: where its bytes went, and which orders were chosen. Lists a job.
import unicode
import ./archive { Lens }
import ./coding { Coding }
import ./container { Damaged, Sections }
import ./differences { Order, order_count }
import ./grid
import ./job_container { PackedJob }
import ./job_text { Header, JobNumbers }
import ./numbers
import ./oval { RowShape }
import ./regions { Area, Region, read_tree }

// Lists the first job number at the top, and each change of it at its place among the surfaces.
// Returns bytes, since a job's number may not be UTF-8.
pub fn job_overview(job: PackedJob) -> List<u8> {
  var out = List<u8>(), texts = job.surfaces.map(surface => surface.parts.before)
  texts.push(job.after)
  var previous: [u8]? = none
  for i, text in texts {
    for number in JobNumbers(text) {
      if previous == number { continue }
      line = concat(["job ", number, "\n"])
      if previous is none { out = line + out } else { out.extend(line) }
      previous = number
    }

    surface = job.surfaces.get(i) else break
    Header { name, columns, rows, width, height } = surface.header
    unit = numbers.unit_text(surface.parts.style.unit)
    out.extend("{name}: {columns} by {rows} points, ")
    out.extend(concat([width, " by ", height, " mm, unit {unit}\n"]))
  }

  out
}

pub fn overview(lens: Lens) -> Text {
  sections = lens.sections
  oval = sections.oval
  shapes = oval.row_shapes()
  regions = regions_of(sections)
  inside = shapes.sum(shape => Int(shape.inside.size()))
  core = shapes.sum(shape => Int(shape.core.size()))
  share_of_raw = 100.0 * F64(lens.size) / F64(grid.raw_size(oval))
  """
    grid     {oval.columns} by {oval.rows}
    oval     {oval.width} by {oval.height}
    packed   {lens.size} bytes, {share_of_raw.to_fixed(1)}% of the raw grid
    outside  {oval.columns * oval.rows - inside} points in {sections.outside.size} bytes
    rim      {inside - core} points in {sections.rim.size} bytes
    core     {core} points in {sections.core.size} bytes

    {orders_table(regions, shapes)}
    """
}

// Lists every region, from the top down.
pub fn regions_table(lens: Lens) -> Text {
  lines = regions_of(lens.sections).map(region => {
    Area { columns, rows } = region.area
    Coding { order, width, base } = region.coding
    [
      columns.start,
      rows.start,
      columns.size(),
      rows.size(),
      order.across,
      order.down,
      width,
      base,
    ].list()
  })

  table_of(["left", "top", "columns", "rows", "across", "down", "bits", "base"], lines)
}

// Returns the regions in the order of their top rows.
fn regions_of(sections: Sections) -> List<Region> fails Damaged {
  var found = List<Region>()
  _ = read_tree(Area.of_grid(sections.oval), sections.core, (area, coding) => {
    found.push(Region { area, coding })
  }) else fail :malformed

  found.sort_by_int(region => region.area.rows.start)
  found
}

fn orders_table(regions: [Region], shapes: [RowShape]) -> Text {
  var rows = List<List<Int>>()
  for number in 0..order_count {
    order = Order.from_number(number)
    chosen = regions.filter(region => region.coding.order == order)
    if chosen.is_empty() { continue }
    points = chosen.sum(region => core_points(region.area, shapes))
    rows.push([order.across, order.down, chosen.size, points])
  }

  table_of(["across", "down", "regions", "points"], rows)
}

fn core_points(area: Area, shapes: [RowShape]) -> Int {
  shapes[area.rows.start..area.rows.end].sum(shape => Int(shape.core.overlap(area.columns).size()))
}

fn table_of(headings: [Str], rows: [List<Int>]) -> Text {
  lines = [headings.map(heading => "{heading}")] + rows.map(row => row.map(number => "{number}"))
  unicode.format_table(lines, List.filled(headings.size, unicode.Align.right))
}
