part of core_reader

// Only one row has the stored residuals, given the three heights to its left and those above it.
pub proof fn a_restored_row_is_the_original(
  band: Band,
  codes: [u8],
  origin: Int,
  core: Span,
  above: Above,
  row: Row,
  original: Row,
) {
  require is_restored(band, codes, origin, core.start, core.end, above, row)
  require is_restored(band, codes, origin, core.start, core.end, above, original)
  require every x in core.start - max_order..core.start { row.at(x) == original.at(x) }
  claim every x in core.start..core.end { row.at(x) == original.at(x) } by {
    (across, down) = (band.across_at(x / cell_size), band.down_at(x / cell_size))
    prove every left in x - max_order..x { row.at(left) == original.at(left) }
    sums.a_residual_fixes_its_height(above, row, original, x, across, down)
  }
}
