part of core_reader

// Only one row has the stored residuals, given the three heights to its left and those above it.
pub proof fn a_restored_row_is_the_original(
  reader: CoreReader,
  earlier: CoreReader,
  core: Span,
  above: Above,
  row: Row,
  original: Row,
) {
  require reader.has_restored(earlier, core, above, row)
  require reader.has_restored(earlier, core, above, original)
  require core.is_empty()
    or every x in core.start - max_order..core.start { row.at(x) == original.at(x) }
  claim every x in core.start..core.end { row.at(x) == original.at(x) } by {
    (across, down) = (reader.band.across_at(x / cell_size), reader.band.down_at(x / cell_size))
    sums.a_residual_fixes_its_height(above, row, original, x, across, down)
  }
}
