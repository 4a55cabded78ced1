// Packs a grid that's in memory.
import ./grid { Grid, bytes_per_point, raw_of }
import ./packer
import ./regions { Area }
import ./steps { Plan }
import ./window { Changed }

pub fn read(grid: Grid, at: Size, edit raw: [u8]) {
  raw.copy_from(raw_of(grid.points[at / bytes_per_point..][..raw.size / bytes_per_point]))
}

// The shares are small, so that even a small grid has several.
pub fn pack(grid: Grid, share_rows: Size = 24) -> List<u8> {
  shares = regions.pieces(Area.of_grid(grid.oval).rows, share_rows)
  packer.pack(
    grid.oval,
    shares,
    (at, edit raw) => read(grid, at, edit raw),
    List<u8>(),
    (edit out, bytes) => out.extend(bytes),
  ) catch Changed(_) {
    panic("a grid that didn't change was refused")
  }
}

pub fn plan(grid: Grid) -> Plan {
  shares = regions.pieces(Area.of_grid(grid.oval).rows, 24)
  packer.first_pass(grid.oval, shares, (at, edit raw) => read(grid, at, edit raw)).plan
}
