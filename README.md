# lenspack

Packs the cutting surface of an eyeglass lens without loss. It splits the grid into regions, picks
how many times (0 to 3) to difference each one across and down, and bit-packs what's left.
Differences carry on across the seams, so a new region costs only its header. Unpacking restores a
row at a time with running sums. [FORMAT.md](FORMAT.md) describes the packed file.

## Use
`stet build -o tmp/lenspack` builds it. With that on your PATH:

    lenspack sample bifocal in.raw --columns 1400 --rows 1100
    lenspack pack in.raw packed.lens --columns 1400 --rows 1100
    lenspack unpack packed.lens out.raw
    lenspack info packed.lens
    lenspack info packed.lens --regions
    lenspack cut packed.lens --row-time 1ms --buffer-rows 64

A raw grid is signed 32-bit little-endian numbers, row by row, with up to 65,535 on a side. A file
named `-` is standard input or output.

The oval is centered, and touches the grid's sides unless you give `--oval-width` and
`--oval-height`. The points outside it come back too. They cost almost nothing if they all hold one
filler, and up to 5 bytes each otherwise, so if your surface fills the grid, give a larger oval.

`cut` times the unpacking of each row, and reports whether a simulated cutter would have waited.

The exit code is 1 for input that's damaged or the wrong size, 2 for a mistake in the command or a
file that can't be read or written, and 3 if the cutter waited.

## Size and speed
The sample above has a point every 0.05 mm, in nanometers. Its 6.16 MB pack to 323 KB, or 2.1 bits a
height, where `xz -9` leaves 2.5 MB.

`bench/batch.py` packs, unpacks and cuts 90 lenses of three sizes, 1 GB in all. On a shared
four-core Xeon that takes about 2 s. These are its times for one lens, from start to exit:

| | 701 by 601 | 1401 by 1201 | 2801 by 2401 | Memory for the largest |
|-|-|-|-|-|
| `pack` | 4.2 ms | 7.4 ms | 16 ms | 8 MB |
| `unpack` | 3.6 ms | 8.0 ms | 18 ms | 4.6 MB |
| `cut` | 1.5 ms | 2.2 ms | 5.7 ms | 4.2 MB |

Most of `unpack`'s time goes to writing and syncing its output. It holds the packed file, its list
of regions and four rows of heights. `pack` reads a file twice, a few rows at a time: one of 4.2 GB
took 1.5 s and 360 MB. A grid that comes through a pipe is held in memory.

## What's proved
These hold for every call that returns.
- Each step of a running sum undoes a difference exactly, whatever overflows, and the sums can
  start from any three neighbors, as they do at a seam. Adding eight terms at once, in a vector,
  gives the same running totals as adding them in turn.
- By the plain rule for one region, a residual in its range fits in its width, and comes back from
  its code. That the vector loops, which do nearly all the work, follow that rule is only tested.
- A row's inside points are exactly those in the ellipse. A point is set aside for the regions to
  code only if its neighbors, up to three to the left and three above, are all inside. That the
  packer keeps to those points is only tested.
- Given an area's best size so far and the size of its pieces, a split is chosen only if it's
  strictly smaller, and a smaller split is never passed up.
- `unpack` starts its output only after the file's checksum has been found right, and no input can
  crash the reading of the file's frame.

## What's only tested
- That a whole file comes back exactly, through the unpacker and through a separate plain reader.
- That the packer writes the same bytes as a separate plain one, however its work is shared out.
- That changing the points outside the oval changes nothing that's stored for those inside. At the
  oval's edge the packer's vectors do load such points, and what comes of them is thrown away.
- That the sizes behind each split are the real ones, and that no other tree of halves is smaller.
- That a raw file that's rewritten while it's being packed is refused, or packed as one lens.
- That a forged file with a right checksum doesn't crash the unpacker. Indexes that aren't proved
  safe are checked at run time.
- The cutter's simulation, and that the built program stays ahead of it.

That heights are restored by additions alone is checked only by reading: see src/sums.stet,
src/core_reader.stet, `difference` in src/differences.stet and `Coding.residual` in src/coding.stet.
