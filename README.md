# lenspack

Packs the cutting surface of an eyeglass lens without loss. It splits the grid into regions, picks
how many times (0 to 3) to difference each one across and down, and bit-packs what's left.
Differences carry on across the seams, so a new region costs only its header. Unpacking restores a
row at a time with running sums. [FORMAT.md](FORMAT.md) describes the packed file.

## Use
`stet build -o tmp/lenspack` builds it. With that on your PATH:

    lenspack sample bifocal in.raw --columns 1400 --rows 1100
    lenspack pack in.raw packed.lens --columns 1400 --rows 1100
    lenspack unpack packed.lens out.raw
    lenspack info packed.lens
    lenspack info packed.lens --regions
    lenspack cut packed.lens --row-time 1ms --buffer-rows 64

A raw grid is signed 32-bit little-endian numbers, row by row, with up to 65,535 on a side. A file
named `-` is standard input or output.

The oval is centered, and touches the grid's sides unless you give `--oval-width` and
`--oval-height`. The points outside it come back too. They cost almost nothing if they all hold one
filler, and up to 5 bytes each otherwise, so if your surface fills the grid, give a larger oval.

`cut` times the unpacking of each row, and reports whether a simulated cutter would have waited.

The exit code is 1 for input that's damaged or the wrong size, 2 for a mistake in the command or a
file that can't be read or written, and 3 if the cutter waited.

## Size and speed
The sample above has a point every 0.05 mm, in nanometers. Its 6.16 MB pack to 323 KB, or 2.1 bits a
height, where `xz -9` leaves 2.5 MB. On a four-core Xeon it packs in about 16 ms, and its rows unpack
in 2 µs each. Packing holds the grid in memory: one of 11.5 GB took 15 s and 13 GB. Unpacking holds
the packed file, its list of regions and four rows of heights.

## What's proved
These hold for every call that returns.
- Each step of a running sum undoes a difference exactly, whatever overflows, and the sums can
  start from any three neighbors, as they do at a seam.
- A residual in a region's range fits in that region's width, and comes back from its code.
- A row's inside points are exactly those in the ellipse. A point is set aside for the regions to
  code only if its neighbors, up to three to the left and three above, are all inside. That the
  packer keeps to those points is only tested.
- Given the sizes of a whole and of its pieces, a split is chosen only if it's strictly smaller,
  and no smaller choice is passed up.
- `unpack` starts its output only after the file's checksum has been found right, and no input can
  crash the reading of the file's frame.

## What's only tested
- That a whole file comes back exactly, through the unpacker and through a separate plain reader.
- That changing the points outside the oval changes nothing that's stored for those inside.
- That the sizes behind each split are the real ones, and that no other tree of halves is smaller.
- That a forged file with a right checksum doesn't crash the unpacker. Indexes that aren't proved
  safe are checked at run time.
- The cutter's simulation, and that the built program stays ahead of it.

That heights are restored by additions alone is checked only by reading: see src/sums.stet,
`difference` in src/differences.stet and `Coding.residual` in src/coding.stet.
