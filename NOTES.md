# Notes

## Open questions
- **Does "only additions" allow adding a negative?** Inside a region, each height is a running sum.
  But to carry on across a seam, the sums have to start from differences of heights that are
  already restored, and they do the same beside a cell that the oval's edge cuts. Those are taken by
  adding the two's complement, so an adder that can flip bits is enough. The rule is read as being
  about heights: finding the oval's outline, cutting codes out of bytes and the checksum use other
  arithmetic.
- **What is the laboratory's file format?** The spec gives none. A grid is taken to be raw signed
  32-bit little-endian numbers, row by row, with the oval centered in it.
- **Do the points outside the oval matter?** They're kept, apart from the heights, so that nothing
  is lost if the laboratory's oval isn't quite the one that the command was given.
- **How fast is the cutter?** The spec doesn't say, so its pace and its buffer are options.
- **Should `pack` refuse a raw file that another program has open for writing?** If a rewrite in
  place stalls for as long as `pack` runs, the top of the new lens and the bottom of the old are
  packed, with exit code 0. A rewrite through a memory map that's made to keep the CRC-32 gets
  through too. Linux can often tell that a file is open for writing, but refusing it would also
  stop a finished file whose writer hasn't closed it. Writing under another name and then renaming
  is safe today.
- **Does rule 6 cover a malformed file with a right checksum?** Only another packer or a forger
  would make one. It's refused, but nearly all of its rows, wrong ones too, may have gone down a
  pipe by then, and `info` often accepts it. Unpacking it once beforehand would stop that, at the
  cost of rule 5: the first row would wait for all the others, about 5 ms on a dense lens.
- **Is "the whole" in rule 3 the smallest that the format allows?** A region's base is always its
  least residual. One nearer 0 can have a shorter header, so a region may be split into 140 bits
  where 134 would hold it whole. One that wraps would narrow the codes of residuals that lie on both
  sides of 2³¹. Trying other bases would change the packed bytes, but not the format.

## Rules that must always hold
1. I get every height back exactly, even where the differences overflow 32 bits.
2. Whatever lies outside the oval makes no difference to how my lens is predicted.
3. A region is split only when its pieces and their headers are smaller than the whole.
4. My heights are restored by additions alone.
5. The cutter never waits: rows come out in order, each without unpacking the ones after it.
6. A damaged file is refused before any of it reaches the cutter.

## Other rules
- An output file is replaced whole or not at all.
- No command writes to its own input, whether that's named, linked or redirected by the shell. It
  exits with 2 instead. A terminal or a socket may be both. It can't see a file behind a pipe, and
  with `>` the shell has already emptied the file.
- A raw file is refused, with exit code 2, if its size or modification time changes while it's
  being packed, if two readings of any of its rows have different checksums, or if a code from the
  second reading doesn't fit the width planned in the first. A file that stays half rewritten all
  the while is packed as it stands.
- A file whose checksum is right but whose contents are malformed, which `pack` never writes, is
  refused where the fault is met. Rows before that may already have gone to a pipe.
- The simulated cutter starts once its buffer is full. A row that's ready just as it's wanted is on
  time.
