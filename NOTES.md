# Notes

## Open questions
None.

## Rules that must always hold
1. I get every height back exactly, even where the differences overflow 32 bits.
2. Whatever lies outside the oval makes no difference to how my lens is predicted.
3. A region is split only when its pieces and their headers are smaller than the whole.
4. My heights are restored by additions alone.
5. The cutter never waits: rows come out in order, each without unpacking the ones after it.
6. A damaged file is refused before any of it reaches the cutter.
7. Every job file that's accepted comes back byte for byte, marks too, and files that are already
   packed still open.
8. Nothing outside a surface's oval changes its unit or how it's predicted.
9. Damage anywhere in a packed job is refused before any of it comes out.
10. With the same `--unit`, the same surface in any accepted job gives the same grid, however its
    numbers were spelled.
11. No command changes its own input, even to report a failure.

## Other rules
- "The whole" in rule 3 has its least residual as its base, as every region does, even where
  another base would be smaller.
- Rule 4 is about heights, and allows adding a two's complement, as is done at seams and beside the
  oval's edge. It doesn't bind finding the outline, cutting codes out of bytes, the checksum,
  printing digits or putting a restored height in another unit.
- `--unit` refuses a height inside the oval that it can't hold, with exit code 1. It may check the
  whole surface before its first row, and rule 5 starts after that.
- Trailing zeros count toward a surface's own unit, even if that gets the job refused.
- Damage, in rules 6 and 9, means what the checksum or the frame shows. A file that passes both but
  whose contents are malformed, which lenspack never writes, is refused where the fault is met. Rows
  before that, wrong ones too, may already have gone to a pipe, and `info` may accept it.
- A raw grid is signed 32-bit little-endian numbers, row by row, with the oval centered in it.
- The points outside the oval are kept, apart from the heights.
- The cutter's pace and its buffer are options. It starts once its buffer is full. A row that's
  ready just as it's wanted is on time.
- An output file is replaced whole or not at all.
- Rule 11 holds whether the input is named, linked or redirected by the shell. If the output is the
  input, the command exits with 2. A terminal or a socket may be both. It can't see a file behind a
  pipe, and with `>` the shell has already emptied the file.
- A raw file or a job file is refused, with exit code 2, if its size or modification time changes
  while it's being packed, or if two readings of it differ. A raw file's readings are compared by
  their checksums, and by whether each code fits the width that was planned. A job file that changed
  gets 2 even if what was read of it has a fault.
- A file that another program has open for writing is accepted. One that stays half rewritten all
  the while is packed as it stands.
- In a job file, only a line that begins with exactly `SURFMT=`, `ZZ=` or `JOB=` is of that kind,
  apart from the byte order mark that README.md allows. A CR is part of a line's ending only if an
  LF follows it.
- A `SURFMT=` line's columns and rows are digits alone, so `007` is accepted and `7.0` isn't. Its
  first field has to be exactly `1`.
- `info` prints a job number byte for byte, control characters too.
- If a job file has several faults, one is named, and it needn't be the first.
- A surface written with fixed decimals, or with trailing zeros dropped, packs within 5% plus 100
  bytes of its packed raw grid. Other lines, further `SURFMT=` fields, mixed endings, odd spellings
  and varied outside points may cost extra. `-0.000` is an odd spelling, and a long filler may cost
  its text.
- Two surfaces of 2801 by 2401 pack or unpack in a few seconds at most. With `--unit`, one comes
  out in under a second.
- A job that's already packed with an oval that holds no point still opens, and its unit is 1 mm.
- `info --surface` gives the size that the surface has as a packed raw grid, without its text.
- A packed file is checked for damage before `--surface` is looked up, so a damaged one always
  exits with 1. A misspelled `--unit` exits with 2 before the file is read.
- A command line whose only mistake is a repeated option still has a known input, for rule 11.
- `--unit` needs `--surface` even if the job has just one surface.
