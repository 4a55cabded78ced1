# Notes

## Open questions
None.

## Rules that must always hold
1. Everything comes back exactly: each height, even where the differences overflow 32 bits, and each
   accepted job file, byte for byte. That goes for files that were packed by any earlier version.
2. Nothing outside an oval changes how a surface is predicted, or what its unit is.
3. A region is split only when its pieces and their headers are smaller than the whole.
4. Heights are restored by additions alone.
5. The cutter never waits: rows come out in order, each without unpacking the ones after it.
6. A packed lens or job that's damaged anywhere is refused before any of it comes out.
7. With the same `--unit`, the same surface in any accepted job gives the same grid, however its
   numbers were spelled.
8. No command changes its own input, even to report a failure.

## Other rules

### Packing and unpacking
- "The whole" in rule 3 has its least residual as its base, as every region does, even where
  another base would be smaller.
- Rule 4 is about heights, and allows adding a two's complement, as is done at seams and beside the
  oval's edge. It doesn't bind finding the outline, cutting codes out of bytes, the checksum,
  printing digits or putting a restored height in another unit.
- The cutter starts once its buffer is full, and a row that's ready just as it's wanted is on time.
  With `--unit`, rule 5 starts after the whole surface has been checked.
- Damage, in rule 6, means what the checksum or the frame shows. A file that passes both but whose
  contents are malformed, which lenspack never writes, is refused where the fault is met. Rows
  before that, wrong ones too, may already have gone to a pipe, and `info` may accept it.

### Files
- An output file is replaced whole or not at all.
- Rule 8 holds whether the input is named, linked or redirected by the shell, and even if the
  command line repeats an option. If the output is the input, the command exits with 2. A terminal
  or a socket may be both. The program can't see a file behind a pipe, and with `>` the shell has
  already emptied the file.
- A raw file or a job file is refused, with exit code 2, if its size or modification time changes
  while it's being packed, or if two readings of it differ. That comes before any fault in a job.

### Jobs
- In a job file, only a line that begins with exactly `SURFMT=`, `ZZ=` or `JOB=` is of that kind,
  apart from the byte order mark that README.md allows. A CR is part of a line's ending only if an
  LF follows it.
- A `SURFMT=` line's columns and rows are digits alone, so `007` is accepted and `7.0` isn't. Its
  first field has to be exactly `1`.
- If a job file has several faults, one is named, and it needn't be the first.
- A surface written with fixed decimals, or with trailing zeros dropped, packs within 5% plus 100
  bytes of its packed raw grid. Other lines, further `SURFMT=` fields, mixed endings, odd spellings,
  varied outside points and a long filler may cost extra.
- Two surfaces of 2801 by 2401 pack or unpack in a few seconds at most. With `--unit`, one comes
  out in under a second.
- `info --surface` gives the size that the surface has as a packed raw grid, without its text.
- A packed file is checked for damage before `--surface` is looked up, so a damaged one always
  exits with 1. A misspelled `--unit` exits with 2 before the file is read.
