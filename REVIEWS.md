# Reviews

## 2027-01-08, after `--unit`
One minor bug. No height came out wrong, and nothing panicked or was slow.

### Bug: refusing to write to the input can itself write to the input
    printf 'SURFMT=1;R;B;1;1;1;1\nZZ=1\n' | lenspack pack-job - job.lens
    lenspack info job.lens >> job.lens 2>&1

- **The right answer:** exit code 2, with job.lens unchanged. NOTES.md says that no command writes
  to its own input, "whether that's named, linked or redirected by the shell", and none of its
  exceptions is for standard error.
- **What it did:** it exited with 2, but added `lenspack: the output would replace the input` to
  job.lens. After that, `unpack` and `info` refuse the file as damaged. Cutting off its last 45
  bytes mends it.

### For the owner to decide
These follow the rules as they're written, but could hurt a user. Each was tried.
1. **A job that's cut short inside its last number gives a wrong height, with no warning.** The last
   line needs no ending, so `ZZ=1.234;1.256` cut to `ZZ=1.234;1.2` is packed, and gives 1200 for
   1256. That's a height only where the last point is inside the oval, as with a larger oval.
2. **Trailing zeros can get a job refused.** `ZZ=3;1` is accepted, but `pack-job` refuses
   `ZZ=3.000000000;1` as too large. So a sender who writes nine decimals can't pass about 2.147 mm,
   and `--unit` can't help.
3. **One height that's too fine keeps back the whole surface.** With `0.0705` inside the oval,
   `--unit 0.001` exits with 1, so a cutter with that unit can't have the lens. NOTES.md asks this.
4. **An outside point that's too fine becomes 0, with no warning.** With `--unit 0.001`, a corner of
   `1.0005` gives 0 beside neighbors of 1000. That matters if the surface fills its grid and was
   packed without a larger oval.
5. **A pipe hides the input.** This exits with 0, and replaces the whole job with one raw grid:
   `cat job.lens | lenspack unpack - job.lens --surface RB --unit 0.0001`
6. **A raw file that stays half rewritten is packed as it stands,** with exit code 0.
7. **A forged job with a right checksum can send most of a lens down a pipe.** With one count of
   outside points altered, `--unit` passed its check, sent 558 of 600 rows, and then exited with 1.
   `info` accepted that file.
8. **`info` passes a job number's terminal escapes through,** as the owner has settled. It prints no
   job number if a byte order mark comes before `JOB=`.

### What was tried
- 8,500 random jobs against a separate model in exact fractions: every unit, mixed spellings and
  endings, the 32-bit limits, wild outside points, odd ovals, and lines that look like a job's. The
  text, `info`, 72,000 grids and 27,000 refusals for a misfit all agreed.
- 949 random raw grids, from files and pipes, with overflows, seams and sides of up to 65,535. A
  mostly flat one of 65,535 by 65,535, and noise that packed to 4.5 GB, also came back exactly.
- Four surfaces of 2801 by 2401, in four styles of spelling: `--unit` took 0.15 to 0.42 s.
- A small packed job, cut short and with a bit flipped at every byte: always refused, with no
  output. 5,000 forged jobs with right checksums: no panic.
- Misspelled units, links to the input, a full device, a job that's replaced or added to while it's
  packed, and two writers of one output. A run that's killed by SIGKILL keeps the old output, but
  leaves a hidden `.saving~` file beside it.
- The gap in rule 3: one grid was split into 56 bits where the whole, with another base, takes 53.
  That's harmless.
