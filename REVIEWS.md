# Reviews

## 2027-01-08, after `--unit`
One minor bug. No height came out wrong, and nothing panicked or was slow.

### Bug: refusing to write to the input can itself write to the input
    printf 'SURFMT=1;R;B;1;1;1;1\nZZ=1\n' | lenspack pack-job - job.lens
    lenspack info job.lens >> job.lens 2>&1

- **The right answer:** exit code 2, with job.lens unchanged. NOTES.md says that no command writes
  to its own input, "whether that's named, linked or redirected by the shell", and none of its
  exceptions is for standard error.
- **What it did:** it exited with 2, but added `lenspack: the output would replace the input` to
  job.lens. After that, `unpack` and `info` refuse the file as damaged. Cutting off its last 45
  bytes mends it.

### For the owner to decide
These follow the rules as they're written, but could hurt a user. Each was tried.
1. **A job that's cut short inside its last number gives a wrong height, with no warning.** The last
   line needs no ending, so `ZZ=1.234;1.256` cut to `ZZ=1.234;1.2` is packed, and gives 1200 for
   1256. That's a height only where the last point is inside the oval, as with a larger oval.
2. **Trailing zeros can get a job refused.** `ZZ=3;1` is accepted, but `pack-job` refuses
   `ZZ=3.000000000;1` as too large. So a sender who writes nine decimals can't pass about 2.147 mm,
   and `--unit` can't help.
3. **One height that's too fine keeps back the whole surface.** With `0.0705` inside the oval,
   `--unit 0.001` exits with 1, so a cutter with that unit can't have the lens. NOTES.md asks this.
4. **An outside point that's too fine becomes 0, with no warning.** With `--unit 0.001`, a corner of
   `1.0005` gives 0 beside neighbors of 1000. That matters if the surface fills its grid and was
   packed without a larger oval.
5. **A pipe hides the input.** This exits with 0, and replaces the whole job with one raw grid:
   `cat job.lens | lenspack unpack - job.lens --surface RB --unit 0.0001`
6. **A raw file that stays half rewritten is packed as it stands,** with exit code 0.
7. **A forged job with a right checksum can send most of a lens down a pipe.** With one count of
   outside points altered, `--unit` passed its check, sent 558 of 600 rows, and then exited with 1.
   `info` accepted that file.
8. **`info` passes a job number's terminal escapes through,** as the owner has settled. It prints no
   job number if a byte order mark comes before `JOB=`.

### What was tried
- 8,500 random jobs against a separate model in exact fractions: every unit, mixed spellings and
  endings, the 32-bit limits, wild outside points, odd ovals, and lines that look like a job's. The
  text, `info`, 72,000 grids and 27,000 refusals for a misfit all agreed.
- 949 random raw grids, from files and pipes, with overflows, seams and sides of up to 65,535. A
  mostly flat one of 65,535 by 65,535, and noise that packed to 4.5 GB, also came back exactly.
- Four surfaces of 2801 by 2401, in four styles of spelling: `--unit` took 0.15 to 0.42 s.
- A small packed job, cut short and with a bit flipped at every byte: always refused, with no
  output. 5,000 forged jobs with right checksums: no panic.
- Misspelled units, links to the input, a full device, a job that's replaced or added to while it's
  packed, and two writers of one output. A run that's killed by SIGKILL keeps the old output, but
  leaves a hidden `.saving~` file beside it.
- The gap in rule 3: one grid was split into 56 bits where the whole, with another base, takes 53.
  That's harmless.

## 2027-01-08, a second look
No new bug. The program hasn't changed since the review above, so its bug and gaps still stand.

### For the owner to decide
Each was tried. They're numbered on from those above.

9. **A job can lose an eye, or gain another job's, with no warning.** One that's cut short just
   after its first surface is packed with exit code 0. So are two files run together, `JOB=1` with
   RB and `JOB=2` with LB, and `info` then lists both surfaces under `job 1`.
10. **An oval that's too small gives a flat lens, with no warning.** Take 4 by 4 heights of `1.5`,
    packed with `--oval-width 1 --oval-height 1`. No point is inside, so the unit is 1 mm, and
    `unpack --surface RB` gives sixteen zeros. The text still comes back.
11. **A sender who uses plain `%.3f` can miss the size rule.** That prints `-0.000`, which counts as
    an odd spelling. A flat surface of 701 by 601 with 0.3 µm of noise packed to 904 KB, where its
    raw grid packs to 85 KB. A shallow, smooth saddle was 9% over its raw grid's size.
12. **So can a very long filler,** though it's the same at every outside point. With the most
    negative double printed by `%.3f`, in 314 characters, a lens of 141 by 121 took 4,559 bytes,
    where the rule allows 4,500. That's harmless, but NOTES.md doesn't say that it counts as odd.
13. **The last of two options wins silently.** `--surface RB --surface LB` gives LB, and
    `--unit 1 --unit 0.1` gives tenths. That matters if a script adds one of its own.
14. **Ctrl-C leaves the hidden `.saving~` file behind,** as SIGTERM and SIGHUP do, and not just
    SIGKILL. The old output is kept.

### What was tried
- 3,000 random raw grids of up to 70 by 70, against a reader of the core and a search of every tree,
  both written from FORMAT.md. Each tree was the smallest, and the sizes, counts and regions that
  `info` prints agreed. The first version and the one before `--unit` packed the same bytes.
- Speed without `--unit`, against the build before it: the same, within this machine's noise.
- The size rule on 345 jobs, in five styles with five fillers. Only 11 and 12 above missed it.
- Jobs of 2801 by 2401 with nearly every spelling odd: two surfaces packed in 3.5 s at most, and
  `--unit` took up to 0.83 s, on a job of four.
- A cutter or a sender that stalls for 130 s, on a pipe or a socket, blocking or not, and a cutter
  that does so on a raw terminal. Named pipes whose other end comes late, a partly read standard
  input, and closed streams. Nothing was lost.
- Odd output names, dangling and looping links, file modes, limits on file size and on open files,
  two packed files run together, and an input that's renamed or linked while it's packed.
- 120 runs that were sent a signal, about half in mid-run: the output was always wholly old or new.
- One to four cores, and valgrind's processor, which has no AVX-512: the same bytes.
- `cut` at the limits of its options, `sample` with odd ovals, and a lens of 1.3 million regions,
  which `info --regions` listed in 1.2 s.
