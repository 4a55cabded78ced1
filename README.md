# lenspack

An eyeglass laboratory keeps the cutting surface of every lens as a dense grid of heights inside an
oval. lenspack is a command for the people who store those surfaces and send them to the cutter. It
packs a smooth surface into about a twentieth of the space, gives every height back exactly, and
unpacks row by row, fast enough to feed a cutter as it works. It takes either a raw grid of numbers,
or a laboratory's job file, which is text.

It works because a lens is smooth, so that taking differences of differences leaves almost nothing.
lenspack splits the grid into regions, picks how many times (0 to 3) to difference each one across
and down, and stores what's left in as few bits as it needs. [FORMAT.md](FORMAT.md) describes the
packed files, and [NOTES.md](NOTES.md) has the finer rules.

## Pack a lens
Build the program in this folder, and put it on your PATH:

    stet build -o tmp/lenspack
    export PATH="$PWD/tmp:$PATH"

Then go to an empty folder. These commands make up a lens, pack it and get it back:

    lenspack sample bifocal in.raw --columns 1400 --rows 1100
    lenspack pack in.raw packed.lens --columns 1400 --rows 1100
    lenspack unpack packed.lens out.raw
    cmp in.raw out.raw

A raw grid is signed 32-bit little-endian numbers, row by row, with up to 65,535 on a side.

The oval is centered, and touches the grid's sides unless you give `--oval-width` and
`--oval-height`. The points outside it come back too. They cost almost nothing if they all hold one
filler, and up to 5 bytes each otherwise, so if your surface fills the grid, give a larger oval.

These commands report on the packed lens:

    lenspack info packed.lens
    lenspack info packed.lens --regions
    lenspack cut packed.lens --row-time 1ms --buffer-rows 64

`info` shows how the lens was packed. It checks the file's checksum and that lens's list of regions,
but doesn't unpack it. `cut` times the unpacking of each row, and reports whether a simulated cutter
with that pace and that buffer would have waited.

## Pack a job file
A job file is text, with one to four surfaces in millimeters. These commands write a small one, pack
it and get it back, byte for byte:

    cat > job.txt <<'END'
    JOB=4711
    SURFMT=1;R;B;3;2;1.0;0.5
    ZZ=1.250;-0.000;1.50
    ZZ=007;-0.125;2
    END
    lenspack pack-job job.txt job.lens
    lenspack unpack job.lens restored.txt
    cmp job.txt restored.txt

A surface is named by its eye and its side, so this one is RB. These commands list the job, give
that surface as a raw grid in two units, and try it on the cutter:

    lenspack info job.lens
    lenspack unpack job.lens right.raw --surface RB
    lenspack unpack job.lens finer.raw --surface RB --unit 0.0001
    lenspack cut job.lens --surface RB

### What a job file may hold
Its lines end in LF or CR LF, and the last may have no ending. A `SURFMT=` line has 1, the eye (R or
L), the side (F or B), the columns and rows (1 to 65,535), and a positive width and height. No two
surfaces may share a name. A `ZZ=` line for each row follows directly, and a `ZZ=` line anywhere
else is a fault. Further fields and all other lines are kept. One byte order mark (EF BB BF) at the
start of a line, directly before `JOB=` or `SURFMT=`, is kept and otherwise ignored. Anywhere else,
it's like any other text.

A number is an optional minus, digits, and optionally a point and one to nine digits. A point
outside the oval may be any number, or `?`. A surface's unit comes from the most decimals written
inside its oval, so three make it 0.001 mm. In that unit, each height inside has to fit a signed
32-bit number. Trailing zeros count, so `3.000000000` is refused as too large, though `3` isn't.

Text that breaks these rules is refused with its line's number, and nothing is written. But a job
that's cut short after a surface, or inside its last number, can't be told from a whole one.

`--oval-width` and `--oval-height` apply to every surface. If the oval holds no point of one,
`pack-job` names it, writes nothing and exits with 2. `pack` and `sample` take any oval. A job that
an earlier version packed with such an oval has a unit of 1 mm.

### One surface of a job
`unpack --surface` gives one surface as a raw grid, in its own unit. There, an outside point is 0 if
it's `?`, or isn't a whole number of units that fits. With `--surface`, `cut`, `info` and
`info --regions` report on that one as on a lens. `cut` and `info --regions` need it only if the job
has several.

`--unit` gives the grid in the unit that you name, in millimeters: `1`, `0.1`, `0.01` and so on,
down to `0.000000001`. It needs `--surface`, even if the job has just one. With `0.001`, heights of
`0.07` and `0.07000` both come out as 70. An outside point is 0 if it's `?`, or if the number as it
was written isn't a whole number of those units that fits. A height inside is never rounded. If one
isn't a whole number of them that fits, its row and column are named, and nothing is written.

Without `--surface`, `info` lists the first `JOB=` line's value, and then the surfaces. Each later
`JOB=` line whose value differs from the previous one's, byte for byte, is listed at its place among
them. A value is printed as it was written, control characters too.

## Files and failures
A file named `-` is standard input or output. An option that takes a value is refused if it's given
twice, even if the values agree.

The exit code is 1 for input that's damaged, faulty, the wrong size or unsuited to `--unit`, 2 for a
mistake in the command or a file that can't be read or written, and 3 if the cutter waited. An
interrupted run may leave a hidden file beside its output, with `.saving~` in its name.

A file that another program has open for writing is accepted. One that stays half rewritten all the
while is packed as it stands.

No command writes to its own input. If standard error is the input file, the messages are dropped,
and the exit code is the same. But a command line that can't be understood has no known input, so
its complaint goes to standard error, whatever file that is. So may the runtime's, if the limit on
open files is too low for the command to run.

## Size and speed
The sample lens above has a point every 0.05 mm, with heights in nanometers. Its 6.16 MB pack to 323
KB, or 2.1 bits a height, where `xz -9` leaves 2.5 MB.

The benchmark packs, unpacks and cuts 90 lenses of three sizes. It takes a folder to fill with 1 GB
of them, a number of rounds, and the programs to compare. Run it from this project's folder:

    bench/batch.py tmp/batch 6 tmp/lenspack

On a shared four-core Xeon, a round takes about 3 s. These are its times for one lens, from start to
exit:

| | 701 by 601 | 1401 by 1201 | 2801 by 2401 | Memory for the largest |
|-|-|-|-|-|
| `pack` | 7.2 ms | 8.8 ms | 17 ms | 8 MB |
| `unpack` | 7.0 ms | 14 ms | 30 ms | 4.8 MB |
| `cut` | 3.1 ms | 4.3 ms | 8.9 ms | 4.5 MB |

Most of `unpack`'s time goes to writing and syncing its output. It holds the packed file, its list
of regions and four rows of heights. `pack` reads a file twice, a few rows at a time: one of 4.2 GB
took 2.4 s and 460 MB.

`pack` holds in memory a grid that comes from a pipe, and a packed file that goes to one. If the
points outside the oval vary, it needs up to 10 bytes for each. `sample` holds its whole grid.

A job's surface takes about 30 bytes more than its packed raw grid, plus its `SURFMT=` line, if it's
written with fixed decimals or with trailing zeros dropped. Each odd spelling, such as `-0.000`,
costs its text and a few bytes. Two surfaces of 2801 by 2401, in 120 MB of text, pack to 2.7 MB in
2 s, and unpack in 0.5 s. `pack-job` holds the whole text in memory, and 4 bytes for each point of
one surface: 65,535 by 9,000 points, in 1.2 GB of text, took about a minute and 3.7 GB. `unpack`
prints a row at a time.

With `--unit`, a surface of 2801 by 2401 comes out in 0.1 s. Unless the unit is the surface's own,
it's unpacked twice, a row at a time: first to check its heights, and then to write them.

## What's proved, and what's only tested
The proofs are about the code that really runs. Each covers one stage of the work, and holds
whenever that stage finishes. No proof joins the stages, or shows that each is handed the right
rows, oval and units. That's only tested.

**Every height comes back, whatever overflows.** It's proved that the differences that the packer
stores read back as they were, and so do the points outside the oval and each region's header. It's
also proved that a row that the unpacker accepts is exactly the one that was stored next, given the
right headers and the three rows above it. A whole file's round trip is only tested, against a
separate, plain packer and reader.

**Points outside the oval influence nothing.** It's proved that the points taken as inside are
exactly those in the ellipse, that their heights are predicted from inside points alone, and that no
other point is measured to choose the regions. That a whole file stores the same for its inside,
whatever lies outside, is only tested.

**A region is split only if that's smaller.** Given the sizes of its pieces, it's proved that a
region is split just when they and their headers are smaller than the whole. The whole is counted as
NOTES.md says, and it's proved that no other order of differencing would make it smaller. That each
region is paired with its real pieces is only tested.

**Damage is found first.** It's proved that `unpack` and `info` start their output, and `cut` its
first row, only after the file's checksum has been found right, and that no input can crash the step
that divides a file into its sections. That a forged file with a right checksum can't crash the
unpacker is only tested.

**The cutter never waits.** It's proved that the unpacker restores one row at a time, in order. Its
speed, and the simulated cutter, are only tested.

**A job's heights are read exactly.** It's proved that just the numbers described above are read,
that each is converted exactly or not at all, and that a surface's unit comes from inside its oval
alone. It's also proved that `pack-job` converts no surface whose oval holds no point, and writes
nothing until the whole job has been accepted. The other rules for a job file, the messages and the
packed size are only tested.

**`--unit` rounds no height.** It's proved that two spellings of one length give the same number in
any unit, and that a row's heights inside the oval are converted exactly, or the row is refused
because one can't be. It's also proved that nothing is written until the heights have passed a
check. That the check finds every such height, and what the outside points become, are only tested.

**Heights are restored by additions alone.** The compiler keeps part of this rule: the code that
restores a row can only work on heights through src/height.stet. A test looks through that file for
other arithmetic. Nothing checks the helpers that it calls, or what's done to a stored number before
it becomes a height.

**Some things are checked on every run instead.** `pack-job` unpacks each job and compares it with
the text before writing it. The packer checks that each difference fits the bits that were planned
for it, and that their total is as planned. Unless it's piped, a job file is read twice and
compared. A raw file's readings are compared by their CRC-32, so a change has about one chance in
four billion of getting past, unless it's made to. Any index that isn't proved safe is checked too.

Everything else is only tested. That includes refusing a file that's rewritten while it's packed,
never writing to the input, the options, and what `info` prints.

To run the proofs and the tests, use `stet prove --thorough` and then
`stet test --thorough --scripts`. The scripts' time limits need the optimized build that
`--thorough` makes.
