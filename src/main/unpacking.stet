// The commands that read a packed file: `unpack`, `cut` and `info`.
part of main

// A save writes once it has this much. Cutting a row there keeps the writes aligned, which is
// faster.
const write_size = 1 << 18

fn unpack(input: Path?, output: Path?, choice: Choice) {
  // Nothing is written until the whole file has passed its checksum.
  claim before io.save_or_print(_, _) { archive.open returned _ }

  // With --unit, nothing is written until the surface's heights have been checked either.
  claim before io.save_or_print(_, _) { choice.unit is none or job_rescaler.check returned _ }

  packed = Input.open(input).read_all()
  opened = archive.open(packed)
  if choice.unit is some(unit) {
    :job(job) = opened else fail BadSurface.no_unit
    surface = archive.surface_named(job, choice.surface)
    job_rescaler.check(surface, unit.decimals)
    io.save_or_print(output, add => job_rescaler.write_raw(surface, unit.decimals, add))
  } else if choice.surface is none and opened is :job(job) {
    io.save_or_print(output, add => job_unpacker.write_text(job, add))
  } else {
    write_raw(opened.choose(choice.surface).sections, output)
  }
}

fn write_raw(sections: Sections, output: Path?) {
  var unpacker = Unpacker(sections)
  io.save_or_print(output, add => {
    for y in 0..unpacker.oval.rows {
      unpacker.advance()
      row = unpacker.row.raw()
      boundary = min(write_size - y * row.size % write_size, row.size)
      add(row[..boundary])
      add(row[boundary..])
    }
  })
}

type FellBehind {}

// Unpacks for real, and gives the simulation each row's time. The first row's includes the
// checksum and the tree.
fn cut(input: Path?, pace: Pace) {
  // No row reaches the cutter until the whole file has passed its checksum.
  claim before Unpacker.advance(_) { archive.open returned _ }

  packed = Input.open(input).read_all()
  var previous = micros()
  opened = archive.open(packed)
  var unpacker = Unpacker(opened.choose(pace.surface).sections), work = List<Duration>()
  for _ in 0..unpacker.oval.rows {
    unpacker.advance()
    now = micros()
    work.push((now - previous) * 1us)
    previous = now
  }

  verdict = Cutter { row_time: pace.row_time, buffer_rows: pace.buffer_rows }.judge(work)
  io.write_stdout(verdict.report)
  if not verdict.stayed_ahead { fail FellBehind {} }
}

// This takes half as long to read as `Clock`, which is a good part of a row's time.
fn micros() -> Int { FineClock.nanos() / 1000 }

fn show_info(input: Path?, detail: Detail) {
  // Nothing is printed until the whole file has passed its checksum.
  claim before io.write_stdout(_) { archive.open returned _ }

  packed = Input.open(input).read_all()
  opened = archive.open(packed)
  if detail.surface is none and not detail.regions and opened is :job(job) {
    return io.write_stdout(summary.job_overview(job))
  }

  lens = opened.choose(detail.surface)
  io.write_stdout(if detail.regions { summary.regions_table(lens) } else { summary.overview(lens) })
}
