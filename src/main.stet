// The lenspack command. Only this module uses files.
part main/input, main/same_file, main/watched_file

import cli
import clock { FineClock }
import cores as processors
import exec { Exec }
import file_changes
import io
import system
import tasks
import ./archive { BadSurface }
import ./command_line { Choice, Command, Detail, Files, OvalSize, Pace }
import ./container { Damaged, Sections }
import ./cutter { BufferRows, Cutter, RowTime }
import ./grid { Grid, bytes_per_point }
import ./job_packer { EmptyOval }
import ./job_rescaler { Misfit }
import ./job_text { Fault }
import ./job_unpacker
import ./numbers { Unit }
import ./oval { Oval, Side }
import ./packer
import ./samples { Design }
import ./summary
import ./unpacker { Unpacker }
import ./window { Changed }

type WrongSize { oval: Oval }

WrongSize is Shown {
  fn text(self) -> LogLine {
    size = grid.raw_size(@oval)
    "the input isn't the {size} bytes that {@oval.columns} by {@oval.rows} points take"
  }
}

type FellBehind {}

// A save writes once it has this much. Cutting a row there keeps the writes aligned, which is
// faster.
const write_size = 1 << 18

// A smaller grid is packed sooner than other threads can start and help.
const min_parallel_points = 1 << 19

fn main() -> u8 {
  run() catch failure {
    if given_files() is some(files) { keep_messages_out_of(files.input) }
    return match failure {
      cli.Error(mistake) => cli.report(mistake)
      Damaged(reason) => io.report(1, "lenspack: can't unpack the input: {reason.message}")
      WrongSize(reason) => io.report(1, "lenspack: {reason}")
      Fault(fault) => io.report(1, "lenspack: {system.unquoted_line(fault.message())}")
      Misfit(misfit) => io.report(1, "lenspack: {system.unquoted_line(misfit.message())}")
      BadSurface(reason) => io.report(2, "lenspack: {system.unquoted_line(reason.message())}")
      EmptyOval(oval) => io.report(2, "lenspack: the oval holds no point of surface {oval.name}")
      OutputIsInput(_) => io.report(2, "lenspack: the output would replace the input")
      io.Error(reason) => io.report(2, "lenspack: {reason}")
      FellBehind(_) => io.report(3, "lenspack: unpacking didn't stay ahead of the cutter")
    }
  }

  0
}

// A repeated option leaves no doubt about the files, so this reads past one. Any other mistake in
// the command line gives none.
fn given_files() -> Files? {
  cli.given<Command>().files() catch cli.Error(_) { none }
}

fn run() {
  command = cli.read<Command>("lenspack", reject_repeats: true)
  if command.files() is some(files) { refuse_output_to_input(files) }
  match command {
    :pack(raw, packed, shape) => pack(raw.path(), packed.path(), shape.oval())
    :pack_job(text, packed, size) => pack_job(text.path(), packed.path(), size)
    :unpack(packed, output, choice) => unpack(packed.path(), output.path(), choice)
    :cut(packed, pace) => cut(packed.path(), pace)
    :info(packed, detail) => show_info(packed.path(), detail)
    :sample(design, raw, shape) => write_grid(raw.path(), samples.lens(design, shape.oval()))
  }
}

// Here and below, a path of none means standard input or output.
fn pack(input: Path?, output: Path?, oval: Oval) {
  raw = open_raw(input, oval)
  if oval.columns * oval.rows < min_parallel_points { processors.at_most(1) }

  // Other processors can write to a file as the codes are made, but not to a pipe.
  if output is some(path) and is_file_or_free(path) {
    file_changes.save_by_writer(path, (edit out) => {
      out = pack_into(raw, oval, out.take(), (edit writer, bytes) => writer.add(bytes))
    })
  } else {
    packed = pack_into(raw, oval, List<u8>(), (edit list, bytes) => list.extend(bytes))
    io.save_or_print(output, add => add(packed))
  }
}

fn open_raw(input: Path?, oval: Oval) -> Input {
  size = grid.raw_size(oval)
  raw = Input.open(input, max_bytes: size) catch io.Error { reason: :too_large, .. } {
    fail WrongSize { oval }
  }

  if raw.size() != size { fail WrongSize { oval } }
  raw
}

// Any trouble with the path is left for the save to report.
fn is_file_or_free(path: Path) -> Bool {
  found = io.stat_no_follow(path) catch io.Error(_) { return false }
  found?.kind is none | some(:file)
}

fn pack_into<S: Owned>(
  raw: Input,
  oval: Oval,
  take sink: S,
  add: concurrent fn(edit S, [u8]) fails io.Error,
) -> S {
  match raw {
    :memory(bytes) => packer.pack_from_memory(oval, bytes, sink, add)
    :file(watched) => {
      shares = packer.shares_for(oval)
      filled = packer.pack(
        oval,
        shares,
        (at, edit into) => watched.fill(at, edit into),
        sink,
        add,
      ) catch Changed(_) {
        fail watched.changed()
      }

      // The packer notices if its readings differ. They don't if a rewrite is waiting halfway
      // through.
      watched.check_stat()
      filled
    }
  }
}

fn pack_job(input: Path?, output: Path?, size: OvalSize) {
  // Nothing is written until the whole job has been accepted.
  claim before io.save_or_print(_, _) { job_packer.pack returned _ }

  packed = match take Input.open(input) {
    :file(watched) => pack_job_file(watched, size)
    :memory(text) => job_packer.pack(text, size.oval_width, size.oval_height)
  }

  io.save_or_print(output, add => add(packed))
}

fn pack_job_file(watched: WatchedFile, size: OvalSize) -> List<u8> {
  text = watched.file.read_all()
  packed = job_packer.pack(text, size.oval_width, size.oval_height) catch fault {
    // Text that was read in the middle of a rewrite may have a fault that neither version has.
    watched.check_still_holds(text)
    fail fault
  }

  watched.check_still_holds(text)
  packed
}

fn unpack(input: Path?, output: Path?, choice: Choice) {
  // Nothing is written until the whole file has passed its checksum.
  claim before io.save_or_print(_, _) { archive.open returned _ }

  // With --unit, nothing is written until the surface's heights have been checked either.
  claim before io.save_or_print(_, _) { choice.unit is none or job_rescaler.check returned _ }

  packed = Input.open(input).read_all()
  opened = archive.open(packed)
  if choice.unit is some(unit) {
    :job(job) = opened else fail BadSurface.no_unit
    surface = archive.surface_named(job, choice.surface)
    job_rescaler.check(surface, unit.decimals)
    io.save_or_print(output, add => job_rescaler.write_raw(surface, unit.decimals, add))
  } else if choice.surface is none and opened is :job(job) {
    io.save_or_print(output, add => job_unpacker.write_text(job, add))
  } else {
    write_raw(opened.choose(choice.surface).sections, output)
  }
}

fn write_raw(sections: Sections, output: Path?) {
  var unpacker = Unpacker(sections)
  io.save_or_print(output, add => {
    for y in 0..unpacker.oval.rows {
      unpacker.advance()
      row = unpacker.row.raw()
      boundary = min(write_size - y * row.size % write_size, row.size)
      add(row[..boundary])
      add(row[boundary..])
    }
  })
}

// Unpacks for real, and gives the simulation each row's time. The first row's includes the
// checksum and the tree.
fn cut(input: Path?, pace: Pace) {
  // No row reaches the cutter until the whole file has passed its checksum.
  claim before Unpacker.advance(_) { archive.open returned _ }

  packed = Input.open(input).read_all()
  var previous = micros()
  opened = archive.open(packed)
  var unpacker = Unpacker(opened.choose(pace.surface).sections), work = List<Duration>()
  for _ in 0..unpacker.oval.rows {
    unpacker.advance()
    now = micros()
    work.push((now - previous) * 1us)
    previous = now
  }

  verdict = Cutter { row_time: pace.row_time, buffer_rows: pace.buffer_rows }.judge(work)
  io.write_stdout(verdict.report)
  if not verdict.stayed_ahead { fail FellBehind {} }
}

// This takes half as long to read as `Clock`, which is a good part of a row's time.
fn micros() -> Int { FineClock.nanos() / 1000 }

fn show_info(input: Path?, detail: Detail) {
  // Nothing is printed until the whole file has passed its checksum.
  claim before io.write_stdout(_) { archive.open returned _ }

  packed = Input.open(input).read_all()
  opened = archive.open(packed)
  if detail.surface is none and not detail.regions and opened is :job(job) {
    return io.write_stdout(summary.job_overview(job))
  }

  lens = opened.choose(detail.surface)
  io.write_stdout(if detail.regions { summary.regions_table(lens) } else { summary.overview(lens) })
}

fn write_grid(output: Path?, lens: Grid) {
  io.save_or_print(output, add => for y in 0..lens.oval.rows { add(grid.raw_of(lens.row(y))) })
}
