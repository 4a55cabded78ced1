// The lenspack command. Only this module uses files.
part main/same_file

import cli
import clock { FineClock }
import cores as processors
import exec { Exec }
import file_changes
import io
import system
import tasks
import ./archive { BadSurface }
import ./command_line { Choice, Command, Detail, Files, OvalSize, Pace }
import ./container { Damaged, Sections }
import ./cutter { BufferRows, Cutter, RowTime }
import ./grid { Grid, bytes_per_point }
import ./job_packer { EmptyOval }
import ./job_rescaler { Misfit }
import ./job_text { Fault }
import ./job_unpacker
import ./numbers { Unit }
import ./oval { Oval, Side }
import ./packer
import ./samples { Design }
import ./summary
import ./unpacker { Unpacker }
import ./window { Changed }

type WrongSize { oval: Oval }

WrongSize is Shown {
  fn text(self) -> LogLine {
    size = grid.raw_size(@oval)
    "the input isn't the {size} bytes that {@oval.columns} by {@oval.rows} points take"
  }
}

type FellBehind {}

// A save writes once it has this much. Cutting a row there keeps the writes aligned, which is
// faster.
const write_size = 1 << 18

// A job file's second reading is in pieces of this size.
const reread_size = 1 << 16

// A smaller grid is packed sooner than other threads can start and help.
const min_parallel_points = 1 << 19

fn main() -> u8 {
  run() catch failure {
    if given_files() is some(files) { keep_messages_out_of(files.input) }
    return match failure {
      cli.Error(mistake) => cli.report(mistake)
      Damaged(reason) => io.report(1, "lenspack: can't unpack the input: {reason.message}")
      WrongSize(reason) => io.report(1, "lenspack: {reason}")
      Fault(fault) => io.report(1, "lenspack: {system.unquoted_line(fault.message())}")
      Misfit(misfit) => io.report(1, "lenspack: {system.unquoted_line(misfit.message())}")
      BadSurface(reason) => io.report(2, "lenspack: {system.unquoted_line(reason.message())}")
      EmptyOval(oval) => io.report(2, "lenspack: the oval holds no point of surface {oval.name}")
      OutputIsInput(_) => io.report(2, "lenspack: the output would replace the input")
      io.Error(reason) => io.report(2, "lenspack: {reason}")
      FellBehind(_) => io.report(3, "lenspack: unpacking didn't stay ahead of the cutter")
    }
  }

  0
}

// A repeated option leaves no doubt about the files, so this reads past one. Any other mistake in
// the command line gives none.
fn given_files() -> Files? {
  cli.given<Command>().files() catch cli.Error(_) { none }
}

fn run() {
  command = cli.read<Command>("lenspack", reject_repeats: true)
  if command.files() is some(files) { refuse_output_to_input(files) }
  match command {
    :pack(raw, packed, shape) => pack(raw.path(), packed.path(), shape.oval())
    :pack_job(text, packed, size) => pack_job(text.path(), packed.path(), size)
    :unpack(packed, output, choice) => unpack(packed.path(), output.path(), choice)
    :cut(packed, pace) => cut(packed.path(), pace)
    :info(packed, detail) => show_info(packed.path(), detail)
    :sample(design, raw, shape) => write_grid(raw.path(), samples.lens(design, shape.oval()))
  }
}

// Here and below, a path of none means standard input or output.
fn pack(input: Path?, output: Path?, oval: Oval) {
  raw = Raw.open(input, oval)
  if oval.columns * oval.rows < min_parallel_points { processors.at_most(1) }

  // Other processors can write to a file as the codes are made, but not to a pipe.
  if output is some(path) and is_file_or_free(path) {
    file_changes.save_by_writer(path, (edit out) => {
      out = raw.pack(oval, out.take(), (edit writer, bytes) => writer.add(bytes))
    })
  } else {
    packed = raw.pack(oval, List<u8>(), (edit list, bytes) => list.extend(bytes))
    io.save_or_print(output, add => add(packed))
  }
}

// A raw grid of the right size. One that can only be read once, as from a pipe, is kept in memory.
// A file comes with the stat that its size was checked by, and has to keep that to the end.
type Raw = file(io.File, checked: io.Stat) | memory(List<u8>)

fn Raw.open(input: Path?, oval: Oval) -> Raw {
  match take Input.open(input) {
    :file(file) => {
      checked = file.stat()
      if checked.size != grid.raw_size(oval) { fail WrongSize { oval } }
      :file(file, checked)
    }
    :stream(reader) => :memory(read_stream(reader, oval))
  }
}

fn Raw.pack<S: Owned>(
  self,
  oval: Oval,
  take sink: S,
  add: concurrent fn(edit S, [u8]) fails io.Error,
) -> S {
  match self {
    :memory(bytes) => packer.pack_from_memory(oval, bytes, sink, add)
    :file(file, checked) => {
      filled = packer.pack(
        oval,
        packer.shares_for(oval),
        (at, edit into) => if file.read_at(at, edit into) < into.size { fail file.error(:changed) },
        sink,
        add,
      ) catch Changed(_) {
        fail file.error(:changed)
      }

      // The packer notices if its readings differ. They don't if a rewrite is waiting halfway
      // through.
      if file.stat() != checked { fail file.error(:changed) }
      filled
    }
  }
}

fn pack_job(input: Path?, output: Path?, size: OvalSize) {
  // Nothing is written until the whole job has been accepted.
  claim before io.save_or_print(_, _) { job_packer.pack returned _ }

  packed = match take Input.open(input) {
    :file(file) => pack_job_file(file, size)
    :stream(reader) => job_packer.pack(reader.read_all(), size.oval_width, size.oval_height)
  }

  io.save_or_print(output, add => add(packed))
}

fn pack_job_file(file: io.File, size: OvalSize) -> List<u8> {
  checked = file.stat()
  text = file.read_all()
  packed = job_packer.pack(text, size.oval_width, size.oval_height) catch fault {
    // Text that was read in the middle of a rewrite may have a fault that neither version has.
    check_unchanged(file, checked, text)
    fail fault
  }

  check_unchanged(file, checked, text)
  packed
}

// A write through a memory map may not change the stat, so this also reads the file again.
fn check_unchanged(file: io.File, checked: io.Stat, text: [u8]) {
  var buffer = List.filled(reread_size, u8(0))
  for at in 0..text.size by reread_size {
    count = file.read_at(at, edit buffer)
    if buffer[..count] != text[at..].first_items(reread_size) { fail file.error(:changed) }
  }

  if file.stat() != checked { fail file.error(:changed) }
}

fn unpack(input: Path?, output: Path?, choice: Choice) {
  // Nothing is written until the whole file has passed its checksum.
  claim before io.save_or_print(_, _) { archive.open returned _ }

  // With --unit, nothing is written until the surface's heights have been checked either.
  claim before io.save_or_print(_, _) { choice.unit is none or job_rescaler.check returned _ }

  packed = read_packed(input)
  opened = archive.open(packed)
  if choice.unit is some(unit) {
    :job(job) = opened else fail BadSurface.no_unit
    surface = archive.surface_named(job, choice.surface)
    job_rescaler.check(surface, unit.decimals)
    io.save_or_print(output, add => job_rescaler.write_raw(surface, unit.decimals, add))
  } else if choice.surface is none and opened is :job(job) {
    io.save_or_print(output, add => job_unpacker.write_text(job, add))
  } else {
    write_raw(opened.choose(choice.surface).sections, output)
  }
}

fn write_raw(sections: Sections, output: Path?) {
  var unpacker = Unpacker(sections)
  io.save_or_print(output, add => {
    for y in 0..unpacker.oval.rows {
      unpacker.advance()
      row = unpacker.row.raw()
      boundary = min(write_size - y * row.size % write_size, row.size)
      add(row[..boundary])
      add(row[boundary..])
    }
  })
}

// Unpacks for real, and gives the simulation each row's time. The first row's includes the
// checksum and the tree.
fn cut(input: Path?, pace: Pace) {
  // No row reaches the cutter until the whole file has passed its checksum.
  claim before Unpacker.advance(_) { archive.open returned _ }

  packed = read_packed(input)
  var previous = micros()
  opened = archive.open(packed)
  var unpacker = Unpacker(opened.choose(pace.surface).sections), work = List<Duration>()
  for _ in 0..unpacker.oval.rows {
    unpacker.advance()
    now = micros()
    work.push((now - previous) * 1us)
    previous = now
  }

  verdict = Cutter { row_time: pace.row_time, buffer_rows: pace.buffer_rows }.judge(work)
  io.write_stdout(verdict.report)
  if not verdict.stayed_ahead { fail FellBehind {} }
}

// This takes half as long to read as `Clock`, which is a good part of a row's time.
fn micros() -> Int { FineClock.nanos() / 1000 }

fn show_info(input: Path?, detail: Detail) {
  // Nothing is printed until the whole file has passed its checksum.
  claim before io.write_stdout(_) { archive.open returned _ }

  packed = read_packed(input)
  opened = archive.open(packed)
  if detail.surface is none and not detail.regions and opened is :job(job) {
    return io.write_stdout(summary.job_overview(job))
  }

  lens = opened.choose(detail.surface)
  io.write_stdout(if detail.regions { summary.regions_table(lens) } else { summary.overview(lens) })
}

// Every command opens its input as one of these. A stream can only be read once.
type Input = file(io.File) | stream(io.Reader)

fn Input.open(path: Path?) -> Input {
  input: Input = if open_regular(path) is some(file) {
    :file(file)
  } else {
    :stream(io.reader_or_stdin(path))
  }

  // This can't come sooner, since the path may be /dev/stderr itself.
  keep_messages_out_of(path)
  input
}

fn read_packed(input: Path?) -> List<u8> {
  match take Input.open(input) {
    :file(file) => file.read_all()
    :stream(reader) => reader.read_all()
  }
}

// Returns none for an input that can only be read once, such as a pipe.
fn open_regular(input: Path?) -> io.File? {
  path = input else return io.open_stdin()
  if io.stat(path)?.kind is some(:file) { io.open(path) } else { none }
}

// Any trouble with the path is left for the save to report.
fn is_file_or_free(path: Path) -> Bool {
  found = io.stat_no_follow(path) catch io.Error(_) { return false }
  found?.kind is none | some(:file)
}

fn read_stream(take reader: io.Reader, oval: Oval) -> List<u8> {
  raw = reader.read_all(grid.raw_size(oval)) catch io.Error { reason: :too_large, .. } {
    fail WrongSize { oval }
  }

  if raw.size < grid.raw_size(oval) { fail WrongSize { oval } }
  raw
}

fn write_grid(output: Path?, lens: Grid) {
  io.save_or_print(output, add => for y in 0..lens.oval.rows { add(grid.raw_of(lens.row(y))) })
}
