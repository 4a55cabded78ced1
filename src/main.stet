// The lenspack command. Only this module uses files.
import cli
import clock { FineClock }
import cores as processors
import exec { Exec }
import file_changes
import io
import system
import tasks
import ./archive { BadSurface }
import ./container { Damaged, Sections }
import ./cutter { BufferRows, Cutter, RowTime }
import ./grid { Grid, bytes_per_point }
import ./job_packer { EmptyOval }
import ./job_rescaler { Misfit }
import ./job_text { Fault }
import ./job_unpacker
import ./numbers { Unit }
import ./oval { Oval, Side }
import ./packer
import ./samples { Design }
import ./summary
import ./unpacker { Unpacker }
import ./window { Changed }

// Packs a lens's height map without loss. A raw grid is signed 32-bit little-endian, row by row.
type Command =
  | pack(raw: cli.FileOrDash, packed: cli.FileOrDash, Shape)          // pack a raw grid
  | pack_job(text: cli.FileOrDash, packed: cli.FileOrDash, OvalSize)  // pack a job file
  // restore a raw grid or a job file
  | unpack(packed: cli.FileOrDash, output: cli.FileOrDash, Choice)
  | cut(packed: cli.FileOrDash, Pace)     // time unpacking against a simulated cutter
  | info(packed: cli.FileOrDash, Detail)  // show how a lens was packed
  // make up a toric, progressive or bifocal lens
  | sample(design: Design, raw: cli.FileOrDash, Shape)

data Shape {
  columns: Side,       // how many points are in a row
  rows: Side,          // how many rows there are
  oval_width: Side?,   // the centered oval's width in points, if it isn't the grid's
  oval_height: Side?,  // its height in points, if it isn't the grid's
}

data OvalSize {
  oval_width: Side?,   // every surface's oval's width in points, if it isn't its grid's
  oval_height: Side?,  // its height in points, if it isn't its grid's
}

data Choice {
  surface: Text?,  // give just this surface of a job, such as RB, as a raw grid
  unit: Unit?,     // give that surface in this unit of millimeters, such as 0.001
}

data Pace {
  row_time: RowTime = 1ms,       // how long the cutter spends on a row
  buffer_rows: BufferRows = 64,  // how many rows it can hold
  surface: Text?,                // which surface of a job to cut, such as RB
}

data Detail {
  regions: Bool,   // list every region instead
  surface: Text?,  // which surface of a job to show, such as RB
}

Command is cli.Cli

type WrongSize { oval: Oval }

WrongSize is Shown {
  fn text(self) -> LogLine {
    size = grid.raw_size(@oval)
    "the input isn't the {size} bytes that {@oval.columns} by {@oval.rows} points take"
  }
}

type OutputIsInput {}
type FellBehind {}

// A save writes once it has this much. Cutting a row there keeps the writes aligned, which is
// faster.
const write_size = 1 << 18

// A job file's second reading is in pieces of this size.
const reread_size = 1 << 16

// A smaller grid is packed sooner than other threads can start and help.
const min_parallel_points = 1 << 19

fn main() -> u8 {
  command = cli.read<Command>("lenspack", reject_repeats: true) catch mistake {
    // A repeated option leaves no doubt about the input, and `given` reads past it.
    cli.given<Command>().keep_messages_out_of_input() catch cli.Error(_) {}
    return cli.report(mistake)
  }

  run(command) catch failure {
    command.keep_messages_out_of_input()  // It may have failed before opening that.
    return match failure {
      Damaged(reason) => io.report(1, "lenspack: can't unpack the input: {reason.message}")
      WrongSize(reason) => io.report(1, "lenspack: {reason}")
      Fault(fault) => io.report(1, "lenspack: {system.unquoted_line(fault.message())}")
      Misfit(misfit) => io.report(1, "lenspack: {system.unquoted_line(misfit.message())}")
      BadSurface(reason) => io.report(2, "lenspack: {system.unquoted_line(reason.message())}")
      EmptyOval(oval) => io.report(2, "lenspack: the oval holds no point of surface {oval.name}")
      OutputIsInput(_) => io.report(2, "lenspack: the output would replace the input")
      io.Error(reason) => io.report(2, "lenspack: {reason}")
      FellBehind(_) => io.report(3, "lenspack: unpacking didn't stay ahead of the cutter")
    }
  }

  0
}

fn run(command: Command) {
  if command.writes_to_its_input() { fail OutputIsInput {} }
  match command {
    :pack(raw, packed, shape) => pack(raw.path(), packed.path(), shape.oval())
    :pack_job(text, packed, size) => pack_job(text.path(), packed.path(), size)
    :unpack(packed, output, choice) => unpack(packed.path(), output.path(), choice)
    :cut(packed, pace) => cut(packed.path(), pace)
    :info(packed, detail) => show_info(packed.path(), detail)
    :sample(design, raw, shape) => write_grid(raw.path(), samples.lens(design, shape.oval()))
  }
}

fn Shape.oval(self) -> Oval { Oval.in_grid(@columns, @rows, @oval_width, @oval_height) }

// Here and below, a path of none means standard input or output.
fn pack(input: Path?, output: Path?, oval: Oval) {
  raw = Raw.open(input, oval)
  if oval.columns * oval.rows < min_parallel_points { processors.at_most(1) }

  // Other processors can write to a file as the codes are made, but not to a pipe.
  if output is some(path) and is_file_or_free(path) {
    file_changes.save_by_writer(path, (edit out) => {
      out = raw.pack(oval, out.take(), (edit writer, bytes) => writer.add(bytes))
    })
  } else {
    packed = raw.pack(oval, List<u8>(), (edit list, bytes) => list.extend(bytes))
    io.save_or_print(output, add => add(packed))
  }
}

// A raw grid of the right size. One that can only be read once, as from a pipe, is kept in memory.
// A file comes with the stat that its size was checked by, and has to keep that to the end.
type Raw = file(io.File, checked: io.Stat) | memory(List<u8>)

fn Raw.open(input: Path?, oval: Oval) -> Raw {
  match take Input.open(input) {
    :file(file) => {
      checked = file.stat()
      if checked.size != grid.raw_size(oval) { fail WrongSize { oval } }
      :file(file, checked)
    }
    :stream(reader) => :memory(read_stream(reader, oval))
  }
}

fn Raw.pack<S: Owned>(
  self,
  oval: Oval,
  take sink: S,
  add: concurrent fn(edit S, [u8]) fails io.Error,
) -> S {
  match self {
    :memory(bytes) => packer.pack_from_memory(oval, bytes, sink, add)
    :file(file, checked) => {
      filled = packer.pack(
        oval,
        packer.shares_for(oval),
        (at, edit into) => if file.read_at(at, edit into) < into.size { fail file.error(:changed) },
        sink,
        add,
      ) catch Changed(_) {
        fail file.error(:changed)
      }

      // The packer notices if its readings differ. They don't if a rewrite is waiting halfway
      // through.
      if file.stat() != checked { fail file.error(:changed) }
      filled
    }
  }
}

fn pack_job(input: Path?, output: Path?, size: OvalSize) {
  // Nothing is written until the whole job has been accepted.
  claim before io.save_or_print(_, _) { job_packer.pack returned _ }

  packed = match take Input.open(input) {
    :file(file) => pack_job_file(file, size)
    :stream(reader) => job_packer.pack(reader.read_all(), size.oval_width, size.oval_height)
  }

  io.save_or_print(output, add => add(packed))
}

fn pack_job_file(file: io.File, size: OvalSize) -> List<u8> {
  checked = file.stat()
  text = file.read_all()
  packed = job_packer.pack(text, size.oval_width, size.oval_height) catch fault {
    // Text that was read in the middle of a rewrite may have a fault that neither version has.
    check_unchanged(file, checked, text)
    fail fault
  }

  check_unchanged(file, checked, text)
  packed
}

// A write through a memory map may not change the stat, so this also reads the file again.
fn check_unchanged(file: io.File, checked: io.Stat, text: [u8]) {
  var buffer = List.filled(reread_size, u8(0))
  for at in 0..text.size by reread_size {
    count = file.read_at(at, edit buffer)
    if buffer[..count] != text[at..].first_items(reread_size) { fail file.error(:changed) }
  }

  if file.stat() != checked { fail file.error(:changed) }
}

fn unpack(input: Path?, output: Path?, choice: Choice) {
  // Nothing is written until the whole file has passed its checksum.
  claim before io.save_or_print(_, _) { archive.open returned _ }

  // With --unit, nothing is written until the surface's heights have been checked either.
  claim before io.save_or_print(_, _) { choice.unit is none or job_rescaler.check returned _ }

  packed = read_packed(input)
  opened = archive.open(packed)
  if choice.unit is some(unit) {
    :job(job) = opened else fail BadSurface.no_unit
    surface = archive.surface_named(job, choice.surface)
    job_rescaler.check(surface, unit.decimals)
    io.save_or_print(output, add => job_rescaler.write_raw(surface, unit.decimals, add))
  } else if choice.surface is none and opened is :job(job) {
    io.save_or_print(output, add => job_unpacker.write_text(job, add))
  } else {
    write_raw(opened.choose(choice.surface).sections, output)
  }
}

fn write_raw(sections: Sections, output: Path?) {
  var unpacker = Unpacker(sections)
  io.save_or_print(output, add => {
    for y in 0..unpacker.oval.rows {
      unpacker.advance()
      row = unpacker.row.raw()
      boundary = min(write_size - y * row.size % write_size, row.size)
      add(row[..boundary])
      add(row[boundary..])
    }
  })
}

// Unpacks for real, and gives the simulation each row's time. The first row's includes the
// checksum and the tree.
fn cut(input: Path?, pace: Pace) {
  // No row reaches the cutter until the whole file has passed its checksum.
  claim before Unpacker.advance(_) { archive.open returned _ }

  packed = read_packed(input)
  var previous = micros()
  opened = archive.open(packed)
  var unpacker = Unpacker(opened.choose(pace.surface).sections), work = List<Duration>()
  for _ in 0..unpacker.oval.rows {
    unpacker.advance()
    now = micros()
    work.push((now - previous) * 1us)
    previous = now
  }

  verdict = Cutter { row_time: pace.row_time, buffer_rows: pace.buffer_rows }.judge(work)
  io.write_stdout(verdict.report)
  if not verdict.stayed_ahead { fail FellBehind {} }
}

// This takes half as long to read as `Clock`, which is a good part of a row's time.
fn micros() -> Int { FineClock.nanos() / 1000 }

fn show_info(input: Path?, detail: Detail) {
  // Nothing is printed until the whole file has passed its checksum.
  claim before io.write_stdout(_) { archive.open returned _ }

  packed = read_packed(input)
  opened = archive.open(packed)
  if detail.surface is none and not detail.regions and opened is :job(job) {
    return io.write_stdout(summary.job_overview(job))
  }

  lens = opened.choose(detail.surface)
  io.write_stdout(if detail.regions { summary.regions_table(lens) } else { summary.overview(lens) })
}

fn Command.writes_to_its_input(self) -> Bool {
  match self {
    :pack(input, output, _) | :pack_job(input, output, _) | :unpack(input, output, _) =>
      are_one_file(input.path(), output.path())
    :cut(input, _) | :info(input, _) => are_one_file(input.path(), none)
    :sample(_, _, _) => false
  }
}

fn Command.keep_messages_out_of_input(self) {
  match self {
    :pack(input, _, _) | :pack_job(input, _, _) | :unpack(input, _, _) =>
      keep_messages_out_of(input.path())
    :cut(input, _) | :info(input, _) => keep_messages_out_of(input.path())
    :sample(_, _, _) => {}
  }
}

// If standard error is the input, this closes it, and /dev/null takes its place. That also stops
// the runtime's own messages, such as for running out of memory.
fn keep_messages_out_of(input: Path?) {
  // Any trouble with the input's path is the command's to report.
  is_shared = are_one_file(input, "/dev/stderr") catch io.Error(_) { false }
  if not is_shared { return }

  // If it can't be closed, there's nowhere to say so.
  :ok(stream) = Exec.standard_stream(:error) else tasks.quit(2)
  _ = stream.into_owner()
}

// The shell may have redirected either stream. A terminal or a socket can be both without harm.
fn are_one_file(input: Path?, output: Path?) -> Bool {
  from = io.stat(input else "/dev/stdin") else return false
  to = io.stat(output else "/dev/stdout") else return false
  from.is_same_file(to) and not (from.kind is :char_device | :socket)
}

// Every command opens its input as one of these. A stream can only be read once.
type Input = file(io.File) | stream(io.Reader)

fn Input.open(path: Path?) -> Input {
  input: Input = if open_regular(path) is some(file) {
    :file(file)
  } else {
    :stream(io.reader_or_stdin(path))
  }

  // This can't come sooner, since the path may be /dev/stderr itself.
  keep_messages_out_of(path)
  input
}

fn read_packed(input: Path?) -> List<u8> {
  match take Input.open(input) {
    :file(file) => file.read_all()
    :stream(reader) => reader.read_all()
  }
}

// Returns none for an input that can only be read once, such as a pipe.
fn open_regular(input: Path?) -> io.File? {
  path = input else return io.open_stdin()
  if io.stat(path)?.kind is some(:file) { io.open(path) } else { none }
}

// Any trouble with the path is left for the save to report.
fn is_file_or_free(path: Path) -> Bool {
  found = io.stat_no_follow(path) catch io.Error(_) { return false }
  found?.kind is none | some(:file)
}

fn read_stream(take reader: io.Reader, oval: Oval) -> List<u8> {
  raw = reader.read_all(grid.raw_size(oval)) catch io.Error { reason: :too_large, .. } {
    fail WrongSize { oval }
  }

  if raw.size < grid.raw_size(oval) { fail WrongSize { oval } }
  raw
}

fn write_grid(output: Path?, lens: Grid) {
  io.save_or_print(output, add => for y in 0..lens.oval.rows { add(grid.raw_of(lens.row(y))) })
}
