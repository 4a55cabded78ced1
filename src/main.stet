// The lenspack command. Only this module uses files, and it has a part in main/ for each kind of
// work with them. In all of those, a path of none means standard input or output.
part main/input, main/packing, main/same_file, main/unpacking, main/watched_file

import cli
import clock { FineClock }
import cores as processors
import exec { Exec }
import file_changes
import io
import system
import tasks
import ./archive { BadSurface }
import ./command_line { Choice, Command, Detail, Files, OvalSize, Pace }
import ./container { Damaged, Sections }
import ./cutter { Cutter }
import ./grid
import ./job_packer { EmptyOval }
import ./job_rescaler { Misfit }
import ./job_text { Fault }
import ./job_unpacker
import ./oval { Oval }
import ./packer
import ./samples { Design }
import ./summary
import ./unpacker { Unpacker }
import ./window { Changed }

fn main() -> u8 {
  run() catch failure {
    if given_files() is some(files) { keep_messages_out_of(files.input) }
    return match failure {
      cli.Error(mistake) => cli.report(mistake)
      Damaged(reason) => io.report(1, "lenspack: can't unpack the input: {reason.message}")
      WrongSize(reason) => io.report(1, "lenspack: {reason}")
      Fault(fault) => io.report(1, "lenspack: {system.unquoted_line(fault.message())}")
      Misfit(misfit) => io.report(1, "lenspack: {system.unquoted_line(misfit.message())}")
      BadSurface(reason) => io.report(2, "lenspack: {system.unquoted_line(reason.message())}")
      EmptyOval(oval) => io.report(2, "lenspack: the oval holds no point of surface {oval.name}")
      OutputIsInput(_) => io.report(2, "lenspack: the output would replace the input")
      io.Error(reason) => io.report(2, "lenspack: {reason}")
      FellBehind(_) => io.report(3, "lenspack: unpacking didn't stay ahead of the cutter")
    }
  }

  0
}

// A repeated option leaves no doubt about the files, so this reads past one. Any other mistake in
// the command line gives none.
fn given_files() -> Files? {
  cli.given<Command>().files() catch cli.Error(_) { none }
}

fn run() {
  command = cli.read<Command>("lenspack", reject_repeats: true)
  if command.files() is some(files) { refuse_output_to_input(files) }
  match command {
    :pack(raw, packed, shape) => pack(raw.path(), packed.path(), shape.oval())
    :pack_job(text, packed, size) => pack_job(text.path(), packed.path(), size)
    :unpack(packed, output, choice) => unpack(packed.path(), output.path(), choice)
    :cut(packed, pace) => cut(packed.path(), pace)
    :info(packed, detail) => show_info(packed.path(), detail)
    :sample(design, raw, shape) => write_sample(design, raw.path(), shape.oval())
  }
}

fn write_sample(design: Design, output: Path?, oval: Oval) {
  lens = samples.lens(design, oval)
  io.save_or_print(output, add => for y in 0..oval.rows { add(grid.raw_of(lens.row(y))) })
}
