// What can be typed after `lenspack`. The comments on these types are the text of --help.
import cli
import ./cutter { BufferRows, RowTime }
import ./numbers { Unit }
import ./oval { Oval, Side }
import ./samples { Design }

// Packs a lens's height map without loss. A raw grid is signed 32-bit little-endian, row by row.
pub type Command =
  | pack(raw: cli.FileOrDash, packed: cli.FileOrDash, Shape)          // pack a raw grid
  | pack_job(text: cli.FileOrDash, packed: cli.FileOrDash, OvalSize)  // pack a job file
  // restore a raw grid or a job file
  | unpack(packed: cli.FileOrDash, output: cli.FileOrDash, Choice)
  | cut(packed: cli.FileOrDash, Pace)     // time unpacking against a simulated cutter
  | info(packed: cli.FileOrDash, Detail)  // show how a lens was packed
  // make up a toric, progressive or bifocal lens
  | sample(design: Design, raw: cli.FileOrDash, Shape)

pub data Shape {
  columns: Side,       // how many points are in a row
  rows: Side,          // how many rows there are
  oval_width: Side?,   // the centered oval's width in points, if it isn't the grid's
  oval_height: Side?,  // its height in points, if it isn't the grid's
}

pub data OvalSize {
  oval_width: Side?,   // every surface's oval's width in points, if it isn't its grid's
  oval_height: Side?,  // its height in points, if it isn't its grid's
}

pub data Choice {
  surface: Text?,  // give just this surface of a job, such as RB, as a raw grid
  unit: Unit?,     // give that surface in this unit of millimeters, such as 0.001
}

pub data Pace {
  row_time: RowTime = 1ms,       // how long the cutter spends on a row
  buffer_rows: BufferRows = 64,  // how many rows it can hold
  surface: Text?,                // which surface of a job to cut, such as RB
}

pub data Detail {
  regions: Bool,   // list every region instead
  surface: Text?,  // which surface of a job to show, such as RB
}

pub Command is cli.Cli

pub fn Shape.oval(self) -> Oval { Oval.in_grid(@columns, @rows, @oval_width, @oval_height) }

// A path of none means standard input or output.
pub data Files { input: Path?, output: Path? }

// Returns none for a command that reads nothing.
pub fn Command.files(self) -> Files? {
  match self {
    :pack(input, output, _) | :pack_job(input, output, _) | :unpack(input, output, _) => Files {
      input: input.path(),
      output: output.path(),
    }
    :cut(input, _) | :info(input, _) => Files { input: input.path(), output: none }
    :sample(_, _, _) => none
  }
}
