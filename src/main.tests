// A simulated machine that runs the real main. The tests that use it are in commands/, with a file
// for each rule.
import server/scenarios { CommandResult, run_command, write_file }
import ./grid { Grid }
import ./in_memory
import ./model

pub fn raw_of(lens: Grid) -> List<u8> {
  lens.points.flat_map(point => copy u32.wrap(point).le_bytes()[..])
}

pub fn bowl() -> Grid {
  Grid.filled_by(model.inscribed(20, 12), (x, y) => i32(x * x + 3 * y * y))
}

// Runs a test's commands on a machine that has the bowl, both raw and packed.
pub fn with_tool(scene: fn()) {
  scenarios.run(main, autostart: false, () => {
    write_file("bowl.raw", raw_of(bowl()))
    write_file("bowl.lens", in_memory.pack(bowl()))
    scene()
  })
}

pub fn refusal(exit_code: Int, message: Str) -> CommandResult {
  CommandResult { exit_code, stderr: "lenspack: {message}\n" }
}

pub const pair: Text = "REQ=SDF\r\nJOB=4711\r\nSURFMT=1;R;B;3;2;1.0;0.5;0\r\n"
  + "ZZ=1.250;-0.000;1.50\r\nZZ=007;-0.125;2\r\n\nJOB=4712\nSURFMT=1;L;B;4;4;1.5;1.5\n"
  + "ZZ=?;0.65;0.66;0.001\nZZ=0.67;0.68;0.69;0.7\nZZ=0.71;0.72;0.73;1\n"
  + "ZZ=0.7500;0.76;0.77;99999999\nNOTE=rush"

pub fn packed_pair() -> List<u8> { job_packer.pack(pair, none, none) }

// Adds a job with two surfaces to the machine, both as text and packed.
pub fn with_job(scene: fn()) {
  with_tool(() => {
    write_file("pair.txt", pair)
    write_file("pair.lens", packed_pair())
    scene()
  })
}

pub const mark = "\u{feff}"

pub fn plane() -> Grid {
  Grid.filled_by(Oval { columns: 5, rows: 4, width: 9, height: 9 }, (x, y) => i32(58 + x + 2 * y))
}

// Adds the plane to the machine, raw and as the command packs it.
pub fn with_plane(scene: fn()) {
  with_tool(() => {
    write_file("plane.raw", raw_of(plane()))
    shape = "--columns 5 --rows 4 --oval-width 9 --oval-height 9"
    expect run_command("pack plane.raw plane.lens {shape}") == CommandResult {}
    scene()
  })
}
