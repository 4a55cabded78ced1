// These tests run the real main on a simulated machine.
import codec
import sim
import server/scenarios {
  CommandResult, check_all_or_nothing, check_concurrent, read_file_bytes, run_command, write_file,
}
import ./in_memory
import ./model

fn raw_of(lens: Grid) -> List<u8> {
  lens.points.flat_map(point => copy u32.wrap(point).le_bytes()[..])
}

fn bowl() -> Grid {
  Grid.filled_by(model.inscribed(20, 12), (x, y) => i32(x * x + 3 * y * y))
}

// Runs a test's commands on a machine that has the bowl, both raw and packed.
fn with_tool(scene: fn()) {
  scenarios.run(main, autostart: false, () => {
    write_file("bowl.raw", raw_of(bowl()))
    write_file("bowl.lens", in_memory.pack(bowl()))
    scene()
  })
}

fn refusal(exit_code: Int, message: Str) -> CommandResult {
  CommandResult { exit_code, stderr: "lenspack: {message}\n" }
}

test "a file comes back byte for byte" (surface: model.Surface) with scenarios {
  Oval { columns, rows, width, height } = surface.shape.oval()
  shape = "--columns {columns} --rows {rows} --oval-width {width} --oval-height {height}"
  with_tool(() => {
    expect run_command("pack - packed {shape}", input: raw_of(surface.grid())) == CommandResult {}
    expect read_file_bytes("packed") == in_memory.pack(surface.grid())
    expect run_command("unpack packed out") == CommandResult {}
    expect read_file_bytes("out") == raw_of(surface.grid())
  })
}

test "a grid of the wrong size is refused" with scenarios {
  (source, rows) = (each("bowl.raw", "-"), each(11, 13))
  with_tool(() => {
    expect run_command("pack {source} out --columns 20 --rows {rows}", input: raw_of(bowl()))
      == refusal(1, "the input isn't the {80 * rows} bytes that 20 by {rows} points take")
    expect read_file_bytes("out") is none
  })
}

test "a file that's damaged near its end gives no rows at all" with scenarios {
  var damaged = in_memory.pack(bowl())
  damaged[damaged.size - 5] ^= 1
  command = each("unpack - -", "cut -")
  with_tool(() => {
    expect run_command(command, input: damaged)
      == refusal(1, "can't unpack the input: it's damaged or cut short")
  })
}

test "mistakes in a command are reported" with scenarios {
  with_tool(() => {
    expect run_command("unpack bowl.raw out")
      == refusal(1, "can't unpack the input: it isn't a packed lens")
    expect run_command("unpack gone out") == refusal(2, "\"gone\": no such file or folder")
    expect run_command("unpack bowl.lens ./bowl.lens")
      == refusal(2, "the output would replace the input")
    expect run_command("pack bowl.raw bowl.raw --columns 20 --rows 12")
      == refusal(2, "the output would replace the input")
    expect run_command("pack bowl.raw out --columns 0 --rows 12").exit_code == 2
  })
}

test "whatever fails, an output is whole or absent" with scenarios {
  command = each("pack bowl.raw out --columns 20 --rows 12", "unpack bowl.lens out")
  with_tool(() => check_all_or_nothing(command))
}

test "a lens can be unpacked while it's packed again" with scenarios {
  with_tool(() => {
    check_concurrent("pack bowl.raw bowl.lens --columns 12 --rows 20", "unpack bowl.lens out")
  })
}

test "a raw file that's rewritten while it's packed is refused, or packed as one lens"
    with scenarios {
  other = Grid.filled_by(bowl().oval, (x, y) => i32((x * 7 + y).pow(3) % 1009))
  operation = each(1..=30)
  with_tool(() => {
    (outcome, rewrite) = sim.pause_at_file_operation(
      operation,
      1m,
      () => run_command("pack bowl.raw out --columns 20 --rows 12"),
      _ => write_file("bowl.raw", raw_of(other)),
    )

    if operation == 30 { expect rewrite is none }
    if outcome.exit_code == 0 {
      expect [bowl(), other].any(lens => read_file_bytes("out") == in_memory.pack(lens))
    } else {
      expect outcome == refusal(2, "\"bowl.raw\": it has changed since it was read")
      expect read_file_bytes("out") is none
    }
  })
}

test "a larger lens that's copied over a raw file is never packed in part" with scenarios {
  larger = Grid.filled_by(model.inscribed(30, 16), (x, y) => i32(2 * x * x + y * y))
  operation = each(1..=30)
  with_tool(() => {
    (outcome, _) = sim.pause_at_file_operation(
      operation,
      1m,
      () => run_command("pack bowl.raw out --columns 20 --rows 12"),
      _ => write_file("bowl.raw", raw_of(larger)),
    )

    if outcome.exit_code == 0 {
      expect read_file_bytes("out") == in_memory.pack(bowl())
    } else {
      expect read_file_bytes("out") is none
    }
  })
}

// The bowl's raw file has 960 bytes. A rewrite keeps some of them, and fills up to its new size.
data Rewrite { kept: BowlBytes, size_change: BowlBytes, filler: u8 }

type BowlBytes = Int where 0 <= it <= 960
type FileOperation = Int where 1 <= it <= 30

test "however and whenever a raw file changes, pack refuses it, or acts as just before or after" (
  rewrite: Rewrite,
  operation: FileOperation,
  is_piped: Bool,
) with scenarios {
  var changed = raw_of(bowl())
  size = changed.size + each(-1, 0, 1) * rewrite.size_change
  changed.truncate(min(rewrite.kept, size))
  changed.grow_to(size, rewrite.filler)
  with_tool(() => {
    before = pack_bowl(if is_piped { "-" } else { "before" })
    (during, _) = sim.pause_at_file_operation(
      operation,
      1m,
      () => pack_bowl(if is_piped { "-" } else { "during" }),
      _ => write_file("bowl.raw", changed),
    )

    after = pack_bowl(if is_piped { "-" } else { "after" })
    if during != before and during != after {
      expect during.0 == refusal(2, "\"bowl.raw\": it has changed since it was read")
      expect during.1 is none
    }
  })
}

// Returns how the command ended, and the file that it left.
fn pack_bowl(output: Str) -> (CommandResult, List<u8>?) {
  (run_command("pack bowl.raw {output} --columns 20 --rows 12"), read_file_bytes(output))
}

test "each sample is written, packed and restored" with scenarios {
  design = each(Design.all)
  with_tool(() => {
    expect run_command("sample {design.name} in --columns 250 --rows 150") == CommandResult {}
    expect run_command("pack in packed --columns 250 --rows 150") == CommandResult {}
    expect run_command("unpack packed out") == CommandResult {}
    expect read_file_bytes("out") == raw_of(samples.lens(design, model.inscribed(250, 150)))
  })
}

test "info prints an overview, or the regions" with scenarios {
  packed = in_memory.pack(bowl())
  lens = archive.open(packed).choose(none)
  with_tool(() => {
    expect run_command("info bowl.lens") == CommandResult { stdout: summary.overview(lens) }
    expect run_command("info bowl.lens --regions")
      == CommandResult { stdout: summary.regions_table(lens) }
  })
}

// The clock here is simulated, so the scripts in test/ are what show the real pace.
test "cut reports on every row, and refuses an impossible cutter" with scenarios {
  with_tool(() => {
    outcome = run_command("cut bowl.lens --row-time 1s --buffer-rows 2")
    expect outcome.exit_code == 0 and outcome.stdout.starts_with("unpacked 12 rows in ")
    expect outcome.stdout.contains("stayed ahead by at least ")
    expect run_command("cut bowl.lens --row-time 0s").exit_code == 2
    expect run_command("cut bowl.lens --buffer-rows 0").exit_code == 2
  })
}

const pair: Text = "REQ=SDF\r\nJOB=4711\r\nSURFMT=1;R;B;3;2;1.0;0.5;0\r\n"
  + "ZZ=1.250;-0.000;1.50\r\nZZ=007;-0.125;2\r\n\nJOB=ignored\nSURFMT=1;L;B;4;4;1.5;1.5\n"
  + "ZZ=?;0.65;0.66;0.001\nZZ=0.67;0.68;0.69;0.7\nZZ=0.71;0.72;0.73;1\n"
  + "ZZ=0.7500;0.76;0.77;99999999\nNOTE=rush"

fn packed_pair() -> List<u8> { job_packer.pack(pair, none, none) }

// Adds a job with two surfaces to the machine, both as text and packed.
fn with_job(scene: fn()) {
  with_tool(() => {
    write_file("pair.txt", pair)
    write_file("pair.lens", packed_pair())
    scene()
  })
}

test "a job file comes back byte for byte" with scenarios {
  source = each("pair.txt", "-")
  with_job(() => {
    expect run_command("pack-job {source} packed", input: pair) == CommandResult {}
    expect read_file_bytes("packed") == packed_pair()
    expect run_command("unpack packed -") == CommandResult { stdout: pair }
    expect run_command("pack-job pair.txt ./pair.txt")
      == refusal(2, "the output would replace the input")
  })
}

test "a faulty job file is refused by its line, and nothing is written" with scenarios {
  (options, text, message) = each(
    (
      "--oval-width 6 --oval-height 6",
      "SURFMT=1;R;B;4;4;3;3\nZZ=0;1;1;0\nZZ=1;2;2;1\nZZ=1;2;2;1\nZZ=0;1;1;?\n",
      "line 5: height 4 is ?, but it's inside the oval",
    ),
    (
      "",
      "SURFMT=1;L;F;2;2;1;1\nZZ=-2147.483648;2147.483647\nZZ=0;2148\n",
      "line 3: height 2 doesn't fit a signed 32-bit number in units of 0.000001 mm",
    ),
    (
      "",
      "JOB=9\nSURFMT=1;R;B;2;1;1;1\nZZ=1;2\nSURFMT=1;L;B;2;2;1;1\nZZ=1;2\n",
      "line 4: rows are missing: this surface has 1 of its 2",
    ),
    ("", "JOB=9\n", "the input has no surface: no line begins with SURFMT="),
  )

  with_job(() => {
    write_file("faulty.txt", text)
    expect run_command("pack-job - - {options}", input: text) == refusal(1, message)
    expect run_command("pack-job faulty.txt pair.lens {options}") == refusal(1, message)
    expect read_file_bytes("pair.lens") == packed_pair()
  })
}

test "whatever fails, a job's output is whole or absent" with scenarios {
  command = each(
    "pack-job pair.txt out",
    "unpack pair.lens out",
    "unpack pair.lens out --surface LB --unit 0.001",
  )

  with_job(() => check_all_or_nothing(command))
}

test "however and whenever a job file changes, it's refused, or packed as just before or after"
    with scenarios {
  changed = each(pair.replace("0.6", "0.5"), "{pair}\nmore", "{pair[..70]}")
  operation = each(1..=30)
  with_job(() => {
    before = pack_pair("before")
    (during, rewrite) = sim.pause_at_file_operation(
      operation,
      1m,
      () => pack_pair("during"),
      _ => write_file("pair.txt", changed),
    )

    if operation == 30 { expect rewrite is none }
    if during != before and during != pack_pair("after") {
      expect during.0 == refusal(2, "\"pair.txt\": it has changed since it was read")
      expect during.1 is none
    }
  })
}

fn pack_pair(output: Str) -> (CommandResult, List<u8>?) {
  (run_command("pack-job pair.txt {output}"), read_file_bytes(output))
}

test "info lists a job's surfaces" with scenarios {
  listing = """
    job 4711
    RB: 3 by 2 points, 1.0 by 0.5 mm, unit 0.001 mm
    job ignored
    LB: 4 by 4 points, 1.5 by 1.5 mm, unit 0.01 mm

    """

  with_job(() => {
    expect run_command("info pair.lens") == CommandResult { stdout: listing }
  })
}

test "a surface comes out as a raw grid, and is reported on as that grid would be" with scenarios {
  points: List<i32> = [0, 65, 66, 0, 67, 68, 69, 70, 71, 72, 73, 100, 75, 76, 77, 0]
  left = Grid { oval: model.inscribed(4, 4), points }
  with_job(() => {
    expect run_command("unpack pair.lens out --surface LB") == CommandResult {}
    expect read_file_bytes("out") == raw_of(left)
    write_file("left.lens", in_memory.pack(left))
    for command in ["info", "info --regions"] {
      expect run_command("{command} pair.lens --surface LB") == run_command("{command} left.lens")
    }

    expect run_command("cut pair.lens --surface RB").stdout.starts_with("unpacked 2 rows in ")
    expect run_command("cut pair.lens --surface LB").stdout.starts_with("unpacked 4 rows in ")
  })
}

test "--surface is needed only where a job has several" with scenarios {
  command = each("cut", "info --regions")
  with_job(() => {
    expect run_command("{command} pair.lens")
      == refusal(2, "--surface is needed: this job has RB, LB")
    expect run_command("pack-job - one.lens", input: "SURFMT=1;L;F;1;1;1;1\nZZ=5")
      == CommandResult {}
    expect run_command("{command} one.lens").exit_code == 0
  })
}

test "a --surface that isn't there is refused" with scenarios {
  (command, name) = (each("unpack - out", "cut -", "info -", "info - --regions"), each("RF", "rb"))
  with_job(() => {
    expect run_command("{command} --surface {name}", input: packed_pair())
      == refusal(2, "that --surface isn't in this job, which has RB, LB")
    expect run_command("{command} --surface {name}", input: in_memory.pack(bowl()))
      == refusal(2, "--surface is only for a packed job, and this is a packed raw grid")
    expect read_file_bytes("out") is none
  })
}

test "damage to a job's last line keeps back even its first surface" with scenarios {
  var damaged = packed_pair()
  damaged[damaged.size - 5] ^= 1
  (command, choice) = (each("unpack - -", "cut -", "info -"), each("", "--surface RB"))
  with_job(() => {
    expect run_command("{command} {choice}", input: damaged)
      == refusal(1, "can't unpack the input: it's damaged or cut short")
  })
}

const mixed: Text = "JOB=88\nSURFMT=1;R;B;2;2;1;1\nZZ=0.065;0.066\nZZ=0.067;0.1\n"
  + "SURFMT=1;L;B;4;4;3;3\nZZ=?;0.07;0.08;0.001\nZZ=0.09;0.1;0.11;0.12\nZZ=-0.00;0.01;0.02;0.03\n"
  + "ZZ=99999999;0.04;0.05;0.06\nSURFMT=1;R;F;2;1;1;1\nZZ=0.07000;00.12000\n"

// Adds a job to the machine whose three surfaces each have a different unit.
fn with_mixed(scene: fn()) {
  with_tool(() => {
    write_file("mixed.txt", mixed)
    expect run_command("pack-job mixed.txt mixed.lens") == CommandResult {}
    scene()
  })
}

fn expect_microns(name: Str, points: [i32]) {
  expect run_command("unpack mixed.lens - --surface {name} --unit 0.001")
    == CommandResult { stdout: grid.raw_of(points).utf8_lossy() }
  expect run_command("unpack mixed.lens out --surface {name} --unit 0.001") == CommandResult {}
  expect read_file_bytes("out") == grid.raw_of(points)
}

test "--unit gives a surface in that unit, however it was written" with scenarios {
  with_mixed(() => {
    expect_microns("RB", [65, 66, 67, 100])
    expect_microns("LB", [0, 70, 80, 1, 90, 100, 110, 120, 0, 10, 20, 30, 0, 40, 50, 60])
    expect_microns("RF", [70, 120])
  })
}

test "--unit needs a job, and the name of one of its surfaces" with scenarios {
  no_unit = "--unit is only for a packed job: a packed raw grid has no known unit"
  (input, message) = each(
    ("mixed.lens", "--surface is needed: this job has RB, LB, RF"),
    ("one.lens", "--surface is needed: this job has LF"),
    ("mixed.lens --surface LF", "that --surface isn't in this job, which has RB, LB, RF"),
    ("grid.lens", no_unit),
    ("grid.lens --surface RB", no_unit),
  )

  output = each("-", "out")
  with_mixed(() => {
    expect run_command("pack-job - one.lens", input: "SURFMT=1;L;F;1;1;1;1\nZZ=5")
      == CommandResult {}
    expect run_command("pack - grid.lens --columns 1 --rows 1", input: "ABCD") == CommandResult {}
    expect run_command("unpack {input} {output} --unit 0.001") == refusal(2, message)
    expect read_file_bytes("out") is none
  })
}

test "a misspelled --unit is refused, and so is any on another command" with scenarios {
  command = each(
    "unpack mixed.lens - --surface LB --unit 0.005",
    "unpack mixed.lens out --surface LB --unit 0.0010",
    "unpack mixed.lens out --surface LB --unit 10",
    "cut mixed.lens --surface LB --unit 0.001",
    "info mixed.lens --surface LB --unit 0.001",
    "pack-job mixed.txt out --unit 0.001",
  )

  with_mixed(() => {
    outcome = run_command(command)
    expect outcome.exit_code == 2 and outcome.stdout == "" and outcome.stderr.contains("--unit")
    expect read_file_bytes("out") is none
  })
}

test "a height that the unit can't hold is named, and nothing is written" with scenarios {
  packed = job_packer.pack("SURFMT=1;R;B;2;2;1;1\nZZ=1;2\nZZ=-3;0.0705\n", none, none)
  (unit, message) = each(
    ("0.001", "row 2: height 2 isn't a whole number in units of 0.001 mm"),
    (
      "0.000000001",
      "row 2: height 1 doesn't fit a signed 32-bit number in units of 0.000000001 mm",
    ),
  )

  output = each("-", "bowl.raw")
  with_tool(() => {
    expect run_command("unpack - {output} --surface RB --unit {unit}", input: packed)
      == refusal(1, message)
    expect read_file_bytes("bowl.raw") == raw_of(bowl())
  })
}

test "with --unit too, damage is found before anything else" with scenarios {
  var damaged = packed_pair()
  damaged[damaged.size - 5] ^= 1
  choice = each("", "--surface RB", "--surface RF")
  with_tool(() => {
    expect run_command("unpack - - {choice} --unit 0.001", input: damaged)
      == refusal(1, "can't unpack the input: it's damaged or cut short")
  })
}

test "an option that takes a value is refused if it's given twice" with scenarios {
  oval = ["--oval-width 4", "--oval-height 4"].list()
  shape = ["--columns 20", "--rows 12"].list() + oval
  (command, options) = each(
    ("pack bowl.raw out", shape),
    ("sample toric out", shape),
    ("pack-job pair.txt out", oval),
    ("unpack pair.lens out", ["--surface LB", "--unit 0.001"].list()),
    ("cut pair.lens", ["--surface LB", "--row-time 1s", "--buffer-rows 2"].list()),
    ("info pair.lens", ["--surface LB"].list()),
  )

  line = "{command} {options.join(" ")}"
  with_job(() => {
    for option in options {
      for again in ["{option}", option.replace(" ", "=")] {
        expect run_command("{line} {again}")
          == refusal(2, "{option.cut(' ').0} was given twice (see --help)")
      }
    }

    expect read_file_bytes("out") is none
    expect run_command(line).exit_code == 0
  })
}

test "a second --surface or --unit never wins" with scenarios {
  with_job(() => {
    expect run_command("unpack pair.lens - --surface RB --surface LB")
      == refusal(2, "--surface was given twice (see --help)")
    expect run_command("unpack pair.lens - --surface LB --unit 0.01 --unit 0.001")
      == refusal(2, "--unit was given twice (see --help)")
  })
}

test "a flag may be given twice" with scenarios {
  with_tool(() => {
    expect run_command("info bowl.lens --regions --regions")
      == run_command("info bowl.lens --regions")
  })
}

test "an oval that holds no point of a surface is refused, and nothing is written" with scenarios {
  flat = "SURFMT=1;L;B;4;4;3;3\n{"ZZ=1.5;1.5;1.5;1.5\n".repeat(4)}"
  text = each(flat, "SURFMT=1;R;B;3;1;2;1\nZZ=1.5;1.5;1.5\n{flat}")
  files = each("- -", "flat.txt pair.lens")
  with_job(() => {
    write_file("flat.txt", text)
    expect run_command("pack-job {files} --oval-width 1 --oval-height 1", input: text)
      == refusal(2, "the oval holds no point of surface LB")
    expect read_file_bytes("pair.lens") == packed_pair()
  })
}

test "pack and sample take an oval that holds no point" with scenarios {
  shape = "--columns 4 --rows 4 --oval-width 1 --oval-height 1"
  with_tool(() => {
    expect run_command("sample toric in {shape}") == CommandResult {}
    expect run_command("pack in packed {shape}") == CommandResult {}
    expect run_command("unpack packed out") == CommandResult {}
    expect read_file_bytes("out") == read_file_bytes("in")
  })
}

// pack-job no longer makes such a file.
test "a job that was packed with an empty oval still opens" with scenarios {
  hex = "4c4a4f42010100000014535552464d543d313b523b423b323b323b313b310303010a00070103312e3503"
    + "00274c454e530102000200010001001401000000000102000000010300000001040000000003000000008f5125f0"
  with_tool(() => {
    write_file("old.lens", codec.from_hex(hex) else panic("it's hex"))
    expect run_command("unpack old.lens -")
      == CommandResult { stdout: "SURFMT=1;R;B;2;2;1;1\nZZ=1.5;2\nZZ=3;4\n" }
    expect run_command("unpack old.lens out --surface RB") == CommandResult {}
    expect read_file_bytes("out") == grid.raw_of([0, 2, 3, 4])
    expect run_command("unpack old.lens out --surface RB --unit 0.1") == CommandResult {}
    expect read_file_bytes("out") == grid.raw_of([15, 20, 30, 40])
  })
}

const mark = "\u{feff}"

test "a byte order mark before JOB= or SURFMT= is kept, and otherwise ignored" with scenarios {
  text = "{mark}JOB=1\r\nSURFMT=1;R;B;2;1;1;1\r\nZZ=0.65;0.66\r\nJOB=1\n{mark}JOB=2\n"
    + "{mark}SURFMT=1;L;B;1;1;1;1\nZZ=67\n{mark}{mark}JOB=3\n{mark}ZZ=1\nJOB=1"
  listing = """
    job 1
    RB: 2 by 1 points, 1 by 1 mm, unit 0.01 mm
    job 2
    LB: 1 by 1 points, 1 by 1 mm, unit 1 mm
    job 1

    """

  with_tool(() => {
    expect run_command("pack-job - two.lens", input: text) == CommandResult {}
    expect run_command("info two.lens") == CommandResult { stdout: listing }
    expect run_command("unpack two.lens -") == CommandResult { stdout: text }
  })
}

test "a file may begin with a mark and then a surface" with scenarios {
  text = "{mark}SURFMT=1;R;B;4;3;3;2\nZZ=6.5;6.5;6.5;6.5\nZZ=6.6;6.7;6.8;6.9\nZZ=7;7;7;7\n"
  with_tool(() => {
    expect run_command("pack-job - edge.lens --oval-width 1 --oval-height 1", input: text)
      == CommandResult {}
    expect run_command("unpack edge.lens out --surface RB") == CommandResult {}
    expect read_file_bytes("out") == grid.raw_of([65, 65, 65, 65, 66, 67, 68, 69, 70, 70, 70, 70])
  })
}

// pack-job would now refuse its second line.
test "a job that was packed with a marked SURFMT= among its other lines still opens"
    with scenarios {
  hex = "4c4a4f420101000015efbbbf4a4f423d370aefbbbf535552464d543d780a14535552464d543d313b523b423b31"
    + "3b313b313b310302010a02010000144c454e5301010001000100010000010203000000054a4f423d38f292ea21"
  with_tool(() => {
    write_file("old.lens", codec.from_hex(hex) else panic("it's hex"))
    expect run_command("unpack old.lens -")
      == CommandResult { stdout: "{mark}JOB=7\n{mark}SURFMT=x\nSURFMT=1;R;B;1;1;1;1\nZZ=1\nJOB=8" }
    expect run_command("info old.lens")
      == CommandResult { stdout: "job 7\nRB: 1 by 1 points, 1 by 1 mm, unit 1 mm\njob 8\n" }
  })
}
