// --unit gives a surface in a chosen unit, and never rounds a height.
import server/scenarios { CommandResult, read_file_bytes, run_command, write_file }
import /src/grid
import /src/job_packer
import /src/main { bowl, raw_of, refusal, with_tool }

const mixed: Text = "JOB=88\nSURFMT=1;R;B;2;2;1;1\nZZ=0.065;0.066\nZZ=0.067;0.1\n"
  + "SURFMT=1;L;B;4;4;3;3\nZZ=?;0.07;0.08;0.001\nZZ=0.09;0.1;0.11;0.12\nZZ=-0.00;0.01;0.02;0.03\n"
  + "ZZ=99999999;0.04;0.05;0.06\nSURFMT=1;R;F;2;1;1;1\nZZ=0.07000;00.12000\n"

// Adds a job to the machine whose three surfaces each have a different unit.
fn with_mixed(scene: fn()) {
  with_tool(() => {
    write_file("mixed.txt", mixed)
    expect run_command("pack-job mixed.txt mixed.lens") == CommandResult {}
    scene()
  })
}

fn expect_microns(name: Str, points: [i32]) {
  expect run_command("unpack mixed.lens - --surface {name} --unit 0.001")
    == CommandResult { stdout: grid.raw_of(points).utf8_lossy() }
  expect run_command("unpack mixed.lens out --surface {name} --unit 0.001") == CommandResult {}
  expect read_file_bytes("out") == grid.raw_of(points)
}

test "--unit gives a surface in that unit, however it was written" with scenarios {
  with_mixed(() => {
    expect_microns("RB", [65, 66, 67, 100])
    expect_microns("LB", [0, 70, 80, 1, 90, 100, 110, 120, 0, 10, 20, 30, 0, 40, 50, 60])
    expect_microns("RF", [70, 120])
  })
}

test "--unit needs a job, and the name of one of its surfaces" with scenarios {
  no_unit = "--unit is only for a packed job: a packed raw grid has no known unit"
  (input, message) = each(
    ("mixed.lens", "--surface is needed: this job has RB, LB, RF"),
    ("one.lens", "--surface is needed: this job has LF"),
    ("mixed.lens --surface LF", "that --surface isn't in this job, which has RB, LB, RF"),
    ("grid.lens", no_unit),
    ("grid.lens --surface RB", no_unit),
  )

  output = each("-", "out")
  with_mixed(() => {
    expect run_command("pack-job - one.lens", input: "SURFMT=1;L;F;1;1;1;1\nZZ=5")
      == CommandResult {}
    expect run_command("pack - grid.lens --columns 1 --rows 1", input: "ABCD") == CommandResult {}
    expect run_command("unpack {input} {output} --unit 0.001") == refusal(2, message)
    expect read_file_bytes("out") is none
  })
}

test "a misspelled --unit is refused, and so is any on another command" with scenarios {
  command = each(
    "unpack mixed.lens - --surface LB --unit 0.005",
    "unpack mixed.lens out --surface LB --unit 0.0010",
    "unpack mixed.lens out --surface LB --unit 10",
    "cut mixed.lens --surface LB --unit 0.001",
    "info mixed.lens --surface LB --unit 0.001",
    "pack-job mixed.txt out --unit 0.001",
  )

  with_mixed(() => {
    outcome = run_command(command)
    expect outcome.exit_code == 2 and outcome.stdout == "" and outcome.stderr.contains("--unit")
    expect read_file_bytes("out") is none
  })
}

test "a height that the unit can't hold is named, and nothing is written" with scenarios {
  packed = job_packer.pack("SURFMT=1;R;B;2;2;1;1\nZZ=1;2\nZZ=-3;0.0705\n", none, none)
  (unit, message) = each(
    ("0.001", "row 2: height 2 isn't a whole number in units of 0.001 mm"),
    (
      "0.000000001",
      "row 2: height 1 doesn't fit a signed 32-bit number in units of 0.000000001 mm",
    ),
  )

  output = each("-", "bowl.raw")
  with_tool(() => {
    expect run_command("unpack - {output} --surface RB --unit {unit}", input: packed)
      == refusal(1, message)
    expect read_file_bytes("bowl.raw") == raw_of(bowl())
  })
}

test "one height that's too fine keeps back the rows above it" with scenarios {
  with_tool(() => {
    write_file("fine.txt", "SURFMT=1;R;B;2;2;1;1\nZZ=0.065;0.066\nZZ=0.067;0.0705\n")
    expect run_command("pack-job fine.txt fine.lens") == CommandResult {}
    expect run_command("unpack fine.lens - --surface RB --unit 0.001")
      == refusal(1, "row 2: height 2 isn't a whole number in units of 0.001 mm")
  })
}
