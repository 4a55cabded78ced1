// What `info` and `cut` print.
import server/scenarios { CommandResult, run_command }
import /src/archive
import /src/in_memory
import /src/main { bowl, with_job, with_plane, with_tool }
import /src/summary

test "info prints an overview, or the regions" with scenarios {
  packed = in_memory.pack(bowl())
  lens = archive.open(packed).choose(none)
  with_tool(() => {
    expect run_command("info bowl.lens") == CommandResult { stdout: summary.overview(lens) }
    expect run_command("info bowl.lens --regions")
      == CommandResult { stdout: summary.regions_table(lens) }
  })
}

test "info's reports on a small plane" with scenarios {
  overview = """
    grid     5 by 4
    oval     9 by 9
    packed   42 bytes, 52.5% of the raw grid
    outside  0 points in 0 bytes
    rim      18 points in 19 bytes
    core     2 points in 3 bytes

    across  down  regions  points
         0     2        1       2

    """
  regions = """
    left  top  columns  rows  across  down  bits  base
       0    0        5     4       0     2     0     0

    """

  with_plane(() => {
    expect run_command("info plane.lens") == CommandResult { stdout: overview }
    expect run_command("info plane.lens --regions") == CommandResult { stdout: regions }
  })
}

test "info lists a job's surfaces" with scenarios {
  listing = """
    job 4711
    RB: 3 by 2 points, 1.0 by 0.5 mm, unit 0.001 mm
    job 4712
    LB: 4 by 4 points, 1.5 by 1.5 mm, unit 0.01 mm

    """

  with_job(() => {
    expect run_command("info pair.lens") == CommandResult { stdout: listing }
  })
}

// The clock here is simulated, so the scripts in test/ are what show the real pace.
test "cut reports on every row, and refuses an impossible cutter" with scenarios {
  with_tool(() => {
    outcome = run_command("cut bowl.lens --row-time 1s --buffer-rows 2")
    expect outcome.exit_code == 0 and outcome.stdout.starts_with("unpacked 12 rows in ")
    expect outcome.stdout.contains("stayed ahead by at least ")
    expect run_command("cut bowl.lens --row-time 0s").exit_code == 2
    expect run_command("cut bowl.lens --buffer-rows 0").exit_code == 2
  })
}
