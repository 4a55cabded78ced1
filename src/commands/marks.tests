// A byte order mark before JOB= or SURFMT= is kept, and otherwise ignored.
import server/scenarios { CommandResult, read_file_bytes, run_command }
import /src/grid
import /src/main { mark, with_tool }

test "a byte order mark before JOB= or SURFMT= is kept, and otherwise ignored" with scenarios {
  text = "{mark}JOB=1\r\nSURFMT=1;R;B;2;1;1;1\r\nZZ=0.65;0.66\r\nJOB=1\n{mark}JOB=2\n"
    + "{mark}SURFMT=1;L;B;1;1;1;1\nZZ=67\n{mark}{mark}JOB=3\n{mark}ZZ=1\nJOB=1"
  listing = """
    job 1
    RB: 2 by 1 points, 1 by 1 mm, unit 0.01 mm
    job 2
    LB: 1 by 1 points, 1 by 1 mm, unit 1 mm
    job 1

    """

  with_tool(() => {
    expect run_command("pack-job - two.lens", input: text) == CommandResult {}
    expect run_command("info two.lens") == CommandResult { stdout: listing }
    expect run_command("unpack two.lens -") == CommandResult { stdout: text }
  })
}

test "a file may begin with a mark and then a surface" with scenarios {
  text = "{mark}SURFMT=1;R;B;4;3;3;2\nZZ=6.5;6.5;6.5;6.5\nZZ=6.6;6.7;6.8;6.9\nZZ=7;7;7;7\n"
  with_tool(() => {
    expect run_command("pack-job - edge.lens --oval-width 1 --oval-height 1", input: text)
      == CommandResult {}
    expect run_command("unpack edge.lens out --surface RB") == CommandResult {}
    expect read_file_bytes("out") == grid.raw_of([65, 65, 65, 65, 66, 67, 68, 69, 70, 70, 70, 70])
  })
}
