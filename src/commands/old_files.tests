// Files that earlier versions packed still open.
import codec
import server/scenarios { CommandResult, read_file_bytes, run_command, write_file }
import /src/grid
import /src/main { mark, with_tool }

// pack-job no longer makes such a file.
test "a job that was packed with an empty oval still opens" with scenarios {
  hex = "4c4a4f42010100000014535552464d543d313b523b423b323b323b313b310303010a00070103312e3503"
    + "00274c454e530102000200010001001401000000000102000000010300000001040000000003000000008f5125f0"
  with_tool(() => {
    write_file("old.lens", codec.from_hex(hex) else panic("it's hex"))
    expect run_command("unpack old.lens -")
      == CommandResult { stdout: "SURFMT=1;R;B;2;2;1;1\nZZ=1.5;2\nZZ=3;4\n" }
    expect run_command("unpack old.lens out --surface RB") == CommandResult {}
    expect read_file_bytes("out") == grid.raw_of([0, 2, 3, 4])
    expect run_command("unpack old.lens out --surface RB --unit 0.1") == CommandResult {}
    expect read_file_bytes("out") == grid.raw_of([15, 20, 30, 40])
  })
}

// pack-job would now refuse its second line.
test "a job that was packed with a marked SURFMT= among its other lines still opens"
    with scenarios {
  hex = "4c4a4f420101000015efbbbf4a4f423d370aefbbbf535552464d543d780a14535552464d543d313b523b423b31"
    + "3b313b313b310302010a02010000144c454e5301010001000100010000010203000000054a4f423d38f292ea21"
  with_tool(() => {
    write_file("old.lens", codec.from_hex(hex) else panic("it's hex"))
    expect run_command("unpack old.lens -")
      == CommandResult { stdout: "{mark}JOB=7\n{mark}SURFMT=x\nSURFMT=1;R;B;1;1;1;1\nZZ=1\nJOB=8" }
    expect run_command("info old.lens")
      == CommandResult { stdout: "job 7\nRB: 1 by 1 points, 1 by 1 mm, unit 1 mm\njob 8\n" }
  })
}
