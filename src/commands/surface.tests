// --surface chooses one surface of a job.
import server/scenarios { CommandResult, read_file_bytes, run_command, write_file }
import /src/grid { Grid }
import /src/in_memory
import /src/main { bowl, packed_pair, raw_of, refusal, with_job }
import /src/model

test "a surface comes out as a raw grid, and is reported on as that grid would be" with scenarios {
  points: List<i32> = [0, 65, 66, 0, 67, 68, 69, 70, 71, 72, 73, 100, 75, 76, 77, 0]
  left = Grid { oval: model.inscribed(4, 4), points }
  with_job(() => {
    expect run_command("unpack pair.lens out --surface LB") == CommandResult {}
    expect read_file_bytes("out") == raw_of(left)
    write_file("left.lens", in_memory.pack(left))
    for command in ["info", "info --regions"] {
      expect run_command("{command} pair.lens --surface LB") == run_command("{command} left.lens")
    }

    expect run_command("cut pair.lens --surface RB").stdout.starts_with("unpacked 2 rows in ")
    expect run_command("cut pair.lens --surface LB").stdout.starts_with("unpacked 4 rows in ")
  })
}

test "--surface is needed only where a job has several" with scenarios {
  command = each("cut", "info --regions")
  with_job(() => {
    expect run_command("{command} pair.lens")
      == refusal(2, "--surface is needed: this job has RB, LB")
    expect run_command("pack-job - one.lens", input: "SURFMT=1;L;F;1;1;1;1\nZZ=5")
      == CommandResult {}
    expect run_command("{command} one.lens").exit_code == 0
  })
}

test "a --surface that isn't there is refused" with scenarios {
  (command, name) = (each("unpack - out", "cut -", "info -", "info - --regions"), each("RF", "rb"))
  with_job(() => {
    expect run_command("{command} --surface {name}", input: packed_pair())
      == refusal(2, "that --surface isn't in this job, which has RB, LB")
    expect run_command("{command} --surface {name}", input: in_memory.pack(bowl()))
      == refusal(2, "--surface is only for a packed job, and this is a packed raw grid")
    expect read_file_bytes("out") is none
  })
}
