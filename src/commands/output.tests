// An output is replaced whole or not at all, and is never the input.
import server/scenarios { CommandResult, check_all_or_nothing, check_concurrent, run_command }
import /src/main { plane, raw_of, refusal, with_job, with_plane, with_tool }

test "whatever fails, an output is whole or absent" with scenarios {
  command = each("pack bowl.raw out --columns 20 --rows 12", "unpack bowl.lens out")
  with_tool(() => check_all_or_nothing(command))
}

test "whatever fails, a job's output is whole or absent" with scenarios {
  command = each(
    "pack-job pair.txt out",
    "unpack pair.lens out",
    "unpack pair.lens out --surface LB --unit 0.001",
  )

  with_job(() => check_all_or_nothing(command))
}

test "a lens can be unpacked while it's packed again" with scenarios {
  with_tool(() => {
    check_concurrent("pack bowl.raw bowl.lens --columns 12 --rows 20", "unpack bowl.lens out")
  })
}

// The scripts in test/ try links, redirections and standard error.
test "an output that's the input is refused" with scenarios {
  command = each(
    "pack bowl.raw bowl.raw --columns 20 --rows 12",
    "pack-job pair.txt ./pair.txt",
    "unpack bowl.lens ./bowl.lens",
  )

  with_job(() => {
    expect run_command(command) == refusal(2, "the output would replace the input")
  })
}

test "a lens is still whole after it's been refused as an output" with scenarios {
  with_plane(() => {
    expect run_command("unpack plane.lens ./plane.lens")
      == refusal(2, "the output would replace the input")
    expect run_command("unpack plane.lens -")
      == CommandResult { stdout: raw_of(plane()).utf8_lossy() }
  })
}
