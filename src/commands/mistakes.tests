// A mistake in a command is reported.
import server/scenarios { read_file_bytes, run_command }
import /src/main { refusal, with_job, with_tool }

test "mistakes in a command are reported" with scenarios {
  with_tool(() => {
    expect run_command("unpack bowl.raw out")
      == refusal(1, "can't unpack the input: it isn't a packed lens")
    expect run_command("unpack gone out") == refusal(2, "\"gone\": no such file or folder")
    expect run_command("pack bowl.raw out --columns 0 --rows 12").exit_code == 2
  })
}

test "an option that takes a value is refused if it's given twice" with scenarios {
  oval = ["--oval-width 4", "--oval-height 4"].list()
  shape = ["--columns 20", "--rows 12"].list() + oval
  (command, options) = each(
    ("pack bowl.raw out", shape),
    ("sample toric out", shape),
    ("pack-job pair.txt out", oval),
    ("unpack pair.lens out", ["--surface LB", "--unit 0.001"].list()),
    ("cut pair.lens", ["--surface LB", "--row-time 1s", "--buffer-rows 2"].list()),
    ("info pair.lens", ["--surface LB"].list()),
  )

  line = "{command} {options.join(" ")}"
  with_job(() => {
    for option in options {
      for again in ["{option}", option.replace(" ", "=")] {
        expect run_command("{line} {again}")
          == refusal(2, "{option.cut(' ').0} was given twice (see --help)")
      }
    }

    expect read_file_bytes("out") is none
    expect run_command(line).exit_code == 0
  })
}

test "a second --surface or --unit never wins" with scenarios {
  with_job(() => {
    expect run_command("unpack pair.lens - --surface RB --surface LB")
      == refusal(2, "--surface was given twice (see --help)")
    expect run_command("unpack pair.lens - --surface LB --unit 0.01 --unit 0.001")
      == refusal(2, "--unit was given twice (see --help)")
  })
}

test "a flag may be given twice" with scenarios {
  with_tool(() => {
    expect run_command("info bowl.lens --regions --regions")
      == run_command("info bowl.lens --regions")
  })
}
