// Input that can't be packed is refused, and nothing is written.
import server/scenarios { read_file_bytes, run_command, write_file }
import /src/main { bowl, packed_pair, raw_of, refusal, with_job, with_tool }

test "a grid of the wrong size is refused" with scenarios {
  (source, rows) = (each("bowl.raw", "-"), each(11, 13))
  with_tool(() => {
    expect run_command("pack {source} out --columns 20 --rows {rows}", input: raw_of(bowl()))
      == refusal(1, "the input isn't the {80 * rows} bytes that 20 by {rows} points take")
    expect read_file_bytes("out") is none
  })
}

test "a faulty job file is refused by its line, and nothing is written" with scenarios {
  (options, text, message) = each(
    (
      "--oval-width 6 --oval-height 6",
      "SURFMT=1;R;B;4;4;3;3\nZZ=0;1;1;0\nZZ=1;2;2;1\nZZ=1;2;2;1\nZZ=0;1;1;?\n",
      "line 5: height 4 is ?, but it's inside the oval",
    ),
    (
      "",
      "SURFMT=1;L;F;2;2;1;1\nZZ=-2147.483648;2147.483647\nZZ=0;2148\n",
      "line 3: height 2 doesn't fit a signed 32-bit number in units of 0.000001 mm",
    ),
    (
      "",
      "JOB=9\nSURFMT=1;R;B;2;1;1;1\nZZ=1;2\nSURFMT=1;L;B;2;2;1;1\nZZ=1;2\n",
      "line 4: rows are missing: this surface has 1 of its 2",
    ),
    ("", "JOB=9\n", "the input has no surface: no line begins with SURFMT="),
  )

  with_job(() => {
    write_file("faulty.txt", text)
    expect run_command("pack-job - - {options}", input: text) == refusal(1, message)
    expect run_command("pack-job faulty.txt pair.lens {options}") == refusal(1, message)
    expect read_file_bytes("pair.lens") == packed_pair()
  })
}

test "an oval that holds no point of a surface is refused, and nothing is written" with scenarios {
  flat = "SURFMT=1;L;B;4;4;3;3\n{"ZZ=1.5;1.5;1.5;1.5\n".repeat(4)}"
  text = each(flat, "SURFMT=1;R;B;3;1;2;1\nZZ=1.5;1.5;1.5\n{flat}")
  files = each("- -", "flat.txt pair.lens")
  with_job(() => {
    write_file("flat.txt", text)
    expect run_command("pack-job {files} --oval-width 1 --oval-height 1", input: text)
      == refusal(2, "the oval holds no point of surface LB")
    expect read_file_bytes("pair.lens") == packed_pair()
  })
}
