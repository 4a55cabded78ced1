fn fault_of(text: Str) -> Fault? {
  _ = read(text) catch fault { return fault }
  none
}

test "surfaces are found among other lines, whatever their endings" {
  job = read(
    "A\r\n\nSURFMT=1;R;B;01;2;1.0;0.5;x;\r\nZZ=1\nZZ=2\r\nSURFMT=1;L;F;1;1;7;8\nZZ=3\n ZZ=\r"
  )
  [first, second] = job.surfaces else panic("there are two")
  expect first.before == "A\r\n\n" and second.before == "" and job.after == " ZZ=\r"
  expect first.start
    == Line { number: 3, offset: 4, text: "SURFMT=1;R;B;01;2;1.0;0.5;x;", ending: "\r\n" }
  expect first.header == Header { name: "RB", columns: 1, rows: 2, width: "1.0", height: "0.5" }
  expect first.rows == [
    Line { number: 4, offset: 34, text: "ZZ=1", ending: "\n" },
    Line { number: 5, offset: 39, text: "ZZ=2", ending: "\r\n" },
  ]

  expect second.header.name == "LF"
}

test "a surface's mark goes with the text before it, and a mark within a line is plain text" {
  surface = read("A\n\u{feff}SURFMT=1;R;B;1;1;1;1\nZZ=1").surfaces[0]
  expect surface.before == "A\n\u{feff}" and surface.start.text == "SURFMT=1;R;B;1;1;1;1"
  expect numbers_in("JOB=\u{feff}1\n \u{feff}JOB=2\n\u{feff}") == ["\u{feff}1"]
}

test "each field of a SURFMT= line is checked" {
  (fields, problem) = each(
    ("", Problem.too_few_fields),
    ("1;R;B;1;1;1", Problem.too_few_fields),
    ("2;R;B;1;1;1;1", Problem.unknown_format),
    ("1;r;B;1;1;1;1", Problem.unknown_eye),
    ("1;R;FB;1;1;1;1", Problem.unknown_side),
    ("1;R;B;0;1;1;1", Problem.bad_grid),
    ("1;R;B;1;65536;1;1", Problem.bad_grid),
    ("1;R;B;1.0;1;1;1", Problem.bad_grid),
    ("1;R;B;+1;1;1;1", Problem.bad_grid),
    ("1;R;B;1;1;0.0;1", Problem.bad_millimeters),
    ("1;R;B;1;1;1;-1", Problem.bad_millimeters),
    ("1;R;B;1;1;1;1mm", Problem.bad_millimeters),
  )

  expect fault_of("JOB=1\nSURFMT={fields}\nZZ=0\n") == Fault.at(2, problem)
}

test fault_of {
  ""                                     => Fault.no_surface
  "JOB=1\n surfmt=1;R;B;1;1;1;1\n"       => Fault.no_surface
  "\nZZ=1\nSURFMT=1;R;B;1;1;1;1\nZZ=1"   => Fault.at(2, :stray_row)
  "SURFMT=1;R;B;1;1;1;1\nZZ=1\nZZ=1"     => Fault.at(3, :stray_row)
  "\nSURFMT=1;R;B;1;2;1;1\nZZ=1\n\nZZ=1" => Fault.at(2, :missing_rows(1, 2))
  "SURFMT=1;R;B;65535;65535;1;1"         => Fault.at(1, :missing_rows(0, 65535))
  "SURFMT=1;R;B;1;1;1;1\nZZ=1\nSURFMT=1;R;B;1;1;1;1" => Fault.at(3, :repeated_name("RB"))
}

fn numbers_in(text: Str) -> List<Text> { JobNumbers(text).map(number => number.utf8_lossy()) }

test "the job numbers come in order, without their endings" {
  expect numbers_in("XJOB=1\nJOB=2;a \r\nJOB=3\n") == ["2;a ", "3"]
  expect numbers_in("JOB=\nJOB=3") == ["", "3"]
  expect numbers_in("JOB=4\r") == ["4\r"]
  expect numbers_in("job=1\n") == []
}
