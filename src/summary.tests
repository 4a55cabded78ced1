import ./in_memory
import ./job_packer
import ./oval { Oval }

// The top half is rough from column to column, and the bottom half from row to row.
fn two_halves() -> List<u8> {
  oval = Oval { columns: 32, rows: 24, width: 40, height: 32 }
  in_memory.pack(
    grid.Grid.filled_by(oval, (x, y) => i32((if y < 13 { x } else { y }).pow(5) % 101))
  )
}

// The core has two splits of 2 bits, regions of 17, 20 and 17 bits, and 232 codes of 7 bits.
expect overview(archive.open(two_halves()).choose(none)) == """
  grid     32 by 24
  oval     40 by 32
  packed   491 bytes, 16.0% of the raw grid
  outside  12 points in 40 bytes
  rim      159 points in 218 bytes
  core     597 points in 211 bytes

  across  down  regions  points
       0     0        1     232
       0     1        1     139
       1     0        1     226

  """

expect regions_table(archive.open(two_halves()).choose(none)) == """
  left  top  columns  rows  across  down  bits  base
     0    0       32     8       0     1     0     0
     0    8       32     8       0     0     7     6
     0   16       32     8       1     0     0     0

  """

test "a job's first number is at the top, wherever that is and whatever its bytes" {
  surface = "SURFMT=1;L;F;01;1;070;0.50\nZZ=1\n"
  line = "LF: 1 by 1 points, 070 by 0.50 mm, unit 1 mm\n"
  expect job_listing(surface) == line.bytes
  expect job_listing(concat([surface, "JOB=", [0xff], "\r\nJOB=2"]))
    == concat(["job ", [0xff], "\n", line, "job 2\n"])
  expect job_listing("JOB=\n{surface}JOB=2") == "job \n{line}job 2\n".bytes
}

test "two jobs that were run together are each listed with their own eye" {
  text = "JOB=1\nSURFMT=1;R;B;1;1;1;1\nZZ=1\nJOB=2\nSURFMT=1;L;B;1;1;1;1\nZZ=2\n"
  expect job_listing(text)
    == """
      job 1
      RB: 1 by 1 points, 1 by 1 mm, unit 1 mm
      job 2
      LB: 1 by 1 points, 1 by 1 mm, unit 1 mm

      """.bytes
}

fn job_listing(text: [u8]) -> List<u8> {
  job_overview(job_container.open(job_packer.pack(text, none, none)))
}

// A job's lines in outline. Its numbers are few and much alike, so that they often repeat.
type Entry = job(u8, is_crlf: Bool) | surface | other(u8)

const job_numbers: List<Text> = ["1", "2", "01", "1 ", "", "JOB=1"]
const other_lines: List<Text> = ["", " JOB=3", "job=3", "JOB", "XJOB=3"]

test "info shows each change of a job's number, at its place among the surfaces" (
  entries: List<Entry>,
  last: List<Entry>,
) {
  var names: List<Text> = ["RB", "LB", "RF", "LF"]
  var text = "", listing = "", previous: Text? = none
  for entry in entries + [Entry.surface] + last {
    match entry {
      :job(choice, is_crlf) => {
        number = job_numbers[Int(choice) % job_numbers.size]
        text.add("JOB={number}{if is_crlf { "\r\n" } else { "\n" }}")
        if previous is none {
          listing = "job {number}\n{listing}"
        } else if previous != number {
          listing.add("job {number}\n")
        }

        previous = number
      }
      :surface => {
        name = names.pop() else continue
        text.add("SURFMT=1;{name[..1]};{name[1..]};1;1;7;8\nZZ=0.5\n")
        listing.add("{name}: 1 by 1 points, 7 by 8 mm, unit 0.1 mm\n")
      }
      :other(choice) => text.add("{other_lines[Int(choice) % other_lines.size]}\n")
    }
  }

  expect job_listing(text) == listing.bytes
}
