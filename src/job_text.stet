// Finds the surfaces in a laboratory's job file. Their heights are left as text.
import ./numbers
import ./oval { Side }

// `number` counts from 1. `text` begins `offset` bytes into the file, after any byte order mark
// that's ignored. The ending is LF, CR LF, or nothing at the end of the file.
pub data Line { number: Size, offset: Size, text: [u8], ending: [u8] }

// `count` lines have been read, and they take the first `offset` bytes.
type Lines { file: [u8], offset: Size = 0, count: Size = 0 } where count <= offset <= file.size

fn Lines.rest(self) -> [u8] { @file[@offset..] }

Lines is Iterator {
  fn next(edit self) -> Line? {
    rest = @rest()
    if rest.is_empty() { return none }
    var text_end = rest.find_or_end('\n')
    end = min(text_end + 1, rest.size)
    if rest[..end].ends_with("\r\n") { text_end -= 1 }
    text_start = ignored_mark_size(rest[..text_end])
    line = Line {
      number: @count + 1,
      offset: @offset + text_start,
      text: rest[text_start..text_end],
      ending: rest[text_end..end],
    }

    self = Lines { file: @file, offset: @offset + end, count: line.number }
    line
  }
}

const byte_order_mark = "\u{feff}"

// One mark is ignored, and only directly before JOB= or SURFMT=.
fn ignored_mark_size(line: [u8]) -> Size {
  rest = line.strip_prefix(byte_order_mark) else return 0
  if rest.starts_with(job_prefix) or rest.starts_with(header_prefix) {
    byte_order_mark.size
  } else {
    0
  }
}

pub type Problem =
  | too_few_fields
  | unknown_format
  | unknown_eye
  | unknown_side
  | bad_grid
  | bad_millimeters
  | repeated_name(Text)
  | missing_rows(found: Size, wanted: Side)
  | stray_row
  | wrong_count(found: Size, wanted: Side)
  | not_a_number(column: Size)
  | unknown_inside(column: Size)
  | too_large(column: Size, unit: numbers.Decimals)

// Columns count from 0 in the code, and from 1 in a message.
fn Problem.message(self) -> Text {
  match self {
    :too_few_fields => "SURFMT= needs 1, an eye, a side, columns, rows, a width and a height"
    :unknown_format => "the first field of SURFMT= has to be 1"
    :unknown_eye => "the eye has to be R or L"
    :unknown_side => "the side has to be F or B"
    :bad_grid => "the columns and rows have to be whole numbers from 1 to 65,535"
    :bad_millimeters => "the width and height have to be positive numbers"
    :repeated_name(name) => "the job already has a surface {name}"
    :missing_rows(found, wanted) => "rows are missing: this surface has {found} of its {wanted}"
    :stray_row => "this ZZ= row doesn't belong to a surface"
    :wrong_count(found, wanted) =>
      "this row has {found.with_noun("height", "heights")}, and should have {wanted}"
    :not_a_number(column) => "height {column + 1} isn't a number with up to nine decimals"
    :unknown_inside(column) => "height {column + 1} is ?, but it's inside the oval"
    :too_large(column, unit) =>
      "height {column + 1} doesn't fit a signed 32-bit number in units of {numbers.unit_text(unit)}"
  }
}

pub type Fault = at(line: Size, Problem) | no_surface

pub fn Fault.message(self) -> Text {
  match self {
    :at(line, problem) => "line {line}: {problem.message()}"
    :no_surface => "the input has no surface: no line begins with SURFMT="
  }
}

pub fn Line.fault(self, take problem: Problem) -> Fault { :at(@number, problem) }

// What a SURFMT= line says. The width and height are in millimeters, as they were written.
pub data Header { name: Text, columns: Side, rows: Side, width: [u8], height: [u8] }

const job_prefix = "JOB="
const header_prefix = "SURFMT="
pub const row_prefix = "ZZ="

pub fn Header.read(line: [u8]) -> Header fails Problem {
  fields = (line.strip_prefix(header_prefix) else fail :too_few_fields).split(';').list()
  [format, eye, side, columns, rows, width, height, ..] = fields else fail :too_few_fields
  if format != "1" { fail :unknown_format }
  if eye != "R" and eye != "L" { fail :unknown_eye }
  if side != "F" and side != "B" { fail :unknown_side }
  for size in [width, height] {
    if numbers.read(size)?.is_positive() != true { fail :bad_millimeters }
  }

  Header {
    name: "{Char(eye[0])}{Char(side[0])}",
    columns: read_side(columns) else fail :bad_grid,
    rows: read_side(rows) else fail :bad_grid,
    width,
    height,
  }
}

fn read_side(field: [u8]) -> Side? { Side.of(try field.parse_digits(10)) }

// `start` is the SURFMT= line, and `before` has all the text between the last surface and that
// line's S. So if the line has a byte order mark, that's kept at the end of `before`.
pub data SurfaceText { before: [u8], start: Line, header: Header, rows: List<Line> }

// `after` has the lines that follow the last surface.
pub data JobText { surfaces: List<SurfaceText>, after: [u8] }

pub fn read(text: [u8]) -> JobText fails Fault {
  var lines = Lines { file: text }, surfaces = List<SurfaceText>(), last_end: Size = 0
  while lines.next() is some(line) {
    if line.text.starts_with(row_prefix) { fail line.fault(:stray_row) }
    if not line.text.starts_with(header_prefix) { continue }

    header = Header.read(line.text) catch problem { fail line.fault(problem) }
    if surfaces.any(other => other.header.name == header.name) {
      fail line.fault(:repeated_name(header.name))
    }

    var rows = List<Line>()
    while rows.size < header.rows and lines.rest().starts_with(row_prefix) {
      rows.push(lines.next() else panic("some text is left"))
    }

    if rows.size < header.rows { fail line.fault(:missing_rows(rows.size, header.rows)) }
    surfaces.push(SurfaceText { before: text[last_end..line.offset], start: line, header, rows })
    last_end = lines.offset
  }

  if surfaces.is_empty() { fail :no_surface }
  JobText { surfaces, after: text[last_end..] }
}

// Gives the value of each JOB= line in turn.
pub type JobNumbers { lines: Lines }

pub fn JobNumbers.new(text: [u8]) -> JobNumbers { JobNumbers { lines: Lines { file: text } } }

pub JobNumbers is Iterator {
  fn next(edit self) -> [u8]? {
    while @lines.next() is some(line) {
      if line.text.strip_prefix(job_prefix) is some(value) { return value }
    }

    none
  }
}
