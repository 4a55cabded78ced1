import ./grid { Grid }
import ./in_memory
import ./job_model { fixed, text_of, trimmed }
import ./model
import ./samples { Design }
import ./summary
import ./tampering

fn unpacked(packed: [u8]) -> List<u8> {
  var text = List<u8>()
  job_unpacker.write_text(job_container.open(packed), piece => text.extend(piece))
  text
}

// The bytes are made into other lines, which come before the surface.
data Entry { surface: job_model.SpelledSurface, other: List<u8> }

type Entries = List<Entry> where 1 <= it.size <= 4

fn other_lines(bytes: [u8]) -> List<u8> { concat(["#", bytes.replace("\n", "\n#")]) }

test "a job comes back byte for byte, and each surface is packed as its raw grid is" (
  entries: Entries,
  width: model.SmallSide?,
  height: model.SmallSide?,
  after: List<u8>?,
) {
  names = ["LB", "RF", "RB", "LF"]
  var text = List<u8>(), grids = List<Grid>()
  for i, entry in entries {
    model.SmallOval { columns, rows, .. } = entry.surface.heights.shape
    oval = Oval { columns, rows, width: width else columns, height: height else rows }
    (lines, grid) = entry.surface.written(names[i], oval)
    if not entry.other.is_empty() { text.extend(concat([other_lines(entry.other), "\n"])) }
    text.extend(lines)
    grids.push(grid)
  }

  text = if after is some(bytes) { text + other_lines(bytes) } else { copy text.trim_end() }
  if grids.find_where(grid => model.is_empty(grid.oval)) is some(i) {
    expect pack(text, width, height) fails EmptyOval { name } and name == names[i]
    return
  }

  packed = pack(text, width, height)
  expect unpacked(packed) == text
  for i, surface in job_container.open(packed).surfaces {
    lens = in_memory.pack(grids[i])
    expect surface.parts.lens == lens[..lens.size - 4]
  }
}

test "what's outside the oval changes neither the unit nor what's stored for the inside" (
  surface: job_model.PackableSurface,
  litter: u16,
) {
  oval = surface.heights.shape.oval()
  packed = [surface, job_model.SpelledSurface { ..surface, litter }].map(version => {
    pack(version.written("RB", oval).0, oval.width, oval.height)
  })

  first = job_container.open(packed[0]).surfaces[0]
  second = job_container.open(packed[1]).surfaces[0]
  expect first.parts.style == second.parts.style and first.parts.inside == second.parts.inside
  expect first.sections.rim == second.sections.rim and first.sections.core == second.sections.core
}

test "a job is refused just when its oval holds no point, and one is enough" {
  oval = Oval { columns: each(1..=4), rows: each(1..=4), width: each(1..=3), height: each(1..=3) }
  text = text_of("LF", oval, "\n", (_, _) => "1.5")
  if model.is_empty(oval) {
    expect pack(text, oval.width, oval.height) fails EmptyOval { name: "LF" }
    return
  }

  packed = pack(text, oval.width, oval.height)
  lens = in_memory.pack(Grid.filled_by(oval, (_, _) => 15))
  expect job_container.open(packed).surfaces[0].parts.lens == lens[..lens.size - 4]
}

const small_job =
  "JOB=1\r\nSURFMT=1;R;B;4;4;1;1\nZZ=?;1.5;-2;9\r\nZZ=0;1;2;3\nZZ=4;5;6;7\nZZ=?;08;9;?"

test "a job with a few bytes changed is refused, or comes back" (changes: List<(u8, u8)>) {
  var text = copy small_job.bytes
  for (at, kind) in changes.first_items(3) {
    text[Int(at) % text.size] = "0019.-;?\r\nZ=".bytes[kind % 12]
  }

  packed = pack(text, none, none) catch _ { return }
  expect unpacked(packed) == text
}

const mark = "\u{feff}"

// Whole surfaces, and lines that may make the job faulty.
const pieces: List<Text> = [
  "JOB=1\n", "JOB=2\r\n", "JOB=\n", "SURFMT=1;R;B;2;1;7;8\nZZ=1.5;2\n",
  "SURFMT=1;L;B;1;2;7;8\r\nZZ=3\r\nZZ=4\r\n", "SURFMT=1;L;F;1;1;7;8\n", "ZZ=5\n", "SURFMT=2\n",
  " JOB=3\n", "\n",
]

type MarkCount = Int where 0 <= it <= 2
type MarkedPieces = List<(u8, MarkCount)> where it.size <= 6

// Returns the job's listing and grids, or its fault. One that's accepted has to come back.
fn meaning_of(text: Str) -> List<u8> {
  packed = pack(text, none, none) catch Fault(fault) { return copy fault.message().bytes }
  expect unpacked(packed) == text.bytes
  job = job_container.open(packed)
  summary.job_overview(job) + job.surfaces.flat_map(surface => copy surface.parts.lens)
}

test "one mark before JOB= or SURFMT= changes nothing, and any other is like any other text" (
  drawn: MarkedPieces,
) {
  var marked = "SURFMT=1;R;F;1;1;7;8\nZZ=0\n", plain = copy marked
  for (choice, count) in drawn {
    piece = pieces[Int(choice) % pieces.size]
    is_ignored = count == 1 and (piece.starts_with("JOB=") or piece.starts_with("SURFMT="))
    marked.add("{mark.repeat(count)}{piece}")
    plain.add("{if is_ignored { "" } else { "#".repeat(count) }}{piece}")
  }

  expect meaning_of(marked) == meaning_of(plain)
}

test "the packer's own check notices any other text" {
  packed = pack(small_job, none, none)
  expect comes_back(packed, small_job)
  expect not comes_back(packed, each("{small_job}\n", small_job.replace("08", "8"), "JOB=1\r\n"))
}

test "a forged job gives some text or is refused, and never panics" (changes: List<(u8, u8)>) {
  packed = tampering.forged(pack(small_job, none, none), changes)
  text = unpacked(packed) catch reason {
    expect reason is :malformed | :unknown_version
    return
  }

  expect text.contains("SURFMT=")
}

test "a plainly written surface packs within 5% plus 100 bytes of its raw grid" {
  // With the small oval, the raw grid packs to almost nothing.
  oval = each(model.inscribed(1, 1), model.inscribed(61, 47), Oval {
    columns: 9,
    rows: 300,
    width: 2,
    height: 2,
  })

  (is_fixed, filler) = (each(true, false), each("?", "0", "0.000", "-9999999.99999"))
  lens = samples.lens(Design.bifocal, oval)
  microns = Grid { ..lens, points: lens.points.map(height => height / 1000) }
  text = text_of("RB", oval, "\r\n", (x, y) => {
    if not model.is_inside(oval, x, y) { return filler }
    if is_fixed { fixed(microns.row(y)[x], 3) } else { trimmed(microns.row(y)[x], 3) }
  })

  expect pack(text, oval.width, oval.height).size <= in_memory.pack(microns).size * 105 / 100 + 100
}

test "swapping two surfaces' lenses of one size is noticed" {
  packed = pack("SURFMT=1;R;B;1;1;1;1\nZZ=1\nSURFMT=1;L;B;1;1;1;1\nZZ=2\n", none, none)
  job = job_container.open(packed)
  (right, left) = (job.surfaces[0].parts.lens, job.surfaces[1].parts.lens)
  var swapped = copy packed
  for (from, to) in [(right, left), (left, right)] {
    at = packed.find_bytes(from) else panic("each lens is in the job")
    swapped[at..at + from.size].copy_from(to)
  }

  expect job_container.open(swapped) fails :wrong_checksum
}
