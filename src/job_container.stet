// The frame around a packed job. FORMAT.md describes the whole file.
must not panic

import crc
import cursor { Cursor }
import ./container { Damaged, Sections }
import ./job_text { Header }
import ./numbers { Decimals, Style }

const magic = "LJOB"
const version = 1

// What's stored for a surface.
pub data Parts {
  // The other lines before it, and its SURFMT= line.
  before: [u8],
  start: [u8],
  style: Style,
  // Repeats: the endings of that line and of each row, and the points' spellings.
  endings: [u8],
  inside: [u8],
  outside: [u8],
  // A packed lens, less its checksum. Bytes that end with their own CRC-32 all have the same effect
  // on another, so with it left in, the job's would miss a swap of two lenses of one size.
  lens: [u8],
}

pub data PackedSurface { parts: Parts, header: Header, sections: Sections }

// `after` has the lines that follow the last surface.
pub data PackedJob { surfaces: List<PackedSurface>, after: [u8] }

pub fn front(surface_count: u8) -> List<u8> { concat([magic, [version, surface_count]]) }

pub fn put_surface(edit out: List<u8>, parts: Parts) {
  out.push(u8(parts.style.unit))
  out.push(u8(parts.style.min_decimals))
  for part in [parts.before, parts.start, parts.endings, parts.inside, parts.outside, parts.lens] {
    cursor.put_length_prefixed(edit out, part)
  }
}

pub fn finish(edit out: List<u8>, after: [u8]) {
  cursor.put_length_prefixed(edit out, after)
  out.put_le32(crc.crc32(0, out))
}

pub fn is_job(packed: [u8]) -> Bool { packed.starts_with(magic) }

// Checks the checksum and every surface's frame, but unpacks nothing.
pub fn open(packed: [u8]) -> PackedJob fails Damaged {
  // Only a job whose checksum is right is ever opened.
  claim if succeeds {
    packed.le32(packed.size - 4) == crc.crc32(0, packed[..packed.size - 4])
  }

  if not is_job(packed) { fail :not_a_lens }
  body = container.checked_body(packed)
  read_job(body) catch cursor.Error(_) { fail :malformed }
}

fn read_job(body: [u8]) -> PackedJob {
  var input = cursor.new(body), surfaces = List<PackedSurface>()
  _ = input.bytes(magic.size)
  if input.u8() != version { fail Damaged.unknown_version }

  for _ in 0..input.u8() {
    surface = read_surface(edit input)
    if surfaces.any(other => other.header.name == surface.header.name) { fail Damaged.malformed }
    surfaces.push(surface)
  }

  after = input.length_prefixed()
  if surfaces.is_empty() or not input.is_at_end() { fail Damaged.malformed }
  PackedJob { surfaces, after }
}

fn read_surface(edit input: Cursor) -> PackedSurface {
  unit = Decimals.of(input.u8()) else fail Damaged.malformed
  min_decimals = input.u8()
  if min_decimals > unit { fail Damaged.malformed }
  parts = Parts {
    style: Style { unit, min_decimals },
    before: input.length_prefixed(),
    start: input.length_prefixed(),
    endings: input.length_prefixed(),
    inside: input.length_prefixed(),
    outside: input.length_prefixed(),
    lens: input.length_prefixed(),
  }

  header = Header.read(parts.start) catch _ { fail Damaged.malformed }
  sections = container.read_sections(parts.lens)
  if (sections.oval.columns, sections.oval.rows) != (header.columns, header.rows) {
    fail Damaged.malformed
  }

  PackedSurface { parts, header, sections }
}
