// The frame around a packed lens. FORMAT.md describes the whole file.
must not panic

import crc
import cursor
import leb128
import ./oval { Oval, Side }

const magic = "LENS"
const version = 1
pub const checksum_size = 4

pub table Damaged | message: LogLine {
  not_a_lens      | "it isn't a packed lens"
  unknown_version | "it's in a version of the format that this program doesn't know"
  wrong_checksum  | "it's damaged or cut short"
  malformed       | "its checksum is right, but its contents are malformed"
}

// `core` has the tree of regions, and then their codes.
pub data Sections { oval: Oval, outside: [u8], rim: [u8], core: [u8] }

// The format's rule for all that comes before the core section's own bytes.
spec fn front_bytes(oval: Oval, outside: [u8], rim: [u8], core_size: Size) -> [u8] {
  "LENS".bytes
    + [1]
    + side_bytes(oval.columns)
    + side_bytes(oval.rows)
    + side_bytes(oval.width)
    + side_bytes(oval.height)
    + section_bytes(outside)
    + section_bytes(rim)
    + leb128.encoding(core_size)
}

spec fn side_bytes(side: Side) -> [u8] { [u8(side % 256), u8(side / 256)] }

spec fn section_bytes(section: [u8]) -> [u8] { leb128.encoding(section.size) + section }

// What a file was made from.
data Contents { oval: Oval, outside: List<u8>, rim: List<u8>, core: List<u8> }

spec fn Contents.body(self) -> [u8] { front_bytes(@oval, @outside, @rim, @core.size) + @core }

spec fn Contents.are(self, found: Sections) -> Bool {
  found.oval == @oval and found.outside == @outside and found.rim == @rim and found.core == @core
}

pub fn front(oval: Oval, outside: [u8], rim: [u8], core_size: Size) -> List<u8> {
  claim result == front_bytes(oval, outside, rim, core_size)

  var out = copy magic.bytes
  out.push(version)
  for side in [oval.columns, oval.rows, oval.width, oval.height] { out.put_le16(u16(side)) }
  for section in [outside, rim] { cursor.put_length_prefixed(edit out, section) }
  leb128.put(edit out, u64(core_size))
  out
}

// The checksum of a file that's written in pieces.
pub data Seal { checksum: u32 = 0 }

pub fn Seal.cover(edit self, piece: [u8]) { @checksum = crc.crc32(@checksum, piece) }

// Returns the file's last piece.
pub fn Seal.bytes(self) -> [u8; checksum_size] { @checksum.le_bytes() }

// Returns all of a packed lens or job that comes before its checksum, if that's right.
pub fn checked_body(packed: [u8]) -> [u8] fails Damaged {
  require packed.size >= checksum_size
  claim succeeds == (packed.le32(packed.size - 4) == crc.crc32(0, packed[..packed.size - 4]))
  claim if succeeds { result == packed[..packed.size - 4] }

  body = packed[..packed.size - checksum_size]
  if packed.load_le32(body.size) != crc.crc32(0, body) { fail :wrong_checksum }
  body
}

pub fn open(packed: [u8]) -> Sections fails Damaged {
  // Only a file whose checksum is right is ever opened.
  claim if succeeds {
    packed.le32(packed.size - 4) == crc.crc32(0, packed[..packed.size - 4])
  }

  // An undamaged file is always opened, and has the sections that it was made from.
  claim every made: Contents {
    size = made.body().size
    if packed.size == size + 4
        and packed[..size] == made.body()
        and packed.le32(size) == crc.crc32(0, packed[..size]) {
      succeeds and made.are(result)
    }
  }

  if not packed.starts_with(magic) { fail :not_a_lens }
  body = checked_body(packed)
  read_sections(body) catch cursor.Error(_) { fail :malformed }
}

// Reads a packed lens without its checksum, which the caller answers for.
pub fn read_sections(body: [u8]) -> Sections {
  claim every made: Contents {
    if body == made.body() { succeeds and made.are(result) }
  }

  var input = cursor.new(body)
  if input.bytes(magic.size) != magic { fail Damaged.malformed }
  if input.u8() != version { fail Damaged.unknown_version }

  (columns, rows) = (read_side(edit input), read_side(edit input))
  (width, height) = (read_side(edit input), read_side(edit input))
  outside = input.length_prefixed()
  rim = input.length_prefixed()
  core = input.length_prefixed()
  if not input.is_at_end() { fail Damaged.malformed }

  Sections { oval: Oval { columns, rows, width, height }, outside, rim, core }
}

fn read_side(edit input: cursor.Cursor) -> Side {
  Side.of(input.le16()) else fail Damaged.malformed
}
