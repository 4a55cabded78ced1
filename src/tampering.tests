// Damages and forges packed files, for the tests of lenses and of jobs.
import crc
import ./container { Damaged }

pub fn with_checksum(body: [u8]) -> List<u8> { concat([body, crc.crc32(0, body).le_bytes()]) }

// Tries the file cut short at each byte, and with each bit flipped. `open` has to refuse them all.
pub fn expect_any_damage_is_noticed(packed: [u8], open: fn([u8]) fails Damaged) {
  for at in 0..packed.size {
    expected = if at < 4 { Damaged.not_a_lens } else { :wrong_checksum }
    expect open(packed[..at]) fails reason and reason == expected
    for bit in 0..8 {
      var damaged = copy packed
      damaged[at] ^= u8(1) << bit
      expect open(damaged) fails reason and reason == expected
    }
  }
}

// Changes up to three bytes after the magic and the version, and makes the checksum right again.
// Each change is a position and a new byte.
pub fn forged(packed: [u8], changes: [(u8, u8)]) -> List<u8> {
  var body = copy packed[..packed.size - 4]
  for (at, byte) in changes.first_items(3) { body[5 + Int(at) % (body.size - 5)] = byte }
  with_checksum(body)
}
