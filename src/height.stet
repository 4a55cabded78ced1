// Heights, and differences of heights, as the unpacker holds them.
//
// Unpacking may only add. The numbers are private to this module, so other code can't multiply one,
// or do anything to it but what's here.
import ./coding { Group, group_size }
import ./grid { bytes_per_point, point_at, set_point, stored_point }
import ./oval { Side }

pub type Height { bits: i32 }

// Only proofs can call this.
pub spec fn Height.number(self) -> i32 { @bits }

pub inline fn Height.new(number: i32) -> Height { Height { bits: number } }

pub inline fn Height.plus(self, other: Height) -> Height { Height { bits: @bits +% other.bits } }

// Subtracts by adding the complement, for the differences that are taken at seams.
pub inline fn Height.minus(self, other: Height) -> Height {
  claim result.number() == @number() -% other.number() by bits

  Height { bits: @bits +% (~other.bits +% 1) }
}

// A vector of heights. An array of `Height`s would be added a lane at a time.
pub type Heights { lanes: Group }

pub inline fn Heights.new(numbers: Group) -> Heights { Heights { lanes: numbers } }

pub inline fn Heights.all(height: Height) -> Heights {
  Heights { lanes: [height.bits; group_size] }
}

pub spec fn Heights.at(self, k: Int) -> i32 {
  if 0 <= k < group_size { @lanes[k] } else { 0 }
}

pub inline fn Heights.plus(self, other: Heights) -> Heights {
  claim every k in 0..group_size { result.at(k) == @at(k) +% other.at(k) }

  var lanes = [i32(0); group_size]
  for k in 0..group_size { lanes[k] = @lanes[k] +% other.lanes[k] }
  Heights { lanes }
}

// Fills each lane from the one that `source` names for it, or with 0 if that's negative.
pub inline fn Heights.shuffled(self, source: fn(Int) -> Int) -> Heights {
  var lanes = [i32(0); group_size]
  for k in 0..group_size {
    lanes[k] = if source(k) >= 0 { @lanes[source(k)] } else { 0 }
  }

  Heights { lanes }
}

// A height for each column, in its raw form.
pub type Row { bytes: List<u8> }

pub fn Row.new(columns: Side) -> Row { Row { bytes: List.filled(columns * bytes_per_point, 0) } }

pub inline fn Row.has(self, columns: Size) -> Bool { columns * bytes_per_point <= @bytes.size }

pub spec fn Row.of_raw(raw: List<u8>) -> Row { Row { bytes: raw } }

pub spec fn Row.at(self, x: Int) -> i32 { stored_point(@bytes, x) }

// Whether this row can differ from the other only from `start` up to `end`.
pub spec fn Row.is_same_outside(self, other: Row, start: Int, end: Int) -> Bool {
  every x: Int { start <= x < end or @at(x) == other.at(x) }
}

pub inline fn Row.get(self, x: Size) -> Height {
  claim result.number() == @at(x)

  Height { bits: point_at(@bytes, x) }
}

pub inline fn Row.set(edit self, x: Size, height: Height) {
  claim @at(x) == height.number(), @is_same_outside(old self, x, x + 1)

  set_point(edit @bytes, x, height.bits)
}

pub inline fn Row.get_group(self, x: Size) -> Heights {
  claim every k in 0..group_size { result.at(k) == @at(x + k) }

  var lanes = [i32(0); group_size]
  for k in 0..group_size { lanes[k] = point_at(@bytes, x + k) }
  Heights { lanes }
}

pub inline fn Row.set_group(edit self, x: Size, heights: Heights) {
  claim every i in x..x + group_size { @at(i) == heights.at(i - x) }
  claim @is_same_outside(old self, x, x + group_size)

  for k in 0..group_size { set_point(edit @bytes, x + k, heights.lanes[k]) }
}

// This is the only way to get the numbers out, and the unpacker claims not to use it.
pub fn Row.raw(self) -> [u8] { @bytes }
