// Classifies stored floats, 64 at a time, without ever loading one as a float.
//
// With its sign bit cleared, a float's bits are in the same order as its size, and the infinity and
// then the NaNs come above every finite number. So each test is one comparison of integers.
//
// Each block is first screened on the top two bytes of its values, which hold the sign and the
// exponent. The other bytes are only needed in a block that has a suspect: they tell a NaN from an
// infinity, a negative number from -0, and which side of the limit a value is on.
import masks { Lane64, bitmask_x16, bitmask_x64 }

pub const block_size = 64

const group_bytes = 1024

const sign32: u32 = 0x8000_0000
const infinity32: u32 = 0x7f80_0000
const top_bytes32: u32 = 0xffff_0000
const sign64: u64 = 0x8000_0000_0000_0000
const infinity64: u64 = 0x7ff0_0000_0000_0000
const top_bytes64: u64 = 0xffff_0000_0000_0000

pub table Precision | bytes: Int {
  f32               | 4
  f64               | 8
}

// What can be wrong with a value. If several apply, it has the first.
pub type Fault = undefined | infinite | extreme | negative

pub type Limit = F64 where 0.0 < it <= F64.max_value(), "must be a finite number above 0"

// What a field may hold. A value is extreme if its size is above the limit.
pub data Rule { limit: Limit, forbids_negative: Bool }

// The faults in one block. Bit k of each mask is about the block's value k.
pub data Faults { undefined: u64 = 0, infinite: u64 = 0, extreme: u64 = 0, negative: u64 = 0 }

pub fn Faults.bad(self) -> u64 { @undefined | @infinite | @extreme | @negative }

// Marks the faults in blocks of little-endian values. `checked` has a word for each block, and a
// value whose bit there is clear is ignored. `marks` gets a row of such words for each Fault in
// turn. Returns false, and may leave `marks` as it was, if there are no faults.
pub simd fn classify(
  values: [u8],
  precision: Precision,
  rule: Rule,
  checked: [u64],
  edit marks: [u64],
) -> Bool {
  require values.size == checked.size * block_size * precision.bytes
  require marks.size == 4 * checked.size

  // A value that isn't checked is never marked.
  tested claim if result {
    every i in 0..checked.size { marked_at(marks, checked.size, i).bad() & ~checked[i] == 0 }
  }

  largest32 = largest_f32_within(rule.limit).bits()
  largest64 = rule.limit.bits()
  blocks = checked.size
  screen = screen32(rule.forbids_negative)
  start = match precision {
    :f32 => 4 * clean_groups(values, screen, largest32 & top_bytes32, tops: 0xffff)
    :f64 => 2 * clean_groups(values, screen, u32(largest64 >> 32) & top_bytes32, tops: 0xaaaa)
  }

  if start == blocks { return false }

  marks.fill(0)
  var bad: u64 = 0
  for i in start..blocks {
    lanes = checked[i]
    faults = match precision {
      :f32 => faults32(values[i * 256..i * 256 + 256], largest32, rule.forbids_negative, lanes)
      :f64 => faults64(values[i * 512..i * 512 + 512], largest64, rule.forbids_negative, lanes)
    }

    marks[i] = faults.undefined
    marks[blocks + i] = faults.infinite
    marks[2 * blocks + i] = faults.extreme
    marks[3 * blocks + i] = faults.negative
    bad |= faults.bad()
  }

  bad != 0
}

spec fn marked_at(marks: [u64], blocks: Size, i: Int) -> Faults {
  Faults {
    undefined: marks[i],
    infinite: marks[blocks + i],
    extreme: marks[2 * blocks + i],
    negative: marks[3 * blocks + i],
  }
}

// Where negatives are forbidden the screen keeps the sign bit, which puts them above any limit.
inline fn screen32(forbids_negative: Bool) -> u32 {
  if forbids_negative { top_bytes32 } else { top_bytes32 & ~sign32 }
}

// Counts the groups at the start that have no suspect. Most stretches of a file have none at all,
// and finding a group's highest top bytes is quicker than making masks.
//
// The bytes are read as 32-bit words, and `tops` has a bit for each of 16 that holds top bytes.
inline fn clean_groups(values: [u8], screen: u32, least_suspect: u32, tops: u16) -> Size {
  for group in 0..values.size / group_bytes {
    part = values[group * group_bytes..][..group_bytes]
    var highest = [u32(0); 16]
    for row in 0..group_bytes / 64 {
      for k in 0..16 {
        highest[k] = max(highest[k], part.load_le32(64 * row + 4 * k) & screen)
      }
    }

    if bitmask_x16(k => highest[k] >= least_suspect) & tops != 0 { return group }
  }

  values.size / group_bytes
}

// Rounding the limit to the nearest F32 could let through a value that's just above it.
fn largest_f32_within(limit: Limit) -> F32 {
  nearest = F32(limit)
  if F64(nearest) > limit { nearest.nextafter(0.0) } else { nearest }
}

// The plain rule for one stored value. `largest` is the bits of the largest size that's allowed.
spec fn fault_of(precision: Precision, bits: Int, largest: Int, forbids_negative: Bool) -> Fault? {
  (sign, infinity) = if precision is :f32 { (1 << 31, 0xff << 23) } else { (1 << 63, 0x7ff << 52) }
  size = if bits >= sign { bits - sign } else { bits }
  if size > infinity { return :undefined }
  if size == infinity { return :infinite }
  if size > largest { return :extreme }
  if forbids_negative and bits >= sign and size > 0 { return :negative }
  none
}

// True if the masks give a lane that fault and no other, or no fault if it's none.
spec fn Faults.says(self, k: Int, fault: Fault?) -> Bool {
  has_bit(@undefined, k) == (fault == :undefined)
    and has_bit(@infinite, k) == (fault == :infinite)
    and has_bit(@extreme, k) == (fault == :extreme)
    and has_bit(@negative, k) == (fault == :negative)
}

// `largest` is the bits of the largest size that's allowed.
inline fn faults32(block: [u8], largest: u32, forbids_negative: Bool, checked: u64) -> Faults {
  require block.size == 4 * block_size, largest < infinity32

  claim result.bad() & ~checked == 0
  claim every k in 0..64 {
    if has_bit(checked, k) {
      result.says(k, fault_of(:f32, block.load_le32(4 * k), largest, forbids_negative))
    }
  }

  screen = screen32(forbids_negative)
  suspects = bitmask_x64(k => bits32(block, k) & screen >= largest & top_bytes32)
  if suspects & checked == 0 { return Faults {} }

  separate(
    checked,
    undefined: bitmask_x64(k => bits32(block, k) & ~sign32 > infinity32),
    not_finite: bitmask_x64(k => bits32(block, k) & ~sign32 >= infinity32),
    too_large: bitmask_x64(k => bits32(block, k) & ~sign32 > largest),
    forbidden: if forbids_negative { bitmask_x64(k => bits32(block, k) > sign32) } else { 0 },
  )
}

inline fn faults64(block: [u8], largest: u64, forbids_negative: Bool, checked: u64) -> Faults {
  require block.size == 8 * block_size, largest < infinity64

  claim result.bad() & ~checked == 0
  claim every k in 0..64 {
    if has_bit(checked, k) {
      result.says(k, fault_of(:f64, block.load_le64(8 * k), largest, forbids_negative))
    }
  }

  screen = if forbids_negative { top_bytes64 } else { top_bytes64 & ~sign64 }
  suspects = bitmask_x64(k => bits64(block, k) & screen >= largest & top_bytes64)
  if suspects & checked == 0 { return Faults {} }

  separate(
    checked,
    undefined: bitmask_x64(k => bits64(block, k) & ~sign64 > infinity64),
    not_finite: bitmask_x64(k => bits64(block, k) & ~sign64 >= infinity64),
    too_large: bitmask_x64(k => bits64(block, k) & ~sign64 > largest),
    forbidden: if forbids_negative { bitmask_x64(k => bits64(block, k) > sign64) } else { 0 },
  )
}

inline fn bits32(block: [u8], k: Lane64) -> u32 {
  require block.size == 4 * block_size

  block.load_le32(4 * k)
}

inline fn bits64(block: [u8], k: Lane64) -> u64 {
  require block.size == 8 * block_size

  block.load_le64(8 * k)
}

// Gives each checked value only its first fault. Each of the first three masks includes the one
// before it.
inline fn separate(
  checked: u64,
  undefined: u64,
  not_finite: u64,
  too_large: u64,
  forbidden: u64,
) -> Faults {
  Faults {
    undefined: checked & undefined,
    infinite: checked & not_finite & ~undefined,
    extreme: checked & too_large & ~not_finite,
    negative: checked & forbidden & ~too_large,
  }
}
