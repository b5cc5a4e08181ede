// Classifies stored floats, 64 at a time, without ever loading one as a float.
//
// With its sign bit cleared, a float's bits are in the same order as its size, and the infinity and
// then the NaNs come above every finite number. So each test is one comparison of integers.
//
// Each block is first screened on the top two bytes of its values, which hold the sign and the
// exponent. The other bytes are only needed in a block that has a suspect: they tell a NaN from an
// infinity, a negative number from -0, and which side of the limit a value is on.
import masks { Lane64, bitmask_x64 }

pub const block_size = 64

const sign32: u32 = 0x8000_0000
const infinity32: u32 = 0x7f80_0000
const top_bytes32: u32 = 0xffff_0000
const sign64: u64 = 0x8000_0000_0000_0000
const infinity64: u64 = 0x7ff0_0000_0000_0000
const top_bytes64: u64 = 0xffff_0000_0000_0000

pub table Precision | bytes: Int {
  f32               | 4
  f64               | 8
}

// What can be wrong with a value. If several apply, it has the first.
pub type Fault = undefined | infinite | extreme | negative

pub type Limit = F64 where 0.0 < it <= F64.max_value(), "must be a finite number above 0"

// What a field may hold. A value is extreme if its size is above the limit.
pub data Rule { limit: Limit, forbids_negative: Bool }

// The faults in one block. Bit k of each mask is about the block's value k.
pub data Faults { undefined: u64 = 0, infinite: u64 = 0, extreme: u64 = 0, negative: u64 = 0 }

pub fn Faults.mask(self, fault: Fault) -> u64 {
  match fault {
    :undefined => @undefined
    :infinite => @infinite
    :extreme => @extreme
    :negative => @negative
  }
}

pub fn Faults.bad(self) -> u64 { @undefined | @infinite | @extreme | @negative }

// A block that has at least one fault.
pub data Finding { block: Size, faults: Faults }

spec fn Finding.is_among(self, checked: [u64], first: Int) -> Bool {
  first <= @block < first + checked.size and @faults.bad() & ~checked[@block - first] == 0
}

// Adds a finding for each block of little-endian values that has a fault. `checked` has a word for
// each block, and a value whose bit there is clear is ignored. Blocks are numbered from `first`.
pub simd fn classify(
  values: [u8],
  precision: Precision,
  rule: Rule,
  checked: [u64],
  first: Size,
  edit findings: List<Finding>,
) {
  require values.size == checked.size * block_size * precision.bytes

  // A value that isn't checked is never a finding.
  claim every at in (old findings).size..findings.size { findings[at].is_among(checked, first) }

  largest32 = largest_f32_within(rule.limit).bits()
  largest64 = rule.limit.bits()
  for i, lanes in checked {
    faults = match precision {
      :f32 => faults32(values[i * 256..i * 256 + 256], largest32, rule.forbids_negative, lanes)
      :f64 => faults64(values[i * 512..i * 512 + 512], largest64, rule.forbids_negative, lanes)
    }

    if faults.bad() != 0 { findings.push(Finding { block: first + i, faults }) }
  }
}

// Rounding the limit to the nearest F32 could let through a value that's just above it.
fn largest_f32_within(limit: Limit) -> F32 {
  nearest = F32(limit)
  if F64(nearest) > limit { nearest.nextafter(0.0) } else { nearest }
}

// The plain rule for one stored value. `largest` is the bits of the largest size that's allowed.
spec fn fault_of(precision: Precision, bits: Int, largest: Int, forbids_negative: Bool) -> Fault? {
  (sign, infinity) = if precision is :f32 { (1 << 31, 0xff << 23) } else { (1 << 63, 0x7ff << 52) }
  size = if bits >= sign { bits - sign } else { bits }
  if size > infinity { return :undefined }
  if size == infinity { return :infinite }
  if size > largest { return :extreme }
  if forbids_negative and bits >= sign and size > 0 { return :negative }
  none
}

// True if the masks give a lane that fault and no other, or no fault if it's none.
spec fn Faults.says(self, k: Int, fault: Fault?) -> Bool {
  has_bit(@undefined, k) == (fault == :undefined)
    and has_bit(@infinite, k) == (fault == :infinite)
    and has_bit(@extreme, k) == (fault == :extreme)
    and has_bit(@negative, k) == (fault == :negative)
}

// `largest` is the bits of the largest size that's allowed.
inline fn faults32(block: [u8], largest: u32, forbids_negative: Bool, checked: u64) -> Faults {
  require block.size == 4 * block_size, largest < infinity32

  claim result.bad() & ~checked == 0
  claim every k in 0..64 {
    if has_bit(checked, k) {
      result.says(k, fault_of(:f32, block.load_le32(4 * k), largest, forbids_negative))
    }
  }

  // Where negatives are forbidden the screen keeps the sign bit, which puts them above any limit.
  screen = if forbids_negative { top_bytes32 } else { top_bytes32 & ~sign32 }
  suspects = bitmask_x64(k => bits32(block, k) & screen >= largest & top_bytes32)
  if suspects & checked == 0 { return Faults {} }

  separate(
    checked,
    undefined: bitmask_x64(k => bits32(block, k) & ~sign32 > infinity32),
    not_finite: bitmask_x64(k => bits32(block, k) & ~sign32 >= infinity32),
    too_large: bitmask_x64(k => bits32(block, k) & ~sign32 > largest),
    forbidden: if forbids_negative { bitmask_x64(k => bits32(block, k) > sign32) } else { 0 },
  )
}

inline fn faults64(block: [u8], largest: u64, forbids_negative: Bool, checked: u64) -> Faults {
  require block.size == 8 * block_size, largest < infinity64

  claim result.bad() & ~checked == 0
  claim every k in 0..64 {
    if has_bit(checked, k) {
      result.says(k, fault_of(:f64, block.load_le64(8 * k), largest, forbids_negative))
    }
  }

  screen = if forbids_negative { top_bytes64 } else { top_bytes64 & ~sign64 }
  suspects = bitmask_x64(k => bits64(block, k) & screen >= largest & top_bytes64)
  if suspects & checked == 0 { return Faults {} }

  separate(
    checked,
    undefined: bitmask_x64(k => bits64(block, k) & ~sign64 > infinity64),
    not_finite: bitmask_x64(k => bits64(block, k) & ~sign64 >= infinity64),
    too_large: bitmask_x64(k => bits64(block, k) & ~sign64 > largest),
    forbidden: if forbids_negative { bitmask_x64(k => bits64(block, k) > sign64) } else { 0 },
  )
}

inline fn bits32(block: [u8], k: Lane64) -> u32 {
  require block.size == 4 * block_size

  block.load_le32(4 * k)
}

inline fn bits64(block: [u8], k: Lane64) -> u64 {
  require block.size == 8 * block_size

  block.load_le64(8 * k)
}

// Gives each checked value only its first fault. Each of the first three masks includes the one
// before it.
inline fn separate(
  checked: u64,
  undefined: u64,
  not_finite: u64,
  too_large: u64,
  forbidden: u64,
) -> Faults {
  Faults {
    undefined: checked & undefined,
    infinite: checked & not_finite & ~undefined,
    extreme: checked & too_large & ~not_finite,
    negative: checked & forbidden & ~too_large,
  }
}
