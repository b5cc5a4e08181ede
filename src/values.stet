// Classifies stored floats, 64 at a time, without ever loading one as a float.
//
// With its sign bit cleared, a float's bits are in the same order as its size, and the infinity and
// then the NaNs come above every finite number. So each test is one comparison of integers.
//
// Values are first screened on their top two bytes, which hold the sign and the exponent. The other
// bytes are only needed near a suspect: they tell a NaN from an infinity, a negative number
// from -0, and which side of the limit a value is on.
part proofs/values

import masks { Lane64, bitmask_x16 }
import ./bitmap { has_cell, ones_below, ones_are_counted }

pub const block_size = 64

const group_bytes = 1024

// In speckled damage the screen nearly always fails, so it isn't tried again at once.
const blocks_between_screens = 32

const sign32: u32 = 0x8000_0000
const infinity32: u32 = 0x7f80_0000
const top_bytes: u32 = 0xffff_0000
const sign64: u64 = 0x8000_0000_0000_0000
const infinity64: u64 = 0x7ff0_0000_0000_0000

pub table Precision | bytes: Int {
  f32               | 4
  f64               | 8
}

// What can be wrong with a value. If several apply, it has the first.
pub type Fault = undefined | infinite | extreme | negative

pub type Limit = F64 where 0.0 < it <= F64.max_value(), "must be a finite number above 0"

// What a field may hold. A value is extreme if its size is above the limit.
pub data Rule { limit: Limit, forbids_negative: Bool }

// The faults in one block. Bit k of each mask is about the block's value k.
pub data Faults { undefined: u64 = 0, infinite: u64 = 0, extreme: u64 = 0, negative: u64 = 0 }

pub fn Faults.bad(self) -> u64 { @undefined | @infinite | @extreme | @negative }

// What comparing a block's values found. Each of the first three masks includes the one before it.
data Compared { undefined: u64, not_finite: u64, too_large: u64, forbidden: u64 }

const all_good = Compared { undefined: 0, not_finite: 0, too_large: 0, forbidden: 0 }
const every_lane = u64.max_value()

const all_undefined = Compared {
  undefined: every_lane,
  not_finite: every_lane,
  too_large: every_lane,
  forbidden: 0,
}

pub type Counts = [Size; 4]  // one for each Fault

// Marks and counts the faults in blocks of little-endian values. `checked` has a word for each
// block, and a value whose bit there is clear is ignored. `marks` gets a row of such words for each
// Fault in turn, but may be left as it was if all the counts are 0.
pub simd fn classify(
  values: [u8],
  precision: Precision,
  rule: Rule,
  checked: [u64],
  edit marks: [u64],
) -> Counts {
  require values.size == checked.size * block_size * precision.bytes
  require marks.size == 4 * checked.size

  // Each checked value gets the plain rule's fault, whether or not the screen settled it. A value
  // that isn't checked gets none.
  claim every i in 0..checked.size {
    faults = if result == [0; 4] { Faults {} } else { marked_at(marks, checked.size, i) }
    every k in 0..64 {
      faults.says(k, checked_fault(values, precision, rule, checked, 64 * i + k))
    }
  }

  // The same, by the row of each fault.
  claim every row in 0..4 {
    every at in 0..64 * checked.size {
      (result[row] > 0 and has_cell(marks[row * checked.size..][..checked.size], at))
        == (checked_fault(values, precision, rule, checked, at) == Fault.all[row])
    }
  }

  // The counts are those of checking each value in turn.
  claim every fault: Fault {
    result[Int(fault)] == plain_count(values, precision, rule, checked, fault, 64 * checked.size)
  }

  has_suspects = compare_all(values, precision, rule, edit marks)
  if not has_suspects {
    prove every at in 0..64 * checked.size { fault_at(values, precision, rule, at) is none } by {
      prove all_have(none, values, precision, rule, at / 64)
    }

    return [0; 4]
  }

  prove every fault: Fault {
    ones_of(marks, checked, fault, checked.size)
      == plain_count(values, precision, rule, checked, fault, 64 * checked.size)
  } by {
    counts_are_plain(marks, values, precision, rule, checked, fault, checked.size)
  }

  spec compared = marks
  counts = separate_blocks(checked, edit marks)
  prove every i in 0..checked.size {
    every k in 0..64 {
      marked_at(marks, checked.size, i)
        .says(k, checked_fault(values, precision, rule, checked, 64 * i + k))
    }
  } by {
    only_checked(compared_at(compared, checked.size, i), values, precision, rule, checked, i)
  }

  prove if counts == [0; 4] {
    every at in 0..64 * checked.size { checked_fault(values, precision, rule, checked, at) is none }
  } by {
    prove counts[Int(Fault.undefined)] == 0
      and counts[Int(Fault.infinite)] == 0
      and counts[Int(Fault.extreme)] == 0
      and counts[Int(Fault.negative)] == 0
    prove every fault: Fault {
      plain_count(values, precision, rule, checked, fault, 64 * checked.size) == 0
    }
  }

  counts
}

// The plain rule's fault for a value, or none if it isn't checked.
pub spec fn checked_fault(
  values: [u8],
  precision: Precision,
  rule: Rule,
  checked: [u64],
  at: Int,
) -> Fault? {
  if has_cell(checked, at) { fault_at(values, precision, rule, at) } else { none }
}

// Fills `rows` with each of the masks of Compared in turn, or returns false if every value is good.
inline fn compare_all(values: [u8], precision: Precision, rule: Rule, edit rows: [u64]) -> Bool {
  require values.size == rows.size / 4 * block_size * precision.bytes

  claim if result {
    every i in 0..rows.size / 4 {
      is_right(compared_at(rows, rows.size / 4, i), values, precision, rule, i)
    }
  }

  claim if not result {
    every i in 0..rows.size / 4 { all_have(none, values, precision, rule, i) }
  }

  forbids_negative = rule.forbids_negative
  match precision {
    :f32 => {
      largest = largest_f32_within(rule.limit).bits()
      screen = Screen.of(:f32, largest, infinity32, forbids_negative)
      prove every i in 0..rows.size / 4 { screen.is_sound(values, :f32, rule, i) } by {
        screen32_is_sound(screen, values, rule, i)
      }

      prove every i in 0..rows.size / 4 {
        is_right(
          compare32(values[i * 256..i * 256 + 256], largest, forbids_negative),
          values,
          :f32,
          rule,
          i,
        )
      }

      compare_blocks(values, screen, edit rows, i => {
        compare32(values[i * 256..i * 256 + 256], largest, forbids_negative)
      })
    }
    :f64 => {
      largest = rule.limit.bits()
      screen = Screen.of(:f64, u32(largest >> 32), u32(infinity64 >> 32), forbids_negative)
      prove every i in 0..rows.size / 4 { screen.is_sound(values, :f64, rule, i) } by {
        screen64_is_sound(screen, values, rule, i)
      }

      prove every i in 0..rows.size / 4 {
        is_right(
          compare64(values[i * 512..i * 512 + 512], largest, forbids_negative),
          values,
          :f64,
          rule,
          i,
        )
      }

      compare_blocks(values, screen, edit rows, i => {
        compare64(values[i * 512..i * 512 + 512], largest, forbids_negative)
      })
    }
  }
}

// Counts the checked values before `end` that have a fault.
pub spec fn plain_count(
  values: [u8],
  precision: Precision,
  rule: Rule,
  checked: [u64],
  fault: Fault,
  end: Int,
) -> Int {
  require 0 <= end, end * precision.bytes <= values.size

  claim result >= 0
  claim (result == 0)
    == every at in 0..end { checked_fault(values, precision, rule, checked, at) != fault }

  if end == 0 { return 0 }
  has_it = checked_fault(values, precision, rule, checked, end - 1) == fault
  plain_count(values, precision, rule, checked, fault, end - 1) + Int(has_it)
}

spec fn marked_at(marks: [u64], blocks: Size, i: Int) -> Faults {
  Faults {
    undefined: marks[i],
    infinite: marks[blocks + i],
    extreme: marks[2 * blocks + i],
    negative: marks[3 * blocks + i],
  }
}

pub spec fn bits_at(values: [u8], precision: Precision, at: Int) -> Int {
  match precision {
    :f32 => values.load_le32(4 * at)
    :f64 => values.load_le64(8 * at)
  }
}

pub spec fn fault_of_bits(precision: Precision, rule: Rule, bits: Int) -> Fault? {
  largest = match precision {
    :f32 => Int(largest_f32_within(rule.limit).bits())
    :f64 => Int(rule.limit.bits())
  }

  fault_of(precision, bits, largest, rule.forbids_negative)
}

spec fn fault_at(values: [u8], precision: Precision, rule: Rule, at: Int) -> Fault? {
  fault_of_bits(precision, rule, bits_at(values, precision, at))
}

// Fills `rows` with each of the masks of Compared in turn, or returns false if the screen passes
// every value. It only calls `compare` for the blocks that the screen can't settle.
inline fn compare_blocks(
  values: [u8],
  screen: Screen,
  edit rows: [u64],
  compare: fn(Size) -> Compared,
) -> Bool {
  require values.size == rows.size / 4 * screen.block_bytes

  claim every i in 0..rows.size / 4 {
    if result {
      screen.allows(values, i, compared_at(rows, rows.size / 4, i), compare(i))
    } else {
      screen.is_good(values, i)
    }
  }

  blocks = rows.size / 4
  var at: Size = 0
  while at < blocks {
    invariant every i in 0..at {
      screen.allows(values, i, compared_at(rows, blocks, i), compare(i))
    }

    good_end = at + screen.good_blocks(values, at)
    if at == 0 and good_end == blocks { return false }

    undefined_end = good_end + screen.undefined_blocks(values, good_end)
    end = min(undefined_end + blocks_between_screens, blocks)
    store_blocks(edit rows, at, good_end, _ => all_good)
    store_blocks(edit rows, good_end, undefined_end, _ => all_undefined)
    store_blocks(edit rows, undefined_end, end, compare)
    at = end
  }

  true
}

inline fn store_blocks(edit rows: [u64], from: Size, to: Size, compare: fn(Size) -> Compared) {
  require to <= rows.size / 4

  claim every i in 0..rows.size / 4 {
    compared_at(rows, rows.size / 4, i)
      == if from <= i < to { compare(i) } else { compared_at(old rows, rows.size / 4, i) }
  }

  blocks = rows.size / 4
  for i in from..to {
    found = compare(i)
    rows[i] = found.undefined
    rows[blocks + i] = found.not_finite
    rows[2 * blocks + i] = found.too_large
    rows[3 * blocks + i] = found.forbidden
  }
}

// Turns the rows of comparisons into rows of faults, and counts those.
inline fn separate_blocks(checked: [u64], edit rows: [u64]) -> Counts {
  require rows.size == 4 * checked.size

  claim every i in 0..checked.size {
    marked_at(rows, checked.size, i) == compared_at(old rows, checked.size, i).separate(checked[i])
  }

  claim every fault: Fault {
    result[Int(fault)] == ones_of(old rows, checked, fault, checked.size)
  }

  blocks = checked.size
  var undefined = 0, infinite = 0, extreme = 0, negative = 0
  for i, lanes in checked {
    invariant every j in i..blocks {
      compared_at(rows, blocks, j) == compared_at(old rows, blocks, j)
    }

    invariant every j in 0..i {
      marked_at(rows, blocks, j) == compared_at(old rows, blocks, j).separate(checked[j])
    }

    invariant undefined == ones_of(old rows, checked, :undefined, i)
    invariant infinite == ones_of(old rows, checked, :infinite, i)
    invariant extreme == ones_of(old rows, checked, :extreme, i)
    invariant negative == ones_of(old rows, checked, :negative, i)

    found = Compared {
      undefined: rows[i],
      not_finite: rows[blocks + i],
      too_large: rows[2 * blocks + i],
      forbidden: rows[3 * blocks + i],
    }

    faults = found.separate(lanes)
    rows[i] = faults.undefined
    rows[blocks + i] = faults.infinite
    rows[2 * blocks + i] = faults.extreme
    rows[3 * blocks + i] = faults.negative
    undefined += faults.undefined.count_ones()
    infinite += faults.infinite.count_ones()
    extreme += faults.extreme.count_ones()
    negative += faults.negative.count_ones()
  }

  [undefined, infinite, extreme, negative]
}

// A quick test on the top two bytes of a group of values, which it reads as rows of 32-bit words.
type Screen {
  block_bytes: Size,
  tops: u16,  // the words of a row that have a value's top bytes
  kept_bits: u32,
  least_suspect: u32,
  infinity: u32,
}
  claim (@block_bytes == 256 and @tops == 0xffff) or (@block_bytes == 512 and @tops == 0xaaaa)

// `largest` and `infinity` are the top words of those sizes.
inline fn Screen.of(
  precision: Precision,
  largest: u32,
  infinity: u32,
  forbids_negative: Bool,
) -> Screen {
  require largest < infinity

  Screen {
    block_bytes: block_size * precision.bytes,
    tops: if precision is :f32 { 0xffff } else { 0xaaaa },

    // Where negatives are forbidden this keeps the sign bit, which puts them above any limit.
    kept_bits: if forbids_negative { top_bytes } else { top_bytes & ~sign32 },
    least_suspect: largest & top_bytes,
    infinity,
  }
}

// Counts the blocks from `first` on that are plainly good, in whole groups.
inline fn Screen.good_blocks(self, values: [u8], first: Size) -> Size {
  claim (first + result) * @block_bytes <= values.size
  claim every i in first..first + result { @is_good(values, i) }

  count = @blocks_while(values, first, group => @is_good_group(group))
  prove every i in first..first + count { @is_good(values, i) } by {
    same_in_group(self, values, first, i)
  }

  count
}

inline fn Screen.is_good_group(self, group: [u8]) -> Bool {
  require group.size == group_bytes

  claim if result {
    every i in 0..@group_blocks() { @is_good(group, i) }
  }

  var highest = [u32(0); 16]
  for row in 0..group_bytes / 64 {
    invariant every word in 0..16 * row {
      group.load_le32(4 * word) & @kept_bits <= highest[word % 16]
    }

    for k in 0..16 {
      invariant every word in 0..16 * row + k {
        group.load_le32(4 * word) & @kept_bits <= highest[word % 16]
      }

      highest[k] = max(highest[k], group.load_le32(64 * row + 4 * k) & @kept_bits)
    }
  }

  bitmask_x16(k => highest[k] >= @least_suspect) & @tops == 0
}

// The same for the blocks that are plainly all NaNs.
inline fn Screen.undefined_blocks(self, values: [u8], first: Size) -> Size {
  claim (first + result) * @block_bytes <= values.size
  claim every i in first..first + result { @is_undefined(values, i) }

  count = @blocks_while(values, first, group => @is_undefined_group(group))
  prove every i in first..first + count { @is_undefined(values, i) } by {
    same_in_group(self, values, first, i)
  }

  count
}

inline fn Screen.is_undefined_group(self, group: [u8]) -> Bool {
  require group.size == group_bytes

  claim if result {
    every i in 0..@group_blocks() { @is_undefined(group, i) }
  }

  var lowest = [u32.max_value(); 16]
  for row in 0..group_bytes / 64 {
    invariant every word in 0..16 * row { group.load_le32(4 * word) & ~sign32 >= lowest[word % 16] }

    for k in 0..16 {
      invariant every word in 0..16 * row + k {
        group.load_le32(4 * word) & ~sign32 >= lowest[word % 16]
      }

      lowest[k] = min(lowest[k], group.load_le32(64 * row + 4 * k) & ~sign32)
    }
  }

  bitmask_x16(k => lowest[k] <= @infinity) & @tops == 0
}

inline fn Screen.blocks_while(self, values: [u8], first: Size, passes: fn([u8]) -> Bool) -> Size {
  claim (first + result) * @block_bytes <= values.size
  claim every i in first..first + result {
    @group_start(first, i) + group_bytes <= values.size and passes(@group_of(values, first, i))
  }

  rest = values[first * @block_bytes..]
  var at: Size = 0
  while at + group_bytes <= rest.size and passes(rest[at..at + group_bytes]) {
    invariant at % group_bytes == 0 and at <= rest.size

    at += group_bytes
  }

  at / @block_bytes
}

// Rounding the limit to the nearest F32 could let through a value that's just above it.
fn largest_f32_within(limit: Limit) -> F32 {
  nearest = F32(limit)
  if F64(nearest) > limit { nearest.nextafter(0.0) } else { nearest }
}

// The plain rule for one stored value. `largest` is the bits of the largest size that's allowed.
spec fn fault_of(precision: Precision, bits: Int, largest: Int, forbids_negative: Bool) -> Fault? {
  (sign, infinity) = if precision is :f32 { (1 << 31, 0xff << 23) } else { (1 << 63, 0x7ff << 52) }
  size = if bits >= sign { bits - sign } else { bits }
  if size > infinity { return :undefined }
  if size == infinity { return :infinite }
  if size > largest { return :extreme }
  if forbids_negative and bits >= sign and size > 0 { return :negative }
  none
}

// The rule as README.md gives it, which compares floats and knows nothing of their bits.
pub spec fn float_fault(value: F64, rule: Rule) -> Fault? {
  if value.is_nan() { return :undefined }
  if value.abs() == F64.infinity() { return :infinite }
  if value.abs() > rule.limit { return :extreme }
  if rule.forbids_negative and value < 0.0 { return :negative }
  none
}

// The rule on an f64's bits is that rule.
pub proof fn f64_bits_agree(bits: u64, rule: Rule) {
  claim fault_of(:f64, bits, rule.limit.bits(), rule.forbids_negative)
    == float_fault(F64.from_bits(bits), rule)
}

// So is the rule on an f32's, provided that `largest` is the limit rounded down.
pub proof fn f32_bits_agree(bits: u32, largest: F32, rule: Rule) {
  spec value = F32.from_bits(bits)

  require largest.bits() < infinity32
  require (value.abs() > largest) == (F64(value).abs() > rule.limit)

  claim fault_of(:f32, bits, largest.bits(), rule.forbids_negative) == float_fault(F64(value), rule)
}

// True if the masks give a lane that fault and no other, or no fault if it's none.
spec fn Faults.says(self, k: Int, fault: Fault?) -> Bool {
  has_bit(@undefined, k) == (fault == :undefined)
    and has_bit(@infinite, k) == (fault == :infinite)
    and has_bit(@extreme, k) == (fault == :extreme)
    and has_bit(@negative, k) == (fault == :negative)
}

// `largest` is the bits of the largest size that's allowed.
inline fn compare32(block: [u8], largest: u32, forbids_negative: Bool) -> Compared {
  require block.size == 4 * block_size, largest < infinity32

  claim every k in 0..64 {
    result.separate(every_lane)
      .says(k, fault_of(:f32, block.load_le32(4 * k), largest, forbids_negative))
  }

  Compared {
    undefined: block_mask(k => bits32(block, k) & ~sign32 > infinity32),
    not_finite: block_mask(k => bits32(block, k) & ~sign32 >= infinity32),
    too_large: block_mask(k => bits32(block, k) & ~sign32 > largest),
    forbidden: if forbids_negative { block_mask(k => bits32(block, k) > sign32) } else { 0 },
  }
}

inline fn compare64(block: [u8], largest: u64, forbids_negative: Bool) -> Compared {
  require block.size == 8 * block_size, largest < infinity64

  claim every k in 0..64 {
    result.separate(every_lane)
      .says(k, fault_of(:f64, block.load_le64(8 * k), largest, forbids_negative))
  }

  Compared {
    undefined: block_mask(k => bits64(block, k) & ~sign64 > infinity64),
    not_finite: block_mask(k => bits64(block, k) & ~sign64 >= infinity64),
    too_large: block_mask(k => bits64(block, k) & ~sign64 > largest),
    forbidden: if forbids_negative { block_mask(k => bits64(block, k) > sign64) } else { 0 },
  }
}

// This is `bitmask_x64`, but it's quicker with AVX-512, where a comparison gives 16 bits of a mask.
inline fn block_mask(is_set: fn(Lane64) -> Bool) -> u64 {
  u64(bitmask_x16(k => is_set(k)))
    | (u64(bitmask_x16(k => is_set(k + 16))) << 16)
    | (u64(bitmask_x16(k => is_set(k + 32))) << 32)
    | (u64(bitmask_x16(k => is_set(k + 48))) << 48)
}

inline fn bits32(block: [u8], k: Lane64) -> u32 {
  require block.size == 4 * block_size

  block.load_le32(4 * k)
}

inline fn bits64(block: [u8], k: Lane64) -> u64 {
  require block.size == 8 * block_size

  block.load_le64(8 * k)
}

// Gives each checked value only its first fault.
inline fn Compared.separate(self, checked: u64) -> Faults {
  claim result.bad() & ~checked == 0

  Faults {
    undefined: checked & @undefined,
    infinite: checked & @not_finite & ~@undefined,
    extreme: checked & @too_large & ~@not_finite,
    negative: checked & @forbidden & ~@too_large,
  }
}
