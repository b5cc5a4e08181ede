// The terms and lemmas that show why the screen misses nothing, and why the counts are exact.
part of values

spec fn compared_at(rows: [u64], blocks: Size, i: Int) -> Compared {
  Compared {
    undefined: rows[i],
    not_finite: rows[blocks + i],
    too_large: rows[2 * blocks + i],
    forbidden: rows[3 * blocks + i],
  }
}

spec fn Faults.mask(self, fault: Fault) -> u64 {
  match fault {
    :undefined => @undefined
    :infinite => @infinite
    :extreme => @extreme
    :negative => @negative
  }
}

// How many checked values of the first blocks have a fault, going by the rows of comparisons.
spec fn ones_of(rows: [u64], checked: [u64], fault: Fault, blocks: Int) -> Int {
  require rows.size == 4 * checked.size, 0 <= blocks <= checked.size

  if blocks == 0 { return 0 }
  faults = compared_at(rows, checked.size, blocks - 1).separate(checked[blocks - 1])
  ones_of(rows, checked, fault, blocks - 1) + faults.mask(fault).count_ones()
}

spec fn is_right(
  found: Compared,
  values: [u8],
  precision: Precision,
  rule: Rule,
  block: Int,
) -> Bool {
  every k in 0..64 {
    found.separate(every_lane).says(k, fault_at(values, precision, rule, 64 * block + k))
  }
}

spec fn all_have(
  fault: Fault?,
  values: [u8],
  precision: Precision,
  rule: Rule,
  block: Int,
) -> Bool {
  every at in 64 * block..64 * block + 64 { fault_at(values, precision, rule, at) == fault }
}

proof fn only_checked(
  found: Compared,
  values: [u8],
  precision: Precision,
  rule: Rule,
  checked: [u64],
  block: Size,
) {
  require block < checked.size, values.size == checked.size * block_size * precision.bytes
  require is_right(found, values, precision, rule, block)

  claim every k in 0..64 {
    found.separate(checked[block])
      .says(k, checked_fault(values, precision, rule, checked, 64 * block + k))
  }
}

proof fn counts_are_plain(
  rows: [u64],
  values: [u8],
  precision: Precision,
  rule: Rule,
  checked: [u64],
  fault: Fault,
  blocks: Int,
) {
  require rows.size == 4 * checked.size, 0 <= blocks <= checked.size
  require values.size == checked.size * block_size * precision.bytes
  require every i in 0..checked.size {
    is_right(compared_at(rows, checked.size, i), values, precision, rule, i)
  }

  decreases blocks

  claim ones_of(rows, checked, fault, blocks)
    == plain_count(values, precision, rule, checked, fault, 64 * blocks)

  if blocks > 0 {
    counts_are_plain(rows, values, precision, rule, checked, fault, blocks - 1)
    i = blocks - 1
    mask = compared_at(rows, checked.size, i).separate(checked[i]).mask(fault)
    only_checked(compared_at(rows, checked.size, i), values, precision, rule, checked, i)
    prove every k in 0..64 {
      has_bit(mask, k) == (checked_fault(values, precision, rule, checked, 64 * i + k) == fault)
    }

    prove every k in 0..65 {
      plain_count(values, precision, rule, checked, fault, 64 * i + k)
        == plain_count(values, precision, rule, checked, fault, 64 * i) + ones_below(mask, k)
    }

    ones_are_counted(mask)
  }
}

// The word that has the top bytes of a value.
spec fn Screen.top_word(self, values: [u8], at: Int) -> u32 {
  values.load_le32(if @block_bytes == 256 { 4 * at } else { 8 * at + 4 })
}

spec fn Screen.is_good(self, values: [u8], block: Int) -> Bool {
  every at in 64 * block..64 * block + 64 { @top_word(values, at) & @kept_bits < @least_suspect }
}

spec fn Screen.is_undefined(self, values: [u8], block: Int) -> Bool {
  every at in 64 * block..64 * block + 64 { @top_word(values, at) & ~sign32 > @infinity }
}

// True if `stored` is what comparing the block gives, or else what the screen says of it.
spec fn Screen.allows(
  self,
  values: [u8],
  block: Int,
  stored: Compared,
  compared: Compared,
) -> Bool {
  stored == compared
    or (stored == all_good and @is_good(values, block))
    or (stored == all_undefined and @is_undefined(values, block))
}

// The screen misses nothing in this block: whatever it says of it is true by the plain rule.
spec fn Screen.is_sound(self, values: [u8], precision: Precision, rule: Rule, block: Int) -> Bool {
  (not @is_good(values, block) or all_have(none, values, precision, rule, block))
    and (not @is_undefined(values, block) or all_have(:undefined, values, precision, rule, block))
}

proof fn screen32_is_sound(screen: Screen, values: [u8], rule: Rule, block: Size) {
  spec largest = largest_f32_within(rule.limit).bits()

  require largest < infinity32, 256 * (block + 1) <= values.size
  require screen == Screen.of(:f32, largest, infinity32, rule.forbids_negative)

  claim screen.is_sound(values, :f32, rule, block)

  prove every bits: u32 {
    if bits & screen.kept_bits < screen.least_suspect {
      fault_of(:f32, bits, largest, rule.forbids_negative) is none
    }
  }
}

proof fn screen64_is_sound(screen: Screen, values: [u8], rule: Rule, block: Size) {
  spec largest = rule.limit.bits()

  require largest < infinity64, 512 * (block + 1) <= values.size
  require screen
    == Screen.of(:f64, u32(largest >> 32), u32(infinity64 >> 32), rule.forbids_negative)

  claim screen.is_sound(values, :f64, rule, block)

  prove every at in 64 * block..64 * block + 64 {
    screen.top_word(values, at) == u32(values.load_le64(8 * at) >> 32)
  }
}

spec fn Screen.group_blocks(self) -> Int {
  if @block_bytes == 256 { 4 } else { 2 }
}

// Where a block's group starts in `values`, if the groups begin at the block `first`.
spec fn Screen.group_start(self, first: Int, block: Int) -> Int {
  if @block_bytes == 256 {
    256 * first + (block - first) / 4 * group_bytes
  } else {
    512 * first + (block - first) / 2 * group_bytes
  }
}

spec fn Screen.group_of(self, values: [u8], first: Int, block: Int) -> [u8] {
  values[@group_start(first, block)..@group_start(first, block) + group_bytes]
}

proof fn same_in_group(screen: Screen, values: [u8], first: Size, block: Int) {
  require first <= block, screen.group_start(first, block) + group_bytes <= values.size

  spec group = screen.group_of(values, first, block)
  spec within = if screen.block_bytes == 256 { (block - first) % 4 } else { (block - first) % 2 }
  claim if screen.is_good(group, within) { screen.is_good(values, block) }
  claim if screen.is_undefined(group, within) { screen.is_undefined(values, block) }

  prove every at in 64 * block..64 * block + 64 {
    screen.top_word(values, at) == screen.top_word(group, at - 64 * block + 64 * within)
  }
}
