import random

// A block that has at least one fault.
data Finding { block: Size, faults: Faults }

// The plain check, which compares floats and knows nothing of their bits.
fn plain_fault(value: F64, rule: Rule) -> Fault? {
  if value.is_nan() { return :undefined }
  if not value.is_finite() { return :infinite }
  if value.abs() > rule.limit { return :extreme }
  if rule.forbids_negative and value < 0.0 { return :negative }
  none
}

fn stored_value(values: [u8], precision: Precision, at: Int) -> F64 {
  match precision {
    :f32 => F64(F32.from_bits(values.load_le32(4 * at)))
    :f64 => F64.from_bits(values.load_le64(8 * at))
  }
}

fn plain_findings(values: [u8], precision: Precision, rule: Rule, checked: [u64]) -> List<Finding> {
  var findings = List<Finding>()
  for block, lanes in checked {
    var faults = Faults {}
    for k in 0..64 {
      bit = u64(1) << k
      if lanes & bit == 0 { continue }
      match plain_fault(stored_value(values, precision, 64 * block + k), rule) else continue {
        :undefined => faults.undefined |= bit
        :infinite => faults.infinite |= bit
        :extreme => faults.extreme |= bit
        :negative => faults.negative |= bit
      }
    }

    if faults != (Faults {}) { findings.push(Finding { block, faults }) }
  }

  findings
}

fn found(values: [u8], precision: Precision, rule: Rule, checked: [u64]) -> List<Finding> {
  blocks = checked.size
  var marks = List.filled(4 * blocks, u64.max_value())  // as if left from an earlier call
  counts = classify(values, precision, rule, checked, edit marks)
  if counts == [0; 4] { return [] }

  expect counts.list() == marks.chunks(blocks).map(row => row.sum(word => word.count_ones()))

  findings = List
    .filled_by(blocks, block => {
      [undefined, infinite, extreme, negative] =
        [0, 1, 2, 3].map(row => marks[row * blocks + block]) else panic("there are four faults")
      Finding { block, faults: Faults { undefined, infinite, extreme, negative } }
    })
    .filter(finding => finding.faults.bad() != 0)
  findings
}

fn put_bits(edit values: List<u8>, precision: Precision, bits: u64) {
  match precision {
    :f32 => values.put_le32(u32(bits))
    :f64 => values.put_le64(bits)
  }
}

// Returns the bits of each number where the answer changes, and of its neighbors, with both signs.
fn edges(precision: Precision, limit: Limit) -> List<u64> {
  (sign, centers) = match precision {
    :f32 => (u64(1) << 31, [0, u64(F32(limit).bits()), u64(F32.infinity().bits())])
    :f64 => (u64(1) << 63, [0, limit.bits(), F64.infinity().bits()])
  }

  var patterns = List<u64>()
  for center in centers {
    for bits in [center -% 1, center, center + 1] {
      patterns.extend([bits % sign, bits % sign + sign])
    }
  }

  patterns
}

// Puts each edge alone among zeros, and then among NaNs, so that no other value gets it past the
// screen. It tries one block, and then enough of them for the screen to be used.
fn expect_edges_match(precision: Precision, rule: Rule, lane: Lane64) {
  nan = if precision is :f32 { u64(F32.nan().bits()) } else { F64.nan().bits() }
  for bits in edges(precision, rule.limit) {
    for (blocks, usual) in [(1, u64(0)), (4, 0), (4, nan)] {
      var values = List<u8>()
      for k in 0..64 * blocks {
        put_bits(edit values, precision, if k == lane * blocks { bits } else { usual })
      }

      checked = List.filled(blocks, u64.max_value())
      expect found(values, precision, rule, checked)
        == plain_findings(values, precision, rule, checked)
    }
  }
}

test "each kind of fault, worked by hand" {
  precision = each(Precision.all)
  var values = List<u8>()
  numbers = [F64.nan(), F64.infinity(), -F64.infinity(), 101.0, -101.0, -1.0, -0.0, 100.0]
  for k in 0..64 {
    number = if k < numbers.size { numbers[k] } else { 1.0 }
    put_bits(
      edit values,
      precision,
      if precision is :f32 { F32(number).bits() } else { number.bits() },
    )
  }

  signed = Faults { undefined: 0b1, infinite: 0b110, extreme: 0b11000 }
  expect found(values, precision, Rule { limit: 100.0, forbids_negative: false }, [0xff])
    == [Finding { block: 0, faults: signed }]
  expect found(values, precision, Rule { limit: 100.0, forbids_negative: true }, [0xff])
    == [Finding { block: 0, faults: Faults { ..signed, negative: 0b100000 } }]
  expect found(values, precision, Rule { limit: 100.0, forbids_negative: true }, [0xc0]) == []
}

test "the edges of limits that an F32 can't hold exactly, or at all" {
  limit = each(0.1, 1.0, 1e20, 1e-42, 1e-300, 5e-324, 3.4028235e38, 1e300, F64.max_value())
  rule = Rule { limit, forbids_negative: each(false, true) }
  expect_edges_match(each(Precision.all), rule, each(0, 63))
}

test "the edges of any limit" (precision: Precision, rule: Rule, lane: Lane64) {
  expect_edges_match(precision, rule, lane)
}

test "random bits get the plain check's answers" (
  precision: Precision,
  rule: Rule,
  checked: [u64; 3],
  seed: u64,
) {
  var rng = random.new(seed)
  values = rng.bytes(3 * 64 * precision.bytes)
  expect found(values, precision, rule, checked) == plain_findings(values, precision, rule, checked)
}

// The screen passes over whole groups of blocks, and is tried again some way after it fails. So
// this has stretches of good values and of NaNs, of many lengths, with one odd value after each.
test "odd values among good ones or NaNs are found wherever they are" (
  precision: Precision,
  rule: Rule,
  seed: u64,
) {
  var rng = random.new(seed), values = List<u8>()
  odd = edges(precision, rule.limit)
  nan = if precision is :f32 { u64(F32.nan().bits()) } else { F64.nan().bits() }
  for _ in 0..1 + rng.below(4) {
    usual = if rng.chance(0.5) { nan } else { 0 }
    for _ in 0..rng.below([600, 3000][rng.below(2)]) { put_bits(edit values, precision, usual) }
    put_bits(edit values, precision, odd[rng.below(odd.size)])
  }

  values.grow_to(values.size.round_up(64 * precision.bytes), 0)
  checked = List.filled_by(values.size / (64 * precision.bytes), _ => {
    if rng.chance(0.9) { u64.max_value() } else { rng.bytes(8).load_le64(0) }
  })

  expect found(values, precision, rule, checked) == plain_findings(values, precision, rule, checked)
}
