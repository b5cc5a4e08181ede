import random

// A block that has at least one fault.
data Finding { block: Size, faults: Faults }

// The plain check, which compares floats and knows nothing of their bits.
fn plain_fault(value: F64, rule: Rule) -> Fault? {
  if value.is_nan() { return :undefined }
  if not value.is_finite() { return :infinite }
  if value.abs() > rule.limit { return :extreme }
  if rule.forbids_negative and value < 0.0 { return :negative }
  none
}

fn stored_value(values: [u8], precision: Precision, at: Int) -> F64 {
  match precision {
    :f32 => F64(F32.from_bits(values.load_le32(4 * at)))
    :f64 => F64.from_bits(values.load_le64(8 * at))
  }
}

fn plain_findings(values: [u8], precision: Precision, rule: Rule, checked: [u64]) -> List<Finding> {
  var findings = List<Finding>()
  for block, lanes in checked {
    var faults = Faults {}
    for k in 0..64 {
      bit = u64(1) << k
      if lanes & bit == 0 { continue }
      match plain_fault(stored_value(values, precision, 64 * block + k), rule) else continue {
        :undefined => faults.undefined |= bit
        :infinite => faults.infinite |= bit
        :extreme => faults.extreme |= bit
        :negative => faults.negative |= bit
      }
    }

    if faults != (Faults {}) { findings.push(Finding { block, faults }) }
  }

  findings
}

fn found(values: [u8], precision: Precision, rule: Rule, checked: [u64]) -> List<Finding> {
  blocks = checked.size
  var marks = List.filled(4 * blocks, u64.max_value())  // as if left from an earlier call
  if not classify(values, precision, rule, checked, edit marks) { return [] }

  findings = List
    .filled_by(blocks, block => {
      [undefined, infinite, extreme, negative] =
        [0, 1, 2, 3].map(row => marks[row * blocks + block]) else panic("there are four faults")
      Finding { block, faults: Faults { undefined, infinite, extreme, negative } }
    })
    .filter(finding => finding.faults.bad() != 0)
  expect not findings.is_empty()
  findings
}

fn put_bits(edit values: List<u8>, precision: Precision, bits: u64) {
  match precision {
    :f32 => values.put_le32(u32(bits))
    :f64 => values.put_le64(bits)
  }
}

// Returns the bits of each number where the answer changes, and of its neighbors, with both signs.
fn edges(precision: Precision, limit: Limit) -> List<u64> {
  (sign, centers) = match precision {
    :f32 => (u64(1) << 31, [0, u64(F32(limit).bits()), u64(F32.infinity().bits())])
    :f64 => (u64(1) << 63, [0, limit.bits(), F64.infinity().bits()])
  }

  var patterns = List<u64>()
  for center in centers {
    for bits in [center -% 1, center, center + 1] {
      patterns.extend([bits % sign, bits % sign + sign])
    }
  }

  patterns
}

// Puts each edge alone in a block of zeros, so that no other suspect gets it past the screen.
fn expect_edges_match(precision: Precision, rule: Rule, lane: Lane64) {
  for bits in edges(precision, rule.limit) {
    var values = List<u8>()
    for k in 0..64 {
      put_bits(edit values, precision, if k == lane { bits } else { 0 })
    }

    checked = [u64.max_value()]
    expect found(values, precision, rule, checked)
      == plain_findings(values, precision, rule, checked)
  }
}

test "each kind of fault, worked by hand" {
  precision = each(Precision.all)
  var values = List<u8>()
  numbers = [F64.nan(), F64.infinity(), -F64.infinity(), 101.0, -101.0, -1.0, -0.0, 100.0]
  for k in 0..64 {
    number = if k < numbers.size { numbers[k] } else { 1.0 }
    put_bits(
      edit values,
      precision,
      if precision is :f32 { F32(number).bits() } else { number.bits() },
    )
  }

  signed = Faults { undefined: 0b1, infinite: 0b110, extreme: 0b11000 }
  expect found(values, precision, Rule { limit: 100.0, forbids_negative: false }, [0xff])
    == [Finding { block: 0, faults: signed }]
  expect found(values, precision, Rule { limit: 100.0, forbids_negative: true }, [0xff])
    == [Finding { block: 0, faults: Faults { ..signed, negative: 0b100000 } }]
  expect found(values, precision, Rule { limit: 100.0, forbids_negative: true }, [0xc0]) == []
}

test "the edges of limits that an F32 can't hold exactly, or at all" {
  limit = each(0.1, 1.0, 1e20, 1e-42, 1e-300, 5e-324, 3.4028235e38, 1e300, F64.max_value())
  rule = Rule { limit, forbids_negative: each(false, true) }
  expect_edges_match(each(Precision.all), rule, each(0, 63))
}

test "the edges of any limit" (precision: Precision, rule: Rule, lane: Lane64) {
  expect_edges_match(precision, rule, lane)
}

test "random bits get the plain check's answers" (
  precision: Precision,
  rule: Rule,
  checked: [u64; 3],
  seed: u64,
) {
  var rng = random.new(seed)
  values = rng.bytes(3 * 64 * precision.bytes)
  expect found(values, precision, rule, checked) == plain_findings(values, precision, rule, checked)
}

// The screen passes over whole groups of blocks, so this has enough for some groups and a rest.
test "one bad value among many good ones is found wherever it is" (
  precision: Precision,
  rule: Rule,
  seed: u64,
) {
  var rng = random.new(seed)
  checked = List.filled(4 + rng.below(6), u64.max_value())
  for bits in edges(precision, rule.limit) {
    at = rng.below(64 * checked.size)
    var values = List.filled(at * precision.bytes, u8(0))
    put_bits(edit values, precision, bits)
    values.grow_to(64 * checked.size * precision.bytes, 0)
    expect found(values, precision, rule, checked)
      == plain_findings(values, precision, rule, checked)
  }
}
