// Notices snapshots that seem to be out of order. A shell's `*` puts step_10 before step_9, and the
// report would then trace the damage to the wrong place.

// True if the names first differ inside a number, and the earlier name's is the larger.
pub fn counts_down(earlier: [u8], later: [u8]) -> Bool {
  var start: Size = 0
  while start < earlier.size and later.get(start) == earlier[start] { start += 1 }
  while start > 0 and earlier[start - 1].is_digit() { start -= 1 }
  number_at(earlier, start) is some(a) and number_at(later, start) is some(b) and a > b
}

const digits = ascii_set("0123456789")

fn number_at(name: [u8], start: Size) -> u64? { name[start..name.skip(start, digits)].to_u64() }

test counts_down {
  "step_10.f32", "step_9.f32"  => true
  "step_19.f32", "step_2.f32"  => true
  "step_10.raw", "step_1.raw"  => true
  "step_9.f32", "step_10.f32"  => false
  "step_009", "step_010"       => false
  "run1/step_9", "run2/step_1" => false
  "step_9", "step_9"           => false
  "step_9", "final"            => false
}
