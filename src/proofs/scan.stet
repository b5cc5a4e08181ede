// The terms and lemmas that tie each stage of a scan to the plain check.
part of scan

spec fn ends_by(words: [u64], end: Int) -> Bool {
  end >= 0 and every cell in end..64 * words.size { not has_cell(words, cell) }
}

// True if `lanes` has just those of the cells that aren't skipped.
spec fn are_checked(lanes: [u64], cells: Span, skipped: Bitmap) -> Bool {
  0 < cells.high - cells.low <= 64 * lanes.size and every at in 0..64 * lanes.size {
    has_cell(lanes, at) == (cells.low + at < cells.high and not skipped.has(cells.low + at))
  }
}

// True if only checked cells are marked.
spec fn is_within(marks: Marks, lanes: [u64]) -> Bool {
  marks.blocks == lanes.size
    and every at in 0..64 * lanes.size { has_cell(lanes, at) or not marks.has(at) }
}

// True if a piece's first `fields` fields have been marked, and added to what the counts were.
spec fn is_marked(
  snapshot: Snapshot,
  cells: Span,
  fields: Int,
  marks: Marks,
  counts: [Int],
  counts_before: [Int],
) -> Bool {
  (every at in 0..64 * marks.blocks {
    marks.has(at) == (cells.low + at < cells.high and snapshot.is_bad_in(fields, cells.low + at))
  })
    and counts.size == counts_before.size
    and every symptom, count in counts {
      added = snapshot.cells_with(symptom, cells.high) - snapshot.cells_with(symptom, cells.low)
      count == counts_before[symptom] + if field_of(symptom) < fields { added } else { 0 }
    }
}

// True if `stored` has the cells' values of the fields that are stored together from `field` on.
spec fn has_group(snapshot: Snapshot, cells: Span, field: Int, stored: [u8]) -> Bool {
  size = (cells.high - cells.low) * snapshot.case.fields_together() * snapshot.case.precision.bytes
  0 <= size <= stored.size
    and appears_at(snapshot.contents, stored[..size], offset_of(snapshot.case, field, cells.low))
}

// True if `packed` has a field's values for the cells, little-endian and side by side.
spec fn has_field(snapshot: Snapshot, cells: Span, field: Int, packed: [u8]) -> Bool {
  case = snapshot.case
  (cells.high - cells.low) * case.precision.bytes <= packed.size
    and every at in 0..cells.high - cells.low {
      bits_at(packed, case.precision, at)
        == stored_bits(case, snapshot.contents, offset_of(case, field, cells.low + at))
    }
}

proof fn member_is_field(
  snapshot: Snapshot,
  cells: Span,
  first_field: Size,
  member: Size,
  stored: [u8],
  packed: [u8],
) {
  spec case = snapshot.case
  spec width = case.precision.bytes
  spec stride = case.fields_together() * width

  require member < case.fields_together(), has_group(snapshot, cells, first_field, stored)
  require (cells.high - cells.low) * width <= packed.size
  require every at in 0..cells.high - cells.low {
    bits_at(packed, case.precision, at) == stored_bits(case, stored, member * width + at * stride)
  }

  claim has_field(snapshot, cells, first_field + member, packed)

  start = offset_of(case, first_field, cells.low)
  size = (cells.high - cells.low) * stride
  prove every at in 0..cells.high - cells.low {
    bits_at(packed, case.precision, at)
      == stored_bits(case, snapshot.contents, offset_of(case, first_field + member, cells.low + at))
  } by {
    within = member * width + at * stride
    prove offset_of(case, first_field + member, cells.low + at) == start + within
    prove 0 <= within and within + width <= size
  }
}

proof fn field_is_plain(snapshot: Snapshot, cells: Span, lanes: [u64], field: Size, packed: [u8]) {
  spec precision = snapshot.case.precision

  require field < snapshot.case.fields.size,
    packed.size == lanes.size * block_size * precision.bytes
  require are_checked(lanes, cells, snapshot.skipped), has_field(snapshot, cells, field, packed)

  spec rule = snapshot.case.fields[field].rule()
  claim every at in 0..64 * lanes.size {
    checked_fault(packed, precision, rule, lanes, at)
      == if cells.low + at < cells.high { snapshot.fault(field, cells.low + at) } else { none }
  }

  claim every symptom in possible_symptoms(field)..possible_symptoms(field + 1) {
    plain_count(packed, precision, rule, lanes, fault_of(symptom), 64 * lanes.size)
      == snapshot.cells_with(symptom, cells.high) - snapshot.cells_with(symptom, cells.low)
  } by {
    prove every end in 0..64 * lanes.size + 1 {
      plain_count(packed, precision, rule, lanes, fault_of(symptom), end)
        == snapshot.cells_with(symptom, min(cells.low + end, cells.high))
          - snapshot.cells_with(symptom, cells.low)
    }
  }
}

spec fn marked_below(marks: Marks, end: Int) -> Int {
  if end <= 0 { 0 } else { marked_below(marks, end - 1) + Int(marks.has(end - 1)) }
}

proof fn bad_count_is_plain(snapshot: Snapshot, cells: Span, marks: Marks) {
  require cells.low <= cells.high
  require every at in 0..cells.high - cells.low { marks.has(at) == snapshot.is_bad(cells.low + at) }

  claim marked_below(marks, cells.high - cells.low)
    == snapshot.bad_count(cells.high) - snapshot.bad_count(cells.low)

  prove every at in 0..cells.high - cells.low + 1 {
    marked_below(marks, at) == snapshot.bad_count(cells.low + at) - snapshot.bad_count(cells.low)
  }
}
