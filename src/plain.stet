// What a plain check of each value in turn finds in a snapshot. Only claims use this. All that it
// shares with the scan is the case, each field's rule and how a limit is rounded for f32.
import ./bitmap { Bitmap }
import ./case_file { Case }
import ./values { Fault, fault_of_bits }

// `contents` is the whole file.
pub spec data Snapshot { case: Case, skipped: Bitmap, contents: List<u8> }

// Where one field's value for one cell is in the file.
pub spec fn offset_of(case: Case, field: Int, cell: Int) -> Int {
  cell_count = case.grid.x.stored_size() * case.grid.y.stored_size() * case.grid.z.stored_size()
  position = match case.layout {
    :planar => field * cell_count + cell
    :interleaved => cell * case.fields.size + field
  }

  case.header_bytes + position * case.precision.bytes
}

// The bits of the value that starts at a byte, or 0 if that's past the end.
pub spec fn stored_bits(case: Case, bytes: [u8], at: Int) -> Int {
  if at < 0 or at + case.precision.bytes > bytes.size { return 0 }
  match (case.precision, case.byte_order) {
    (:f32, :little) => bytes.load_le32(at)
    (:f32, :big) => bytes.load_le32(at).swap_bytes()
    (:f64, :little) => bytes.load_le64(at)
    (:f64, :big) => bytes.load_le64(at).swap_bytes()
  }
}

// A cell that's skipped has no fault, whatever is stored in it.
pub spec fn Snapshot.fault(self, field: Int, cell: Int) -> Fault? {
  opaque

  if @skipped.has(cell) { return none }
  rule = (try @case.fields.get(field)).rule()
  fault_of_bits(@case.precision, rule, stored_bits(@case, @contents, offset_of(@case, field, cell)))
}

// True if one of the first `fields` fields has a fault in the cell.
pub spec fn Snapshot.is_bad_in(self, fields: Int, cell: Int) -> Bool {
  fields > 0 and (@fault(fields - 1, cell) is not none or @is_bad_in(fields - 1, cell))
}

pub spec fn Snapshot.is_bad(self, cell: Int) -> Bool { @is_bad_in(@case.fields.size, cell) }

// Counts the bad cells before the cell `end`.
pub spec fn Snapshot.bad_count(self, end: Int) -> Int {
  if end <= 0 { 0 } else { @bad_count(end - 1) + Int(@is_bad(end - 1)) }
}

// The symptoms are numbered here as `4 * field + Int(fault)`, and not by symptoms.stet, so that a
// slip in that can't change what the claims say.
pub spec fn Snapshot.possible_symptoms(self) -> Int { 4 * @case.fields.size }

// Counts the cells before `end` that have a symptom.
pub spec fn Snapshot.cells_with(self, symptom: Int, end: Int) -> Int {
  if end <= 0 { return 0 }
  has_it = @fault(symptom / 4, end - 1) is some(fault) and Int(fault) == symptom % 4
  @cells_with(symptom, end - 1) + Int(has_it)
}

// A cell that's skipped is never bad.
pub proof fn skipped_is_never_bad(snapshot: Snapshot, cell: Int) {
  about snapshot.is_bad(cell)

  claim if snapshot.skipped.has(cell) { not snapshot.is_bad(cell) }
}
