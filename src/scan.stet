// Reads a snapshot a piece at a time, and finds its bad values.
part proofs/scan

import io
import ./bitmap { Bitmap, count_below, count_ones, has_cell }
import ./case_file { Case }
import ./grid { Cell, Grid, Length, Run, Span }
import ./packer { Packer }
import ./plain { Snapshot, offset_of, stored_bits }
import ./store { Slot, Store }
import ./symptoms { Chart, Marks, fault_of, field_of, possible_symptoms }
import ./values { bits_at, block_size, checked_fault, plain_count }
import ./volume { Volume }

// A piece of this size stays in the processor's cache between being read and being classified.
const usual_piece_bytes = 128 * 1024

// The cores can only get a few jobs ahead of the one that's reporting, so smaller jobs would leave
// them idle. Larger ones would hold more memory.
const usual_job_bytes = 24 * 1024 * 1024

// How a snapshot is cut up. No finding depends on it, so tests use small sizes to reach the cuts.
pub data Cuts { piece_bytes: Length = usual_piece_bytes, job_bytes: Length = usual_job_bytes }

// A piece that has bad cells. `bad` has a bit for each of its cells, from `first` on.
data Piece { first: Size, bad: Slot, chart: Chart }

// What was found in the cells `from..to` of a snapshot.
pub type Part {
  pub readonly from: Size,
  pub readonly to: Size,
  pieces: List<Piece> = [],
  bad_rows: Store = Store(),
  chart_rows: Store = Store(),
  bad_count: Size = 0,
  pub readonly counts: List<Int>,  // for each symptom
}
  claim @from <= @to
  claim every piece in @pieces { @bad_rows.has(piece.bad) and @from <= piece.first }
  // Each piece's cells come before the next piece, and before the part's end.
  claim every index, piece in @pieces {
    ends_by(
      @bad_rows.row(piece.bad),
      (if index + 1 < @pieces.size { @pieces[index + 1].first } else { @to }) - piece.first,
    )
  }

// True if the cell was found to be bad.
pub spec fn Part.has(self, cell: Int) -> Bool {
  any piece in @pieces { has_cell(@bad_rows.row(piece.bad), cell - piece.first) }
}

// True if the part's bad cells and its counts are exactly the plain check's.
pub spec fn Part.matches(self, snapshot: Snapshot) -> Bool {
  (every cell in @from..@to { @has(cell) == snapshot.is_bad(cell) })
    and @bad_count == snapshot.bad_count(@to) - snapshot.bad_count(@from)
    and @counts.size == snapshot.possible_symptoms()
    and every symptom, count in @counts {
      count == snapshot.cells_with(symptom, @to) - snapshot.cells_with(symptom, @from)
    }
}

// What's kept of a snapshot's parts, apart from which cells are bad.
pub type Scan {
  piece_cells: Length,
  chart_rows: List<Store> = [],      // for each part
  charts: List<(Size, Chart)> = [],  // with their parts, for each piece up to the last bad one
  pub readonly end: Size = 0,        // the cells before this have been added
  pub readonly bad_count: Size = 0,
  pub readonly counts: List<Int>,  // for each symptom
}

// True if the counts so far are exactly the plain check's.
pub spec fn Scan.matches(self, snapshot: Snapshot) -> Bool {
  @bad_count == snapshot.bad_count(@end)
    and every symptom, count in @counts { count == snapshot.cells_with(symptom, @end) }
}

// How many cells are read at a time. It's a number of whole blocks.
pub fn piece_cells(case: Case, cuts: Cuts) -> Length {
  cuts.piece_bytes.ceil_div(block_size * case.fields_together() * case.precision.bytes) * block_size
}

// How many cells to give a core at a time. It's a number of whole pieces.
pub fn job_cells(case: Case, cuts: Cuts) -> Length {
  cuts.job_bytes.ceil_div(case.fields.size * case.precision.bytes).round_up(piece_cells(case, cuts))
}

// Scans the cells `from..to`, where `from` starts a piece, and `to` ends one or the grid.
pub fn scan(file: io.File, case: Case, skipped: Bitmap, from: Size, to: Size, cuts: Cuts) -> Part {
  require from < to

  // A cell that's skipped is never found bad, whatever is read.
  claim if succeeds {
    every cell in from..to { not (skipped.has(cell) and result.has(cell)) }
  }

  // If the file stays as it is, the findings are exactly those of checking each value in turn.
  claim never uses files except [files.read]
  claim if succeeds { result.from == from and result.to == to }
  claim every contents: List<u8> {
    if succeeds and io.holds(file.name, contents) {
      result.matches(Snapshot { case, skipped, contents })
    }
  }

  most_cells = min(piece_cells(case, cuts), (to - from).round_up(block_size))
  var buffers = Buffers(case, most_cells), marks = Marks(), packer = Packer()
  var checked = List.filled(most_cells / block_size, u64(0))
  var part = Part { from, to: from, counts: List.filled(possible_symptoms(case.fields.size), 0) }
  while part.to < to {
    invariant part.from == from and part.to <= to
    invariant part.counts.size == possible_symptoms(case.fields.size)

    // The last block may end in stale bytes, which `checked` has no bits for.
    cells = Span { low: part.to, high: min(part.to + most_cells, to) }
    edit lanes = checked[..cells.size().ceil_div(block_size)]
    skipped.copy_others(cells.low, cells.high, edit lanes)
    mark_piece(
      file,
      case,
      proof_only(skipped),
      cells,
      lanes,
      edit buffers,
      edit marks,
      edit part.counts,
    )
    part.add_piece(cells.high, marks, edit packer)
    prove every contents: List<u8> {
      if io.holds(file.name, contents) { part.matches(Snapshot { case, skipped, contents }) }
    } by {
      bad_count_is_plain(Snapshot { case, skipped, contents }, cells, marks)
    }
  }

  part
}

// Where a piece's values are read to, and then repacked if they have to be.
data Buffers { stored: List<u8>, repacked: List<u8> }

fn Buffers.new(case: Case, cells: Size) -> Buffers {
  Buffers {
    stored: List.filled(cells * stride_of(case), u8(0)),
    repacked: List.filled(
      if needs_repacking(case) { cells * case.precision.bytes } else { 0 },
      u8(0),
    ),
  }
}

// How many bytes it is from one of a field's values to the next.
fn stride_of(case: Case) -> Size { case.fields_together() * case.precision.bytes }

fn needs_repacking(case: Case) -> Bool { case.fields_together() > 1 or case.byte_order is :big }

// Reads a piece, marks its faults, and adds them to `counts`.
fn mark_piece(
  file: io.File,
  case: Case,
  skipped: ProofOnly<Bitmap>,
  cells: Span,
  lanes: [u64],
  edit buffers: Buffers,
  edit marks: Marks,
  edit counts: [Int],
) {
  proved require are_checked(lanes, cells, skipped)

  claim if succeeds { is_within(marks, lanes) }
  claim every contents: List<u8> {
    if succeeds and io.holds(file.name, contents) {
      is_marked(
        Snapshot { case, skipped, contents },
        cells,
        case.fields.size,
        marks,
        counts,
        old counts,
      )
    }
  }

  (stride, together) = (stride_of(case), case.fields_together())
  marks.clear(lanes.size)
  var first_field: Size = 0
  while first_field < case.fields.size {
    invariant case.layout is :planar or first_field == 0 or first_field == case.fields.size
    invariant every contents: List<u8> {
      if io.holds(file.name, contents) {
        is_marked(
          Snapshot { case, skipped, contents },
          cells,
          first_field,
          marks,
          counts,
          old counts,
        )
      }
    }

    group_start = case.header_bytes + first_field * case.grid.stored_count() * case.precision.bytes
    at = group_start + cells.low * stride
    read_whole(file, at, edit buffers.stored[..cells.size() * stride])

    mark_group(
      case,
      skipped,
      cells,
      lanes,
      first_field,
      buffers.stored,
      edit buffers.repacked,
      edit marks,
      edit counts,
      proof_only(old counts),
    )
    first_field += together
  }
}

fn read_whole(file: io.File, at: Int, edit buffer: [u8]) {
  claim every contents: List<u8> {
    if succeeds and io.holds(file.name, contents) and buffer.size > 0 {
      appears_at(contents, buffer, at)
    }
  }

  if file.read_at(at, edit buffer) < buffer.size { fail file.error(:changed) }
}

// Marks the fields that are stored together from `first_field` on.
fn mark_group(
  case: Case,
  skipped: ProofOnly<Bitmap>,
  cells: Span,
  lanes: [u64],
  first_field: Size,
  stored: [u8],
  edit repacked: [u8],
  edit marks: Marks,
  edit counts: [Int],
  counts_before: ProofOnly<List<Int>>,
) {
  proved require are_checked(lanes, cells, skipped), is_within(marks, lanes)
  proved require case.layout is :planar or first_field == 0

  claim is_within(marks, lanes)
  claim every contents: List<u8> {
    snapshot = Snapshot { case, skipped, contents }
    if has_group(snapshot, cells, first_field, stored)
        and is_marked(snapshot, cells, first_field, old marks, old counts, counts_before) {
      is_marked(snapshot, cells, first_field + case.fields_together(), marks, counts, counts_before)
    }
  }

  (width, stride) = (case.precision.bytes, stride_of(case))
  for member in 0..case.fields_together() {
    if needs_repacking(case) {
      repack(stored, member * width, stride, case, edit repacked[..cells.size() * width])
    }

    packed = if needs_repacking(case) { repacked[..] } else { stored[..] }
    blocks = packed[..lanes.size * block_size * width]
    prove every at in 0..cells.high - cells.low {
      bits_at(blocks, case.precision, at) == stored_bits(case, stored, member * width + at * stride)
    }

    prove every contents: List<u8> {
      snapshot = Snapshot { case, skipped, contents }
      if has_group(snapshot, cells, first_field, stored) {
        has_field(snapshot, cells, first_field + member, blocks)
      }
    } by {
      member_is_field(
        Snapshot { case, skipped, contents },
        cells,
        first_field,
        member,
        stored,
        blocks,
      )
    }

    mark_field(
      case,
      skipped,
      cells,
      lanes,
      first_field + member,
      blocks,
      edit marks,
      edit counts,
      counts_before,
    )
  }
}

inline fn mark_field(
  case: Case,
  skipped: ProofOnly<Bitmap>,
  cells: Span,
  lanes: [u64],
  field: Size,
  packed: [u8],
  edit marks: Marks,
  edit counts: [Int],
  counts_before: ProofOnly<List<Int>>,
) {
  proved require are_checked(lanes, cells, skipped), is_within(marks, lanes)
  proved require packed.size == lanes.size * block_size * case.precision.bytes

  claim is_within(marks, lanes)
  claim every contents: List<u8> {
    snapshot = Snapshot { case, skipped, contents }
    if has_field(snapshot, cells, field, packed)
        and is_marked(snapshot, cells, field, old marks, old counts, counts_before) {
      is_marked(snapshot, cells, field + 1, marks, counts, counts_before)
    }
  }

  rule = case.fields[field].rule()
  marks.add_values(field, packed, case.precision, rule, lanes, edit counts)
  prove every contents: List<u8> {
    snapshot = Snapshot { case, skipped, contents }
    if has_field(snapshot, cells, field, packed)
        and is_marked(snapshot, cells, field, old marks, old counts, counts_before) {
      is_marked(snapshot, cells, field + 1, marks, counts, counts_before)
    }
  } by {
    field_is_plain(Snapshot { case, skipped, contents }, cells, lanes, field, packed)
  }
}

// Copies the values that start every `stride` bytes from `start` into a little-endian array.
simd fn repack(stored: [u8], start: Size, stride: Size, case: Case, edit packed: [u8]) {
  claim every at in 0..packed.size / case.precision.bytes {
    bits_at(packed, case.precision, at) == stored_bits(case, stored, start + at * stride)
  }

  swaps = case.byte_order is :big
  match case.precision {
    :f32 => for i in 0..packed.size / 4 {
      invariant every at in 0..i {
        packed.load_le32(4 * at) == stored_bits(case, stored, start + at * stride)
      }

      bits = stored.load_le32(start + i * stride)
      packed.store_le32(4 * i, if swaps { bits.swap_bytes() } else { bits })
    }
    :f64 => for i in 0..packed.size / 8 {
      invariant every at in 0..i {
        packed.load_le64(8 * at) == stored_bits(case, stored, start + at * stride)
      }

      bits = stored.load_le64(start + i * stride)
      packed.store_le64(8 * i, if swaps { bits.swap_bytes() } else { bits })
    }
  }
}

// Takes in the next piece, which ends before the cell `end`.
fn Part.add_piece(edit self, end: Size, marks: Marks, edit packer: Packer) {
  proved require @to <= end <= @to + 64 * marks.blocks
  proved require every at in end - @to..64 * marks.blocks { not marks.has(at) }

  claim @from == old @from, @to == end, @counts == old @counts
  claim @bad_count == old @bad_count + marked_below(marks, end - old @to)
  claim every cell in @from..end {
    @has(cell) == if cell < old @to { (old self).has(cell) } else { marks.has(cell - old @to) }
  }

  if marks.bad_cells() is some(bad) {
    chart = Chart.of(marks, bad, edit packer, edit @chart_rows)
    @pieces.push(Piece { first: @to, bad: @bad_rows.add(bad), chart })
    @bad_count += count_ones(bad)
    prove every at in 0..64 * marks.blocks + 1 {
      count_below(bad, at) == marked_below(marks, min(at, end - @to))
    }
  }

  @to = end
}

pub fn Scan.new(case: Case, cuts: Cuts) -> Scan {
  claim result.end == 0
  claim every snapshot: Snapshot { result.matches(snapshot) }

  Scan {
    piece_cells: piece_cells(case, cuts),
    counts: List.filled(possible_symptoms(case.fields.size), 0),
  }
}

// Takes the snapshot's next part, and adds its bad cells to `bad`.
pub fn Scan.add(edit self, take part: Part, edit bad: Volume) {
  require part.from == @end, part.counts.size == @counts.size
  proved require bad.ends_by(@end)

  claim bad.grid == old bad.grid, bad.ends_by(@end)
  claim every cell: Cell {
    bad.has(cell)
      == ((old bad).has(cell) or (bad.grid.has(cell) and part.has(bad.grid.number_of(cell))))
  }

  claim @end == part.to, @counts.size == old @counts.size
  claim every snapshot: Snapshot {
    if (old self).matches(snapshot) and part.matches(snapshot) { @matches(snapshot) }
  }

  @end = part.to
  @bad_count += part.bad_count
  for symptom, count in part.counts { @counts[symptom] += count }
  part.add_cells_to(edit bad)
  for piece in take part.pieces {
    @charts.grow_to(piece.first / @piece_cells, (0, Chart.blank()))
    @charts.push((@chart_rows.size, take piece.chart))
  }

  @chart_rows.push(take part.chart_rows)
  (take part.bad_rows).release()
}

fn Part.add_cells_to(self, edit bad: Volume) {
  proved require bad.ends_by(@from)

  claim bad.grid == old bad.grid, bad.ends_by(@to)
  claim every cell: Cell {
    bad.has(cell)
      == ((old bad).has(cell) or (bad.grid.has(cell) and @has(bad.grid.number_of(cell))))
  }

  for index, piece in @pieces {
    invariant bad.ends_by(if index < @pieces.size { @pieces[index].first } else { @to })

    bad.add_words(piece.first, @bad_rows.row(piece.bad))
  }
}

// Gets ready for the next snapshot.
pub fn Scan.clear(edit self) {
  claim @end == 0, @counts.size == old @counts.size
  claim every snapshot: Snapshot { @matches(snapshot) }

  (@end, @bad_count) = (0, 0)
  for rows in take @chart_rows.take() { rows.release() }
  @charts.clear()
  @counts.fill(0)
}

// Adds up the symptoms of a run of bad cells.
pub fn Scan.count_in(self, run: Run, shape: Grid, edit counts: [Int]) {
  row_start = shape.first_of(run.row)
  var from = row_start + run.span.low
  to = row_start + run.span.high
  while from < to {
    ((part, chart), within) = (@charts[from / @piece_cells], from % @piece_cells)
    cells = min(to - from, @piece_cells - within)
    chart.count(@chart_rows[part], within, within + cells, edit counts)
    from += cells
  }
}
