// Reads a snapshot a piece at a time, and finds its bad values.
import ./bitmap { Bitmap }
import ./case_file { Case }
import ./grid { Grid, Length, Run }
import ./packer { Packer }
import ./store { Slot, Store }
import ./symptoms { Chart, Marks }
import ./values { block_size }
import ./volume { Volume }

// A piece of this size stays in the processor's cache between being read and being classified.
const usual_piece_bytes = 128 * 1024

// The cores can only get a few jobs ahead of the one that's reporting, so smaller jobs would leave
// them idle. Larger ones would hold more memory.
const usual_job_bytes = 24 * 1024 * 1024

// How a snapshot is cut up. No finding depends on it, so tests use small sizes to reach the cuts.
pub data Cuts { piece_bytes: Length = usual_piece_bytes, job_bytes: Length = usual_job_bytes }

// A piece that has bad cells. `bad` has a bit for each of its cells, from `first` on.
data Piece { first: Size, bad: Slot, chart: Chart }

// What was found in a stretch of a snapshot's cells.
pub type Part { pieces: List<Piece>, bad_rows: Store, chart_rows: Store, counts: List<Int> }

// What's kept of a snapshot's parts, apart from which cells are bad.
pub type Scan {
  piece_cells: Length,
  chart_rows: List<Store> = [],      // for each part
  charts: List<(Size, Chart)> = [],  // with their parts, for each piece up to the last bad one
  pub readonly counts: List<Int>,    // for each symptom
}

// How many cells are read at a time. It's a number of whole blocks.
pub fn piece_cells(case: Case, cuts: Cuts) -> Length {
  cuts.piece_bytes.ceil_div(block_size * case.fields_together() * case.precision.bytes) * block_size
}

// How many cells to give a core at a time. It's a number of whole pieces.
pub fn job_cells(case: Case, cuts: Cuts) -> Length {
  cuts.job_bytes.ceil_div(case.fields.size * case.precision.bytes).round_up(piece_cells(case, cuts))
}

pub fn symptom_count(case: Case) -> Size { 4 * case.fields.size }

// Scans the cells `from..to`, where `from` starts a piece, and `to` ends one or the grid. `read`
// has to fill its buffer with the snapshot's bytes from the given offset, or else fail.
pub fn scan<E>(
  case: Case,
  skipped: Bitmap,
  from: Size,
  to: Size,
  cuts: Cuts,
  read: fn(Int, edit [u8]) fails E,
) -> Part fails E {
  width = case.precision.bytes
  group_size = case.fields_together()
  stride = group_size * width
  most_cells = min(piece_cells(case, cuts), (to - from).round_up(block_size))
  needs_repacking = stride != width or case.byte_order is :big
  var stored = List.filled(most_cells * stride, u8(0))
  var checked = List.filled(most_cells / block_size, u64(0))
  var repacked = List.filled(if needs_repacking { most_cells * width } else { 0 }, u8(0))

  counts = List.filled(symptom_count(case), 0)
  var part = Part { pieces: [], bad_rows: Store(), chart_rows: Store(), counts }
  var marks = Marks(), packer = Packer()
  for first in from..to by most_cells {
    // The last block may end in stale bytes, which `checked` has no bits for.
    cells = min(most_cells, to - first)
    edit lanes = checked[..cells.ceil_div(block_size)]
    skipped.copy_others(first, first + cells, edit lanes)
    marks.clear(lanes.size)
    for first_field in 0..case.fields.size by group_size {
      group_start = case.header_bytes + first_field * case.grid.cell_count() * width
      read(group_start + first * stride, edit stored[..cells * stride])
      for member in 0..group_size {
        if needs_repacking {
          repack(stored[member * width..], stride, case, edit repacked[..cells * width])
        }

        packed = if needs_repacking { repacked[..] } else { stored[..] }
        blocks = packed[..lanes.size * block_size * width]
        rule = case.fields[first_field + member].rule()
        marks.add_field(first_field + member, edit part.counts, (edit rows) => {
          values.classify(blocks, case.precision, rule, lanes, edit rows)
        })
      }
    }

    if marks.bad_cells() is some(bad) {
      chart = Chart.of(marks, bad, edit packer, edit part.chart_rows)
      part.pieces.push(Piece { first, bad: part.bad_rows.add(bad), chart })
    }
  }

  part
}

// Copies the values that start every `stride` bytes into a little-endian array.
simd fn repack(stored: [u8], stride: Size, case: Case, edit packed: [u8]) {
  swaps = case.byte_order is :big
  match case.precision {
    :f32 => for i in 0..packed.size / 4 {
      bits = stored.load_le32(i * stride)
      packed.store_le32(4 * i, if swaps { bits.swap_bytes() } else { bits })
    }
    :f64 => for i in 0..packed.size / 8 {
      bits = stored.load_le64(i * stride)
      packed.store_le64(8 * i, if swaps { bits.swap_bytes() } else { bits })
    }
  }
}

pub fn Scan.new(case: Case, cuts: Cuts) -> Scan {
  Scan { piece_cells: piece_cells(case, cuts), counts: List.filled(symptom_count(case), 0) }
}

// Takes the snapshot's next part, and adds its bad cells to `bad`.
pub fn Scan.add(edit self, take part: Part, edit bad: Volume) {
  for symptom, count in part.counts { @counts[symptom] += count }
  for piece in take part.pieces {
    bad.add_words(piece.first, part.bad_rows.row(piece.bad))
    @charts.grow_to(piece.first / @piece_cells, (0, Chart.blank()))
    @charts.push((@chart_rows.size, take piece.chart))
  }

  @chart_rows.push(take part.chart_rows)
  (take part.bad_rows).release()
}

// Gets ready for the next snapshot.
pub fn Scan.clear(edit self) {
  for rows in take @chart_rows.take() { rows.release() }
  @charts.clear()
  @counts.fill(0)
}

// Adds up the symptoms of a run of bad cells.
pub fn Scan.count_in(self, run: Run, shape: Grid, edit counts: [Int]) {
  row_start = run.row * shape.x.size
  var from = row_start + run.span.low
  to = row_start + run.span.high
  while from < to {
    ((part, chart), within) = (@charts[from / @piece_cells], from % @piece_cells)
    cells = min(to - from, @piece_cells - within)
    chart.count(@chart_rows[part], within, within + cells, edit counts)
    from += cells
  }
}
