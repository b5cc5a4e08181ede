// Reads a snapshot a piece at a time, and finds its bad values.
import ./bitmap { Bitmap }
import ./case_file { Case }
import ./grid { Grid, Run }
import ./values { Fault, Faults, Finding, block_size }

// A piece of this size stays in the processor's cache between being read and being classified.
const usual_piece_bytes = 256 * 1024

pub type Scan {
  pub readonly bad: Bitmap,       // the cells that have a bad value in any field
  findings: List<List<Finding>>,  // for each field, in the order of their blocks
}

// How many of one field's values have one fault.
pub data Tally { field: Size, fault: Fault, count: Int }

type Counts = [Int; 4]  // one for each Fault

// `read` has to fill its buffer with the snapshot's bytes from the given offset, or else fail.
pub fn scan<E>(
  case: Case,
  checked: Bitmap,
  read: fn(Int, edit [u8]) fails E,
  piece_bytes: Size = usual_piece_bytes,
) -> Scan fails E {
  cell_count = case.grid.cell_count()
  width = case.precision.bytes

  // The values come in groups of fields that are stored together, cell by cell.
  group_size = if case.layout is :interleaved { case.fields.size } else { 1 }
  stride = group_size * width
  piece_cells = piece_bytes.ceil_div(block_size * stride) * block_size
  needs_repacking = stride != width or case.byte_order is :big
  var stored = List.filled(piece_cells * stride, u8(0))
  var repacked = List.filled(if needs_repacking { piece_cells * width } else { 0 }, u8(0))

  var findings = List.filled(case.fields.size, List<Finding>())
  for first_field in 0..case.fields.size by group_size {
    group_start = case.header_bytes + first_field * cell_count * width
    for start in 0..cell_count by piece_cells {
      cells = min(piece_cells, cell_count - start)
      read(group_start + start * stride, edit stored[..cells * stride])

      // The last block may end in stale bytes, which `checked` has no bits for.
      (first, blocks) = (start / block_size, cells.ceil_div(block_size))
      for member in 0..group_size {
        if needs_repacking {
          repack(stored[member * width..], stride, case, edit repacked[..cells * width])
        }

        packed = if needs_repacking { repacked[..] } else { stored[..] }
        values.classify(
          packed[..blocks * block_size * width],
          case.precision,
          case.fields[first_field + member].rule(),
          checked.words[first..first + blocks],
          first,
          edit findings[first_field + member],
        )
      }
    }
  }

  var bad = Bitmap.empty(cell_count)
  for of_field in findings {
    for finding in of_field { bad.add_mask(finding.block, finding.faults.bad()) }
  }

  Scan { bad, findings }
}

// Copies the values that start every `stride` bytes into a little-endian array.
simd fn repack(stored: [u8], stride: Size, case: Case, edit packed: [u8]) {
  swaps = case.byte_order is :big
  match case.precision {
    :f32 => for i in 0..packed.size / 4 {
      bits = stored.load_le32(i * stride)
      packed.store_le32(4 * i, if swaps { bits.swap_bytes() } else { bits })
    }
    :f64 => for i in 0..packed.size / 8 {
      bits = stored.load_le64(i * stride)
      packed.store_le64(8 * i, if swaps { bits.swap_bytes() } else { bits })
    }
  }
}

// Counts the bad values in the whole snapshot.
pub fn Scan.tallies(self) -> List<Tally> {
  @tallies_by((findings, edit counts) => {
    for finding in findings { add_faults(edit counts, finding.faults, u64.max_value()) }
  })
}

// Counts the bad values in the cells of some runs.
pub fn Scan.tallies_in(self, members: [Run], shape: Grid) -> List<Tally> {
  @tallies_by((findings, edit counts) => {
    for run in members {
      row_start = run.row * shape.x.size
      (from, to) = (row_start + run.span.low, row_start + run.span.high)
      for finding in findings[findings.partition_point(other => other.block < from / 64)..] {
        if finding.block >= to.ceil_div(64) { break }
        add_faults(edit counts, finding.faults, bitmap.range_mask(finding.block, from, to))
      }
    }
  })
}

// Has `count` add up each field's faults, and leaves out the counts that are 0.
fn Scan.tallies_by(self, count: fn([Finding], edit Counts)) -> List<Tally> {
  var tallies = List<Tally>()
  for field, findings in @findings {
    var counts: Counts = [0; 4]
    count(findings, edit counts)
    for fault in Fault.all {
      if counts[Int(fault)] > 0 {
        tallies.push(Tally { field, fault, count: counts[Int(fault)] })
      }
    }
  }

  tallies
}

fn add_faults(edit counts: Counts, faults: Faults, lanes: u64) {
  for fault in Fault.all {
    counts[Int(fault)] += (faults.mask(fault) & lanes).count_ones()
  }
}
