// Reads a snapshot a piece at a time, and finds its bad values.
import ./bitmap { Bitmap }
import ./case_file { Case }
import ./values { Fault, Finding, block_size }

// A piece of this size stays in the processor's cache between being read and being classified.
const usual_piece_bytes = 256 * 1024

pub type Scan {
  pub readonly bad: Bitmap,       // the cells that have a bad value in any field
  findings: List<List<Finding>>,  // for each field, in the order of their blocks
}

// How many of one field's values have one fault.
pub data Tally { field: Size, fault: Fault, count: Int }

// `read` has to fill its buffer with the snapshot's bytes from the given offset, or else fail.
pub fn scan<E>(
  case: Case,
  checked: Bitmap,
  read: fn(Int, edit [u8]) fails E,
  piece_bytes: Size = usual_piece_bytes,
) -> Scan fails E {
  cell_count = case.grid.cell_count()
  width = case.precision.bytes
  piece_cells = piece_bytes.ceil_div(block_size * width) * block_size
  var buffer = List.filled(piece_cells * width, u8(0))
  var findings = List.filled(case.fields.size, List<Finding>())
  for index, field in case.fields {
    for start in 0..cell_count by piece_cells {
      cells = min(piece_cells, cell_count - start)
      read((index * cell_count + start) * width, edit buffer[..cells * width])

      // The last block may end in stale bytes, which `checked` has no bits for.
      (first, blocks) = (start / block_size, cells.ceil_div(block_size))
      values.classify(
        buffer[..blocks * block_size * width],
        case.precision,
        field.rule(),
        checked.words[first..first + blocks],
        first,
        edit findings[index],
      )
    }
  }

  var bad = Bitmap.empty(cell_count)
  for of_field in findings {
    for finding in of_field { bad.add_mask(finding.block, finding.faults.bad()) }
  }

  Scan { bad, findings }
}

// Counts the bad values in the whole snapshot, and leaves out the counts that are 0.
pub fn Scan.tallies(self) -> List<Tally> {
  var tallies = List<Tally>()
  for field, findings in @findings {
    for fault in Fault.all {
      count = findings.sum(finding => finding.faults.mask(fault).count_ones())
      if count > 0 { tallies.push(Tally { field, fault, count }) }
    }
  }

  tallies
}
