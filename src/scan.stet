// Reads a snapshot a piece at a time, and finds its bad values.
import ./bitmap { Bitmap }
import ./case_file { Case }
import ./grid { Grid }
import ./runs { Run }
import ./values { Fault, Faults, Finding, block_size }

// A piece of this size stays in the processor's cache between being read and being classified.
const usual_piece_bytes = 256 * 1024

pub type Scan {
  pub readonly bad: Bitmap,       // the cells that have a bad value in any field
  findings: List<List<Finding>>,  // for each field, in the order of their blocks
}

// How many of one field's values have one fault.
pub data Tally { field: Size, fault: Fault, count: Int }

type Counts = [Int; 4]  // one for each Fault

// `read` has to fill its buffer with the snapshot's bytes from the given offset, or else fail.
pub fn scan<E>(
  case: Case,
  checked: Bitmap,
  read: fn(Int, edit [u8]) fails E,
  piece_bytes: Size = usual_piece_bytes,
) -> Scan fails E {
  cell_count = case.grid.cell_count()
  width = case.precision.bytes
  piece_cells = piece_bytes.ceil_div(block_size * width) * block_size
  var buffer = List.filled(piece_cells * width, u8(0))
  var findings = List.filled(case.fields.size, List<Finding>())
  for index, field in case.fields {
    for start in 0..cell_count by piece_cells {
      cells = min(piece_cells, cell_count - start)
      read((index * cell_count + start) * width, edit buffer[..cells * width])

      // The last block may end in stale bytes, which `checked` has no bits for.
      (first, blocks) = (start / block_size, cells.ceil_div(block_size))
      values.classify(
        buffer[..blocks * block_size * width],
        case.precision,
        field.rule(),
        checked.words[first..first + blocks],
        first,
        edit findings[index],
      )
    }
  }

  var bad = Bitmap.empty(cell_count)
  for of_field in findings {
    for finding in of_field { bad.add_mask(finding.block, finding.faults.bad()) }
  }

  Scan { bad, findings }
}

// Counts the bad values in the whole snapshot.
pub fn Scan.tallies(self) -> List<Tally> {
  @tallies_by((findings, edit counts) => {
    for finding in findings { add_faults(edit counts, finding.faults, u64.max_value()) }
  })
}

// Counts the bad values in the cells of some runs.
pub fn Scan.tallies_in(self, members: [Run], shape: Grid) -> List<Tally> {
  @tallies_by((findings, edit counts) => {
    for run in members {
      row_start = run.row * shape.x.size
      (from, to) = (row_start + run.span.low, row_start + run.span.high)
      for finding in findings[findings.partition_point(other => other.block < from / 64)..] {
        if finding.block >= to.ceil_div(64) { break }
        add_faults(edit counts, finding.faults, bitmap.range_mask(finding.block, from, to))
      }
    }
  })
}

// Has `count` add up each field's faults, and leaves out the counts that are 0.
fn Scan.tallies_by(self, count: fn([Finding], edit Counts)) -> List<Tally> {
  var tallies = List<Tally>()
  for field, findings in @findings {
    var counts: Counts = [0; 4]
    count(findings, edit counts)
    for fault in Fault.all {
      if counts[Int(fault)] > 0 {
        tallies.push(Tally { field, fault, count: counts[Int(fault)] })
      }
    }
  }

  tallies
}

fn add_faults(edit counts: Counts, faults: Faults, lanes: u64) {
  for fault in Fault.all {
    counts[Int(fault)] += (faults.mask(fault) & lanes).count_ones()
  }
}
