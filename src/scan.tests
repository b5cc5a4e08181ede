import system { FakeDisk }
import ./case_file { ByteOrder, Layout }
import ./values { Fault, Precision }
import ./store { SparePages, Spares }

with Spares = SparePages(), Fs, Disk, FileInfo, FileControl = FakeDisk.new()

const two_fields = `{"grid": [50, 3, 1], "precision": "f32", "fields": [{"name": "u"}, {"name": "rho", "nonnegative": true}]}`

// How many of one field's values have one fault. It's worked out here without symptoms.stet, so
// these tests check that module's numbering too.
data Tally { field: Size, fault: Fault, count: Int }

// Takes a count for each symptom, and leaves out those that are 0.
fn tallies(counts: [Int]) -> List<Tally> {
  var found = List<Tally>()
  for symptom, count in counts {
    if count > 0 {
      found.push(Tally { field: symptom / 4, fault: Fault.all[symptom % 4], count })
    }
  }

  found
}

// A snapshot's runs of bad cells, the tallies of each of their cells, and those of the whole.
data Found { runs: List<Run>, by_cell: List<List<Tally>>, tallies: List<Tally> }

fn scan_stored(case: Case, stored: [u8], piece_bytes: Size) -> (Scan, Volume) {
  io.save("snapshot", stored)
  (file, cuts) = (io.open("snapshot"), Cuts { piece_bytes })
  var whole = Scan(case, cuts), bad = Volume(case.grid)
  for from in 0..150 by 2 * piece_cells(case, cuts) {
    to = min(from + 2 * piece_cells(case, cuts), 150)
    part = scan(file, case, Bitmap.empty(150), from, to, cuts)
    whole.add(part, edit bad)
  }

  (whole, bad)
}

fn Scan.tallies_in(self, run: Run) -> List<Tally> {
  var counts = [0; 8]
  @count_in(run, case_file.parse(two_fields).grid, edit counts)
  tallies(counts)
}

fn found_in(case: Case, stored: [u8], piece_bytes: Size) -> Found {
  (whole, bad) = scan_stored(case, stored, piece_bytes)
  var found = Found { runs: [], by_cell: [], tallies: tallies(whole.counts) }
  _ = bad.any_run(run => {
    found.runs.push(run)
    for x in run.span.low..run.span.high { found.by_cell.push(whole.tallies_in(cell(run.row, x))) }
    false
  })

  found
}

fn cell(row: Size, x: Size) -> Run { Run { row, span: Span { low: x, high: x + 1 } } }

fn store(numbers: [F32]) -> List<u8> {
  var stored = List<u8>()
  for number in numbers { stored.put_le32(number.bits()) }
  stored
}

fn scan_numbers(numbers: [F32], piece_bytes: Size) -> Found {
  found_in(case_file.parse(two_fields), store(numbers), piece_bytes)
}

test "a cell with two bad values is one bad cell" {
  var numbers = List.filled(300, F32(1))
  numbers[0] = -1.0  // u may be negative
  numbers[64] = F32.nan()
  numbers[150 + 64] = -1.0
  numbers[150 + 149] = F32.infinity()
  found = scan_numbers(numbers, piece_bytes: each(1, 512, usual_piece_bytes))
  expect found.runs == [cell(1, 14), cell(2, 49)]
  expect found.tallies == [
    Tally { field: 0, fault: :undefined, count: 1 },
    Tally { field: 1, fault: :infinite, count: 1 },
    Tally { field: 1, fault: :negative, count: 1 },
  ]
}

test "what an earlier piece left in the buffer isn't counted" {
  var numbers = List.filled(300, F32(1))
  numbers[127] = F32.nan()
  expect scan_numbers(numbers, piece_bytes: each(1, 512)).runs == [cell(2, 27)]
}

test "a run's counts take in both of its blocks, and none of its neighbors" {
  stored = store(List.filled(300, F32(-1)))
  (found, _) = scan_stored(case_file.parse(two_fields), stored, each(1, usual_piece_bytes))
  across_blocks = Run { row: 1, span: Span { low: 10, high: 20 } }
  expect found.tallies_in(across_blocks) == [Tally { field: 1, fault: :negative, count: 10 }]
}

test "every way of storing a snapshot gives the same findings" {
  (precision, order, layout) = (each(Precision.all), each(ByteOrder.all), each(Layout.all))
  var numbers = List.filled(300, F32(1))
  for at in 0..300 by 7 {
    numbers[at] = [F32.nan(), -F32.infinity(), 1e30, -1.0][at % 4]
  }

  // The header and the footer would be NaNs if they were read as values.
  var stored = List.filled(5, u8(0xff))
  for at in 0..300 {
    number = numbers[if layout is :planar { at } else { at % 2 * 150 + at / 2 }]
    match (precision, order) {
      (:f32, :little) => stored.put_le32(number.bits())
      (:f32, :big) => stored.put_be32(number.bits())
      (:f64, :little) => stored.put_le64(F64(number).bits())
      (:f64, :big) => stored.put_be64(F64(number).bits())
    }
  }

  stored.grow_by(8, 0xff)
  storage = [
    "\"{precision.name}\", \"byte_order\": \"{order.name}\", \"layout\": \"{layout.name}\"",
    `"header_bytes": 5, "footer_bytes": 8`,
  ]
  case = case_file.parse(two_fields.replace(`"f32"`, storage.join(", ")))
  expect case.snapshot_bytes == stored.size
  expect found_in(case, stored, each(1, usual_piece_bytes))
    == scan_numbers(numbers, usual_piece_bytes)
}
