// Works out which cells hold air, and so are checked. The rest are declared solid or unused, by a
// box in the case file or by a mask file, which has a byte for each cell.
import masks
import ./bitmap { Bitmap }
import ./case_file { Case, Kind }
import ./grid { Grid }
import ./volume { Volume }

const solid_code: u8 = 1
const unused_code: u8 = 2

pub type Domain {
  pub readonly skipped: Bitmap,                    // the cells that aren't checked
  pub readonly masked: List<(Kind, Volume)> = [],  // the mask file's solid and unused cells
}

pub data UnknownCode { offset: Size, code: u8 }

pub fn Domain.new(case: Case) -> Domain {
  grid = case.grid
  var skipped = Bitmap.empty(grid.cell_count())
  for landmark in case.landmarks {
    if landmark.kind.is_surface { continue }
    box = landmark.extent
    for z in box.z.low..box.z.high {
      for y in box.y.low..box.y.high {
        row_start = grid.row_at(y, z) * grid.x.size
        skipped.add_range(row_start + box.x.low, row_start + box.x.high)
      }
    }
  }

  Domain { skipped }
}

pub fn Domain.apply_mask(edit self, codes: [u8], shape: Grid) {
  if codes.find_where(code => code > unused_code) is some(offset) {
    fail UnknownCode { offset, code: codes[offset] }
  }

  for (kind, code) in [(Kind.solid, solid_code), (Kind.unused, unused_code)] {
    cells = cells_coded(codes, code)
    @skipped.add_all(cells)
    @masked.push((kind, Volume.of(cells.words, shape)))
  }
}

simd fn cells_coded(codes: [u8], wanted: u8) -> Bitmap {
  var cells = Bitmap.empty(codes.size)
  for block in 0..codes.size / 64 {
    lanes = codes[64 * block..64 * block + 64]
    cells.add_mask(block, masks.bitmask_x64(k => lanes[k] == wanted))
  }

  for cell in codes.size / 64 * 64..codes.size {
    if codes[cell] == wanted { cells.add_mask(cell / 64, u64(1) << (cell % 64)) }
  }

  cells
}

test "a mask's codes are read in whole blocks and in the last part of one" {
  var codes = List.filled(70, u8(0))
  (codes[0], codes[63], codes[64], codes[69]) = (1, 2, 2, 1)
  expect cells_coded(codes, solid_code).words == [1, 1 << 5]
  expect cells_coded(codes, unused_code).words == [1 << 63, 1]
}
