// Works out which cells hold air, and so are checked. The rest are ghosts, or are declared solid or
// unused, by a box in the case file or by a mask file, which has a byte for each cell.
import masks
import ./bitmap { Bitmap }
import ./case_file { Case, Kind, Landmark }
import ./grid { Extent, Grid, in_row }
import ./volume { Volume }

const solid_code: u8 = 1
const unused_code: u8 = 2

pub type Domain {
  pub readonly skipped: Bitmap,                    // the cells that aren't checked
  pub readonly masked: List<(Kind, Volume)> = [],  // the mask file's solid and unused cells
}

pub data UnknownCode { offset: Size, code: u8 }
pub data NoCellToCheck {}

// True if one of these is a solid or unused box that has the cell in it.
pub spec fn is_in_a_box(cell: Int, landmarks: [Landmark], grid: Grid) -> Bool {
  any landmark in landmarks {
    landmark.kind is :solid | :unused and grid.is_in_box(cell, landmark.extent)
  }
}

pub fn Domain.new(case: Case) -> Domain {
  // The cells that are skipped are just the ghosts and those of the solid and unused boxes.
  claim result.skipped.words.size == case.grid.stored_count().ceil_div(64)
  claim every cell in 0..case.grid.stored_count() {
    result.skipped.has(cell)
      == (case.grid.is_ghost(cell) or is_in_a_box(cell, case.landmarks, case.grid))
  }

  grid = case.grid
  var skipped = ghost_cells(grid)
  for landmark in case.landmarks {
    if not landmark.kind.is_surface { add_box(edit skipped, landmark.extent, grid) }
  }

  Domain { skipped }
}

fn ghost_cells(grid: Grid) -> Bitmap {
  claim result.words.size == grid.stored_count().ceil_div(64)
  claim every cell in 0..grid.stored_count() { result.has(cell) == grid.is_ghost(cell) }

  // Memory that's never written costs none.
  if not grid.has_ghosts() { return Bitmap.empty(grid.stored_count()) }

  var real = Bitmap.empty(grid.stored_count())
  add_box(edit real, grid.whole(), grid)
  real.others(grid.stored_count())
}

fn add_box(edit cells: Bitmap, box: Extent, grid: Grid) {
  proved require grid.has_extent(box)
  claim cells.words.size == old cells.words.size
  claim every cell in 0..64 * cells.words.size {
    cells.has(cell) == ((old cells).has(cell) or grid.is_in_box(cell, box))
  }

  spec (width, height) = (grid.x.stored_size(), grid.y.stored_size())
  for z in box.z.low..box.z.high {
    invariant every cell in 0..64 * cells.words.size {
      cells.has(cell)
        == ((old cells).has(cell)
          or (grid.is_in_box(cell, box) and cell / width / height - grid.z.ghosts < z))
    }

    spec before = cells
    for y in box.y.low..box.y.high {
      invariant every cell in 0..64 * cells.words.size {
        row = cell / width
        cells.has(cell)
          == (before.has(cell)
            or (box.x.has(cell % width - grid.x.ghosts)
              and row / height - grid.z.ghosts == z
              and box.y.low <= row % height - grid.y.ghosts < y))
      }

      row_start = grid.first_in_row(y, z)
      cells.add_range(row_start + box.x.low, row_start + box.x.high)
      prove every cell in 0..64 * cells.words.size {
        row = cell / width
        (row_start + box.x.low <= cell < row_start + box.x.high)
          == (box.x.has(cell % width - grid.x.ghosts)
            and row / height - grid.z.ghosts == z
            and row % height - grid.y.ghosts == y)
      } by {
        in_row(cell, grid.stored_row(y, z), width)
        in_row(cell / width, z + grid.z.ghosts, height)
      }
    }
  }
}

pub fn Domain.apply_mask(edit self, codes: [u8], shape: Grid) {
  // It skips the cells that the mask declares as well, and no others.
  claim @skipped.words.size == old @skipped.words.size
  claim if succeeds {
    every cell, code in codes {
      @skipped.has(cell) == ((old @skipped).has(cell) or code != 0)
    }
  }

  claim fails == any code in codes { code > 2 }

  if codes.find_where(code => code > unused_code) is some(offset) {
    fail UnknownCode { offset, code: codes[offset] }
  }

  @declare(:solid, cells_coded(codes, solid_code), shape)
  @declare(:unused, cells_coded(codes, unused_code), shape)
}

// Returns how many cells are checked, and fails if that's none.
pub fn Domain.checked_count(self, shape: Grid) -> Size {
  claim if succeeds {
    any cell in 0..shape.stored_count() { not @skipped.has(cell) }
  }

  count: Size = shape.stored_count() - @skipped.count()
  if count == 0 { fail NoCellToCheck {} }
  count
}

fn Domain.declare(edit self, kind: Kind, cells: Bitmap, shape: Grid) {
  @skipped.add_all(cells)
  @masked.push((kind, Volume.of(cells.words, shape)))
}

simd fn cells_coded(codes: [u8], wanted: u8) -> Bitmap {
  claim result.words.size == codes.size.ceil_div(64)
  claim every cell in 0..64 * result.words.size { result.has(cell) == (codes.get(cell) == wanted) }

  var cells = Bitmap.empty(codes.size)
  for block in 0..codes.size / 64 {
    lanes = codes[64 * block..64 * block + 64]
    cells.add_mask(block, masks.bitmask_x64(k => lanes[k] == wanted))
  }

  for at in codes.size / 64 * 64..codes.size {
    invariant every cell in 0..64 * cells.words.size {
      cells.has(cell) == (cell < at and codes[cell] == wanted)
    }

    if codes[at] == wanted { cells.add_range(at, at + 1) }
  }

  cells
}

test "a mask's codes are read in whole blocks and in the last part of one" {
  var codes = List.filled(70, u8(0))
  (codes[0], codes[63], codes[64], codes[69]) = (1, 2, 2, 1)
  expect cells_coded(codes, solid_code).words == [1, 1 << 5]
  expect cells_coded(codes, unused_code).words == [1 << 63, 1]
}
