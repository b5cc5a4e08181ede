// Tests whether a run, or another Volume, touches a Volume's cells.
part of volume

// True if the cell is in the set or touches one that is.
pub spec fn Volume.is_near(self, cell: Cell) -> Bool {
  any other: Cell { @has(other) and @grid.cells_touch(cell, other) }
}

// True if the run touches or overlaps a cell of the set.
pub inline fn Volume.touches_run(self, run: Run) -> Bool {
  claim if @grid.has_run(run) {
    result == any cell: Cell { run.has(cell) and @is_near(cell) }
  }

  is_reached = @is_reached_by(run)
  prove if @grid.has_run(run) {
    every other: Cell {
      if @has(other)
          and @grid.rows_touch(run.row, other.row)
          and @grid.x.reaches(run.span, other.x) {
        run.has(@grid.nearest_in(run, other)) and @is_near(@grid.nearest_in(run, other))
      }
    }
  }

  is_reached
}

inline fn Volume.is_reached_by(self, run: Run) -> Bool {
  claim if @grid.has_run(run) {
    result == any cell: Cell {
      @has(cell) and @grid.rows_touch(run.row, cell.row) and @grid.x.reaches(run.span, cell.x)
    }
  }

  rows = @rows_around(run.row)

  // The clear bits between the rows stand for the cells that are off each end.
  if @has_any(proof_only(run.row), rows, run.span.low - 1, run.span.high + 1) { return true }

  last = @grid.x.size - 1
  @grid.x.is_periodic
    and ((run.span.low == 0 and @has_any(proof_only(run.row), rows, last, last + 1))
      or (run.span.high > last and @has_any(proof_only(run.row), rows, 0, 1)))
}

// Nine rows, each of which starts at the sum of one of `ys` and one of `zs`.
data NearRows { ys: [Size; 3], zs: [Size; 3] }

inline fn Volume.rows_around(self, row: Size) -> NearRows {
  claim result.are_around(@grid, row)

  (y, z) = @grid.row_position(row)
  (ys, zs) = (@grid.y.cells_around(y), @grid.z.cells_around(z))
  rows = NearRows {
    ys: scaled(ys, @row_bytes, from: 0),
    zs: scaled(zs, @layer_bytes, from: @start),
  }

  prove every j in 0..3 {
    every i in 0..3 {
      near = zs[j] * @grid.y.size + ys[i]
      0 <= near < @grid.rows()
        and @grid.rows_touch(row, near)
        and rows.zs[j] + rows.ys[i] == row_byte(@grid, near)
    }
  } by {
    row_is_at(@grid, ys[i], zs[j])
  }

  prove every near in 0..@grid.rows() {
    not @grid.rows_touch(row, near) or rows.has(row_byte(@grid, near))
  } by {
    row_is_at(@grid, near % @grid.y.size, near / @grid.y.size)
    prove ys.has(near % @grid.y.size) and zs.has(near / @grid.y.size)
  }

  rows
}

inline fn scaled(cells: [Size; 3], step: Size, from: Size) -> [Size; 3] {
  [from + cells[0] * step, from + cells[1] * step, from + cells[2] * step]
}

// True if any of the rows around `row` has a cell in `from..to`.
inline fn Volume.has_any(self, row: ProofOnly<Size>, rows: NearRows, from: Int, to: Int) -> Bool {
  proved require rows.are_around(@grid, row)

  claim if from >= -1 and to <= @grid.x.size + 1 {
    result == any cell: Cell {
      @has(cell) and @grid.rows_touch(row, cell.row) and from <= cell.x < to
    }
  }

  is_found = has_any_bit(@bytes, rows, from, to)
  proof bits_are_cells(self, row, rows, from, to)
  is_found
}

inline fn has_any_bit(bytes: [u8], rows: NearRows, from: Int, to: Int) -> Bool {
  claim result == any x in from..to { rows.has_bit_at(bytes, x) }

  // A word that's read from a byte has at least 57 bits from any bit of that byte on.
  var x = from
  while x < to {
    cells = rows.overlaid(bytes, x >> 3)

    if has_bit_in(cells, x & 7, min(to - x, 56)) { return true }
    x += 56
  }

  false
}

// Lays the rows' words at a byte over each other.
inline fn NearRows.overlaid(self, bytes: [u8], at: Int) -> u64 {
  claim every k in 0..64 { has_bit(result, k) == @has_bit_at(bytes, 8 * at + k) }

  var cells: u64 = 0
  for j, z in @zs {
    invariant every k in 0..64 {
      has_bit(cells, k) == any done in 0..j {
        any y in @ys { bit_at(bytes, 8 * (@zs[done] + y + at) + k) }
      }
    }

    cells |= word_at(bytes, z + @ys[0] + at)
      | word_at(bytes, z + @ys[1] + at)
      | word_at(bytes, z + @ys[2] + at)
  }

  cells
}

// True if any cell touches or is one of `other`'s.
pub fn Volume.touches(self, other: Volume) -> Bool {
  require other.grid == @grid

  claim result == any cell: Cell { @has(cell) and other.is_near(cell) }

  @overlaps(other) or @any_run(run => other.touches_run(run))
}

simd fn Volume.overlaps(self, other: Volume) -> Bool {
  proved require other.grid == @grid

  claim if result {
    any cell: Cell { @has(cell) and other.has(cell) }
  }

  for at in 0..@bytes.size by vector_bytes {
    if not is_zero(both(vector_at(@bytes, at), vector_at(other.bytes, at))) { return true }
  }

  false
}
