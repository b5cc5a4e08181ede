// Where each cell's bit is in a Volume, and the lemmas about that.
part of volume

spec fn bit_at(bytes: [u8], bit: Int) -> Bool {
  0 <= bit < 8 * bytes.size and has_bit(bytes[bit / 8], bit % 8)
}

spec fn row_bytes_of(grid: Grid) -> Int { grid.x.size / 8 + 1 }

spec fn layer_bytes_of(grid: Grid) -> Int {
  opaque

  claim result >= row_bytes_of(grid)

  row_bytes_of(grid) * (grid.y.size + Int(grid.y.size > 1))
}

spec fn steps_y(grid: Grid) -> Int {
  if grid.y.size > 1 { row_bytes_of(grid) } else { 0 }
}

spec fn steps_z(grid: Grid) -> Int {
  if grid.z.size > 1 { layer_bytes_of(grid) } else { 0 }
}

spec fn start_of(grid: Grid) -> Int { (steps_y(grid) + steps_z(grid) + 127) / 64 * 64 }

spec fn vector_count_of(grid: Grid) -> Int {
  opaque

  claim result >= 1

  (layer_bytes_of(grid) * grid.z.size + 63) / 64
}

// The byte that a row starts at.
spec fn row_byte(grid: Grid, row: Int) -> Int {
  opaque

  start_of(grid) + row / grid.y.size * layer_bytes_of(grid) + row % grid.y.size * row_bytes_of(grid)
}

spec fn bit_of(grid: Grid, cell: Cell) -> Int { 8 * row_byte(grid, cell.row) + cell.x }

spec fn is_cell_bit(grid: Grid, bit: Int) -> Bool {
  any cell: Cell { grid.has(cell) and bit_of(grid, cell) == bit }
}

// True if all the bits between and around the rows are clear.
spec fn is_padded(grid: Grid, bytes: [u8]) -> Bool {
  every bit in 0..8 * bytes.size { not bit_at(bytes, bit) or is_cell_bit(grid, bit) }
}

proof fn row_is_at(grid: Grid, y: Int, z: Int) {
  require 0 <= y < grid.y.size, 0 <= z < grid.z.size

  claim row_byte(grid, z * grid.y.size + y)
    == start_of(grid) + z * layer_bytes_of(grid) + y * row_bytes_of(grid)
  claim 0 <= z * grid.y.size + y < grid.rows()

  in_row(z * grid.y.size + y, z, grid.y.size)
  unfold row_byte(grid, z * grid.y.size + y)
}

proof fn rows_are_in_order(grid: Grid, a: Int, b: Int) {
  about row_byte(grid, a), row_byte(grid, b)

  claim if 0 <= a < b { row_byte(grid, a) + row_bytes_of(grid) <= row_byte(grid, b) }

  if 0 <= a < b {
    (width, layer, height) = (row_bytes_of(grid), layer_bytes_of(grid), grid.y.size)
    unfold row_byte(grid, a)
    unfold row_byte(grid, b)
    unfold layer_bytes_of(grid)
    prove a / height <= b / height
    prove (a % height + 1) * width <= layer
    if a / height == b / height {
      prove a % height < b % height
      prove (a % height + 1) * width <= b % height * width
    } else {
      prove (a / height + 1) * layer <= b / height * layer
    }
  }
}

proof fn row_is_inside(grid: Grid, row: Int) {
  about row_byte(grid, row)

  claim if 0 <= row < grid.rows() {
    start_of(grid) <= row_byte(grid, row)
      and row_byte(grid, row) + row_bytes_of(grid) <= start_of(grid) + 64 * vector_count_of(grid)
  }

  if 0 <= row < grid.rows() {
    (width, layer, height) = (row_bytes_of(grid), layer_bytes_of(grid), grid.y.size)
    unfold row_byte(grid, row)
    unfold layer_bytes_of(grid)
    unfold vector_count_of(grid)
    prove row / height < grid.z.size
    prove (row % height + 1) * width <= layer
    prove (row / height + 1) * layer <= grid.z.size * layer
  }
}

proof fn word_has_bits(bytes: [u8], at: Int) {
  require 0 <= at, at + 8 <= bytes.size

  claim every k in 0..64 { has_bit(bytes.load_le64(at), k) == bit_at(bytes, 8 * at + k) }

  loaded_word_has_bytes(bytes, at)
  word = bytes.load_le64(at)
  prove every k in 0..64 { has_bit(word, k) == has_bit(byte_of(word, k / 8), k % 8) } by bits
}

// True if `cells` has what `before` had, and the cells of `words` up to the number `end`.
spec fn has_added(cells: Volume, before: Volume, words: [u64], first: Int, end: Int) -> Bool {
  every cell: Cell {
    number = cells.grid.number_of(cell)
    cells.has(cell)
      == (before.has(cell)
        or (cells.grid.has(cell) and number < end and has_cell(words, number - first)))
  }
}

// True if the finder has seen all the bits before this one.
spec fn RunFinder.has_seen(self, cells: Volume, end: Int) -> Bool {
  low = @open_run else return not bit_at(cells.bytes, end - 1)
  8 * cells.start + low < end
    and every bit in 8 * cells.start + low..end { bit_at(cells.bytes, bit) }
}

spec fn RunFinder.is_at(self, cells: Volume, at: Int) -> Bool { @has_seen(cells, 8 * at) }

// The cells before this bit are in the runs that it has given, if it has seen those before `end`.
spec fn RunFinder.given(self, cells: Volume, end: Int) -> Int {
  if @open_run is some(low) { 8 * cells.start + low } else { end }
}

spec fn RunFinder.done(self, cells: Volume, at: Int) -> Int { @given(cells, 8 * at) }

// True if these are the longest runs of the cells whose bits are in `from..to`.
spec fn Volume.are_runs(self, runs: [Run], from: Int, to: Int) -> Bool {
  from <= to
    and @grid.are_in_order(runs)
    and (every run in runs { 8 * row_byte(@grid, run.row) + run.span.high < to })
    and every cell: Cell {
      is_in(cell, runs) == (@has(cell) and from <= bit_of(@grid, cell) < to)
    }
}

spec fn is_edge(bytes: [u8], bit: Int) -> Bool { bit_at(bytes, bit) != bit_at(bytes, bit - 1) }

// The last row ends with a clear bit, so no run is left open.
proof fn ends_closed(cells: Volume, finder: RunFinder) {
  spec end = cells.start + 64 * cells.vector_count

  require finder.is_at(cells, end)

  claim every cell: Cell {
    not cells.has(cell) or 0 <= bit_of(cells.grid, cell) < finder.done(cells, end)
  }

  prove not bit_at(cells.bytes, 8 * end - 1)
}

// Nothing changes for the finder where there's no edge.
proof fn passes_over(
  finder: RunFinder,
  cells: Volume,
  runs: [Run],
  from: Int,
  low: Int,
  high: Int,
) {
  require low <= high, every bit in low..high { not is_edge(cells.bytes, bit) }
  require finder.has_seen(cells, low), cells.are_runs(runs, from, finder.given(cells, low))

  claim finder.has_seen(cells, high), cells.are_runs(runs, from, finder.given(cells, high))

  prove every bit in low - 1..high { bit_at(cells.bytes, bit) == bit_at(cells.bytes, low - 1) }
}

proof fn one_more_run(cells: Volume, runs: [Run], from: Int, run: Run) {
  spec start = 8 * row_byte(cells.grid, run.row)

  require cells.grid.has_run(run), cells.are_runs(runs, from, start + run.span.low)
  require every bit in start + run.span.low..start + run.span.high { bit_at(cells.bytes, bit) }
  require not bit_at(cells.bytes, start + run.span.high)

  claim cells.are_runs(runs + [run], from, start + run.span.high + 1)

  prove every earlier in runs { earlier.is_before(run) }
  prove every cell: Cell {
    run.has(cell)
      == (cells.has(cell)
        and start + run.span.low <= bit_of(cells.grid, cell) <= start + run.span.high)
  }

  prove every cell: Cell {
    is_in(cell, runs + [run]) == (is_in(cell, runs) or run.has(cell))
  }
}

proof fn is_found_by_dividing(grid: Grid, cell: Cell) {
  require grid.has(cell)

  spec bit = bit_of(grid, cell) - 8 * start_of(grid)
  spec in_layer = bit % (8 * layer_bytes_of(grid))
  claim bit / (8 * layer_bytes_of(grid)) == cell.row / grid.y.size
  claim in_layer / (8 * row_bytes_of(grid)) == cell.row % grid.y.size
  claim in_layer % (8 * row_bytes_of(grid)) == cell.x

  (y, z) = (cell.row % grid.y.size, cell.row / grid.y.size)
  unfold row_byte(grid, cell.row)
  unfold layer_bytes_of(grid)
  prove (y + 1) * row_bytes_of(grid) <= layer_bytes_of(grid)
  in_row(bit, z, 8 * layer_bytes_of(grid))
  in_row(in_layer, y, 8 * row_bytes_of(grid))
}

spec fn NearRows.has(self, start: Int) -> Bool {
  any z in @zs {
    any y in @ys { start == z + y }
  }
}

// True if these are the rows that touch `row`, and no others.
spec fn NearRows.are_around(self, grid: Grid, row: Int) -> Bool {
  (every near in 0..grid.rows() { not grid.rows_touch(row, near) or @has(row_byte(grid, near)) })
    and every start: Int {
      not @has(start) or any near in 0..grid.rows() {
        grid.rows_touch(row, near) and start == row_byte(grid, near)
      }
    }
}

spec fn NearRows.has_bit_at(self, bytes: [u8], x: Int) -> Bool {
  any z in @zs {
    any y in @ys { bit_at(bytes, 8 * (z + y) + x) }
  }
}

proof fn bits_are_cells(cells: Volume, row: Int, rows: NearRows, from: Int, to: Int) {
  spec grid = cells.grid

  require rows.are_around(grid, row)

  claim every cell: Cell {
    if cells.has(cell) and grid.rows_touch(row, cell.row) { rows.has_bit_at(cells.bytes, cell.x) }
  } by {
    prove rows.has(row_byte(grid, cell.row))
  }

  claim every x in -1..grid.x.size + 1 {
    if rows.has_bit_at(cells.bytes, x) {
      any cell: Cell {
        cells.has(cell) and grid.rows_touch(row, cell.row) and cell.x == x
      }
    }
  } by {
    prove every z in rows.zs {
      every y in rows.ys { rows.has(z + y) }
    }

    prove any near in 0..grid.rows() {
      grid.rows_touch(row, near) and bit_at(cells.bytes, 8 * row_byte(grid, near) + x)
    }

    prove every near in 0..grid.rows() {
      if bit_at(cells.bytes, 8 * row_byte(grid, near) + x) { cells.has(Cell { row: near, x }) }
    }
  }
}
