// Where each cell's bit is in a Volume, and the lemmas about that.
part of volume

spec fn row_bytes_of(grid: Grid) -> Int { grid.x.size / 8 + 1 }

spec fn layer_bytes_of(grid: Grid) -> Int {
  opaque

  claim result >= row_bytes_of(grid)

  row_bytes_of(grid) * (grid.y.size + Int(grid.y.size > 1))
}

spec fn steps_y(grid: Grid) -> Int {
  if grid.y.size > 1 { row_bytes_of(grid) } else { 0 }
}

spec fn steps_z(grid: Grid) -> Int {
  if grid.z.size > 1 { layer_bytes_of(grid) } else { 0 }
}

spec fn start_of(grid: Grid) -> Int { (steps_y(grid) + steps_z(grid) + 127) / 64 * 64 }

spec fn vector_count_of(grid: Grid) -> Int {
  opaque

  claim result >= 1

  (layer_bytes_of(grid) * grid.z.size + 63) / 64
}

// The byte that a row starts at.
spec fn row_byte(grid: Grid, row: Int) -> Int {
  opaque

  start_of(grid) + row / grid.y.size * layer_bytes_of(grid) + row % grid.y.size * row_bytes_of(grid)
}

spec fn bit_of(grid: Grid, cell: Cell) -> Int { 8 * row_byte(grid, cell.row) + cell.x }

spec fn is_cell_bit(grid: Grid, bit: Int) -> Bool {
  any cell: Cell { grid.has(cell) and bit_of(grid, cell) == bit }
}

// True if all the bits between and around the rows are clear.
spec fn is_padded(grid: Grid, bytes: [u8]) -> Bool {
  every bit in 0..8 * bytes.size { not bit_at(bytes, bit) or is_cell_bit(grid, bit) }
}

proof fn row_is_at(grid: Grid, y: Int, z: Int) {
  require 0 <= y < grid.y.size, 0 <= z < grid.z.size

  claim row_byte(grid, z * grid.y.size + y)
    == start_of(grid) + z * layer_bytes_of(grid) + y * row_bytes_of(grid)
  claim 0 <= z * grid.y.size + y < grid.rows()
}

proof fn rows_are_in_order(grid: Grid, a: Int, b: Int) {
  about row_byte(grid, a), row_byte(grid, b)

  claim if 0 <= a < b { row_byte(grid, a) + row_bytes_of(grid) <= row_byte(grid, b) }
}

proof fn row_is_inside(grid: Grid, row: Int) {
  about row_byte(grid, row)

  claim if 0 <= row < grid.rows() {
    start_of(grid) <= row_byte(grid, row)
      and row_byte(grid, row) + row_bytes_of(grid) <= start_of(grid) + 64 * vector_count_of(grid)
  }
}

// True if `cells` has what `before` had, and the cells of `words` up to the number `end`.
spec fn has_added(cells: Volume, before: Volume, words: [u64], first: Int, end: Int) -> Bool {
  every cell: Cell {
    number = cells.grid.number_of(cell)
    cells.has(cell)
      == (before.has(cell)
        or (cells.grid.has(cell) and number < end and has_cell(words, number - first)))
  }
}

// True if the finder has seen all the bits before this one.
spec fn RunFinder.has_seen(self, cells: Volume, end: Int) -> Bool {
  low = @open_run else return not bit_at(cells.bytes, end - 1)
  8 * cells.start + low < end
    and every bit in 8 * cells.start + low..end { bit_at(cells.bytes, bit) }
}

spec fn RunFinder.is_at(self, cells: Volume, at: Int) -> Bool { @has_seen(cells, 8 * at) }

// The cells before this bit are in the runs that it has given, if it has seen those before `end`.
spec fn RunFinder.given(self, cells: Volume, end: Int) -> Int {
  if @open_run is some(low) { 8 * cells.start + low } else { end }
}

spec fn RunFinder.done(self, cells: Volume, at: Int) -> Int { @given(cells, 8 * at) }

// True if these are the longest runs of the cells whose bits are in `from..to`.
spec fn Volume.are_runs(self, runs: [Run], from: Int, to: Int) -> Bool {
  from <= to
    and @grid.are_in_order(runs)
    and (every run in runs { 8 * row_byte(@grid, run.row) + run.span.high < to })
    and every cell: Cell {
      is_in(cell, runs) == (@has(cell) and from <= bit_of(@grid, cell) < to)
    }
}

// The last row ends with a clear bit, so no run is left open.
proof fn ends_closed(cells: Volume, finder: RunFinder) {
  spec end = cells.start + 64 * cells.vector_count

  require finder.is_at(cells, end)

  claim every cell: Cell {
    not cells.has(cell) or 0 <= bit_of(cells.grid, cell) < finder.done(cells, end)
  }

  prove not bit_at(cells.bytes, 8 * end - 1)
}

// Nothing changes for the finder where there's no edge.
proof fn passes_over(
  finder: RunFinder,
  cells: Volume,
  runs: [Run],
  from: Int,
  low: Int,
  high: Int,
) {
  require low <= high, every bit in low..high { not is_edge(cells.bytes, bit) }
  require finder.has_seen(cells, low), cells.are_runs(runs, from, finder.given(cells, low))

  claim finder.has_seen(cells, high), cells.are_runs(runs, from, finder.given(cells, high))

  prove every bit in low - 1..high { bit_at(cells.bytes, bit) == bit_at(cells.bytes, low - 1) }
}

proof fn is_found_by_dividing(grid: Grid, cell: Cell) {
  require grid.has(cell)

  spec bit = bit_of(grid, cell) - 8 * start_of(grid)
  spec in_layer = bit % (8 * layer_bytes_of(grid))
  claim bit / (8 * layer_bytes_of(grid)) == cell.row / grid.y.size
  claim in_layer / (8 * row_bytes_of(grid)) == cell.row % grid.y.size
  claim in_layer % (8 * row_bytes_of(grid)) == cell.x
}

spec fn NearRows.has(self, start: Int) -> Bool {
  any z in @zs {
    any y in @ys { start == z + y }
  }
}

// True if these are the rows that touch `row`, and no others.
spec fn NearRows.are_around(self, grid: Grid, row: Int) -> Bool {
  (every near in 0..grid.rows() { not grid.rows_touch(row, near) or @has(row_byte(grid, near)) })
    and every start: Int {
      not @has(start) or any near in 0..grid.rows() {
        grid.rows_touch(row, near) and start == row_byte(grid, near)
      }
    }
}

spec fn NearRows.has_bit_at(self, bytes: [u8], x: Int) -> Bool {
  any z in @zs {
    any y in @ys { bit_at(bytes, 8 * (z + y) + x) }
  }
}

proof fn bits_are_cells(cells: Volume, row: Int, rows: NearRows, from: Int, to: Int) {
  spec grid = cells.grid

  require rows.are_around(grid, row)

  claim every cell: Cell {
    if cells.has(cell) and grid.rows_touch(row, cell.row) { rows.has_bit_at(cells.bytes, cell.x) }
  }

  claim every x in -1..grid.x.size + 1 {
    if rows.has_bit_at(cells.bytes, x) {
      any cell: Cell {
        cells.has(cell) and grid.rows_touch(row, cell.row) and cell.x == x
      }
    }
  } by {
    prove every z in rows.zs {
      every y in rows.ys { rows.has(z + y) }
    }
  }
}

spec fn is_in_layer(bytes: [u8], steps: Steps, bit: Int) -> Bool {
  bit_at(bytes, bit - 8 * steps.y) or bit_at(bytes, bit) or bit_at(bytes, bit + 8 * steps.y)
}

// True if the bit is set, or the same bit of one of the eight rows around.
spec fn is_in_rows(bytes: [u8], steps: Steps, bit: Int) -> Bool {
  is_in_layer(bytes, steps, bit - 8 * steps.z)
    or is_in_layer(bytes, steps, bit)
    or is_in_layer(bytes, steps, bit + 8 * steps.z)
}

// True if the bit is set, or one of the 26 around it.
spec fn is_beside(bytes: [u8], steps: Steps, bit: Int) -> Bool {
  is_in_rows(bytes, steps, bit - 1)
    or is_in_rows(bytes, steps, bit)
    or is_in_rows(bytes, steps, bit + 1)
}

// The cell that a bit stands for, if it stands for one.
spec fn cell_at(grid: Grid, bit: Int) -> Cell {
  opaque

  (z, in_layer) = (
    (bit - 8 * start_of(grid)) / (8 * layer_bytes_of(grid)),
    (bit - 8 * start_of(grid)) % (8 * layer_bytes_of(grid)),
  )
  Cell {
    row: z * grid.y.size + in_layer / (8 * row_bytes_of(grid)),
    x: in_layer % (8 * row_bytes_of(grid)),
  }
}

proof fn bits_are_found(grid: Grid) {
  claim every cell: Cell {
    if grid.has(cell) { cell_at(grid, bit_of(grid, cell)) == cell }
  } by {
    is_found_by_dividing(grid, cell)
  }
}

// A bit that's set stands for a cell of the set.
proof fn bit_is_a_cell(cells: Volume, bit: Int) {
  claim if bit_at(cells.bytes, bit) {
    cells.has(cell_at(cells.grid, bit)) and bit_of(cells.grid, cell_at(cells.grid, bit)) == bit
  }

  bits_are_found(cells.grid)
}

// True if `all` joins each of `cells` to `origin`.
spec fn is_grown(all: Volume, origin: Cell, cells: Volume) -> Bool {
  every cell: Cell { not cells.has(cell) or all.joins(origin, cell) }
}

// Because of the padding, two cells whose bits are at most a step apart each way do touch.
proof fn steps_touch(grid: Grid, a: Cell, b: Cell, dx: Int, dy: Int, dz: Int) {
  require grid.has(a), grid.has(b), -1 <= dx <= 1, -1 <= dy <= 1, -1 <= dz <= 1
  require bit_of(grid, b) == bit_of(grid, a) + dx + 8 * (dy * steps_y(grid) + dz * steps_z(grid))

  claim grid.cells_touch(a, b)

  (height, width) = (grid.y.size, row_bytes_of(grid))
  rows = height + Int(height > 1)
  (step_y, step_z) = (if height > 1 { dy } else { 0 }, if grid.z.size > 1 { dz } else { 0 })
  (off_y, off_z) =
    (b.row % height - a.row % height - step_y, b.row / height - a.row / height - step_z)
  prove dy * steps_y(grid) == step_y * width and dz * steps_z(grid) == step_z * rows * width
  prove (off_z * rows + off_y) * (8 * width) == a.x + dx - b.x
  only_zero_fits(off_z * rows + off_y, 8 * width)
}

proof fn only_zero_fits(count: Int, size: Int) {
  require -size < count * size < size

  claim count == 0
}

// A cell that's a step from a cell of the bulk is joined to its origin too.
proof fn step_joins(
  all: Volume,
  origin: Cell,
  bulk: Volume,
  rest: Volume,
  bit: Int,
  dx: Int,
  dy: Int,
  dz: Int,
) {
  spec other = bit + dx + 8 * (dy * steps_y(all.grid) + dz * steps_z(all.grid))

  require is_split(all, bulk, rest), is_grown(all, origin, bulk), bit_at(rest.bytes, bit)
  require -1 <= dx <= 1, -1 <= dy <= 1, -1 <= dz <= 1

  claim if bit_at(bulk.bytes, other) { all.joins(origin, cell_at(all.grid, bit)) }

  if bit_at(bulk.bytes, other) {
    bit_is_a_cell(rest, bit)
    bit_is_a_cell(bulk, other)
    steps_touch(all.grid, cell_at(all.grid, bit), cell_at(all.grid, other), dx, dy, dz)
  }
}

proof fn beside_joins(all: Volume, origin: Cell, bulk: Volume, rest: Volume, bit: Int) {
  require is_split(all, bulk, rest), is_grown(all, origin, bulk), bit_at(rest.bytes, bit)
  require is_beside(bulk.bytes, bulk.steps, bit)

  claim all.joins(origin, cell_at(all.grid, bit))

  steps = bulk.steps
  dx = if is_in_rows(bulk.bytes, steps, bit - 1) {
    -1
  } else if is_in_rows(bulk.bytes, steps, bit) {
    0
  } else {
    1
  }

  dz = if is_in_layer(bulk.bytes, steps, bit + dx - 8 * steps.z) {
    -1
  } else if is_in_layer(bulk.bytes, steps, bit + dx) {
    0
  } else {
    1
  }

  step_joins(all, origin, bulk, rest, bit, dx, -1, dz)
  step_joins(all, origin, bulk, rest, bit, dx, 0, dz)
  step_joins(all, origin, bulk, rest, bit, dx, 1, dz)
}

// The cells of an unbroken stretch of bits are joined.
proof fn stretch_joins(all: Volume, bulk: Volume, rest: Volume, low: Int, high: Int) {
  require is_split(all, bulk, rest),
    low <= high,
    every bit in low..high + 1 { bit_at(rest.bytes, bit) }
  decreases high - low

  claim all.joins(cell_at(all.grid, low), cell_at(all.grid, high))

  if low < high {
    stretch_joins(all, bulk, rest, low, high - 1)
    bit_is_a_cell(rest, high - 1)
    bit_is_a_cell(rest, high)
    steps_touch(all.grid, cell_at(all.grid, high - 1), cell_at(all.grid, high), 1, 0, 0)
  }
}

// Each cell that a sweep moves is joined to the bulk's origin.
proof fn moved_are_joined(
  all: Volume,
  origin: Cell,
  bulk: Volume,
  rest: Volume,
  at: Int,
  left: Vector,
  seeds: Vector,
  moved: Vector,
) {
  require is_split(all, bulk, rest), is_grown(all, origin, bulk)
  require every k in 0..512 { has_cell(left, k) == bit_at(rest.bytes, 8 * at + k) }
  require every k in 0..512 {
    has_cell(seeds, k) == (has_cell(left, k) and is_beside(bulk.bytes, bulk.steps, 8 * at + k))
  }

  require every k in 0..512 {
    has_cell(moved, k) == is_seeded(left[k / 64], seeds[k / 64], k % 64)
  }

  claim every bit in 8 * at..8 * at + 512 {
    if has_cell(moved, bit - 8 * at) { all.joins(origin, cell_at(all.grid, bit)) }
  } by {
    (word, k) = ((bit - 8 * at) / 64, (bit - 8 * at) % 64)
    start = 8 * at + 64 * word
    prove every seed in 0..64 {
      if has_bit(seeds[word], seed) and is_unbroken(left[word], min(seed, k), max(seed, k)) {
        all.joins(origin, cell_at(all.grid, bit))
      }
    } by {
      beside_joins(all, origin, bulk, rest, start + seed)

      stretch_joins(all, bulk, rest, start + min(seed, k), start + max(seed, k))
    }
  }
}
