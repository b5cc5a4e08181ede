// Where each cell's bit is in a Volume, and the lemmas about that.
part of volume

spec fn bit_at(bytes: [u8], bit: Int) -> Bool {
  0 <= bit < 8 * bytes.size and has_bit(bytes[bit / 8], bit % 8)
}

spec fn row_bytes_of(grid: Grid) -> Int { grid.x.size / 8 + 1 }

spec fn layer_bytes_of(grid: Grid) -> Int {
  opaque

  claim result >= row_bytes_of(grid)

  row_bytes_of(grid) * (grid.y.size + Int(grid.y.size > 1))
}

spec fn steps_y(grid: Grid) -> Int {
  if grid.y.size > 1 { row_bytes_of(grid) } else { 0 }
}

spec fn steps_z(grid: Grid) -> Int {
  if grid.z.size > 1 { layer_bytes_of(grid) } else { 0 }
}

spec fn start_of(grid: Grid) -> Int { (steps_y(grid) + steps_z(grid) + 127) / 64 * 64 }

spec fn vector_count_of(grid: Grid) -> Int {
  opaque

  claim result >= 1

  (layer_bytes_of(grid) * grid.z.size + 63) / 64
}

// The byte that a row starts at.
spec fn row_byte(grid: Grid, row: Int) -> Int {
  opaque

  start_of(grid) + row / grid.y.size * layer_bytes_of(grid) + row % grid.y.size * row_bytes_of(grid)
}

spec fn bit_of(grid: Grid, cell: Cell) -> Int { 8 * row_byte(grid, cell.row) + cell.x }

spec fn is_cell_bit(grid: Grid, bit: Int) -> Bool {
  any cell: Cell { grid.has(cell) and bit_of(grid, cell) == bit }
}

// True if all the bits between and around the rows are clear.
spec fn is_padded(grid: Grid, bytes: [u8]) -> Bool {
  every bit in 0..8 * bytes.size { not bit_at(bytes, bit) or is_cell_bit(grid, bit) }
}

proof fn row_is_at(grid: Grid, y: Int, z: Int) {
  require 0 <= y < grid.y.size, 0 <= z < grid.z.size

  claim row_byte(grid, z * grid.y.size + y)
    == start_of(grid) + z * layer_bytes_of(grid) + y * row_bytes_of(grid)
  claim 0 <= z * grid.y.size + y < grid.rows()

  in_row(z * grid.y.size + y, z, grid.y.size)
  unfold row_byte(grid, z * grid.y.size + y)
}

proof fn rows_are_in_order(grid: Grid, a: Int, b: Int) {
  about row_byte(grid, a), row_byte(grid, b)

  claim if 0 <= a < b { row_byte(grid, a) + row_bytes_of(grid) <= row_byte(grid, b) }

  if 0 <= a < b {
    (width, layer, height) = (row_bytes_of(grid), layer_bytes_of(grid), grid.y.size)
    unfold row_byte(grid, a)
    unfold row_byte(grid, b)
    unfold layer_bytes_of(grid)
    prove a / height <= b / height
    prove (a % height + 1) * width <= layer
    if a / height == b / height {
      prove a % height < b % height
      prove (a % height + 1) * width <= b % height * width
    } else {
      prove (a / height + 1) * layer <= b / height * layer
    }
  }
}

proof fn row_is_inside(grid: Grid, row: Int) {
  about row_byte(grid, row)

  claim if 0 <= row < grid.rows() {
    start_of(grid) <= row_byte(grid, row)
      and row_byte(grid, row) + row_bytes_of(grid) <= start_of(grid) + 64 * vector_count_of(grid)
  }

  if 0 <= row < grid.rows() {
    (width, layer, height) = (row_bytes_of(grid), layer_bytes_of(grid), grid.y.size)
    unfold row_byte(grid, row)
    unfold layer_bytes_of(grid)
    unfold vector_count_of(grid)
    prove row / height < grid.z.size
    prove (row % height + 1) * width <= layer
    prove (row / height + 1) * layer <= grid.z.size * layer
  }
}

proof fn word_has_bits(bytes: [u8], at: Int) {
  require 0 <= at, at + 8 <= bytes.size

  claim every k in 0..64 { has_bit(bytes.load_le64(at), k) == bit_at(bytes, 8 * at + k) }

  loaded_word_has_bytes(bytes, at)
  word = bytes.load_le64(at)
  prove every k in 0..64 { has_bit(word, k) == has_bit(byte_of(word, k / 8), k % 8) } by bits
}

// True if `cells` has what `before` had, and the cells of `words` up to the number `end`.
spec fn has_added(cells: Volume, before: Volume, words: [u64], first: Int, end: Int) -> Bool {
  every cell: Cell {
    number = cells.grid.number_of(cell)
    cells.has(cell)
      == (before.has(cell)
        or (cells.grid.has(cell) and number < end and has_cell(words, number - first)))
  }
}
