// A set of cells with one bit for each, laid out so that many cells' neighbors can be found at
// once.
//
// Each row starts on a byte and ends with at least one clear bit, each layer ends with a clear row,
// and there's a clear margin around the whole. So a cell's neighbors are at fixed distances from
// it, and one that's off the grid is never in the set.
//
// This file has the set itself. Its parts find its runs, test what touches it, and grow the bulk.
part volume/finding_runs, volume/touching, volume/bulk, proofs/volume

import masks
import ./bitmap { has_cell, middle_bit }
import ./grid { Cell, Extent, Grid, Length, Run, Span, in_row, is_in, rows_are_apart }
import ./vectors {
  Vector, add_bits, bit_at, both, mask_below, clear_bits, edges_at, either, has_bit_in, is_edge,
  is_seeded, is_unbroken, is_zero, just_one, runs_with, store_vector, store_word, used_words,
  vector_at, vector_bytes, vector_from_bit, widened, word_at, words_spanned,
}

// How many bytes away a cell's neighbors are. It's 0 along an axis that has only one cell.
data Steps { y: Size, z: Size }

pub type Volume {
  pub readonly grid: Grid,
  row_bytes: Length,
  layer_bytes: Length,
  steps: Steps,
  start: Size,  // where the first row is in `bytes`
  vector_count: Size,
  bytes: List<u8>,
}
  claim @row_bytes == row_bytes_of(@grid), @layer_bytes == layer_bytes_of(@grid)
  claim @steps.y == steps_y(@grid), @steps.z == steps_z(@grid), @start == start_of(@grid)
  claim @vector_count == vector_count_of(@grid), @bytes.size == 2 * @start + 64 * @vector_count
  claim is_padded(@grid, @bytes)

pub spec fn Volume.has(self, cell: Cell) -> Bool {
  @grid.has(cell) and bit_at(@bytes, bit_of(@grid, cell))
}

pub spec fn Volume.is_empty(self) -> Bool {
  every cell: Cell { not @has(cell) }
}

// True if all the cells come before this one in the file's order.
pub spec fn Volume.ends_by(self, end: Int) -> Bool {
  every cell: Cell { not @has(cell) or @grid.number_of(cell) < end }
}

pub fn Volume.new(grid: Grid) -> Volume {
  claim result.grid == grid, result.is_empty()

  row_bytes = grid.x.size / 8 + 1
  layer_bytes = row_bytes * (grid.y.size + Int(grid.y.size > 1))
  steps = Steps {
    y: if grid.y.size > 1 { row_bytes } else { 0 },
    z: if grid.z.size > 1 { layer_bytes } else { 0 },
  }

  start = (steps.y + steps.z + vector_bytes).round_up(vector_bytes)
  vector_count = (layer_bytes * grid.z.size).ceil_div(vector_bytes)
  bytes = List.filled(2 * start + vector_count * vector_bytes, u8(0))
  Volume { grid, row_bytes, layer_bytes, steps, start, vector_count, bytes }
}

// `words` has a bit for each cell, in the file's order. Those of the ghosts are left out.
pub fn Volume.of(words: [u64], grid: Grid) -> Volume {
  claim result.grid == grid
  claim every cell: Cell {
    result.has(cell) == (grid.has(cell) and has_cell(words, grid.number_of(cell)))
  }

  var cells = Volume(grid)
  cells.add_words(0, words)
  cells
}

fn Volume.row_start(self, y: Size, z: Size) -> Size { @start + z * @layer_bytes + y * @row_bytes }

// Adds the real cells whose bits are set in `words`, which start at the cell `first` in the file's
// order.
pub simd fn Volume.add_words(edit self, first: Size, words: [u64]) {
  proved require @ends_by(first)

  claim @grid == old @grid
  claim every cell: Cell {
    @has(cell)
      == ((old self).has(cell)
        or (@grid.has(cell) and has_cell(words, @grid.number_of(cell) - first)))
  }

  // A vector can start before the words or end after them, so they get a clear margin on each side.
  margin = words_spanned
  var padded = List.filled(words.size + 2 * margin, u64(0))
  padded[margin..margin + words.size].copy_from(words)
  prove every at: Int { has_cell(padded, margin * 64 + at) == has_cell(words, at) }

  width = @grid.x.size
  last_cells = mask_below((width - 1) % 512 + 1)  // those that a row has in its last vector
  end = first + 64 * words.size
  var (y, z) = @grid.first_row_from(first)
  while z < @grid.z.size and @grid.first_in_row(y, z) < end {
    invariant has_added(self, old self, words, first, @grid.row_offset(z * @grid.y.size + y))

    spec row = z * @grid.y.size + y
    row_first = @grid.first_in_row(y, z)
    proof row_is_at(@grid, y, z)
    var x = max(first - row_first, 0) / 512 * 512
    while x < min(end - row_first, width) {
      invariant @grid == old @grid and x % 512 == 0 and x >= 0 and first < row_first + x + 512
      invariant has_added(self, old self, words, first, row_first + min(x, width))

      var cells = vector_from_bit(padded, margin * 64 + row_first + x - first)
      if x + 512 >= width { cells = both(cells, last_cells) }

      // Only the first vector can have cells already, and reading what was just stored is slow.
      prove every cell: Cell {
        (cell.row < row
            or (cell.row == row and cell.x < x)
            or not @grid.has(cell)
            or @grid.number_of(cell) >= row_first + x)
          and (cell.row <= row or not @grid.has(cell) or @grid.number_of(cell) >= row_first + width)
          and (cell.row >= row or not @grid.has(cell) or @grid.number_of(cell) < row_first)
      }

      @put_vector(
        proof_only(Cell { row, x }),
        @row_start(y, z) + x / 8,
        cells,
        keeps: row_first + x < first,
      )
      x += 512
    }

    (y, z) = if y + 1 < @grid.y.size { (y + 1, z) } else { (0, z + 1) }
  }
}

// Adds a vector of one row's cells from `first` on, which is in the byte `at`. Unless it `keeps`
// them, there can't be any cells there or later yet.
inline fn Volume.put_vector(
  edit self,
  first: ProofOnly<Cell>,
  at: Size,
  cells: Vector,
  keeps: Bool,
) {
  proved require @grid.has(first), 8 * at == bit_of(@grid, first)
  proved require every k in 0..512 { not has_cell(cells, k) or first.x + k < @grid.x.size }
  proved require keeps or every cell: Cell {
    not @has(cell) or cell.row < first.row or (cell.row == first.row and cell.x < first.x)
  }

  claim @grid == old @grid
  claim every cell: Cell {
    @has(cell)
      == ((old self).has(cell) or (cell.row == first.row and has_cell(cells, cell.x - first.x)))
  }

  prove every bit in 8 * at..8 * at + 512 {
    not has_cell(cells, bit - 8 * at) or is_cell_bit(@grid, bit)
  } by {
    prove if has_cell(cells, bit - 8 * at) {
      bit_of(@grid, Cell { row: first.row, x: first.x + bit - 8 * at }) == bit
    }
  }

  store_vector(edit @bytes, at, if keeps { either(cells, vector_at(@bytes, at)) } else { cells })
}

pub fn Volume.add_run(edit self, run: Run) {
  require run.row < @grid.row_count(), run.span.low < run.span.high <= @grid.x.size

  claim @grid == old @grid
  claim every cell: Cell { @has(cell) == ((old self).has(cell) or run.has(cell)) }

  (y, z) = @grid.row_position(run.row)
  start = @row_start(y, z)
  proof row_is_at(@grid, y, z)
  add_bits(edit @bytes, start, run.span)
  prove every bit in 8 * start + run.span.low..8 * start + run.span.high {
    is_cell_bit(@grid, bit)
  } by {
    prove bit_of(@grid, Cell { row: run.row, x: bit - 8 * start }) == bit
  }
}

pub simd fn Volume.count(self) -> Size {
  var count = 0
  for word in 0..@bytes.size / 8 { count += @bytes.load_le64(8 * word).count_ones() }
  count
}

// Returns the smallest box that holds all the cells, or none if there aren't any.
pub simd fn Volume.bounds(self) -> Extent? {
  // This lays all the layers over each other, and then all the rows of that.
  var layers = List.filled(@layer_bytes, u8(0)), row = List.filled(@row_bytes, u8(0))
  z = try overlay(@bytes[@start..@start + @grid.z.size * @layer_bytes], edit layers)
  y = try overlay(layers, edit row)
  (first, last) =
    (try row.find_where(byte => byte != 0), try row.find_last_where(byte => byte != 0))
  x = Span { low: 8 * first + row[first].trailing_zeros(), high: 8 * last + row[last].bit_width() }
  Extent { x, y, z }
}

// Adds each of the parts of `bytes` to `all`, and returns the span of those that aren't blank.
inline fn overlay(bytes: [u8], edit all: [u8]) -> Span? {
  var span: Span? = none
  for index in 0..bytes.size / all.size {
    part = bytes[index * all.size..][..all.size]
    var seen: u8 = 0
    for at, byte in part {
      all[at] |= byte
      seen |= byte
    }

    if seen != 0 { span = Span { low: span?.low else index, high: index + 1 } }
  }

  span
}
