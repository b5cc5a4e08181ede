// A set of cells with one bit for each, laid out so that many cells' neighbors can be found at
// once.
//
// Each row starts on a byte and ends with at least one clear bit, each layer ends with a clear row,
// and there's a clear margin around the whole. So a cell's neighbors are at fixed distances from
// it, and one that's off the grid is never in the set.
part proofs/volume

import masks { Lane64 }
import ./bitmap { bits_below, has_cell, middle_bit }
import ./grid { Cell, Extent, Grid, Length, Run, Span, in_row }

// Sweeps work on a vector of eight words at a time.
const vector_bytes = 64

type Vector = [u64; 8]

// How many bytes away a cell's neighbors are. It's 0 along an axis that has only one cell.
data Steps { y: Size, z: Size }

pub type Volume {
  pub readonly grid: Grid,
  row_bytes: Length,
  layer_bytes: Length,
  steps: Steps,
  start: Size,  // where the first row is in `bytes`
  vector_count: Size,
  bytes: List<u8>,
}
  claim @row_bytes == row_bytes_of(@grid), @layer_bytes == layer_bytes_of(@grid)
  claim @steps.y == steps_y(@grid), @steps.z == steps_z(@grid), @start == start_of(@grid)
  claim @vector_count == vector_count_of(@grid), @bytes.size == 2 * @start + 64 * @vector_count
  claim is_padded(@grid, @bytes)

pub spec fn Volume.has(self, cell: Cell) -> Bool {
  @grid.has(cell) and bit_at(@bytes, bit_of(@grid, cell))
}

pub spec fn Volume.is_empty(self) -> Bool {
  every cell: Cell { not @has(cell) }
}

// True if all the cells come before this one in the file's order.
pub spec fn Volume.ends_by(self, end: Int) -> Bool {
  every cell: Cell { not @has(cell) or @grid.number_of(cell) < end }
}

pub fn Volume.new(grid: Grid) -> Volume {
  claim result.grid == grid, result.is_empty()

  row_bytes = grid.x.size / 8 + 1
  layer_bytes = row_bytes * (grid.y.size + Int(grid.y.size > 1))
  steps = Steps {
    y: if grid.y.size > 1 { row_bytes } else { 0 },
    z: if grid.z.size > 1 { layer_bytes } else { 0 },
  }

  start = (steps.y + steps.z + vector_bytes).round_up(vector_bytes)
  vector_count = (layer_bytes * grid.z.size).ceil_div(vector_bytes)
  bytes = List.filled(2 * start + vector_count * vector_bytes, u8(0))
  Volume { grid, row_bytes, layer_bytes, steps, start, vector_count, bytes }
}

// `words` has a bit for each cell, in the file's order.
pub fn Volume.of(words: [u64], grid: Grid) -> Volume {
  claim result.grid == grid
  claim every cell: Cell {
    result.has(cell) == (grid.has(cell) and has_cell(words, grid.number_of(cell)))
  }

  var cells = Volume(grid)
  cells.add_words(0, words)
  cells
}

fn Volume.row_start(self, y: Size, z: Size) -> Size { @start + z * @layer_bytes + y * @row_bytes }

// Adds the cells whose bits are set in `words`, which start at the cell `first` in the file's
// order.
pub simd fn Volume.add_words(edit self, first: Size, words: [u64]) {
  proved require @ends_by(first)

  claim @grid == old @grid
  claim every cell: Cell {
    @has(cell)
      == ((old self).has(cell)
        or (@grid.has(cell) and has_cell(words, @grid.number_of(cell) - first)))
  }

  // With a margin, a vector can be read from any bit near the words.
  var padded = List.filled(words.size + 2 * 9, u64(0))
  padded[9..9 + words.size].copy_from(words)
  prove every at: Int { has_cell(padded, 9 * 64 + at) == has_cell(words, at) }

  width = @grid.x.size
  last_cells = cells_below((width - 1) % 512 + 1)  // those that a row has in its last vector
  end = min(first + 64 * words.size, @grid.cell_count())
  var row = first / width, (y, z) = @grid.row_position(row)
  while row * width < end {
    invariant @grid == old @grid and row >= 0 and y < @grid.y.size and row == z * @grid.y.size + y
    invariant first < row * width + width
    invariant has_added(self, old self, words, first, row * width)

    row_first = row * width
    prove row < @grid.rows()
    proof row_is_at(@grid, y, z)
    var x = max(first - row_first, 0) / 512 * 512
    while x < min(end - row_first, width) {
      invariant @grid == old @grid and x % 512 == 0 and x >= 0 and first < row_first + x + 512
      invariant has_added(self, old self, words, first, row_first + min(x, width))

      var cells = vector_from_bit(padded, 9 * 64 + row_first + x - first)
      if x + 512 >= width { cells = both(cells, last_cells) }
      prove every k in 0..512 {
        has_cell(cells, k) == (x + k < width and has_cell(words, row_first + x + k - first))
      }

      // Only the first vector can have cells already, and reading what was just stored is slow.
      spec before = self
      prove every cell: Cell {
        (cell.row < row
            or (cell.row == row and cell.x < x)
            or not @grid.has(cell)
            or @grid.number_of(cell) >= row_first + x)
          and (cell.row <= row or not @grid.has(cell) or @grid.number_of(cell) >= row_first + width)
          and (cell.row >= row or not @grid.has(cell) or @grid.number_of(cell) < row_first)
      }

      @put_vector(
        proof_only(Cell { row, x }),
        @row_start(y, z) + x / 8,
        cells,
        keeps: row_first + x < first,
      )
      x += 512
    }

    prove has_added(self, old self, words, first, row_first + width)
    row += 1
    (y, z) = if y + 1 < @grid.y.size { (y + 1, z) } else { (0, z + 1) }
  }

  prove every cell: Cell {
    not @grid.has(cell) or @grid.number_of(cell) < @grid.x.size * @grid.rows()
  }
}

// Adds a vector of one row's cells from `first` on, which is in the byte `at`. Unless it `keeps`
// them, there can't be any cells there or later yet.
inline fn Volume.put_vector(
  edit self,
  first: ProofOnly<Cell>,
  at: Size,
  cells: Vector,
  keeps: Bool,
) {
  proved require @grid.has(first), 8 * at == bit_of(@grid, first)
  proved require every k in 0..512 { not has_cell(cells, k) or first.x + k < @grid.x.size }
  proved require keeps or every cell: Cell {
    not @has(cell) or cell.row < first.row or (cell.row == first.row and cell.x < first.x)
  }

  claim @grid == old @grid
  claim every cell: Cell {
    @has(cell)
      == ((old self).has(cell) or (cell.row == first.row and has_cell(cells, cell.x - first.x)))
  }

  prove keeps or every bit in 8 * at..8 * at + 512 { not bit_at(@bytes, bit) }
  prove every bit in 8 * at..8 * at + 512 {
    not has_cell(cells, bit - 8 * at) or is_cell_bit(@grid, bit)
  } by {
    prove if has_cell(cells, bit - 8 * at) {
      bit_of(@grid, Cell { row: first.row, x: first.x + bit - 8 * at }) == bit
    }
  }

  store_vector(edit @bytes, at, if keeps { either(cells, vector_at(@bytes, at)) } else { cells })
  prove every bit: Int {
    bit_at(@bytes, bit) == (bit_at(old @bytes, bit) or has_cell(cells, bit - 8 * at))
  }
}

inline fn cells_below(end: Int) -> Vector {
  claim every k in 0..512 { has_cell(result, k) == (k < end) }

  var cells: Vector = [0; 8]
  for k in 0..8 { cells[k] = bits_below(end - 64 * k) }
  cells
}

inline fn both(a: Vector, b: Vector) -> Vector {
  claim every k in 0..512 { has_cell(result, k) == (has_cell(a, k) and has_cell(b, k)) }

  var cells: Vector = [0; 8]
  for k in 0..8 { cells[k] = a[k] & b[k] }
  cells
}

inline fn either(a: Vector, b: Vector) -> Vector {
  claim every k in 0..512 { has_cell(result, k) == (has_cell(a, k) or has_cell(b, k)) }

  var cells: Vector = [0; 8]
  for k in 0..8 { cells[k] = a[k] | b[k] }
  cells
}

inline fn just_one(a: Vector, b: Vector) -> Vector {
  claim every k in 0..512 { has_cell(result, k) == (has_cell(a, k) != has_cell(b, k)) }

  var cells: Vector = [0; 8]
  for k in 0..8 { cells[k] = a[k] ^ b[k] }
  cells
}

inline fn vector_from_bit(words: [u64], bit: Size) -> Vector {
  claim every k in 0..512 { has_cell(result, k) == has_cell(words, bit + k) }

  (part, shift) = (words[bit / 64..bit / 64 + 9], bit % 64)
  var vector: Vector = [0; 8]
  for k in 0..8 {
    invariant every at in 0..64 * k { has_cell(vector, at) == has_cell(words, bit + at) }

    vector[k] = bits_from(part[k], part[k + 1], shift)
  }

  vector
}

// Returns 64 bits of two words, from `shift` on.
inline fn bits_from(low: u64, high: u64, shift: Lane64) -> u64 {
  claim every k in 0..64 {
    has_bit(result, k)
      == if shift + k < 64 { has_bit(low, shift + k) } else { has_bit(high, shift + k - 64) }
  }

  (low >> shift) | ((high <<% 1) <<% (63 - shift))
}

pub fn Volume.add_run(edit self, run: Run) {
  require run.row < @grid.row_count(), run.span.low < run.span.high <= @grid.x.size

  claim @grid == old @grid
  claim every cell: Cell { @has(cell) == ((old self).has(cell) or run.has(cell)) }

  (y, z) = @grid.row_position(run.row)
  start = @row_start(y, z)
  proof row_is_at(@grid, y, z)
  prove start == row_byte(@grid, run.row)
  add_bits(edit @bytes, start, run.span)
  prove every bit in 8 * start + run.span.low..8 * start + run.span.high {
    is_cell_bit(@grid, bit)
  } by {
    prove bit_of(@grid, Cell { row: run.row, x: bit - 8 * start }) == bit
  }
}

// Sets a span of the bits from the byte `start` on.
inline fn add_bits(edit bytes: [u8], start: Size, span: Span) {
  claim every bit in 0..8 * bytes.size {
    bit_at(bytes, bit) == (bit_at(old bytes, bit) or span.has(bit - 8 * start))
  }

  for word in span.low / 64..span.high.ceil_div(64) {
    invariant every bit in 0..8 * bytes.size {
      bit_at(bytes, bit)
        == (bit_at(old bytes, bit) or (span.has(bit - 8 * start) and bit < 8 * start + 64 * word))
    }

    at = start + 8 * word
    store_word(edit bytes, at, word_at(bytes, at) | bitmap.range_mask(word, span.low, span.high))
  }
}

inline fn word_at(bytes: [u8], at: Int) -> u64 {
  claim every k in 0..64 { has_bit(result, k) == bit_at(bytes, 8 * at + k) }

  word = bytes.load_le64(at)
  proof word_has_bits(bytes, at)
  word
}

inline fn store_word(edit bytes: [u8], at: Size, word: u64) {
  claim every bit in 0..8 * bytes.size {
    bit_at(bytes, bit)
      == if 0 <= bit - 8 * at < 64 { has_bit(word, bit - 8 * at) } else { bit_at(old bytes, bit) }
  }

  bytes.store_le64(at, word)
  prove bytes.load_le64(at) == word
  proof word_has_bits(bytes, at)
}

inline fn vector_at(bytes: [u8], at: Size) -> Vector {
  claim at + vector_bytes <= bytes.size
  claim every k in 0..512 { has_cell(result, k) == bit_at(bytes, 8 * at + k) }

  part = bytes[at..at + vector_bytes]
  var words: Vector = [0; 8]
  for k in 0..8 {
    invariant every bit in 0..64 * k { has_cell(words, bit) == bit_at(part, bit) }

    words[k] = word_at(part, 8 * k)
  }

  words
}

inline fn store_vector(edit bytes: [u8], at: Size, words: Vector) {
  claim at + vector_bytes <= bytes.size
  claim every bit in 0..8 * bytes.size {
    bit_at(bytes, bit)
      == if 0 <= bit - 8 * at < 512 {
        has_cell(words, bit - 8 * at)
      } else {
        bit_at(old bytes, bit)
      }
  }

  store_words(edit bytes[at..at + vector_bytes], words)
  prove every bit in 0..512 {
    bit_at(bytes, 8 * at + bit) == bit_at(bytes[at..at + vector_bytes], bit)
  }
}

inline fn store_words(edit part: [u8], words: Vector) {
  require part.size == vector_bytes

  claim every bit in 0..512 { bit_at(part, bit) == has_cell(words, bit) }

  for k in 0..8 {
    invariant every bit in 0..64 * k { bit_at(part, bit) == has_cell(words, bit) }

    store_word(edit part, 8 * k, words[k])
  }
}

// Returns a bit for each word that isn't 0.
inline fn used_words(words: Vector) -> u8 {
  claim every k in 0..64 { has_bit(result, k) == (k < 8 and words[k] != 0) }

  var used: u8 = 0
  for k in 0..8 {
    used |= if words[k] != 0 { u8(1) << k } else { 0 }
  }

  used
}

inline fn is_zero(words: Vector) -> Bool {
  claim result == every k in 0..512 { not has_cell(words, k) }

  used = used_words(words)
  spec word = masks.first_set_bit(used)
  prove if used != 0 {
    has_cell(words, 64 * word + masks.first_set_bit(words[word]))
  }

  used == 0
}

pub simd fn Volume.count(self) -> Size {
  var count = 0
  for word in 0..@bytes.size / 8 { count += @bytes.load_le64(8 * word).count_ones() }
  count
}

// Calls `test` with each longest run in order, until it returns true.
pub inline fn Volume.any_run<E>(self, test: fn(Run) -> Bool fails E) -> Bool fails E {
  var finder = RunFinder {}
  for at in @start..@bytes.size by vector_bytes {
    if finder.any_run(self, at, test) { return true }
  }

  false
}

// Empties the set, and adds each of its longest runs to `runs`, in order.
pub simd fn Volume.take_runs(edit self, edit runs: List<Run>) {
  claim @grid == old @grid, @is_empty()

  var finder = RunFinder {}
  for at in @start..@bytes.size by vector_bytes {
    if finder.open_run is none and is_zero(vector_at(@bytes, at)) { continue }
    _ = finder.any_run(self, at, run => {
      runs.push(run)
      false
    })
  }

  clear_bits(edit @bytes)
}

// A vector that's already clear isn't stored, since memory that's never written costs none.
inline fn clear_bits(edit bytes: [u8]) {
  require bytes.size % vector_bytes == 0

  claim every bit: Int { not bit_at(bytes, bit) }

  for index in 0..bytes.size / vector_bytes {
    invariant every bit in 0..512 * index { not bit_at(bytes, bit) }

    at = vector_bytes * index
    if not is_zero(vector_at(bytes, at)) { store_vector(edit bytes, at, [0; 8]) }
  }
}

// Finds the runs in one vector after another. `open_run` is the first bit of one that hasn't ended.
data RunFinder { open_run: Size? = none }

inline fn RunFinder.any_run<E>(
  edit self,
  cells: Volume,
  at: Size,
  test: fn(Run) -> Bool fails E,
) -> Bool fails E {
  // A run starts or ends at each bit that differs from the one before.
  words = vector_at(cells.bytes, at)
  var edges = vector_at(cells.bytes, at - 8)
  for k in 0..8 { edges[k] = words[k] ^ ((words[k] <<% 1) | (edges[k] >> 63)) }
  edges[0] = words[0] ^ ((words[0] <<% 1) | u64(Int(@open_run is not none)))

  var used = u64(used_words(edges))
  while used != 0 {
    k = used.trailing_zeros()
    used &= used - 1
    var left = edges[k]
    while left != 0 {
      bit = 8 * (at - cells.start) + 64 * k + left.trailing_zeros()
      left &= left - 1
      if @open_run.take() is some(low) {
        if test(cells.run_at(low, bit)) { return true }
      } else {
        @open_run = bit
      }
    }
  }

  false
}

pub inline fn Volume.each_run<E>(self, visit: fn(Run) fails E) fails E {
  _ = @any_run(run => {
    visit(run)
    false
  })
}

inline fn Volume.run_at(self, low_bit: Size, high_bit: Size) -> Run {
  (z, in_layer) = (low_bit / (8 * @layer_bytes), low_bit % (8 * @layer_bytes))
  (y, x) = (in_layer / (8 * @row_bytes), in_layer % (8 * @row_bytes))
  Run { row: @grid.row_at(y, z), span: Span { low: x, high: x + high_bit - low_bit } }
}

pub fn Volume.first_run(self) -> Run? {
  var first: Run? = none
  _ = @any_run(run => {
    first = run
    true
  })

  first
}

// Returns the smallest box that holds all the cells, or none if there aren't any.
pub simd fn Volume.bounds(self) -> Extent? {
  // This lays all the layers over each other, and then all the rows of that.
  var layers = List.filled(@layer_bytes, u8(0)), row = List.filled(@row_bytes, u8(0))
  z = try overlay(@bytes[@start..@start + @grid.z.size * @layer_bytes], edit layers)
  y = try overlay(layers, edit row)
  (first, last) =
    (try row.find_where(byte => byte != 0), try row.find_last_where(byte => byte != 0))
  x = Span { low: 8 * first + row[first].trailing_zeros(), high: 8 * last + row[last].bit_width() }
  Extent { x, y, z }
}

// Adds each of the parts of `bytes` to `all`, and returns the span of those that aren't blank.
inline fn overlay(bytes: [u8], edit all: [u8]) -> Span? {
  var span: Span? = none
  for index in 0..bytes.size / all.size {
    part = bytes[index * all.size..][..all.size]
    var seen: u8 = 0
    for at, byte in part {
      all[at] |= byte
      seen |= byte
    }

    if seen != 0 { span = Span { low: span?.low else index, high: index + 1 } }
  }

  span
}

// True if the run touches or overlaps a cell of the set.
pub inline fn Volume.touches_run(self, run: Run) -> Bool {
  (y, z) = @grid.row_position(run.row)
  rows = NearRows {
    ys: scaled(@grid.y.cells_around(y), @row_bytes, from: 0),
    zs: scaled(@grid.z.cells_around(z), @layer_bytes, from: @start),
  }

  // The clear bits between the rows stand for the cells that are off each end.
  if @has_any(rows, run.span.low - 1, run.span.high + 1) { return true }

  last = @grid.x.size - 1
  @grid.x.is_periodic
    and ((run.span.low == 0 and @has_any(rows, last, last + 1))
      or (run.span.high > last and @has_any(rows, 0, 1)))
}

// Nine rows, each of which starts at the sum of one of `ys` and one of `zs`.
data NearRows { ys: [Size; 3], zs: [Size; 3] }

inline fn scaled(cells: [Size; 3], step: Size, from: Size) -> [Size; 3] {
  [from + cells[0] * step, from + cells[1] * step, from + cells[2] * step]
}

// True if any of the rows has a cell in `from..to`.
inline fn Volume.has_any(self, rows: NearRows, from: Int, to: Int) -> Bool {
  // A word that's read from a byte has at least 57 bits from any bit of that byte on.
  for x in from..to by 56 {
    var cells: u64 = 0
    for z in rows.zs {
      for y in rows.ys { cells |= @bytes.load_le64(z + y + (x >> 3)) }
    }

    if (cells >> (x & 7)) <<% (64 - min(to - x, 56)) != 0 { return true }
  }

  false
}

// True if any cell touches or is one of `other`'s, which has to be on the same grid.
pub fn Volume.touches(self, other: Volume) -> Bool {
  @overlaps(other) or @any_run(run => other.touches_run(run))
}

simd fn Volume.overlaps(self, other: Volume) -> Bool {
  for at in 0..@bytes.size by vector_bytes {
    var shared = vector_at(@bytes, at)
    theirs = vector_at(other.bytes, at)
    for k in 0..8 { shared[k] &= theirs[k] }
    if not is_zero(shared) { return true }
  }

  false
}

// True if each cell of `all` is in just one of the other two, which have no more.
pub spec fn is_split(all: Volume, one: Volume, other: Volume) -> Bool {
  one.grid == all.grid and other.grid == all.grid and every cell: Cell {
    Int(all.has(cell)) == Int(one.has(cell)) + Int(other.has(cell))
  }
}

// Moves some cells that are all joined into `bulk`, in place of what that had. They grow from where
// the cells are densest, so they're usually most of the largest region, but they can stop short of
// any part of that. Returns false, and does nothing, if there are too few cells for this to pay.
pub fn Volume.take_bulk(edit self, edit bulk: Volume) -> Bool {
  require bulk.grid == @grid

  claim @grid == old @grid, bulk.grid == @grid
  claim if result { is_split(old self, bulk, self) } else { self == old self }

  if @count() < 16 + @vector_count / 8 { return false }

  at = @densest_word()
  word = word_at(@bytes, at)
  lane = middle_bit(word)
  seed = u64(1) << lane
  if word & seed == 0 { panic("the densest word has no cells") }
  bulk.bytes.fill(0)
  store_word(edit @bytes, at, word ^ seed)
  store_word(edit bulk.bytes, at, seed)
  prove bit_at(old @bytes, 8 * at + lane)
  prove every bit in 0..8 * @bytes.size {
    bit_at(bulk.bytes, bit) == (bit == 8 * at + lane)
      and bit_at(@bytes, bit) == (bit_at(old @bytes, bit) and bit != 8 * at + lane)
  }

  // Each sweep gains less than the last. When they no longer pay, runs are a quicker way to finish.
  var sweeps = 0
  loop {
    invariant is_split(old self, bulk, self)

    pays = bulk.sweep(edit self, proof_only(old self), is_backward: sweeps % 2 == 1)
    sweeps += 1
    if sweeps >= 2 and not pays { return true }
  }
}

simd fn Volume.densest_word(self) -> Size {
  var best: Size = 0, most = 0
  for at in 0..@bytes.size by 8 {
    count = @bytes.load_le64(at).count_ones()
    if count == 64 { return at }
    if count > most { (best, most) = (at, count) }
  }

  best
}

// Passes over the grid once, moving each run of `rest` that touches this set into it. It doesn't
// look across periodic sides. Returns true if it moved enough to be worth another pass.
simd fn Volume.sweep(
  edit self,
  edit rest: Volume,
  all: ProofOnly<Volume>,
  is_backward: Bool,
) -> Bool {
  proved require is_split(all, self, rest)

  claim is_split(all, self, rest)

  var tried = 0, grown = 0
  for index in 0..@vector_count {
    invariant is_split(all, self, rest)

    at = @start + vector_bytes * (if is_backward { @vector_count - 1 - index } else { index })
    left = vector_at(rest.bytes, at)
    if is_zero(left) { continue }

    tried += 1
    seeds = both(near_cells(@bytes, at, @steps), left)
    if is_zero(seeds) { continue }

    grown += 1
    @move_from(edit rest, all, at, left, runs_with(left, seeds))
  }

  grown > tried / 8 + @vector_count / 64
}

// Moves some of the cells of `left`, which is the vector at `at` in `rest`, into this set.
inline fn Volume.move_from(
  edit self,
  edit rest: Volume,
  all: ProofOnly<Volume>,
  at: Size,
  left: Vector,
  moved: Vector,
) {
  proved require is_split(all, self, rest)
  proved require every k in 0..512 {
    has_cell(left, k) == bit_at(rest.bytes, 8 * at + k)
      and (has_cell(left, k) or not has_cell(moved, k))
  }

  claim is_split(all, self, rest)
  claim every bit in 0..8 * @bytes.size {
    bit_at(@bytes, bit) == (bit_at(old @bytes, bit) or has_cell(moved, bit - 8 * at))
  }

  kept = vector_at(@bytes, at)
  store_vector(edit rest.bytes, at, just_one(left, moved))
  store_vector(edit @bytes, at, either(kept, moved))
  prove every bit in 0..8 * @bytes.size {
    is_moved = has_cell(moved, bit - 8 * at)
    bit_at(@bytes, bit) == (bit_at(old @bytes, bit) or is_moved)
      and bit_at(rest.bytes, bit) == (bit_at(old rest.bytes, bit) and not is_moved)
      and (bit_at(old rest.bytes, bit) or not is_moved)
  }
}

// Does `whole_runs` for each word.
inline fn runs_with(cells: Vector, seeds: Vector) -> Vector {
  claim every k in 0..512 {
    not has_cell(result, k) or has_cell(cells, k) or has_cell(seeds, k)
  }

  var found: Vector = [0; 8]
  for k in 0..8 { found[k] = whole_runs(cells[k], seeds[k]) }
  found
}

// Returns the cells of the vector at `at` that touch a cell of `bytes`.
inline fn near_cells(bytes: [u8], at: Size, steps: Steps) -> Vector {
  // Words from a byte earlier and a byte later have the neighbors at both ends of each word.
  var earlier: Vector = [0; 8], later: Vector = [0; 8]
  for z in 0..3 {
    for y in 0..3 {
      center = at + (z - 1) * steps.z + (y - 1) * steps.y
      (before, after) = (vector_at(bytes, center - 1), vector_at(bytes, center + 1))
      for k in 0..8 {
        (earlier[k], later[k]) = (earlier[k] | before[k], later[k] | after[k])
      }
    }
  }

  var near: Vector = [0; 8]
  for k in 0..8 {
    near[k] = (earlier[k] >> 7)
      | (earlier[k] >> 8)
      | (earlier[k] >> 9)
      | (later[k] <<% 7)
      | (later[k] <<% 8)
      | (later[k] <<% 9)
  }

  near
}

// Returns the runs of `cells` that have a bit of `seeds`, all of which are among `cells`.
inline fn whole_runs(cells: u64, seeds: u64) -> u64 {
  claim result & ~(cells | seeds) == 0

  // A carry runs up from each seed. Going down takes steps that double in length.
  var found = seeds, open = cells
  for doubling in 0..6 {
    found |= open & (found >> (1 << doubling))
    open &= open >> (1 << doubling)
  }

  found | (cells & ((cells +% seeds) ^ cells))
}
