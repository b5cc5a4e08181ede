// A set of cells with one bit for each, laid out so that many cells' neighbors can be found at
// once.
//
// Each row starts on a byte and ends with at least one clear bit, each layer ends with a clear row,
// and there's a clear margin around the whole. So a cell's neighbors are at fixed distances from
// it, and one that's off the grid is never in the set.
import ./bitmap { bits_below, middle_bit }
import ./grid { Extent, Grid, Length, Run, Span }

// Sweeps work on a vector of eight words at a time.
const vector_bytes = 64

type Vector = [u64; 8]

// How many bytes away a cell's neighbors are. It's 0 along an axis that has only one cell.
data Steps { y: Size, z: Size }

pub type Volume {
  grid: Grid,
  row_bytes: Length,
  layer_bytes: Length,
  steps: Steps,
  start: Size,  // where the first row is in `bytes`
  vector_count: Size,
  bytes: List<u8>,
}

pub fn Volume.new(grid: Grid) -> Volume {
  row_bytes = grid.x.size / 8 + 1
  layer_bytes = row_bytes * (grid.y.size + Int(grid.y.size > 1))
  steps = Steps {
    y: if grid.y.size > 1 { row_bytes } else { 0 },
    z: if grid.z.size > 1 { layer_bytes } else { 0 },
  }

  start = (steps.y + steps.z + vector_bytes).round_up(vector_bytes)
  vector_count = (layer_bytes * grid.z.size).ceil_div(vector_bytes)
  bytes = List.filled(2 * start + vector_count * vector_bytes, u8(0))
  Volume { grid, row_bytes, layer_bytes, steps, start, vector_count, bytes }
}

// `words` has a bit for each cell, in the file's order.
pub fn Volume.of(words: [u64], grid: Grid) -> Volume {
  var cells = Volume(grid)
  cells.add_words(0, words)
  cells
}

fn Volume.row_start(self, y: Size, z: Size) -> Size { @start + z * @layer_bytes + y * @row_bytes }

// Adds the cells whose bits are set in `words`, which start at the cell `first` in the file's
// order. The set can't have any cell from there on yet.
pub simd fn Volume.add_words(edit self, first: Size, words: [u64]) {
  // With a margin, a vector can be read from any bit near the words.
  var padded = List.filled(words.size + 2 * 9, u64(0))
  padded[9..9 + words.size].copy_from(words)

  width = @grid.x.size
  var last_cells: Vector = [0; 8]  // those that a row has in its last vector
  for k in 0..8 { last_cells[k] = bits_below((width - 1) % 512 + 1 - 64 * k) }

  end = min(first + 64 * words.size, @grid.cell_count())
  var (y, z) = @grid.row_position(first / width)
  for row_first in first / width * width..end by width {
    for x in max(first - row_first, 0) / 512 * 512..min(end - row_first, width) by 512 {
      var cells = vector_from_bit(padded, 9 * 64 + row_first + x - first)
      if x + 512 >= width {
        for k in 0..8 { cells[k] &= last_cells[k] }
      }

      // Only the first vector can have cells already, and reading what was just stored is slow.
      at = @row_start(y, z) + x / 8
      if row_first + x < first {
        earlier = vector_at(@bytes, at)
        for k in 0..8 { cells[k] |= earlier[k] }
      }

      store_vector(edit @bytes, at, cells)
    }

    (y, z) = if y + 1 < @grid.y.size { (y + 1, z) } else { (0, z + 1) }
  }
}

inline fn vector_from_bit(words: [u64], bit: Size) -> Vector {
  (part, shift) = (words[bit / 64..bit / 64 + 9], bit % 64)
  var vector: Vector = [0; 8]
  for k in 0..8 {
    vector[k] = (part[k] >> shift) | ((part[k + 1] <<% 1) <<% (63 - shift))
  }

  vector
}

pub fn Volume.add_run(edit self, run: Run) {
  (y, z) = @grid.row_position(run.row)
  start = @row_start(y, z)
  for word in run.span.low / 64..run.span.high.ceil_div(64) {
    at = start + 8 * word
    cells = bitmap.range_mask(word, run.span.low, run.span.high)
    @bytes.store_le64(at, @bytes.load_le64(at) | cells)
  }
}

inline fn vector_at(bytes: [u8], at: Size) -> Vector {
  part = bytes[at..at + vector_bytes]
  var words: Vector = [0; 8]
  for k in 0..8 { words[k] = part.load_le64(8 * k) }
  words
}

inline fn store_vector(edit bytes: [u8], at: Size, words: Vector) {
  edit part = bytes[at..at + vector_bytes]
  for k in 0..8 { part.store_le64(8 * k, words[k]) }
}

// Returns a bit for each word that isn't 0.
inline fn used_words(words: Vector) -> u8 {
  var used: u8 = 0
  for k in 0..8 {
    used |= if words[k] != 0 { u8(1) << k } else { 0 }
  }

  used
}

inline fn is_zero(words: Vector) -> Bool { used_words(words) == 0 }

pub simd fn Volume.count(self) -> Size {
  var count = 0
  for word in 0..@bytes.size / 8 { count += @bytes.load_le64(8 * word).count_ones() }
  count
}

// Calls `test` with each longest run in order, until it returns true.
pub inline fn Volume.any_run<E>(self, test: fn(Run) -> Bool fails E) -> Bool fails E {
  var finder = RunFinder {}
  for at in @start..@bytes.size by vector_bytes {
    if finder.any_run(self, at, test) { return true }
  }

  false
}

// Empties the set, and adds each of its longest runs to `runs`, in order.
pub simd fn Volume.take_runs(edit self, edit runs: List<Run>) {
  var finder = RunFinder {}
  for at in @start..@bytes.size by vector_bytes {
    if finder.open_run is none and is_zero(vector_at(@bytes, at)) { continue }
    _ = finder.any_run(self, at, run => {
      runs.push(run)
      false
    })

    store_vector(edit @bytes, at, [0; 8])
  }
}

// Finds the runs in one vector after another. `open_run` is the first bit of one that hasn't ended.
data RunFinder { open_run: Size? = none }

inline fn RunFinder.any_run<E>(
  edit self,
  cells: Volume,
  at: Size,
  test: fn(Run) -> Bool fails E,
) -> Bool fails E {
  // A run starts or ends at each bit that differs from the one before.
  words = vector_at(cells.bytes, at)
  var edges = vector_at(cells.bytes, at - 8)
  for k in 0..8 { edges[k] = words[k] ^ ((words[k] <<% 1) | (edges[k] >> 63)) }
  edges[0] = words[0] ^ ((words[0] <<% 1) | u64(Int(@open_run is not none)))

  var used = u64(used_words(edges))
  while used != 0 {
    k = used.trailing_zeros()
    used &= used - 1
    var left = edges[k]
    while left != 0 {
      bit = 8 * (at - cells.start) + 64 * k + left.trailing_zeros()
      left &= left - 1
      if @open_run.take() is some(low) {
        if test(cells.run_at(low, bit)) { return true }
      } else {
        @open_run = bit
      }
    }
  }

  false
}

pub inline fn Volume.each_run<E>(self, visit: fn(Run) fails E) fails E {
  _ = @any_run(run => {
    visit(run)
    false
  })
}

inline fn Volume.run_at(self, low_bit: Size, high_bit: Size) -> Run {
  (z, in_layer) = (low_bit / (8 * @layer_bytes), low_bit % (8 * @layer_bytes))
  (y, x) = (in_layer / (8 * @row_bytes), in_layer % (8 * @row_bytes))
  Run { row: @grid.row_at(y, z), span: Span { low: x, high: x + high_bit - low_bit } }
}

pub fn Volume.first_run(self) -> Run? {
  var first: Run? = none
  _ = @any_run(run => {
    first = run
    true
  })

  first
}

// Returns the smallest box that holds all the cells, or none if there aren't any.
pub simd fn Volume.bounds(self) -> Extent? {
  // This lays all the layers over each other, and then all the rows of that.
  var layers = List.filled(@layer_bytes, u8(0)), row = List.filled(@row_bytes, u8(0))
  z = try overlay(@bytes[@start..@start + @grid.z.size * @layer_bytes], edit layers)
  y = try overlay(layers, edit row)
  (first, last) =
    (try row.find_where(byte => byte != 0), try row.find_last_where(byte => byte != 0))
  x = Span { low: 8 * first + row[first].trailing_zeros(), high: 8 * last + row[last].bit_width() }
  Extent { x, y, z }
}

// Adds each of the parts of `bytes` to `all`, and returns the span of those that aren't blank.
inline fn overlay(bytes: [u8], edit all: [u8]) -> Span? {
  var span: Span? = none
  for index in 0..bytes.size / all.size {
    part = bytes[index * all.size..][..all.size]
    var seen: u8 = 0
    for at, byte in part {
      all[at] |= byte
      seen |= byte
    }

    if seen != 0 { span = Span { low: span?.low else index, high: index + 1 } }
  }

  span
}

// True if the run touches or overlaps a cell of the set.
pub inline fn Volume.touches_run(self, run: Run) -> Bool {
  (y, z) = @grid.row_position(run.row)
  rows = NearRows {
    ys: scaled(@grid.y.cells_around(y), @row_bytes, from: 0),
    zs: scaled(@grid.z.cells_around(z), @layer_bytes, from: @start),
  }

  // The clear bits between the rows stand for the cells that are off each end.
  if @has_any(rows, run.span.low - 1, run.span.high + 1) { return true }

  last = @grid.x.size - 1
  @grid.x.is_periodic
    and ((run.span.low == 0 and @has_any(rows, last, last + 1))
      or (run.span.high > last and @has_any(rows, 0, 1)))
}

// Nine rows, each of which starts at the sum of one of `ys` and one of `zs`.
data NearRows { ys: [Size; 3], zs: [Size; 3] }

inline fn scaled(cells: [Size; 3], step: Size, from: Size) -> [Size; 3] {
  [from + cells[0] * step, from + cells[1] * step, from + cells[2] * step]
}

// True if any of the rows has a cell in `from..to`.
inline fn Volume.has_any(self, rows: NearRows, from: Int, to: Int) -> Bool {
  // A word that's read from a byte has at least 57 bits from any bit of that byte on.
  for x in from..to by 56 {
    var cells: u64 = 0
    for z in rows.zs {
      for y in rows.ys { cells |= @bytes.load_le64(z + y + (x >> 3)) }
    }

    if (cells >> (x & 7)) <<% (64 - min(to - x, 56)) != 0 { return true }
  }

  false
}

// True if any cell touches or is one of `other`'s, which has to be on the same grid.
pub fn Volume.touches(self, other: Volume) -> Bool {
  @overlaps(other) or @any_run(run => other.touches_run(run))
}

simd fn Volume.overlaps(self, other: Volume) -> Bool {
  for at in 0..@bytes.size by vector_bytes {
    var shared = vector_at(@bytes, at)
    theirs = vector_at(other.bytes, at)
    for k in 0..8 { shared[k] &= theirs[k] }
    if not is_zero(shared) { return true }
  }

  false
}

// Moves some cells that are all joined into `bulk`, in place of what that had. They grow from where
// the cells are densest, so they're usually most of the largest region, but they can stop short of
// any part of that. Returns false, and does nothing, if there are too few cells for this to pay.
pub fn Volume.take_bulk(edit self, edit bulk: Volume) -> Bool {
  if @count() < 16 + @vector_count / 8 { return false }

  bulk.bytes.fill(0)
  at = @densest_word()
  word = @bytes.load_le64(at)
  seed = u64(1) << middle_bit(word)
  @bytes.store_le64(at, word ^ seed)
  bulk.bytes.store_le64(at, seed)

  // Each sweep gains less than the last. When they no longer pay, runs are a quicker way to finish.
  var sweeps = 0
  loop {
    pays = bulk.sweep(edit @bytes, is_backward: sweeps % 2 == 1)
    sweeps += 1
    if sweeps >= 2 and not pays { return true }
  }
}

simd fn Volume.densest_word(self) -> Size {
  var best: Size = 0, most = 0
  for at in 0..@bytes.size by 8 {
    count = @bytes.load_le64(at).count_ones()
    if count == 64 { return at }
    if count > most { (best, most) = (at, count) }
  }

  best
}

// Passes over the grid once, moving each run of `rest` that touches this set into it. It doesn't
// look across periodic sides. Returns true if it moved enough to be worth another pass.
simd fn Volume.sweep(edit self, edit rest: [u8], is_backward: Bool) -> Bool {
  var tried = 0, grown = 0
  for index in 0..@vector_count {
    at = @start + vector_bytes * (if is_backward { @vector_count - 1 - index } else { index })
    var left = vector_at(rest, at)
    if is_zero(left) { continue }

    tried += 1
    var moved = near_cells(@bytes, at, @steps)
    for k in 0..8 { moved[k] &= left[k] }
    if is_zero(moved) { continue }

    grown += 1
    var kept = vector_at(@bytes, at)
    for k in 0..8 { moved[k] = whole_runs(left[k], moved[k]) }
    for k in 0..8 {
      (left[k], kept[k]) = (left[k] ^ moved[k], kept[k] | moved[k])
    }

    store_vector(edit rest, at, left)
    store_vector(edit @bytes, at, kept)
  }

  grown > tried / 8 + @vector_count / 64
}

// Returns the cells of the vector at `at` that touch a cell of `bytes`.
inline fn near_cells(bytes: [u8], at: Size, steps: Steps) -> Vector {
  // Words from a byte earlier and a byte later have the neighbors at both ends of each word.
  var earlier: Vector = [0; 8], later: Vector = [0; 8]
  for z in 0..3 {
    for y in 0..3 {
      center = at + (z - 1) * steps.z + (y - 1) * steps.y
      (before, after) = (vector_at(bytes, center - 1), vector_at(bytes, center + 1))
      for k in 0..8 {
        (earlier[k], later[k]) = (earlier[k] | before[k], later[k] | after[k])
      }
    }
  }

  var near: Vector = [0; 8]
  for k in 0..8 {
    near[k] = (earlier[k] >> 7)
      | (earlier[k] >> 8)
      | (earlier[k] >> 9)
      | (later[k] <<% 7)
      | (later[k] <<% 8)
      | (later[k] <<% 9)
  }

  near
}

// Returns the runs of `cells` that have a bit of `seeds`, all of which are among `cells`.
inline fn whole_runs(cells: u64, seeds: u64) -> u64 {
  // A carry runs up from each seed. Going down takes steps that double in length.
  var found = seeds, open = cells
  for doubling in 0..6 {
    found |= open & (found >> (1 << doubling))
    open &= open >> (1 << doubling)
  }

  found | (cells & ((cells +% seeds) ^ cells))
}
