// Finds a Volume's runs, which are its unbroken stretches of cells along x.
part of volume

// True if all of a run's cells are in the set.
pub spec fn Volume.has_run(self, run: Run) -> Bool {
  @grid.has_run(run) and every cell: Cell { not run.has(cell) or @has(cell) }
}

// Calls `test` with each longest run in order, until it returns true.
pub inline fn Volume.any_run<E>(self, test: fn(Run) -> Bool fails E) -> Bool fails E {
  claim if succeeds and result {
    any run: Run { @has_run(run) and test(run) returns true }
  }

  claim if succeeds and not result {
    every cell: Cell {
      not @has(cell) or any run: Run { @has_run(run) and run.has(cell) and test(run) returns false }
    }
  }

  var finder = RunFinder {}, runs = List<Run>()
  for index in 0..@vector_count {
    invariant finder.is_at(self, @start + vector_bytes * index)
    invariant every cell: Cell {
      not @has(cell)
        or bit_of(@grid, cell) >= finder.done(self, @start + vector_bytes * index)
        or any run: Run { @has_run(run) and run.has(cell) and test(run) returns false }
    }

    at = @start + vector_bytes * index
    runs.clear()
    finder.find(self, at, proof_only(finder.done(self, at)), edit runs)
    for run in runs {
      if test(run) { return true }
    }
  }

  false
}

pub fn Volume.first_run(self) -> Run? {
  var first: Run? = none
  _ = @any_run(run => {
    first = run
    true
  })

  first
}

// Empties the set, and replaces `runs` with its longest runs.
pub simd fn Volume.take_runs(edit self, edit runs: List<Run>) {
  claim @grid == old @grid, @is_empty()
  claim @grid.are_in_order(runs)
  claim every cell: Cell { is_in(cell, runs) == (old self).has(cell) }

  var finder = RunFinder {}
  runs.clear()
  for index in 0..@vector_count {
    finder.find(self, @start + vector_bytes * index, proof_only(0), edit runs)
  }

  proof ends_closed(self, finder)
  clear_bits(edit @bytes)
}

// Finds the runs in one vector after another. `open_run` is the first bit of one that hasn't ended,
// counting from the first row.
data RunFinder { open_run: Size? = none }

// Adds the runs that end in the vector at `at`.
inline fn RunFinder.find(
  edit self,
  cells: Volume,
  at: Size,
  from: ProofOnly<Int>,
  edit runs: List<Run>,
) {
  proved require at >= cells.start, @is_at(cells, at), cells.are_runs(runs, from, @done(cells, at))

  claim @is_at(cells, at + vector_bytes),
    cells.are_runs(runs, from, @done(cells, at + vector_bytes))

  edges = edges_at(cells.bytes, at)
  var used = u64(used_words(edges))
  spec var seen = 0
  while used != 0 {
    invariant 0 <= seen <= 8
      and every k in 0..64 { has_bit(used, k) == (seen <= k < 8 and edges[k] != 0) }
    invariant @is_at(cells, at + 8 * seen), cells.are_runs(runs, from, @done(cells, at + 8 * seen))

    k = masks.first_set_bit(used)
    proof passes_over(self, cells, runs, from, 8 * at + 64 * seen, 8 * at + 64 * k)
    used = masks.clear_first_set_bit(used)
    @find_in_word(cells, at + 8 * k, edges[k], from, edit runs)
    spec seen = k + 1
  }

  prove every bit in 64 * seen..512 { not has_cell(edges, bit) }
  proof passes_over(self, cells, runs, from, 8 * at + 64 * seen, 8 * at + 512)
}

inline fn RunFinder.find_in_word(
  edit self,
  cells: Volume,
  at: Size,
  edges: u64,
  from: ProofOnly<Int>,
  edit runs: List<Run>,
) {
  proved require at >= cells.start, @is_at(cells, at), cells.are_runs(runs, from, @done(cells, at))
  proved require every bit in 8 * at..8 * at + 64 {
    has_bit(edges, bit - 8 * at) == is_edge(cells.bytes, bit)
  }

  claim @is_at(cells, at + 8), cells.are_runs(runs, from, @done(cells, at + 8))

  var left = edges
  spec var seen = 0
  while left != 0 {
    invariant 0 <= seen <= 64
      and every k in 0..64 { has_bit(left, k) == (seen <= k and has_bit(edges, k)) }

    k = masks.first_set_bit(left)
    proof passes_over(self, cells, runs, from, 8 * at + seen, 8 * at + k)
    left = masks.clear_first_set_bit(left)
    @cross_edge(cells, 8 * (at - cells.start) + k, from, edit runs)
    spec seen = k + 1
  }

  proof passes_over(self, cells, runs, from, 8 * at + seen, 8 * at + 64)
}

inline fn RunFinder.cross_edge(
  edit self,
  cells: Volume,
  bit: Size,
  from: ProofOnly<Int>,
  edit runs: List<Run>,
) {
  spec edge = 8 * cells.start + bit
  proved require is_edge(cells.bytes, edge),
    @has_seen(cells, edge),
    cells.are_runs(runs, from, @given(cells, edge))

  claim @has_seen(cells, edge + 1), cells.are_runs(runs, from, @given(cells, edge + 1))

  if @open_run.take() is some(low) {
    run = cells.run_at(low, bit)
    runs.push(run)
  } else {
    @open_run = bit
  }
}

inline fn Volume.run_at(self, low_bit: Size, high_bit: Size) -> Run {
  spec low = 8 * @start + low_bit
  spec high = 8 * @start + high_bit
  proved require low < high, every bit in low..high { bit_at(@bytes, bit) }

  claim @grid.has_run(result)
  claim 8 * row_byte(@grid, result.row) + result.span.low == low
  claim 8 * row_byte(@grid, result.row) + result.span.high == high

  (z, in_layer) = (low_bit / (8 * @layer_bytes), low_bit % (8 * @layer_bytes))
  (y, x) = (in_layer / (8 * @row_bytes), in_layer % (8 * @row_bytes))
  row = @grid.row_at(y, z)
  prove bit_at(@bytes, low)
  prove every cell: Cell {
    if @grid.has(cell) and bit_of(@grid, cell) == low { cell.row == row and cell.x == x }
  } by {
    is_found_by_dividing(@grid, cell)
  }

  prove @grid.has(Cell { row, x }) and 8 * row_byte(@grid, row) + x == low
  prove not bit_at(@bytes, 8 * row_byte(@grid, row) + @grid.x.size)
  Run { row, span: Span { low: x, high: x + high_bit - low_bit } }
}
