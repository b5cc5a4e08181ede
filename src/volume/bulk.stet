// Grows the bulk, which is most of a snapshot's largest region, by sweeping over a Volume a vector
// at a time.
part of volume

// A sweep takes time for each of the grid's vectors, while joining runs takes time for each run.
// These numbers choose between the two ways. They were tuned on the load of bench/make_load.py, and
// only affect the speed, since runs join up whatever the sweeps leave.

// There's no bulk unless the set has this many cells, and one more for every so many vectors. With
// fewer, it has so few runs that two sweeps would cost more than they save.
const least_bulk_cells = 16
const vectors_per_bulk_cell = 8

// Another sweep has to pay for the vectors that it tries, which are those that have cells left, and
// for passing over the whole grid. So the last one has to have grown in one of every so many of
// each.
const tries_per_gain = 8
const vectors_per_gain = 64

// True if no two cells of the set that touch are on opposite sides of a division of the grid.
pub spec fn Volume.is_uncut_by(self, side: SpecSet<Cell>) -> Bool {
  every a: Cell {
    every b: Cell {
      if @has(a) and @has(b) and @grid.cells_touch(a, b) { side.has(a) == side.has(b) }
    }
  }
}

// True if a chain of touching cells of the set leads from one cell to the other. That's so just
// when any division that parts them also parts two cells that touch.
pub spec fn Volume.joins(self, a: Cell, b: Cell) -> Bool {
  every side: SpecSet<Cell> { not @is_uncut_by(side) or side.has(a) == side.has(b) }
}

// True if each cell of `all` is in just one of the other two, which have no more.
pub spec fn is_split(all: Volume, one: Volume, other: Volume) -> Bool {
  one.grid == all.grid and other.grid == all.grid and every cell: Cell {
    Int(all.has(cell)) == Int(one.has(cell)) + Int(other.has(cell))
  }
}

// Moves some cells that are all joined into `bulk`, in place of what that had. They grow from where
// the cells are densest, so they're usually most of the largest region, but they can stop short of
// any part of that. Returns false, and does nothing, if there are too few cells for this to pay.
pub fn Volume.take_bulk(edit self, edit bulk: Volume) -> Bool {
  require bulk.grid == @grid

  claim @grid == old @grid, bulk.grid == @grid
  claim if result { is_split(old self, bulk, self) } else { self == old self }

  claim if result {
    every a: Cell {
      every b: Cell {
        if bulk.has(a) and bulk.has(b) { (old self).joins(a, b) }
      }
    }
  }

  if @count() < least_bulk_cells + @vector_count / vectors_per_bulk_cell { return false }

  at = @densest_word()
  word = word_at(@bytes, at)
  lane = middle_bit(word)
  seed = u64(1) << lane
  if word & seed == 0 { panic("the densest word has no cells") }
  bulk.bytes.fill(0)
  store_word(edit @bytes, at, word ^ seed)
  store_word(edit bulk.bytes, at, seed)
  prove bit_at(old @bytes, 8 * at + lane)
  prove every bit in 0..8 * @bytes.size {
    bit_at(bulk.bytes, bit) == (bit == 8 * at + lane)
      and bit_at(@bytes, bit) == (bit_at(old @bytes, bit) and bit != 8 * at + lane)
  }

  spec origin = cell_at(@grid, 8 * at + lane)
  proof bits_are_found(@grid)

  // Each sweep gains less than the last. When they no longer pay, runs are a quicker way to finish.
  var sweeps = 0
  loop {
    pays =
      bulk.sweep(edit self, proof_only(old self), proof_only(origin), is_backward: sweeps % 2 == 1)
    sweeps += 1
    if sweeps >= 2 and not pays { return true }
  }
}

simd fn Volume.densest_word(self) -> Size {
  var best: Size = 0, most = 0
  for at in 0..@bytes.size by 8 {
    count = @bytes.load_le64(at).count_ones()
    if count == 64 { return at }
    if count > most { (best, most) = (at, count) }
  }

  best
}

// Passes over the grid once, moving each run of `rest` that touches this set into it. It doesn't
// look across periodic sides. Returns true if it moved enough to be worth another pass.
simd fn Volume.sweep(
  edit self,
  edit rest: Volume,
  all: ProofOnly<Volume>,
  origin: ProofOnly<Cell>,
  is_backward: Bool,
) -> Bool {
  proved require is_split(all, self, rest), is_grown(all, origin, self)

  claim is_split(all, self, rest), is_grown(all, origin, self)

  var tried = 0, grown = 0
  for index in 0..@vector_count {
    invariant is_split(all, self, rest), is_grown(all, origin, self)

    at = @start + vector_bytes * (if is_backward { @vector_count - 1 - index } else { index })
    left = vector_at(rest.bytes, at)
    if is_zero(left) { continue }

    tried += 1
    seeds = both(near_cells(@bytes, at, @steps), left)
    if is_zero(seeds) { continue }

    grown += 1
    moved = runs_with(left, seeds)
    proof moved_are_joined(all, origin, self, rest, at, left, seeds, moved)
    @move_from(edit rest, all, at, left, moved)
    proof bits_are_found(@grid)
  }

  grown > tried / tries_per_gain + @vector_count / vectors_per_gain
}

// Moves some of the cells of `left`, which is the vector at `at` in `rest`, into this set.
inline fn Volume.move_from(
  edit self,
  edit rest: Volume,
  all: ProofOnly<Volume>,
  at: Size,
  left: Vector,
  moved: Vector,
) {
  proved require is_split(all, self, rest)
  proved require every k in 0..512 {
    has_cell(left, k) == bit_at(rest.bytes, 8 * at + k)
      and (has_cell(left, k) or not has_cell(moved, k))
  }

  claim is_split(all, self, rest)
  claim every bit in 0..8 * @bytes.size {
    bit_at(@bytes, bit) == (bit_at(old @bytes, bit) or has_cell(moved, bit - 8 * at))
  }

  kept = vector_at(@bytes, at)
  store_vector(edit rest.bytes, at, just_one(left, moved))
  store_vector(edit @bytes, at, either(kept, moved))
  prove every bit in 0..8 * @bytes.size {
    is_moved = has_cell(moved, bit - 8 * at)
    bit_at(@bytes, bit) == (bit_at(old @bytes, bit) or is_moved)
      and bit_at(rest.bytes, bit) == (bit_at(old rest.bytes, bit) and not is_moved)
      and (bit_at(old rest.bytes, bit) or not is_moved)
  }
}

// Returns the cells of the vector at `at` that touch a cell of `bytes`.
inline fn near_cells(bytes: [u8], at: Size, steps: Steps) -> Vector {
  claim every k in 0..512 { has_cell(result, k) == is_beside(bytes, steps, 8 * at + k) }

  // Words from a byte earlier and a byte later have the neighbors at both ends of each word.
  (earlier, later) = (rows_at(bytes, at - 1, steps), rows_at(bytes, at + 1, steps))
  var near: Vector = [0; 8]
  for k in 0..8 { near[k] = widened(earlier[k], later[k]) }

  near
}

// Lays the vector at `at` and those of the eight rows around it over each other.
inline fn rows_at(bytes: [u8], at: Size, steps: Steps) -> Vector {
  claim every k in 0..512 { has_cell(result, k) == is_in_rows(bytes, steps, 8 * at + k) }

  either(
    either(layer_at(bytes, at - steps.z, steps), layer_at(bytes, at, steps)),
    layer_at(bytes, at + steps.z, steps),
  )
}

inline fn layer_at(bytes: [u8], at: Size, steps: Steps) -> Vector {
  claim every k in 0..512 { has_cell(result, k) == is_in_layer(bytes, steps, 8 * at + k) }

  either(
    either(vector_at(bytes, at - steps.y), vector_at(bytes, at)),
    vector_at(bytes, at + steps.y),
  )
}
