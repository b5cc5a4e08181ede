// A set of cells as runs along x. Finding which runs touch costs time for each run, and not for
// each cell.
part proofs/runs

import ./grid { Cell, Grid, Run, Span, in_row, is_in }
import ./volume { Volume }

pub type Runs {
  pub readonly grid: Grid,
  pub readonly list: List<Run>,
  row_starts: List<u32>,  // row r's runs are `list[row_starts[r]..row_starts[r + 1]]`
}
  // The runs are in the order of their cells, and two in one row always have a gap between them.
  claim @grid.are_in_order(@list)
  claim @row_starts.size == @grid.rows() + 1, are_row_starts(@row_starts, @list)

// The indexes of two runs that touch.
pub type Pair = (Size, Size)

pub fn Runs.new(grid: Grid) -> Runs {
  claim result.grid == grid, result.list.is_empty()

  Runs { grid, list: [], row_starts: List.filled(grid.row_count() + 1, u32(0)) }
}

// Replaces the runs with those of `cells`, which is left empty.
pub fn Runs.take_from(edit self, edit cells: Volume) {
  require cells.grid == @grid

  claim @grid == old @grid, cells.grid == @grid, cells.is_empty()
  claim every cell: Cell { is_in(cell, @list) == (old cells).has(cell) }

  cells.take_runs(edit @list)
  find_row_starts(@list, proof_only(@grid), edit @row_starts)
}

// The label of the run that has a cell, if each run has one in `labels`.
pub spec fn label_at(cell: Cell, runs: [Run], labels: [u32]) -> Int? {
  opaque

  claim if labels.size == runs.size { (result is not none) == is_in(cell, runs) }
  claim if result is some(label) {
    any index, run in runs { run.has(cell) and labels.get(index) == label }
  }

  Int(try labels.get(try runs.find_where(run => run.has(cell))))
}

pub proof fn has_its_label(runs: Runs, labels: [u32]) {
  require labels.size == runs.list.size

  claim every index, run in runs.list {
    every cell: Cell {
      not run.has(cell) or label_at(cell, runs.list, labels) == Int(labels[index])
    }
  }
}

// Removes the runs whose labels are marked, along with those labels.
pub fn Runs.remove_marked(edit self, edit labels: List<u32>, is_marked: [Bool]) {
  require labels.size == @list.size

  claim @grid == old @grid, labels.size == @list.size
  claim every cell: Cell {
    label = label_at(cell, old @list, old labels)
    label_at(cell, @list, labels)
      == if label is some(set) and is_marked.get(set) == false { label } else { none }
  }

  var kept = 0
  spec var sources = List<Int>()
  for index in 0..@list.size {
    invariant @list.size == old @list.size
      and labels.size == @list.size
      and kept == sources.size <= index

    invariant every at, source in sources {
      0 <= source < index
        and @list[at] == (old @list)[source]
        and labels[at] == (old labels)[source]
        and is_marked.get(labels[at]) == false
    }

    invariant every at in 0..index { is_marked.get((old labels)[at]) != false or sources.has(at) }

    label = labels[index]
    (@list[kept], labels[kept]) = (@list[index], label)
    kept += Int(not is_marked[label])
    spec sources = if is_marked[label] { sources } else { sources + [index] }
  }

  @list.truncate(kept)
  labels.truncate(kept)
  find_row_starts(@list, proof_only(@grid), edit @row_starts)
}

fn find_row_starts(runs: [Run], grid: ProofOnly<Grid>, edit starts: [u32]) {
  proved require grid.are_in_order(runs)

  claim are_row_starts(starts, runs)

  // First each row that has runs says where the next row's start.
  starts.fill(0)
  for index, run in runs {
    invariant every row, start in starts {
      start <= index and (start == 0 or runs[start - 1].row == row - 1)
    }

    invariant every done in 0..index {
      runs[done].row + 1 < starts.size and starts[runs[done].row + 1] > done
    }

    starts[run.row + 1] = u32(index + 1)
  }

  var start: u32 = 0
  for row in 0..starts.size {
    invariant start <= runs.size
      and every index, run in runs { (index < start) == (run.row < row - 1) }

    start = max(start, starts[row])
    starts[row] = start
  }
}

// Which runs to pair a run with: all that touch it, or among its own set, at least the earlier
// ones.
pub type Reach = all | earlier

pub spec fn Runs.first_cell(self, index: Int) -> Cell {
  run = @list.get(index) else return Cell { row: 0, x: 0 }
  Cell { row: run.row, x: run.span.low }
}

pub spec fn Runs.touches(self, a: Int, other: Runs, b: Int) -> Bool {
  0 <= a < @list.size and 0 <= b < other.list.size and @grid.runs_touch(@list[a], other.list[b])
}

pub spec fn Runs.all_touch(self, other: Runs, pairs: [Pair]) -> Bool {
  every pair in pairs { @touches(pair.0, other, pair.1) }
}

// Pairs each run from `first` to the end of its row with the runs of `other` that it touches, and
// returns that end. It replaces what `pairs` had, and may list a pair more than once.
pub inline fn Runs.find_pairs(
  self,
  first: Size,
  other: Runs,
  reach: Reach,
  edit pairs: List<Pair>,
) -> Size {
  proved require other.grid == @grid, reach is :all or other.list == @list

  // It finds every pair that touches, and no other.
  claim first < result <= @list.size, @all_touch(other, pairs)
  claim every a in first..result {
    every b in 0..other.list.size {
      if @touches(a, other, b) and (reach is :all or b < a) { pairs.has((a, b)) }
    }
  }

  row = @list[first].row
  here = Span { low: first, high: @row_starts[row + 1] }
  prove @is_in_row(here, row)
  (y, z) = @grid.row_position(row)
  (ys, zs) = (@grid.y.cells_around(y), @grid.z.cells_around(z))
  pairs.clear()
  for j, near_z in zs {
    if j != 1 and near_z == z { continue }
    for i, near_y in ys {
      invariant every near in 0..@grid.rows() {
        (at_y, at_z) = (near % @grid.y.size, near / @grid.y.size)
        if (is_visited(at_z, zs, j) and ys.has(at_y))
            or (at_z == near_z and is_visited(at_y, ys, i)) {
          @has_row(here, other, near, reach, pairs)
        }
      }

      if i != 1 and near_y == y { continue }
      near = @grid.row_at(near_y, near_z)
      @add_row(here, row, other, near, reach, edit pairs)
    }
  }

  here.high
}

// Pairs the runs `here`, which are in `row`, with those that they touch in the row `near`.
inline fn Runs.add_row(
  self,
  here: Span,
  row: Size,
  other: Runs,
  near: Size,
  reach: Reach,
  edit pairs: List<Pair>,
) {
  proved require other.grid == @grid, reach is :all or other.list == @list
  proved require @is_in_row(here, row), @grid.rows_touch(row, near), @all_touch(other, pairs)

  claim @all_touch(other, pairs),
    (old pairs).is_prefix_of(pairs),
    @has_row(here, other, near, reach, pairs)
  claim every done: Int {
    not @has_row(here, other, done, reach, old pairs) or @has_row(here, other, done, reach, pairs)
  }

  if reach is :earlier and near > row { return }
  there = Span { low: other.row_starts[near], high: other.row_starts[near + 1] }
  prove every b, run in other.list { (run.row == near) == there.has(b) }
  if there.low >= there.high { return }

  (ours, theirs) = (@list[..here.high], other.list[..there.high])
  prove are_apart(ours, here.low) and are_apart(theirs, there.low)
  if reach is :all or near < row { add_overlaps(ours, here.low, theirs, there.low, edit pairs) }
  if not @grid.x.is_periodic { return }

  // Only a first run and a last one can touch across a periodic side.
  prove every a in here.low..here.high {
    (a == here.low or @list[a].span.low > 0)
      and (a == here.high - 1 or @list[a].span.high < @grid.x.size)
  }

  prove every b in there.low..there.high {
    (b == there.low or other.list[b].span.low > 0)
      and (b == there.high - 1 or other.list[b].span.high < @grid.x.size)
  }

  @add_if_touching(here.low, other, there.high - 1, edit pairs)
  @add_if_touching(here.high - 1, other, there.low, edit pairs)
}

inline fn Runs.add_if_touching(self, a: Size, other: Runs, b: Size, edit pairs: List<Pair>) {
  if @grid.x.touches(@list[a].span, other.list[b].span) { pairs.push((a, b)) }
}

// Adds the pairs that overlap or are end to end along x, from two rows of runs.
inline fn add_overlaps(
  ours: [Run],
  our_first: Size,
  theirs: [Run],
  their_first: Size,
  edit pairs: List<Pair>,
) {
  proved require are_apart(ours, our_first), are_apart(theirs, their_first)

  claim (old pairs).is_prefix_of(pairs)
  claim every pair: Pair {
    pairs.has(pair)
      == ((old pairs).has(pair)
        or (our_first <= pair.0 < ours.size
          and their_first <= pair.1 < theirs.size
          and ours[pair.0].span.meets(theirs[pair.1].span)))
  }

  // The run that ends first can't reach the other row's next one, because of the gap before that.
  // Which one that is can't be predicted, so it's not a branch.
  var i = our_first, j = their_first
  while (i < ours.size) & (j < theirs.size) {
    // Each run that has been passed has all its pairs.
    invariant every pair: Pair {
      pairs.has(pair)
        == ((old pairs).has(pair)
          or ((pair.0 < i or pair.1 < j)
            and our_first <= pair.0 < ours.size
            and their_first <= pair.1 < theirs.size
            and ours[pair.0].span.meets(theirs[pair.1].span)))
    }

    (a, b) = (ours[i].span, theirs[j].span)
    if max(a.low, b.low) <= min(a.high, b.high) { pairs.push((i, j)) }
    (i, j) = (i + Int(a.high <= b.high), j + Int(b.high <= a.high))
  }
}
