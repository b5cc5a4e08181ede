// The terms that the proofs about runs use.
part of runs

spec fn are_row_starts(starts: [u32], runs: [Run]) -> Bool {
  every row, start in starts {
    start <= runs.size and every index, run in runs { (index < start) == (run.row < row) }
  }
}

// True if `pairs` pairs some runs with all that they touch in one row of `other`.
spec fn Runs.has_row(self, here: Span, other: Runs, row: Int, reach: Reach, pairs: [Pair]) -> Bool {
  every a in here.low..here.high {
    every b in 0..other.list.size {
      if other.list[b].row == row and @touches(a, other, b) and (reach is :all or b < a) {
        pairs.has((a, b))
      }
    }
  }
}

// True if it's among the first `count` of `cells`, leaving out any that stand in for the middle
// one.
spec fn is_visited(cell: Int, cells: [Size; 3], count: Int) -> Bool {
  if cell == cells[1] {
    count > 1
  } else {
    (count > 0 and cell == cells[0]) or (count > 2 and cell == cells[2])
  }
}

// True if there are some runs with these indexes, which are all in the row.
spec fn Runs.is_in_row(self, indexes: Span, row: Int) -> Bool {
  indexes.low < indexes.high <= @list.size
    and every at in indexes.low..indexes.high { @list[at].row == row }
}

// True if the runs from `first` on have cells, and gaps between them.
spec fn are_apart(runs: [Run], first: Int) -> Bool {
  first >= 0 and every j in first..runs.size {
    runs[j].span.low < runs[j].span.high
      and every i in first..j { runs[i].span.high < runs[j].span.low }
  }
}
