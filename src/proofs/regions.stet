// The terms and lemmas that the proofs about regions use.
part of regions

spec fn Footprint.has_run_near(self, region: Int, cells: Volume) -> Bool {
  any cell: Cell {
    label_at(cell, @runs.list, @region_of_run) == region and cells.is_near(cell)
  }
}

// True if a run of one region touches a run of the other.
spec fn runs_link(now: Footprint, before: Footprint, region: Int, parent: Int) -> Bool {
  any a in 0..now.runs.list.size {
    any b in 0..before.runs.list.size {
      now.region_of_run[a] == region
        and before.region_of_run[b] == parent
        and now.runs.touches(a, before.runs, b)
    }
  }
}

proof fn runs_link_by_cells(now: Footprint, before: Footprint, region: Int, parent: Int) {
  require now.runs.grid == before.runs.grid

  claim runs_link(now, before, region, parent) == any cell: Cell {
    label_at(cell, now.runs.list, now.region_of_run) == region and any earlier: Cell {
      label_at(earlier, before.runs.list, before.region_of_run) == parent
        and now.runs.grid.cells_touch(cell, earlier)
    }
  }

  has_its_label(now.runs, now.region_of_run)
  has_its_label(before.runs, before.region_of_run)
  prove every a, one in now.runs.list {
    every b, other in before.runs.list {
      now.runs.touches(a, before.runs, b) == any cell: Cell {
        one.has(cell) and any earlier: Cell {
          other.has(earlier) and now.runs.grid.cells_touch(cell, earlier)
        }
      }
    }
  } by {
    runs_touch_by_cells(now.runs.grid, one, other)
  }
}

// Each of the two cells that touch is either in a run or in a bulk.
proof fn parents_by_kind(found: Regions, region: Int, parent: Int) {
  spec now = found.now
  spec before = found.before
  claim found.has_parent(region, parent)
    == (runs_link(now, before, region, parent)
      or (before.bulk == parent and now.has_run_near(region, before.bulk_cells))
      or (now.bulk == region and before.has_run_near(parent, now.bulk_cells))
      or (now.bulk == region
        and before.bulk == parent
        and any cell: Cell { now.bulk_cells.has(cell) and before.bulk_cells.is_near(cell) }))

  runs_link_by_cells(now, before, region, parent)
}

// True if the two have the same cells, grouped in the same way, whatever the regions' numbers are.
spec fn Footprint.groups_like(self, other: Footprint) -> Bool {
  (every cell: Cell {
    (@region_at(cell) is none) == (other.region_at(cell) is none)
  })
    and every a: Cell {
      every b: Cell {
        (@region_at(a) == @region_at(b)) == (other.region_at(a) == other.region_at(b))
      }
    }
}

spec fn has_runs(bad: Volume, runs: Runs) -> Bool {
  bad.grid == runs.grid and every cell: Cell { not is_in(cell, runs.list) or bad.has(cell) }
}

spec fn are_labeled(bad: Volume, runs: [Run], labels: [u32]) -> Bool {
  every a: Cell {
    every b: Cell {
      are_grouped(bad, a, label_at(a, runs, labels), b, label_at(b, runs, labels))
    }
  }
}

spec fn is_one_piece(bad: Volume, cells: Volume) -> Bool {
  every a: Cell {
    every b: Cell {
      if cells.has(a) and cells.has(b) { bad.joins(a, b) }
    }
  }
}

// True if following the pointers from each run leads to its item of `firsts`.
spec fn leads_to(earlier: [u32], firsts: [Int]) -> Bool {
  earlier.size == firsts.size and every run in 0..firsts.size {
    earlier[run] <= run
      and 0 <= firsts[run] <= run
      and firsts[earlier[run]] == firsts[run]
      and (earlier[run] < run or firsts[run] == run)
  }
}

// True if each run is joined to the first of its set.
spec fn are_joined(bad: Volume, runs: Runs, firsts: [Int]) -> Bool {
  firsts.size == runs.list.size
    and every run, first in firsts { bad.joins(runs.first_cell(run), runs.first_cell(first)) }
}

// True if runs that were in one set still are.
spec fn keeps_sets(before: [Int], after: [Int]) -> Bool {
  before.size == after.size and every a in 0..after.size {
    every b in 0..after.size { before[a] != before[b] or after[a] == after[b] }
  }
}

// True if the same runs share a label in both.
spec fn are_alike(before: [u32], after: [u32]) -> Bool {
  before.size == after.size and every a in 0..after.size {
    every b in 0..after.size { (before[a] == before[b]) == (after[a] == after[b]) }
  }
}

proof fn run_is_joined(bad: Volume, runs: Runs, index: Int) {
  require has_runs(bad, runs), 0 <= index < runs.list.size

  claim every cell: Cell {
    not runs.list[index].has(cell) or bad.joins(runs.first_cell(index), cell)
  } by {
    if runs.list[index].has(cell) { start_joins(bad, runs.list[index], cell.x) }
  }
}

proof fn start_joins(bad: Volume, run: Run, x: Int) {
  require run.span.has(x), every cell: Cell { not run.has(cell) or bad.has(cell) }
  decreases x

  claim bad.joins(Cell { row: run.row, x: run.span.low }, Cell { row: run.row, x })

  if x > run.span.low { start_joins(bad, run, x - 1) }
}

proof fn touching_runs_join(bad: Volume, runs: Runs, a: Int, b: Int) {
  require has_runs(bad, runs), runs.touches(a, runs, b)

  claim bad.joins(runs.first_cell(a), runs.first_cell(b))

  runs_touch_by_cells(runs.grid, runs.list[a], runs.list[b])
  run_is_joined(bad, runs, a)
  run_is_joined(bad, runs, b)
}

// Sets of runs that are joined, and that touch no run of another set, are regions.
proof fn sets_are_regions(bad: Volume, runs: Runs, firsts: [Int], labels: [u32]) {
  require has_runs(bad, runs), are_joined(bad, runs, firsts), labels.size == firsts.size
  require every a in 0..labels.size {
    every b in 0..a { not runs.touches(a, runs, b) or firsts[a] == firsts[b] }
  }

  require every a in 0..labels.size {
    every b in 0..labels.size { (labels[a] == labels[b]) == (firsts[a] == firsts[b]) }
  }

  claim are_labeled(bad, runs.list, labels)

  prove every i, one in runs.list {
    every j, other in runs.list {
      every a: Cell {
        every b: Cell {
          if one.has(a) and other.has(b) { are_grouped(bad, a, Int(labels[i]), b, Int(labels[j])) }
        }
      }
    }
  } by {
    run_is_joined(bad, runs, i)
    run_is_joined(bad, runs, j)
  }
}

proof fn same_sets(runs: Runs, before: [u32], after: [u32]) {
  require before.size == runs.list.size, are_alike(before, after)

  claim every a: Cell {
    every b: Cell {
      (label_at(a, runs.list, before) == label_at(b, runs.list, before))
        == (label_at(a, runs.list, after) == label_at(b, runs.list, after))
    }
  }
}

// With the sets that touch it, the bulk is still one piece, and none of the other sets touches it.
proof fn grows_whole(
  bad: Volume,
  bulk: Volume,
  grown: Volume,
  runs: Runs,
  labels: [u32],
  is_joined: [Bool],
) {
  require bulk.grid == runs.grid,
    grown.grid == runs.grid,
    labels.size == runs.list.size,
    has_runs(bad, runs)
  require every cell: Cell { not bulk.has(cell) or bad.has(cell) }
  require are_labeled(bad, runs.list, labels), is_one_piece(bad, bulk)
  require every set, is_found in is_joined {
    is_found == any cell: Cell {
      label_at(cell, runs.list, labels) == set and bulk.is_near(cell)
    }
  }

  require every cell: Cell {
    grown.has(cell)
      == (bulk.has(cell)
        or (label_at(cell, runs.list, labels) is some(set) and is_joined.get(set) == true))
  }

  claim is_one_piece(bad, grown)
  claim every cell: Cell {
    if label_at(cell, runs.list, labels) is some(set) and is_joined.get(set) == false {
      not grown.is_near(cell)
    }
  }

  prove every cell: Cell {
    if grown.has(cell) {
      any inner: Cell { bulk.has(inner) and bad.joins(cell, inner) }
    }
  }
}
