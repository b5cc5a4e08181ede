// The terms and lemmas that the proofs about regions use.
part of regions

spec fn Footprint.has_run_near(self, region: Int, cells: Volume) -> Bool {
  any cell: Cell {
    label_at(cell, @runs.list, @region_of_run) == region and cells.is_near(cell)
  }
}

// True if a run of one region touches a run of the other.
spec fn runs_link(now: Footprint, before: Footprint, region: Int, parent: Int) -> Bool {
  any a in 0..now.runs.list.size {
    any b in 0..before.runs.list.size {
      now.region_of_run[a] == region
        and before.region_of_run[b] == parent
        and now.runs.touches(a, before.runs, b)
    }
  }
}

proof fn runs_link_by_cells(now: Footprint, before: Footprint, region: Int, parent: Int) {
  require now.runs.grid == before.runs.grid

  claim runs_link(now, before, region, parent) == any cell: Cell {
    label_at(cell, now.runs.list, now.region_of_run) == region and any earlier: Cell {
      label_at(earlier, before.runs.list, before.region_of_run) == parent
        and now.runs.grid.cells_touch(cell, earlier)
    }
  }

  has_its_label(now.runs, now.region_of_run)
  has_its_label(before.runs, before.region_of_run)
  prove every a, one in now.runs.list {
    every b, other in before.runs.list {
      now.runs.touches(a, before.runs, b) == any cell: Cell {
        one.has(cell) and any earlier: Cell {
          other.has(earlier) and now.runs.grid.cells_touch(cell, earlier)
        }
      }
    }
  } by {
    runs_touch_by_cells(now.runs.grid, one, other)
  }
}

// Each of the two cells that touch is either in a run or in a bulk.
proof fn parents_by_kind(found: Regions, region: Int, parent: Int) {
  spec now = found.now
  spec before = found.before
  claim found.has_parent(region, parent)
    == (runs_link(now, before, region, parent)
      or (before.bulk == parent and now.has_run_near(region, before.bulk_cells))
      or (now.bulk == region and before.has_run_near(parent, now.bulk_cells))
      or (now.bulk == region
        and before.bulk == parent
        and any cell: Cell { now.bulk_cells.has(cell) and before.bulk_cells.is_near(cell) }))

  runs_link_by_cells(now, before, region, parent)
}
