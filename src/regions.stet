// Joins the runs of bad cells that touch into regions.
import graph { UnionFind }
import ./bitmap { Bitmap }
import ./grid { Extent, Grid }
import ./runs { Run, Runs }

pub data Region { cell_count: Size, bounds: Extent }

// Regions are in the order of their first cells.
pub type Regions {
  pub readonly list: List<Region>,
  pub readonly runs: Runs,
  pub readonly region_of_run: List<Size>,
  grouped: List<Run>,  // the runs again, with each region's together
  group_starts: List<Size>,
}

pub fn Regions.of(cells: Bitmap, grid: Grid) -> Regions {
  bad_runs = Runs.of(cells, grid)
  var joined = UnionFind()
  bad_runs.each_inner_contact(grid, (a, b) => { _ = joined.union(a, b) })

  var list = List<Region>(), region_of_run = List<Size>()
  for index, run in bad_runs.list {
    extent = grid.extent_of(run.row, run.span)

    // A set's root is its lowest index, so it has been given its region before the rest come.
    root = joined.find(index)
    if root == index {
      region_of_run.push(list.size)
      list.push(Region { cell_count: run.span.size(), bounds: extent })
    } else {
      region_of_run.push(region_of_run[root])
      edit region = list[region_of_run[root]]
      region.cell_count += run.span.size()
      region.bounds = region.bounds.hull(extent)
    }
  }

  (grouped, group_starts) = group(bad_runs.list, region_of_run, list.size)
  Regions { list, runs: bad_runs, region_of_run, grouped, group_starts }
}

// A counting sort by region. It also returns where each region's runs start, and the last end.
fn group(list: [Run], region_of_run: [Size], region_count: Size) -> (List<Run>, List<Size>) {
  var starts = List<Size>.filled(region_count + 1, 0)
  for region in region_of_run { starts[region] += 1 }
  for region in 0..region_count { starts[region + 1] += starts[region] }

  // Each group is filled from its end, which leaves its entry at its start.
  var grouped = copy list
  for index, run in reverse list {
    starts[region_of_run[index]] -= 1
    grouped[starts[region_of_run[index]]] = run
  }

  (grouped, starts)
}

// Returns a region's runs, in the order of their cells.
pub fn Regions.runs_of(self, region: Size) -> [Run] {
  @grouped[@group_starts[region]..@group_starts[region + 1]]
}

pub fn Regions.cell_count(self) -> Int { @list.sum(region => region.cell_count) }
