// Joins the runs of bad cells that touch into regions.
import graph { UnionFind }
import ./bitmap { Bitmap }
import ./grid { Extent, Grid }
import ./runs { Runs }

pub data Region { cell_count: Size, bounds: Extent }

// Regions are in the order of their first cells.
pub type Regions {
  pub readonly list: List<Region>,
  pub readonly runs: Runs,
  pub readonly region_of_run: List<Size>,
}

pub fn Regions.of(cells: Bitmap, grid: Grid) -> Regions {
  bad_runs = Runs.of(cells, grid)
  var joined = UnionFind()
  bad_runs.each_inner_contact(grid, (a, b) => { _ = joined.union(a, b) })

  var list = List<Region>(), region_of_run = List<Size>()
  for index, run in bad_runs.list {
    extent = grid.extent_of(run.row, run.span)

    // A set's root is its lowest index, so it has been given its region before the rest come.
    root = joined.find(index)
    if root == index {
      region_of_run.push(list.size)
      list.push(Region { cell_count: run.span.size(), bounds: extent })
    } else {
      region_of_run.push(region_of_run[root])
      edit region = list[region_of_run[root]]
      region.cell_count += run.span.size()
      region.bounds = region.bounds.hull(extent)
    }
  }

  Regions { list, runs: bad_runs, region_of_run }
}

pub fn Regions.cell_count(self) -> Int { @list.sum(region => region.cell_count) }
