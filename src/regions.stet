// Joins the runs of bad cells that touch into regions.
//
// A blowup is mostly one large region, whose speckled edge can have a million runs. That one, the
// bulk, is found and kept as a bitmap. Only the other regions are handled a run at a time.
import graph { UnionFind }
import ./grid { Extent, Grid, Run }
import ./runs { Runs }
import ./volume { Volume }

pub data Region { cell_count: Size, bounds: Extent }

data Bulk { region: Size, cells: Volume }

// Regions are in the order of their first cells.
pub type Regions {
  pub readonly list: List<Region>,
  bulk: Bulk?,
  runs: Runs,  // those of all the regions but the bulk
  region_of_run: List<u32>,

  // These chain each region's runs together, and end with the number of runs.
  first_run: List<u32>,
  next_run: List<u32>,
}

pub fn Regions.of(take cells: Volume, grid: Grid) -> Regions {
  var bulk_cells = cells.take_bulk(), rest = Runs.of(cells, grid)
  var (labels, label_count) = label(rest, grid)
  if edit bulk_cells is some(grown) {
    label_count = absorb(edit grown, edit rest, edit labels, label_count)
  }

  var list = List<Region>()
  list.reserve_exact(label_count + 1)
  for index, run in rest.list {
    extent = grid.extent_of(run.row, run.span)
    if edit list.get(labels[index]) is some(region) {
      region.cell_count += run.span.size()
      region.bounds = region.bounds.hull(extent)
    } else {
      list.push(Region { cell_count: run.span.size(), bounds: extent })
    }
  }

  var bulk: Bulk? = none
  if take bulk_cells is some(grown) {
    (some(first), some(bounds)) =
      (grown.first_run(), grown.bounds()) else panic("the bulk is empty")
    region = regions_before(first, rest, labels)
    list.insert(region, Region { cell_count: grown.count(), bounds })
    for edit later in labels { later += u32(Int(later >= region)) }
    bulk = Bulk { region, cells: grown }
  }

  (first_run, next_run) = chain(labels, list.size)
  Regions { list, bulk, runs: rest, region_of_run: labels, first_run, next_run }
}

// Numbers the sets of joined runs in order. Returns each run's number, and how many there are.
fn label(rest: Runs, grid: Grid) -> (List<u32>, Size) {
  var joined = UnionFind()
  rest.each_inner_contact(grid, (a, b) => { _ = joined.union(a, b) })

  var labels = List.filled(rest.list.size, u32(0)), count = 0
  for index in 0..labels.size {
    // A set's root is its lowest index, so it has been given its number before the rest come.
    root = joined.find(index)
    labels[index] = if root == index { u32(count) } else { labels[root] }
    count += Int(root == index)
  }

  (labels, count)
}

// Moves each set of runs that touches the bulk into it, and numbers the others again. Returns how
// many those are.
fn absorb(edit bulk: Volume, edit rest: Runs, edit labels: List<u32>, label_count: Size) -> Size {
  var is_joined = List.filled(label_count, false)
  for index, run in rest.list {
    if not is_joined[labels[index]] { is_joined[labels[index]] = bulk.touches_run(run) }
  }

  for index, run in rest.list {
    if is_joined[labels[index]] { bulk.add_run(run) }
  }

  rest.retain(index => not is_joined[labels[index]])
  labels.retain(set => not is_joined[set])

  var renumbered = List.filled(label_count, u32(0)), count = 0
  for set, has_moved in is_joined {
    renumbered[set] = u32(count)
    count += Int(not has_moved)
  }

  for edit set in labels { set = renumbered[set] }
  count
}

// Counts the sets of runs that begin before `first`.
fn regions_before(first: Run, rest: Runs, labels: [u32]) -> Size {
  earlier = rest.list.partition_point(run => (run.row, run.span.low) < (first.row, first.span.low))
  if labels[..earlier].max() is some(last) { Int(last) + 1 } else { 0 }
}

// Returns each region's first run, and the run that follows each in its region.
fn chain(region_of_run: [u32], region_count: Size) -> (List<u32>, List<u32>) {
  end = u32(region_of_run.size)
  var first_run = List.filled(region_count, end), next_run = List.filled(region_of_run.size, end)
  for index, region in reverse region_of_run {
    next_run[index] = first_run[region]
    first_run[region] = u32(index)
  }

  (first_run, next_run)
}

// Calls `test` with each of a region's runs in the order of their cells, until it returns true.
pub inline fn Regions.any_run<E>(self, region: Size, test: fn(Run) -> Bool fails E) -> Bool
    fails E {
  if @bulk is some(bulk) and bulk.region == region { return bulk.cells.any_run(test) }

  var index = @first_run[region]
  while index < @runs.list.size {
    if test(@runs.list[index]) { return true }
    index = @next_run[index]
  }

  false
}

pub inline fn Regions.each_run<E>(self, region: Size, visit: fn(Run) fails E) fails E {
  _ = @any_run(region, run => {
    visit(run)
    false
  })
}

// Calls `visit` with each region here and each region of `other` that touch. It may be given a pair
// more than once.
pub inline fn Regions.each_contact(self, other: Regions, grid: Grid, visit: fn(Size, Size)) {
  @runs.each_contact(other.runs, grid, (a, b) => visit(@region_of_run[a], other.region_of_run[b]))
  if other.bulk is some(theirs) {
    @each_touching(theirs.cells, region => visit(region, theirs.region))
  }

  if @bulk is some(ours) {
    other.each_touching(ours.cells, region => visit(ours.region, region))
    if other.bulk is some(theirs) and ours.cells.touches(theirs.cells) {
      visit(ours.region, theirs.region)
    }
  }
}

// Visits each region but the bulk that touches `cells`.
inline fn Regions.each_touching(self, cells: Volume, visit: fn(Size)) {
  var is_found = List.filled(@list.size, false)
  for index, run in @runs.list {
    region = @region_of_run[index]
    if not is_found[region] and cells.touches_run(run) {
      is_found[region] = true
      visit(region)
    }
  }
}

pub fn Regions.cell_count(self) -> Int { @list.sum(region => region.cell_count) }
