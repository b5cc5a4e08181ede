// Joins the runs of bad cells that touch into regions.
//
// A blowup is mostly one large region, whose speckled edge can have a million runs. That one, the
// bulk, is found and kept as a bitmap. Only the other regions are handled a run at a time.
import ./grid { Extent, Grid, Run }
import ./runs { Pair, Runs }
import ./volume { Volume }

pub data Region { cell_count: Size, bounds: Extent }

// Which cells are in which of a snapshot's regions.
type Footprint {
  bulk: Size? = none,  // which region that is
  bulk_cells: Volume,
  runs: Runs,  // those of all the other regions
  region_of_run: List<u32> = [],
}

// The latest snapshot's regions, in the order of their first cells. One value serves for snapshot
// after snapshot, so that its memory is used again.
pub type Regions {
  grid: Grid,
  pub readonly list: List<Region> = [],
  now: Footprint,
  before: Footprint,  // of the snapshot before
  count_before: Size = 0,

  // These chain each region's runs together, and end with the number of runs.
  first_run: List<u32> = [],
  next_run: List<u32> = [],
}

fn Footprint.new(grid: Grid) -> Footprint {
  Footprint { bulk_cells: Volume(grid), runs: Runs(grid) }
}

pub fn Regions.new(grid: Grid) -> Regions {
  Regions { grid, now: Footprint(grid), before: Footprint(grid) }
}

// Goes on to the snapshot whose bad cells are `cells`, which is left empty.
pub fn Regions.take_from(edit self, edit cells: Volume) {
  claim cells.grid == old cells.grid, cells.is_empty()

  swap(edit @now, edit @before)
  @count_before = @list.size
  has_bulk = cells.take_bulk(edit @now.bulk_cells)
  @now.runs.take_from(edit cells)
  count = @now.label_runs()
  if has_bulk { @now.absorb(count) }

  @list.clear()
  for index, run in @now.runs.list {
    extent = @grid.extent_of(run.row, run.span)
    if edit @list.get(@now.region_of_run[index]) is some(region) {
      region.cell_count += run.span.size()
      region.bounds = region.bounds.hull(extent)
    } else {
      @list.push(Region { cell_count: run.span.size(), bounds: extent })
    }
  }

  @now.bulk = if has_bulk { @insert_bulk() } else { none }
  @chain_runs()
}

// Numbers the sets of joined runs in order, and returns how many there are.
fn Footprint.label_runs(edit self) -> Size {
  // At first each run points to an earlier one of its set, or to itself if it's the set's first.
  edit labels = @region_of_run
  labels.clear()
  for index in 0..@runs.list.size { labels.push(u32(index)) }
  var pairs = List<Pair>(), next: Size = 0
  while next < @runs.list.size {
    next = @runs.find_contacts(next, @runs, :earlier, edit pairs)
    for (a, b) in pairs {
      (first_a, first_b) = (first_of(edit labels, u32(a)), first_of(edit labels, u32(b)))
      labels[max(first_a, first_b)] = min(first_a, first_b)
    }
  }

  var count = 0
  for index in 0..labels.size {
    is_first = labels[index] == index
    labels[index] = if is_first { u32(count) } else { labels[labels[index]] }
    count += Int(is_first)
  }

  count
}

// Follows the pointers to the first run of a set, and shortens the way for next time.
inline fn first_of(edit earlier: [u32], run: u32) -> u32 {
  var at = run
  while earlier[at] < at {
    earlier[at] = earlier[earlier[at]]
    at = earlier[at]
  }

  at
}

// Moves each set of runs that touches the bulk into it, and numbers the others again.
fn Footprint.absorb(edit self, set_count: Size) {
  edit labels = @region_of_run
  var is_joined = List.filled(set_count, false)
  for index, run in @runs.list {
    if @bulk_cells.touches_run(run) { is_joined[labels[index]] = true }
  }

  for index, run in @runs.list {
    if is_joined[labels[index]] { @bulk_cells.add_run(run) }
  }

  @runs.remove_marked(edit labels, is_joined)

  var renumbered = List.filled(set_count, u32(0)), count = 0
  for set, has_moved in is_joined {
    renumbered[set] = u32(count)
    count += Int(not has_moved)
  }

  for edit set in labels { set = renumbered[set] }
}

// Puts the bulk in its place among the other regions, and returns that.
fn Regions.insert_bulk(edit self) -> Size {
  (some(first), some(bounds)) =
    (@now.bulk_cells.first_run(), @now.bulk_cells.bounds()) else panic("the bulk is empty")
  earlier =
    @now.runs.list.partition_point(run => (run.row, run.span.low) < (first.row, first.span.low))
  region = if @now.region_of_run[..earlier].max() is some(last) { Int(last) + 1 } else { 0 }
  @list.insert(region, Region { cell_count: @now.bulk_cells.count(), bounds })
  for edit later in @now.region_of_run { later += u32(Int(later >= region)) }
  region
}

fn Regions.chain_runs(edit self) {
  end = u32(@now.runs.list.size)
  @first_run.clear()
  @first_run.grow_to(@list.size, end)
  @next_run.clear()
  @next_run.grow_to(@now.runs.list.size, end)
  for index, region in reverse @now.region_of_run {
    @next_run[index] = @first_run[region]
    @first_run[region] = u32(index)
  }
}

// Calls `test` with each of a region's runs in the order of their cells, until it returns true.
pub inline fn Regions.any_run<E>(self, region: Size, test: fn(Run) -> Bool fails E) -> Bool
    fails E {
  if @now.bulk == region { return @now.bulk_cells.any_run(test) }

  var index = @first_run[region]
  while index < @now.runs.list.size {
    if test(@now.runs.list[index]) { return true }
    index = @next_run[index]
  }

  false
}

pub inline fn Regions.each_run<E>(self, region: Size, visit: fn(Run) fails E) fails E {
  _ = @any_run(region, run => {
    visit(run)
    false
  })
}

// Calls `visit` with each region and each region of the snapshot before that touch. It may be given
// a pair more than once.
pub inline fn Regions.each_parent(self, visit: fn(Size, Size)) {
  require @before.runs.grid == @now.runs.grid

  var pairs = List<Pair>(), next: Size = 0
  while next < @now.runs.list.size and not @before.runs.list.is_empty() {
    next = @now.runs.find_contacts(next, @before.runs, :all, edit pairs)
    for (a, b) in pairs { visit(@now.region_of_run[a], @before.region_of_run[b]) }
  }

  if @before.bulk is some(parent) {
    @now.each_touching(@before.bulk_cells, @list.size, region => visit(region, parent))
  }

  if @now.bulk is some(region) {
    @before.each_touching(@now.bulk_cells, @count_before, parent => visit(region, parent))
    if @before.bulk is some(parent) and @now.bulk_cells.touches(@before.bulk_cells) {
      visit(region, parent)
    }
  }
}

// Visits each region but the bulk that touches `cells`.
inline fn Footprint.each_touching(self, cells: Volume, region_count: Size, visit: fn(Size)) {
  var is_found = List.filled(region_count, false)
  for index, run in @runs.list {
    region = @region_of_run[index]
    if not is_found[region] and cells.touches_run(run) {
      is_found[region] = true
      visit(region)
    }
  }
}

pub fn Regions.cell_count(self) -> Int { @list.sum(region => region.cell_count) }
