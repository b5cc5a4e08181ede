// Joins the runs of bad cells that touch into regions.
//
// A blowup is mostly one large region, whose speckled edge can have a million runs. That one, the
// bulk, is found and kept as a bitmap. Only the other regions are handled a run at a time.
import ./grid { Extent, Grid, Run }
import ./runs { Runs }
import ./volume { Volume }

pub data Region { cell_count: Size, bounds: Extent }

// Regions are in the order of their first cells. One value serves for snapshot after snapshot, so
// that its memory is used again.
pub type Regions {
  grid: Grid,
  pub readonly list: List<Region> = [],
  bulk: Size? = none,  // which region that is
  bulk_cells: Volume,
  runs: Runs,  // those of all the other regions
  region_of_run: List<u32> = [],

  // These chain each region's runs together, and end with the number of runs.
  first_run: List<u32> = [],
  next_run: List<u32> = [],
}

pub fn Regions.new(grid: Grid) -> Regions {
  Regions { grid, bulk_cells: Volume(grid), runs: Runs(grid) }
}

// Replaces the regions with those of `cells`, which is left empty.
pub fn Regions.take_from(edit self, edit cells: Volume) {
  has_bulk = cells.take_bulk(edit @bulk_cells)
  @runs.take_from(edit cells)
  count = @label_runs()
  if has_bulk { @absorb(count) }

  @list.clear()
  for index, run in @runs.list {
    extent = @grid.extent_of(run.row, run.span)
    if edit @list.get(@region_of_run[index]) is some(region) {
      region.cell_count += run.span.size()
      region.bounds = region.bounds.hull(extent)
    } else {
      @list.push(Region { cell_count: run.span.size(), bounds: extent })
    }
  }

  @bulk = if has_bulk { @insert_bulk() } else { none }
  @chain_runs()
}

// Numbers the sets of joined runs in order, and returns how many there are.
fn Regions.label_runs(edit self) -> Size {
  // At first each run points to an earlier one of its set, or to itself if it's the set's first.
  edit labels = @region_of_run
  labels.clear()
  for index in 0..@runs.list.size { labels.push(u32(index)) }
  @runs.each_inner_contact(@grid, (a, b) => {
    (first_a, first_b) = (first_of(edit labels, u32(a)), first_of(edit labels, u32(b)))
    labels[max(first_a, first_b)] = min(first_a, first_b)
  })

  var count = 0
  for index in 0..labels.size {
    is_first = labels[index] == index
    labels[index] = if is_first { u32(count) } else { labels[labels[index]] }
    count += Int(is_first)
  }

  count
}

// Follows the pointers to the first run of a set, and shortens the way for next time.
inline fn first_of(edit earlier: [u32], run: u32) -> u32 {
  var at = run
  while earlier[at] < at {
    earlier[at] = earlier[earlier[at]]
    at = earlier[at]
  }

  at
}

// Moves each set of runs that touches the bulk into it, and numbers the others again.
fn Regions.absorb(edit self, set_count: Size) {
  edit labels = @region_of_run
  var is_joined = List.filled(set_count, false)
  for index, run in @runs.list {
    if @bulk_cells.touches_run(run) { is_joined[labels[index]] = true }
  }

  for index, run in @runs.list {
    if is_joined[labels[index]] { @bulk_cells.add_run(run) }
  }

  @runs.retain(index => not is_joined[labels[index]])
  labels.retain(set => not is_joined[set])

  var renumbered = List.filled(set_count, u32(0)), count = 0
  for set, has_moved in is_joined {
    renumbered[set] = u32(count)
    count += Int(not has_moved)
  }

  for edit set in labels { set = renumbered[set] }
}

// Puts the bulk in its place among the other regions, and returns that.
fn Regions.insert_bulk(edit self) -> Size {
  (some(first), some(bounds)) =
    (@bulk_cells.first_run(), @bulk_cells.bounds()) else panic("the bulk is empty")
  earlier = @runs.list.partition_point(run => (run.row, run.span.low) < (first.row, first.span.low))
  region = if @region_of_run[..earlier].max() is some(last) { Int(last) + 1 } else { 0 }
  @list.insert(region, Region { cell_count: @bulk_cells.count(), bounds })
  for edit later in @region_of_run { later += u32(Int(later >= region)) }
  region
}

fn Regions.chain_runs(edit self) {
  end = u32(@runs.list.size)
  @first_run.clear()
  @first_run.grow_to(@list.size, end)
  @next_run.clear()
  @next_run.grow_to(@runs.list.size, end)
  for index, region in reverse @region_of_run {
    @next_run[index] = @first_run[region]
    @first_run[region] = u32(index)
  }
}

// Calls `test` with each of a region's runs in the order of their cells, until it returns true.
pub inline fn Regions.any_run<E>(self, region: Size, test: fn(Run) -> Bool fails E) -> Bool
    fails E {
  if @bulk == region { return @bulk_cells.any_run(test) }

  var index = @first_run[region]
  while index < @runs.list.size {
    if test(@runs.list[index]) { return true }
    index = @next_run[index]
  }

  false
}

pub inline fn Regions.each_run<E>(self, region: Size, visit: fn(Run) fails E) fails E {
  _ = @any_run(region, run => {
    visit(run)
    false
  })
}

// Calls `visit` with each region here and each region of `other` that touch. It may be given a pair
// more than once.
pub inline fn Regions.each_contact(self, other: Regions, visit: fn(Size, Size)) {
  @runs.each_contact(other.runs, @grid, (a, b) => visit(@region_of_run[a], other.region_of_run[b]))
  if other.bulk is some(theirs) {
    @each_touching(other.bulk_cells, region => visit(region, theirs))
  }

  if @bulk is some(ours) {
    other.each_touching(@bulk_cells, region => visit(ours, region))
    if other.bulk is some(theirs) and @bulk_cells.touches(other.bulk_cells) { visit(ours, theirs) }
  }
}

// Visits each region but the bulk that touches `cells`.
inline fn Regions.each_touching(self, cells: Volume, visit: fn(Size)) {
  var is_found = List.filled(@list.size, false)
  for index, run in @runs.list {
    region = @region_of_run[index]
    if not is_found[region] and cells.touches_run(run) {
      is_found[region] = true
      visit(region)
    }
  }
}

pub fn Regions.cell_count(self) -> Int { @list.sum(region => region.cell_count) }
