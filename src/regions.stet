// Joins the runs of bad cells that touch into regions.
//
// A blowup is mostly one large region, whose speckled edge can have a million runs. That one, the
// bulk, is found and kept as a bitmap. Only the other regions are handled a run at a time.
part proofs/regions

import ./grid { Cell, Extent, Grid, Run, is_in, runs_touch_by_cells }
import ./runs { Pair, Runs, has_its_label, label_at }
import ./volume { Volume }

pub data Region { cell_count: Size, bounds: Extent }

// Which cells are in which of a snapshot's regions.
type Footprint {
  bulk: Size? = none,  // which region that is
  bulk_cells: Volume,
  runs: Runs,  // those of all the other regions
  region_of_run: List<u32> = [],
}
  claim @bulk_cells.grid == @runs.grid, @region_of_run.size == @runs.list.size
  claim every region in @region_of_run { @bulk != region }
  claim @bulk is none
    or every cell: Cell { not (@bulk_cells.has(cell) and is_in(cell, @runs.list)) }

spec fn Footprint.region_at(self, cell: Cell) -> Int? {
  if @bulk is some(region) and @bulk_cells.has(cell) { return region }
  label_at(cell, @runs.list, @region_of_run)
}

spec fn Footprint.is_numbered_below(self, count: Int) -> Bool {
  (@bulk else -1) < count and every region in @region_of_run { region < count }
}

// The latest snapshot's regions, in the order of their first cells. One value serves for snapshot
// after snapshot, so that its memory is used again.
pub type Regions {
  pub readonly grid: Grid,
  pub readonly list: List<Region> = [],
  now: Footprint,
  before: Footprint,  // of the snapshot before
  pub readonly count_before: Size = 0,

  // These chain each region's runs together, and end with the number of runs.
  first_run: List<u32> = [],
  next_run: List<u32> = [],
}
  claim @now.runs.grid == @grid, @before.runs.grid == @grid
  claim @now.is_numbered_below(@list.size), @before.is_numbered_below(@count_before)

// The region that a cell is in, or none if the cell isn't bad.
pub spec fn Regions.region_at(self, cell: Cell) -> Int? { @now.region_at(cell) }

// The same for the snapshot before.
pub spec fn Regions.region_before(self, cell: Cell) -> Int? { @before.region_at(cell) }

// True if a region touches a region of the snapshot before.
pub spec fn Regions.has_parent(self, region: Int, parent: Int) -> Bool {
  any cell: Cell {
    @region_at(cell) == region and any earlier: Cell {
      @region_before(earlier) == parent and @grid.cells_touch(cell, earlier)
    }
  }
}

// So a claim about each region in the list leaves no bad cell out.
pub proof fn regions_are_listed(found: Regions) {
  claim every cell: Cell {
    if found.region_at(cell) is some(region) { 0 <= region < found.list.size }
  }

  claim every cell: Cell {
    if found.region_before(cell) is some(region) { 0 <= region < found.count_before }
  }
}

fn Footprint.new(grid: Grid) -> Footprint {
  Footprint { bulk_cells: Volume(grid), runs: Runs(grid) }
}

pub fn Regions.new(grid: Grid) -> Regions {
  claim result.grid == grid, result.list.is_empty()
  claim every cell: Cell { result.region_at(cell) is none }

  Regions { grid, now: Footprint(grid), before: Footprint(grid) }
}

// True unless two cells touch and are in different regions, or are in one and aren't joined.
pub spec fn are_grouped(bad: Volume, a: Cell, a_region: Int?, b: Cell, b_region: Int?) -> Bool {
  if a_region is none or b_region is none { return true }
  if a_region == b_region { bad.joins(a, b) } else { not bad.grid.cells_touch(a, b) }
}

// Goes on to the snapshot whose bad cells are `cells`, which is left empty.
pub fn Regions.take_from(edit self, edit cells: Volume) {
  require cells.grid == @grid

  claim @grid == old @grid, cells.grid == @grid, cells.is_empty(), @count_before == old @list.size
  claim every cell: Cell { @region_before(cell) == (old self).region_at(cell) }

  // Each bad cell is in a region, and no other cell is.
  claim every cell: Cell { (@region_at(cell) is not none) == (old cells).has(cell) }

  // Bad cells that touch are in one region, and the cells of a region are all joined.
  claim every a: Cell {
    every b: Cell { are_grouped(old cells, a, @region_at(a), b, @region_at(b)) }
  }

  swap(edit @now, edit @before)
  @count_before = @list.size
  @now.take_from(edit cells)
  @now.list_regions(edit @list)
  chain_runs(@now.region_of_run, @list.size, edit @first_run, edit @next_run)
}

// Any bulk is numbered after the other regions.
fn Footprint.take_from(edit self, edit cells: Volume) {
  proved require cells.grid == @runs.grid

  claim @runs.grid == old @runs.grid, cells.grid == @runs.grid, cells.is_empty()
  claim every cell: Cell { (@region_at(cell) is not none) == (old cells).has(cell) }

  claim every a: Cell {
    every b: Cell { are_grouped(old cells, a, @region_at(a), b, @region_at(b)) }
  }

  has_bulk = cells.take_bulk(edit @bulk_cells)
  @runs.take_from(edit cells)
  count = label_runs(@runs, proof_only(old cells), edit @region_of_run)
  if has_bulk {
    absorb(edit @bulk_cells, edit @runs, edit @region_of_run, count, proof_only(old cells))
  }

  @bulk = if has_bulk { count } else { none }
}

// Numbers the sets of joined runs in order, and returns how many there are.
fn label_runs(runs: Runs, bad: ProofOnly<Volume>, edit labels: List<u32>) -> Size {
  proved require has_runs(bad, runs)

  claim labels.size == runs.list.size, every label in labels { label < result }
  claim are_labeled(bad, runs.list, labels)

  // At first each run points to an earlier one of its set, or to itself if it's the set's first.
  labels.clear()
  for index in 0..runs.list.size { labels.push(u32(index)) }
  var firsts: ProofOnly<List<Int>> = proof_only(range_list(0, runs.list.size))
  var pairs = List<Pair>(), next: Size = 0
  while next < runs.list.size {
    invariant every a in 0..next {
      every b in 0..a { not runs.touches(a, runs, b) or firsts[a] == firsts[b] }
    }

    next = runs.find_pairs(next, runs, :earlier, edit pairs)
    join_pairs(proof_only(runs), bad, pairs, edit labels, edit firsts)
  }

  count = number_sets(edit labels, firsts)
  proof sets_are_regions(bad, runs, firsts, labels)
  count
}

// Joins the sets of each pair of runs. `firsts` has the first run of each run's set.
inline fn join_pairs(
  runs: ProofOnly<Runs>,
  bad: ProofOnly<Volume>,
  pairs: [Pair],
  edit earlier: [u32],
  edit firsts: ProofOnly<List<Int>>,
) {
  proved require has_runs(bad, runs), runs.all_touch(runs, pairs)
  proved require leads_to(earlier, firsts), are_joined(bad, runs, firsts)

  claim leads_to(earlier, firsts), are_joined(bad, runs, firsts), keeps_sets(old firsts, firsts)
  claim every pair in pairs { firsts[pair.0] == firsts[pair.1] }

  for at, (a, b) in pairs {
    invariant leads_to(earlier, firsts),
      are_joined(bad, runs, firsts),
      keeps_sets(old firsts, firsts)
    invariant every done in 0..at { firsts[pairs[done].0] == firsts[pairs[done].1] }

    (first_a, first_b) =
      (first_of(edit earlier, u32(a), firsts), first_of(edit earlier, u32(b), firsts))
    (low, high) = (min(first_a, first_b), max(first_a, first_b))
    proof touching_runs_join(bad, runs, a, b)
    prove bad.joins(runs.first_cell(low), runs.first_cell(high))
    earlier[high] = low
    firsts = proof_only(firsts.map(first => if first == high { Int(low) } else { first }))
  }
}

// Follows the pointers to the first run of a set, and shortens the way for next time.
inline fn first_of(edit earlier: [u32], run: u32, firsts: ProofOnly<List<Int>>) -> u32 {
  proved require leads_to(earlier, firsts), run < earlier.size

  claim leads_to(earlier, firsts), result == firsts[run], firsts[result] == result

  var at = run
  while earlier[at] < at {
    invariant leads_to(earlier, firsts), at <= run, firsts[at] == firsts[run]

    earlier[at] = earlier[earlier[at]]
    at = earlier[at]
  }

  at
}

// Replaces each run's pointer with the number of its set, and returns how many sets there are.
inline fn number_sets(edit labels: [u32], firsts: ProofOnly<List<Int>>) -> Size {
  proved require leads_to(labels, firsts)

  claim every a in 0..labels.size {
    labels[a] < result
      and every b in 0..labels.size { (labels[a] == labels[b]) == (firsts[a] == firsts[b]) }
  }

  var count = 0
  for index in 0..labels.size {
    // A run points to an earlier one, which has its set's number already.
    invariant every a in 0..index {
      labels[a] < count
        and every b in 0..index { (labels[a] == labels[b]) == (firsts[a] == firsts[b]) }
    }

    is_first = labels[index] == index
    labels[index] = if is_first { u32(count) } else { labels[labels[index]] }
    count += Int(is_first)
  }

  count
}

// Moves each set of runs that touches the bulk into it, and numbers the others again.
fn absorb(
  edit bulk: Volume,
  edit runs: Runs,
  edit labels: List<u32>,
  set_count: Size,
  bad: ProofOnly<Volume>,
) {
  proved require bulk.grid == runs.grid, labels.size == runs.list.size, has_runs(bad, runs)
  proved require every cell: Cell {
    not bulk.has(cell) or (bad.has(cell) and not is_in(cell, runs.list))
  }

  proved require are_labeled(bad, runs.list, labels), is_one_piece(bad, bulk)

  claim bulk.grid == old bulk.grid, runs.grid == bulk.grid, labels.size == runs.list.size
  claim every cell: Cell {
    Int(bulk.has(cell)) + Int(is_in(cell, runs.list))
      == Int((old bulk).has(cell) or is_in(cell, old runs.list))
  }

  claim are_labeled(bad, runs.list, labels),
    is_one_piece(bad, bulk),
    every label in labels { label < set_count }
  claim every cell: Cell { not (is_in(cell, runs.list) and bulk.is_near(cell)) }

  is_joined = sets_touching(bulk, runs, labels, set_count)
  add_marked(edit bulk, runs, labels, is_joined)
  proof grows_whole(bad, old bulk, bulk, runs, labels, is_joined)
  runs.remove_marked(edit labels, is_joined)
  prove every cell: Cell {
    is_in(cell, runs.list) == (label_at(cell, runs.list, labels) is not none)
  }

  proof has_its_label(runs, labels)
  prove every index, label in labels { is_joined.get(label) == false } by {
    prove runs.list[index].has(runs.first_cell(index))
  }

  close_gaps(edit labels, is_joined)
}

// Says for each label whether any of its runs touches `cells`.
fn sets_touching(cells: Volume, runs: Runs, labels: [u32], set_count: Size) -> List<Bool> {
  proved require cells.grid == runs.grid, labels.size == runs.list.size

  claim result.size == set_count, every label in labels { label < set_count }
  claim every set, is_found in result {
    is_found == any cell: Cell {
      label_at(cell, runs.list, labels) == set and cells.is_near(cell)
    }
  }

  var is_found = List.filled(set_count, false)
  for index, run in runs.list {
    invariant every set in 0..set_count {
      is_found[set] == any done in 0..index {
        labels[done] == set and any cell: Cell { runs.list[done].has(cell) and cells.is_near(cell) }
      }
    }

    set = labels[index]
    if not is_found[set] and cells.touches_run(run) { is_found[set] = true }
  }

  proof has_its_label(runs, labels)
  is_found
}

// Adds the runs whose labels are marked.
fn add_marked(edit cells: Volume, runs: Runs, labels: [u32], is_marked: [Bool]) {
  proved require labels.size == runs.list.size

  claim cells.grid == old cells.grid
  claim every cell: Cell {
    cells.has(cell)
      == ((old cells).has(cell)
        or (label_at(cell, runs.list, labels) is some(set) and is_marked.get(set) == true))
  }

  for index, run in runs.list {
    invariant every cell: Cell {
      cells.has(cell)
        == ((old cells).has(cell) or any done in 0..index {
          runs.list[done].has(cell) and is_marked.get(labels[done]) == true
        })
    }

    if is_marked[labels[index]] { cells.add_run(run) }
  }

  proof has_its_label(runs, labels)
}

// Numbers the sets again, without those that have gone.
fn close_gaps(edit labels: [u32], is_gone: [Bool]) {
  proved require every label in labels { is_gone.get(label) == false }

  claim every label in labels { label < is_gone.size }, are_alike(old labels, labels)

  var renumbered = List.filled(is_gone.size, u32(0)), count = 0
  for set, has_gone in is_gone {
    invariant every b in 0..set {
      is_gone[b]
        or (renumbered[b] < count
          and every a in 0..b { is_gone[a] or renumbered[a] < renumbered[b] })
    }

    renumbered[set] = u32(count)
    count += Int(not has_gone)
  }

  for edit set in labels { set = renumbered[set] }
}

// Fills `list` with the regions, and puts the bulk in its place among them.
fn Footprint.list_regions(edit self, edit list: List<Region>) {
  claim @runs.grid == old @runs.grid, (@bulk else -1) < list.size
  claim @groups_like(old self)

  list.clear()
  for index, run in @runs.list {
    extent = @runs.grid.extent_of(run.row, run.span)
    if edit list.get(@region_of_run[index]) is some(region) {
      region.cell_count += run.span.size()
      region.bounds = region.bounds.hull(extent)
    } else {
      list.push(Region { cell_count: run.span.size(), bounds: extent })
    }
  }

  if @bulk is none { return }

  (some(first), some(bounds)) =
    (@bulk_cells.first_run(), @bulk_cells.bounds()) else panic("the bulk is empty")
  earlier = @runs.list.partition_point(run => (run.row, run.span.low) < (first.row, first.span.low))
  place = if @region_of_run[..earlier].max() is some(last) { Int(last) + 1 } else { 0 }
  list.insert(place, Region { cell_count: @bulk_cells.count(), bounds })
  @number_bulk(place)
}

// Gives the bulk a number, and moves the regions from there on up by one.
fn Footprint.number_bulk(edit self, place: Size) {
  proved require @bulk is not none

  claim @runs.grid == old @runs.grid, @bulk == place
  claim @groups_like(old self)

  for edit later in @region_of_run { later += u32(Int(later >= place)) }
  @bulk = place
  proof same_sets(@runs, old @region_of_run, @region_of_run)
}

fn chain_runs(
  labels: [u32],
  region_count: Size,
  edit first_run: List<u32>,
  edit next_run: List<u32>,
) {
  claim every region in labels { region < region_count }

  end = u32(labels.size)
  first_run.clear()
  first_run.grow_to(region_count, end)
  next_run.clear()
  next_run.grow_to(labels.size, end)
  for index, region in reverse labels {
    next_run[index] = first_run[region]
    first_run[region] = u32(index)
  }
}

// Calls `test` with each of a region's runs in the order of their cells, until it returns true.
pub inline fn Regions.any_run<E>(self, region: Size, test: fn(Run) -> Bool fails E) -> Bool
    fails E {
  if @now.bulk == region { return @now.bulk_cells.any_run(test) }

  var index = @first_run[region]
  while index < @now.runs.list.size {
    if test(@now.runs.list[index]) { return true }
    index = @next_run[index]
  }

  false
}

pub inline fn Regions.each_run<E>(self, region: Size, visit: fn(Run) fails E) fails E {
  _ = @any_run(region, run => {
    visit(run)
    false
  })
}

// A region, and one of the snapshot before.
pub type Link = (Size, Size)

// Whatever takes note of which regions touch which of the snapshot before.
pub trait Lineage {
  spec has(self, link: Link) -> Bool

  add(edit self, region: Size, parent: Size)
    claim every link: Link {
      @has(link) == ((old self).has(link) or link == (region, parent))
    }
}

// Gives `lineage` each region and each region of the snapshot before that touch. It may be given a
// pair more than once.
pub inline fn Regions.find_parents<L: Lineage>(self, edit lineage: L) {
  claim every link: Link {
    lineage.has(link) == ((old lineage).has(link) or @has_parent(link.0, link.1))
  }

  link_runs(@now, @before, edit lineage)
  if @before.bulk is some(parent) {
    is_child = sets_touching(@before.bulk_cells, @now.runs, @now.region_of_run, @list.size)
    spec earlier = lineage
    for region, is_found in is_child {
      invariant every link: Link {
        lineage.has(link)
          == (earlier.has(link) or (link.1 == parent and link.0 < region and is_child[link.0]))
      }

      if is_found { lineage.add(region, parent) }
    }
  }

  if @now.bulk is some(region) {
    is_parent = sets_touching(@now.bulk_cells, @before.runs, @before.region_of_run, @count_before)
    spec earlier = lineage
    for parent, is_found in is_parent {
      invariant every link: Link {
        lineage.has(link)
          == (earlier.has(link) or (link.0 == region and link.1 < parent and is_parent[link.1]))
      }

      if is_found { lineage.add(region, parent) }
    }

    if @before.bulk is some(parent) and @now.bulk_cells.touches(@before.bulk_cells) {
      lineage.add(region, parent)
    }
  }

  prove every link: Link {
    lineage.has(link) == ((old lineage).has(link) or @has_parent(link.0, link.1))
  } by {
    parents_by_kind(self, link.0, link.1)
  }
}

// Links the regions whose runs touch.
inline fn link_runs<L: Lineage>(now: Footprint, before: Footprint, edit lineage: L) {
  proved require now.runs.grid == before.runs.grid

  claim every link: Link {
    lineage.has(link) == ((old lineage).has(link) or runs_link(now, before, link.0, link.1))
  }

  if before.runs.list.is_empty() { return }

  var pairs = List<Pair>(), next: Size = 0
  while next < now.runs.list.size {
    invariant every link: Link {
      (not (old lineage).has(link) or lineage.has(link))
        and (not lineage.has(link)
          or (old lineage).has(link)
          or runs_link(now, before, link.0, link.1))
    }

    invariant every a in 0..next {
      every b in 0..before.runs.list.size {
        if now.runs.touches(a, before.runs, b) {
          lineage.has((now.region_of_run[a], before.region_of_run[b]))
        }
      }
    }

    next = now.runs.find_pairs(next, before.runs, :all, edit pairs)
    spec earlier = lineage
    for at, (a, b) in pairs {
      invariant every link: Link {
        lineage.has(link)
          == (earlier.has(link) or any done in 0..at {
            link.0 == now.region_of_run[pairs[done].0]
              and link.1 == before.region_of_run[pairs[done].1]
          })
      }

      lineage.add(now.region_of_run[a], before.region_of_run[b])
    }
  }
}

pub fn Regions.cell_count(self) -> Int { @list.sum(region => region.cell_count) }
