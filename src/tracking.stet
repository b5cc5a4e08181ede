// Follows regions from each snapshot to the next. It only keeps the latest snapshot's regions and
// the outbreaks that they came from, so its memory doesn't grow with the number of snapshots.
part proofs/tracking

import ./evidence { Contact }
import ./grid { Cell, Grid }
import ./regions { Lineage, Link, Region, Regions, regions_are_listed }
import ./volume { Volume }

// A region as it was when it was fresh. Outbreaks are numbered from 1, in the order they appear.
pub data Outbreak { number: Size, snapshot: Size, region: Region, contacts: List<Contact> }

// A region that joins the damage of several outbreaks carries on under the largest. It has one of
// these for each of the others. `index_before` is where that was in the tracker's `outbreaks`.
pub data Merge { region: u32, index_before: u32, outbreak_number: Size }

pub type Tracker {
  pub readonly latest: Regions,
  pub readonly outbreaks: List<Outbreak> = [],  // those that the latest regions came from, in order
  pub readonly fresh_count: Size = 0,           // how many of those, at the end, have just begun
  origins: List<u32> = [],                      // each latest region's index in `outbreaks`
  origins_before: List<u32> = [],
  pub readonly merges: List<Merge> = [],  // in order of region, and then of number
  pub readonly first_outbreak: Outbreak? = none,
  pub readonly outbreak_count: Size = 0,
  pub readonly snapshot_count: Size = 0,
}
  claim @origins.size == @latest.list.size, @fresh_count <= @outbreaks.size
  claim every origin in @origins { origin < @outbreaks.size and origin != no_origin }
  claim are_in_order(@outbreaks),
    every outbreak in @outbreaks { outbreak.number <= @outbreak_count }

spec fn are_in_order(outbreaks: [Outbreak]) -> Bool {
  every b in 0..outbreaks.size {
    every a in 0..b { outbreaks[a].number < outbreaks[b].number }
  }
}

const no_origin = u32.max_value()

type OutbreakIndex = u32 where it != no_origin

pub fn Tracker.new(grid: Grid) -> Tracker {
  claim result.latest.grid == grid
  claim every cell: Cell { not result.is_bad(cell) }

  Tracker { latest: Regions(grid) }
}

// True if the cell is one of the latest snapshot's bad cells.
pub spec fn Tracker.is_bad(self, cell: Cell) -> Bool { @latest.region_at(cell) is not none }

// True if a region touches a cell that was bad for the tracker `before`.
pub spec fn touches_damage(found: Regions, region: Int, before: Tracker) -> Bool {
  any cell: Cell {
    found.region_at(cell) == region and any earlier: Cell {
      before.is_bad(earlier) and found.grid.cells_touch(cell, earlier)
    }
  }
}

// Adds up the cells of those regions before `end` that are traced to the outbreak at `index`.
spec fn traced_cells(index: Int, found: [Region], origins: [u32], end: Int) -> Int {
  if end <= 0 { return 0 }
  earlier = traced_cells(index, found, origins, end - 1)
  if origins.get(end - 1) is some(origin)
      and origin == index
      and origin != no_origin
      and found.get(end - 1) is some(region) {
    earlier + region.cell_count
  } else {
    earlier
  }
}

// The size of the outbreak at `index` in the latest snapshot.
pub spec fn Tracker.size_at(self, index: Int) -> Int {
  traced_cells(index, @latest.list, @origins, @origins.size)
}

// True if one region's outbreak is larger than the other's, or as large with no higher a number.
spec fn Tracker.prevails(self, one: Int, other: Int) -> Bool {
  (some(a), some(b)) = (@origins.get(one), @origins.get(other)) else return false
  @size_at(a) > @size_at(b)
    or (@size_at(a) == @size_at(b) and @outbreaks[a].number <= @outbreaks[b].number)
}

pub fn Tracker.origin(self, region: Size) -> read Outbreak { @outbreaks[@origins[region]] }

pub fn Tracker.is_fresh(self, region: Size) -> Bool {
  @origins[region] >= @outbreaks.size - @fresh_count
}

// Takes the next snapshot's bad cells, and leaves `bad` empty. `examine` is called with the index
// of each fresh region, and `observe` once, before the outbreaks that have ended are forgotten.
pub fn Tracker.advance(
  edit self,
  edit bad: Volume,
  examine: fn(Regions, Size) -> List<Contact>,
  observe: fn(Succession),
) {
  claim @latest.grid == old @latest.grid, bad.grid == old bad.grid, bad.is_empty()
  claim every cell: Cell { @is_bad(cell) == (old bad).has(cell) }
  claim every cell: Cell { @latest.region_before(cell) == (old @latest).region_at(cell) }

  // A region is fresh just when it touches no bad cell of the snapshot before.
  claim every region in 0..@latest.list.size {
    @is_fresh(region) == not touches_damage(@latest, region, old self)
  }

  // Any other carries on the outbreak of a region that it touches. None that it touches was larger,
  // or as large with a lower number.
  claim every region in 0..@latest.list.size {
    @is_fresh(region) or any parent in 0..old @latest.list.size {
      @latest.has_parent(region, parent)
        and @origin(region) == (old self).origin(parent)
        and every other in 0..old @latest.list.size {
          not @latest.has_parent(region, other) or (old self).prevails(parent, other)
        }
    }
  }

  sizes_before = @sizes()
  @latest.take_from(edit bad)
  swap(edit @origins, edit @origins_before)
  trace_origins(@latest, @origins_before, @outbreaks, sizes_before, edit @origins, edit @merges)
  observe(Succession {
    outbreaks: @outbreaks,
    found: @latest.list,
    origins: @origins,
    merges: @merges,
  })

  spec traced = @origins
  forget_dead_outbreaks(edit @outbreaks, edit @origins)

  spec kept = @outbreaks
  spec carried = @origins
  @fresh_count = 0
  for index in 0..@origins.size {
    invariant @origins.size == carried.size
      and @outbreaks.size == kept.size + @fresh_count
      and kept.is_prefix_of(@outbreaks)

    // Each region so far that had no parent has a new outbreak, and the others keep their origins.
    invariant every region, origin in @origins {
      if region < index and carried[region] == no_origin {
        kept.size <= origin < @outbreaks.size and origin != no_origin
      } else {
        origin == carried[region]
      }
    }

    if @origins[index] != no_origin { continue }
    @origins[index] = OutbreakIndex(@outbreaks.size)
    @fresh_count += 1
    @outbreak_count += 1
    @outbreaks.push(Outbreak {
      number: @outbreak_count,
      snapshot: @snapshot_count,
      region: @latest.list[index],
      contacts: examine(@latest, index),
    })
  }

  if @first_outbreak is none and @outbreaks.first() is some(first) { @first_outbreak = first }
  @snapshot_count += 1
  prove every region in 0..@latest.list.size { @is_fresh(region) == (traced[region] == no_origin) }
  proof damage_is_a_parent(@latest, old self)
}

// True if damage that touches two outbreaks goes to the first. They're given by their indexes,
// which are in the same order as their numbers.
inline fn wins_merge(one: u32, other: u32, sizes: [Size]) -> Bool {
  sizes[one] > sizes[other] or (sizes[one] == sizes[other] and one < other)
}

// True if `origin` is an outbreak that `other` wouldn't take a region from.
spec fn withstands(origin: u32, other: u32, sizes: [Size]) -> Bool {
  origin < sizes.size
    and other < sizes.size
    and origin != no_origin
    and (sizes[origin] > sizes[other] or (sizes[origin] == sizes[other] and origin <= other))
}

// Traces each region to the largest of its parents' outbreaks, and notes a merge for each of the
// others. An origin is the index of an outbreak.
type Ancestry {
  before: [u32],  // the parents' origins
  sizes: [Size],  // each outbreak's, in the parents' snapshot
  origins: List<u32>,
  merge_keys: List<u64> = [],  // each has a region above the index of an outbreak
  links: ProofOnly<SpecSet<Link>> = proof_only(SpecSet<Link>()),
}
  claim every origin in @before { origin < @sizes.size and origin != no_origin }
  claim every link: Link {
    not @links.has(link)
      or (link.0 < @origins.size
        and link.1 < @before.size
        and withstands(@origins[link.0], @before[link.1], @sizes))
  }
  claim every region, origin in @origins {
    origin == no_origin or any parent in 0..@before.size {
      @links.has((region, parent)) and origin == @before[parent]
    }
  }

Ancestry is Lineage {
  spec fn has(self, link: Link) -> Bool { @links.has(link) }

  inline fn add(edit self, region: Size, parent: Size) {
    (known, origin) = (@origins[region], @before[parent])
    @links = proof_only(@links.with_key((region, parent)))
    if known == no_origin or known == origin {
      @origins[region] = origin
    } else {
      (winner, loser) = if wins_merge(origin, known, @sizes) {
        (origin, known)
      } else {
        (known, origin)
      }

      @origins[region] = winner
      key = (u64(region) << 32) | loser
      if @merge_keys.last() != key { @merge_keys.push(key) }
    }
  }
}

// Finds each region's origin among those of its parents, if it has any, and lists the merges.
fn trace_origins(
  latest: Regions,
  before: [u32],
  outbreaks: [Outbreak],
  sizes: [Size],
  edit origins: List<u32>,
  edit merges: List<Merge>,
) {
  proved require before.size == latest.count_before
  proved require every origin in before { origin < sizes.size and origin != no_origin }

  claim origins.size == latest.list.size
  claim every region, origin in origins {
    (every parent in 0..before.size {
      not latest.has_parent(region, parent) or withstands(origin, before[parent], sizes)
    })
      and (origin == no_origin or any parent in 0..before.size {
        latest.has_parent(region, parent) and origin == before[parent]
      })
  }

  origins.clear()
  origins.grow_to(latest.list.size, no_origin)
  var ancestry = Ancestry { before, sizes, origins: origins.take() }
  latest.find_parents(edit ancestry)

  origins = take ancestry.origins

  var keys = take ancestry.merge_keys
  keys.sort()
  keys.dedup()
  merges.clear()
  for key in keys {
    (region, index_before) = (u32(key >> 32), u32.wrap(key))
    merges.push(Merge { region, index_before, outbreak_number: outbreaks[index_before].number })
  }
}

// Keeps the outbreaks that are some region's origin, and has the regions point to where they move.
fn forget_dead_outbreaks(edit outbreaks: List<Outbreak>, edit origins: [u32]) {
  proved require are_in_order(outbreaks)

  claim are_in_order(outbreaks),
    every outbreak in outbreaks {
      any was in old outbreaks { outbreak.number <= was.number }
    }

  claim every region, origin in origins {
    was = (old origins)[region]
    if was == no_origin {
      origin == no_origin
    } else {
      origin != no_origin
        and origin < outbreaks.size
        and was < old outbreaks.size
        and outbreaks[origin] == (old outbreaks)[was]
    }
  }

  var new_indexes = List.filled(outbreaks.size, no_origin), count = 0
  for at, origin in origins {
    invariant every done in 0..at {
      origins[done] == no_origin
        or (origins[done] < new_indexes.size and new_indexes[origins[done]] == 0)
    }

    if origin != no_origin { new_indexes[origin] = 0 }
  }

  spec marks = new_indexes
  for index in 0..new_indexes.size {
    invariant every b in 0..count {
      outbreaks[b].number <= (old outbreaks)[index - 1].number
        and every a in 0..b { outbreaks[a].number < outbreaks[b].number }
    }

    invariant every later in index..new_indexes.size {
      new_indexes[later] == marks[later] and outbreaks[later] == (old outbreaks)[later]
    }

    invariant every done in 0..index {
      marks[done] == no_origin
        or (new_indexes[done] < count
          and new_indexes[done] != no_origin
          and outbreaks[new_indexes[done]] == (old outbreaks)[done])
    }

    if new_indexes[index] == no_origin { continue }
    outbreaks.swap(count, index)
    new_indexes[index] = OutbreakIndex(count)
    count += 1
  }

  outbreaks.truncate(count)
  for edit origin in origins {
    if origin != no_origin { origin = new_indexes[origin] }
  }
}

// Counts the latest snapshot's bad cells that are traced to each of `outbreaks`.
pub fn Tracker.sizes(self) -> List<Size> {
  claim result.size == @outbreaks.size
  claim every index, size in result { size == @size_at(index) }

  sizes_of(@outbreaks.size, @latest.list, @origins)
}

fn sizes_of(outbreak_count: Size, found: [Region], origins: [u32]) -> List<Size> {
  claim result.size == outbreak_count
  claim every index, size in result { size == traced_cells(index, found, origins, origins.size) }

  var sizes = List<Size>.filled(outbreak_count, 0)
  for region, origin in origins {
    if origin != no_origin { sizes[origin] += found[region].cell_count }
  }

  sizes
}

// What has become of the outbreaks of the snapshot before. Any that have ended are still here.
pub type Succession {
  pub readonly outbreaks: [Outbreak],
  found: [Region],
  origins: [u32],
  merges: [Merge],
}

// The size of the outbreak at `index` in the new snapshot.
pub spec fn Succession.size_at(self, index: Int) -> Int {
  traced_cells(index, @found, @origins, @origins.size)
}

// Counts the new snapshot's bad cells that are traced to each of `outbreaks`.
pub fn Succession.sizes(self) -> List<Size> { sizes_of(@outbreaks.size, @found, @origins) }

// For each of `outbreaks`, finds the index of the lowest-numbered one that took any of its damage.
pub fn Succession.heirs(self) -> List<u32?> {
  var heirs = List<u32?>.filled(@outbreaks.size, none)
  for merge in @merges {
    winner = @origins[merge.region]
    heirs[merge.index_before] = min(heirs[merge.index_before] else winner, winner)
  }

  heirs
}
