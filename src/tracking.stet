// Follows regions from each snapshot to the next. It only keeps the latest snapshot's regions and
// the outbreaks that they came from, so its memory doesn't grow with the number of snapshots.
import ./evidence { Contact }
import ./grid { Grid }
import ./regions { Region, Regions }
import ./volume { Volume }

// A region as it was when it was fresh. Outbreaks are numbered from 1, in the order they appear.
pub data Outbreak { number: Size, snapshot: Size, region: Region, contacts: List<Contact> }

// A region that joins the damage of several outbreaks carries on under the oldest. It has one of
// these for each of the others.
pub data Merge { region: Size, outbreak_number: Size }

pub type Tracker {
  pub readonly latest: Regions,
  pub readonly outbreaks: List<Outbreak> = [],  // those that the latest regions came from, in order
  pub readonly fresh_count: Size = 0,           // how many of those, at the end, have just begun
  origins: List<u32> = [],                      // each latest region's index in `outbreaks`
  origins_before: List<u32> = [],
  pub readonly merges: List<Merge> = [],  // in order of region, and then of number
  pub readonly first_outbreak: Outbreak? = none,
  pub readonly outbreak_count: Size = 0,
  pub readonly snapshot_count: Size = 0,
}

const no_origin = u32.max_value()

pub fn Tracker.new(grid: Grid) -> Tracker { Tracker { latest: Regions(grid) } }

pub fn Tracker.origin(self, region: Size) -> read Outbreak { @outbreaks[@origins[region]] }

pub fn Tracker.is_fresh(self, region: Size) -> Bool {
  @origins[region] >= @outbreaks.size - @fresh_count
}

// Takes the next snapshot's bad cells, and leaves `bad` empty. `examine` is called with the index
// of each fresh region.
pub fn Tracker.advance(edit self, edit bad: Volume, examine: fn(Regions, Size) -> List<Contact>) {
  claim bad.grid == old bad.grid, bad.is_empty()

  @latest.take_from(edit bad)
  @trace()
  @forget_dead_outbreaks()

  @fresh_count = 0
  for index, edit origin in @origins {
    if origin != no_origin { continue }
    origin = u32(@outbreaks.size)
    @fresh_count += 1
    @outbreak_count += 1
    @outbreaks.push(Outbreak {
      number: @outbreak_count,
      snapshot: @snapshot_count,
      region: @latest.list[index],
      contacts: examine(@latest, index),
    })
  }

  if @first_outbreak is none and @outbreaks.first() is some(first) { @first_outbreak = first }
  @snapshot_count += 1
}

// Gives each region the oldest origin among its parents, and a merge for each of the others.
fn Tracker.trace(edit self) {
  swap(edit @origins, edit @origins_before)
  @origins.clear()
  @origins.grow_to(@latest.list.size, no_origin)

  // Each merge is first a key, with its region above the index of its outbreak.
  var keys = List<u64>()
  @latest.each_parent((region, parent) => {
    (known, origin) = (@origins[region], @origins_before[parent])
    @origins[region] = min(known, origin)
    if known != no_origin and known != origin {
      key = (u64(region) << 32) | max(known, origin)
      if keys.last() != key { keys.push(key) }
    }
  })

  keys.sort()
  keys.dedup()
  @merges.clear()
  for key in keys {
    @merges.push(Merge {
      region: Int(key >> 32),
      outbreak_number: @outbreaks[u32.wrap(key)].number,
    })
  }
}

fn Tracker.forget_dead_outbreaks(edit self) {
  var new_indexes = List.filled(@outbreaks.size, no_origin), count = 0
  for origin in @origins {
    if origin != no_origin { new_indexes[origin] = 0 }
  }

  for index, edit new_index in new_indexes {
    if new_index == no_origin { continue }
    @outbreaks.swap(count, index)
    new_index = u32(count)
    count += 1
  }

  @outbreaks.truncate(count)
  for edit origin in @origins {
    if origin != no_origin { origin = new_indexes[origin] }
  }
}

// Counts the latest snapshot's bad cells that are traced to each of `outbreaks`.
pub fn Tracker.shares(self) -> List<Size> {
  var shares = List<Size>.filled(@outbreaks.size, 0)
  for index, origin in @origins { shares[origin] += @latest.list[index].cell_count }
  shares
}
