// Follows regions from each snapshot to the next. It only keeps the latest snapshot's regions and
// the outbreaks that they came from, so its memory doesn't grow with the number of snapshots.
import ./evidence { Evidence }
import ./grid { Grid }
import ./regions { Region, Regions }
import ./volume { Volume }

// A region as it was when it was fresh. Outbreaks are numbered from 1, in the order they appear.
pub data Outbreak { number: Size, snapshot: Size, region: Region, evidence: Evidence }

// Where a region came from. One that joins the damage of several outbreaks carries on under the
// oldest, and `merged` has the numbers of the others, in order.
pub data Lineage { origin: Frozen<Outbreak>, is_fresh: Bool, merged: List<Size> }

// How many of the latest snapshot's bad cells are traced to one outbreak.
pub data Share { origin: Frozen<Outbreak>, cell_count: Size }

pub type Tracker {
  grid: Grid,
  pub readonly latest: Regions,
  pub readonly lineages: List<Lineage> = [],  // one for each of the latest regions
  pub readonly first_outbreak: Frozen<Outbreak>? = none,
  pub readonly outbreak_count: Size = 0,
  pub readonly snapshot_count: Size = 0,
}

pub fn Tracker.new(grid: Grid) -> Tracker {
  Tracker { grid, latest: Regions.of(Volume(grid), grid) }
}

// Takes the regions of the next snapshot. `examine` is called with the index of each fresh one.
pub fn Tracker.advance(edit self, take found: Regions, examine: fn(Regions, Size) -> Evidence) {
  var lineages = List<Lineage>()
  for index, parents in @parents_of(found) {
    lineages.push(@inherit(parents) else @start_outbreak(found.list[index], examine(found, index)))
  }

  @latest = found
  @lineages = lineages
  @snapshot_count += 1
}

// Lists, for each new region, the latest regions that it touches. A list may have repeats.
fn Tracker.parents_of(self, found: Regions) -> List<List<Size>> {
  var parents = List.filled(found.list.size, List<Size>())
  found.each_contact(@latest, @grid, (region, parent) => {
    edit touched = parents[region]
    if touched.last() != parent { touched.push(parent) }
  })

  parents
}

// Returns none for a region with no parents.
fn Tracker.inherit(self, parents: [Size]) -> Lineage? {
  eldest = try parents.min_by(parent => @lineages[parent].origin.number)
  origin = @lineages[eldest].origin
  var merged = parents.map(parent => @lineages[parent].origin.number)
  merged.retain(number => number != origin.number)
  merged.sort()
  merged.dedup()
  Lineage { origin, is_fresh: false, merged }
}

fn Tracker.start_outbreak(edit self, region: Region, take evidence: Evidence) -> Lineage {
  @outbreak_count += 1
  origin =
    Frozen.of(Outbreak { number: @outbreak_count, snapshot: @snapshot_count, region, evidence })
  if @first_outbreak is none { @first_outbreak = origin }
  Lineage { origin, is_fresh: true, merged: [] }
}

// Divides the latest snapshot's bad cells among their outbreaks, oldest first.
pub fn Tracker.shares(self) -> List<Share> {
  var shares = List<Share>()
  var order = List.filled_by(@lineages.size, index => index)
  order.sort_by_int(index => @lineages[index].origin.number)
  for group in order.chunks_by(index => @lineages[index].origin.number) {
    cell_count = group.sum(index => @latest.list[index].cell_count)
    shares.push(Share { origin: @lineages[group[0]].origin, cell_count })
  }

  shares
}
