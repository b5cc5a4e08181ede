// The words of the report.
import ./case_file { Case }
import ./evidence { Contact }
import ./grid { Extent, Span }
import ./regions { Region, Regions }
import ./scan { Tally }
import ./tracking { Lineage, Outbreak, Tracker }

// `names` has the name of each snapshot.
pub data Report { case: read Case, names: [Text], lists_cells: Bool }

pub fn Report.heading<E>(self, checked_cells: Int, add: fn([u8]) fails E) fails E {
  grid = @case.grid
  add("Grid {grid.x.size} x {grid.y.size} x {grid.z.size}: ")
  add("checking {checked_cells.with_commas()} of {counted(grid.cell_count(), "cell")}\n\n")
}

// Describes the tracker's latest snapshot: its fresh outbreaks first, and then the spreading
// damage.
pub fn Report.snapshot<E>(self, tracker: Tracker, tallies: [Tally], add: fn([u8]) fails E) fails E {
  name = @names[tracker.snapshot_count - 1]
  found = tracker.latest
  if found.list.is_empty() { return add("{name}: clean\n") }

  fresh = tracker.lineages.count(lineage => lineage.is_fresh)
  add("{name}: {counted(found.cell_count(), "bad cell")} in {counted(found.list.size, "region")} ")
  add("({fresh.with_commas()} fresh, {(found.list.size - fresh).with_commas()} spreading)\n")
  add("  values: {@bad_values(tallies)}\n")
  for index, lineage in tracker.lineages {
    if lineage.is_fresh { @outbreak(lineage.origin, found, index, add) }
  }

  for index, lineage in tracker.lineages {
    if not lineage.is_fresh {
      add("  spreading from {sources(lineage)}: {cells(found.list[index])}\n")
    }
  }
}

fn Report.outbreak<E>(self, fresh: Outbreak, found: Regions, region: Size, add: fn([u8]) fails E)
    fails E {
  add("  fresh outbreak {fresh.number}: {cells(fresh.region)}\n")
  add("    values: {@bad_values(fresh.evidence.tallies)}\n")
  add("    touches: {@contacts(fresh)}\n")
  if @lists_cells {
    found.each_run(region, run => {
      add("    cells: {place(@case.grid.extent_of(run.row, run.span))}\n")
    })
  }
}

pub fn Report.summary<E>(self, tracker: Tracker, add: fn([u8]) fails E) fails E {
  snapshots = counted(tracker.snapshot_count, "snapshot")
  first = tracker.first_outbreak else return add("\nNo bad cells in {snapshots}.\n")
  add("\n{counted(tracker.outbreak_count, "outbreak")} in {snapshots}. ")
  add("The first began {@beginning(first)}\n")
  add("  touches: {@contacts(first)}\n")
  if first.snapshot == 0 {
    add("The first snapshot is already damaged, so its outbreaks may have begun earlier.\n")
  }

  last_name = @names[tracker.snapshot_count - 1]
  if tracker.lineages.is_empty() { return add("No damage is left in {last_name}.\n") }

  add("The damage in {last_name} traces back to:\n")
  for share in tracker.shares() {
    add("  outbreak {share.origin.number} ({counted(share.cell_count, "cell")} now), ")
    add("which began {@beginning(share.origin)}\n")
    add("    touches: {@contacts(share.origin)}\n")
  }
}

fn Report.beginning(self, outbreak: Outbreak) -> Text {
  "in {@names[outbreak.snapshot]} as {cells(outbreak.region)}"
}

fn Report.contacts(self, outbreak: Outbreak) -> Text {
  if outbreak.evidence.contacts.is_empty() { return "no boundary or seam" }
  outbreak.evidence.contacts.map(touched => @contact(touched)).join(", ")
}

fn Report.contact(self, touched: Contact) -> Text {
  match touched {
    :landmark(index) => "{@case.landmarks[index].kind.name} \"{@case.landmarks[index].name}\""
    :masked(kind) => "{kind.name} cells of the mask"
  }
}

fn Report.bad_values(self, tallies: [Tally]) -> Text {
  tallies
    .map(tally => "{tally.count.with_commas()} {tally.fault.name} {@case.fields[tally.field].name}")
    .join(", ")
}

fn sources(lineage: Lineage) -> Text {
  oldest = "outbreak {lineage.origin.number}"
  if lineage.merged.is_empty() { return oldest }
  "{oldest} (merged with {lineage.merged.map(number => "{number}").join(", ")})"
}

fn cells(found: Region) -> Text {
  if found.cell_count == 1 { return "1 cell at {place(found.bounds)}" }
  "{found.cell_count.with_commas()} cells within {place(found.bounds)}"
}

fn place(extent: Extent) -> Text {
  "x {cell_range(extent.x)}, y {cell_range(extent.y)}, z {cell_range(extent.z)}"
}

fn cell_range(span: Span) -> Text {
  if span.size() == 1 { "{span.low}" } else { "{span.low}-{span.high - 1}" }
}

fn counted(count: Int, noun: Str) -> Text {
  "{count.with_commas()} {noun}{if count == 1 { "" } else { "s" }}"
}
