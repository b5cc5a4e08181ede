// The words of the report. It can have millions of lines, so each phrase is added straight to one
// buffer.
import ./case_file { Case }
import ./findings { Findings }
import ./grid { Extent, Span }
import ./history { sizes_shown }
import ./inputs { CutOff }
import ./ranking { Entry, Ranking }
import ./regions { Region }
import ./symptoms { Tally, fault_of, field_of }
import ./tracking { Outbreak, Tracker }

const buffer_bytes = 32 * 1024

// How much the report says. The full one lists every region. The short one lists none, and keeps a
// ranking up to date to end with.
pub type Form = full | full_with_cells | short(Ranking)

// `names` has the name of each snapshot.
pub data Report { case: read Case, names: [Text] }

pub fn Report.heading<E>(self, checked_cells: Int, add: fn([u8]) fails E) fails E {
  grid = @case.grid
  add("Grid {grid.x.stored_size()} x {grid.y.stored_size()} x {grid.z.stored_size()}: ")
  add("checking {checked_cells.with_commas()} of {counted(grid.stored_count(), "cell")}\n\n")
}

// Describes a finished snapshot: its fresh outbreaks first, and then the spreading damage.
pub fn Report.snapshot<E>(self, findings: Findings, form: Form, add: fn([u8]) fails E) fails E {
  // The scan and the regions count the bad cells in different ways.
  require findings.tracker.latest.cell_count() == findings.scanned.bad_count

  (tracker, bad_count) = (findings.tracker, findings.scanned.bad_count)
  name = @names[tracker.snapshot_count - 1]
  found = tracker.latest
  if found.list.is_empty() { return add("{name}: clean\n") }

  (fresh, spreading) = (tracker.fresh_count, found.list.size - tracker.fresh_count)
  var out = "{name}: {counted(bad_count, "bad cell")} in {counted(found.list.size, "region")}"
  out.add(" ({fresh.with_commas()} fresh, {spreading.with_commas()} spreading)\n  values: ")
  @add_values(edit out, findings.tallies())
  if form is not :short(_) {
    @add_fresh(edit out, findings, lists_cells: form is :full_with_cells, add)
    @add_spreading(edit out, tracker, add)
  }

  add(out)
}

fn Report.add_fresh<E>(
  self,
  edit out: Text,
  findings: Findings,
  lists_cells: Bool,
  add: fn([u8]) fails E,
) fails E {
  findings.each_fresh((region, tallies) => {
    outbreak = findings.tracker.origin(region)
    out.add("  fresh outbreak {outbreak.number}: ")
    @add_cells(edit out, outbreak.region)
    out.add("\n    values: ")
    @add_values(edit out, tallies)
    out.add("    touches: ")
    @add_contacts(edit out, outbreak)
    pass_on(edit out, add)
    if not lists_cells { return }

    findings.tracker.latest.each_run(region, run => {
      out.add("    cells: ")
      @add_place(edit out, @case.grid.extent_of(run.row, run.span))
      out.push('\n')
      pass_on(edit out, add)
    })
  })
}

fn Report.add_spreading<E>(self, edit out: Text, tracker: Tracker, add: fn([u8]) fails E) fails E {
  var next_merge = 0
  for region, found in tracker.latest.list {
    if tracker.is_fresh(region) { continue }
    out.add("  spreading from outbreak {tracker.origin(region).number}")
    first_merge = next_merge
    while tracker.merges.get(next_merge) is some(merge) and merge.region == region {
      out.add(if next_merge == first_merge { " (merged with " } else { ", " })
      out.add_int(merge.outbreak_number)
      pass_on(edit out, add)
      next_merge += 1
    }

    out.add(if next_merge == first_merge { ": " } else { "): " })
    @add_cells(edit out, found)
    out.push('\n')
    pass_on(edit out, add)
  }
}

pub fn Report.cut_off<E>(self, last: CutOff, add: fn([u8]) fails E) fails E {
  add("{last.name}: cut off at {last.size.with_commas()} ")
  add("of {@case.snapshot_bytes.with_commas()} bytes, and left out\n")
}

// Ends the full report by tracing the last snapshot's damage to its outbreaks.
pub fn Report.full_summary<E>(self, tracker: Tracker, add: fn([u8]) fails E) fails E {
  var out = @totals(tracker)
  if tracker.outbreak_count > 0 { @add_damage_left(edit out, tracker, add) }
  add(out)
}

// Ends the short report by listing the worst outbreaks.
pub fn Report.short_summary<E>(self, tracker: Tracker, worst: [Entry], add: fn([u8]) fails E)
    fails E {
  var out = @totals(tracker)
  if tracker.outbreak_count > 0 { @add_ranking(edit out, tracker, worst, add) }
  add(out)
}

// Says how many outbreaks there were, and where the first began.
fn Report.totals(self, tracker: Tracker) -> Text {
  snapshots = counted(tracker.snapshot_count, "snapshot")
  first = tracker.first_outbreak else return "\nNo bad cells in {snapshots}.\n"
  var out = "\n{counted(tracker.outbreak_count, "outbreak")} in {snapshots}. The first began "
  @add_beginning(edit out, first)
  out.add("\n  touches: ")
  @add_contacts(edit out, first)
  if first.snapshot == 0 {
    out.add("The first snapshot is already damaged, so its outbreaks may have begun earlier.\n")
  }

  out
}

fn Report.add_damage_left<E>(self, edit out: Text, tracker: Tracker, add: fn([u8]) fails E)
    fails E {
  last_name = @names[tracker.snapshot_count - 1]
  if tracker.outbreaks.is_empty() { return out.add("No damage is left in {last_name}.\n") }

  out.add("The damage in {last_name} traces back to:\n")
  for index, size in tracker.sizes() {
    outbreak = tracker.outbreaks[index]
    out.add("  outbreak {outbreak.number} ({counted(size, "cell")} now), which began ")
    @add_beginning(edit out, outbreak)
    out.add("\n    touches: ")
    @add_contacts(edit out, outbreak)
    pass_on(edit out, add)
  }
}

fn Report.add_ranking<E>(
  self,
  edit out: Text,
  tracker: Tracker,
  listed: [Entry],
  add: fn([u8]) fails E,
) fails E {
  out.add(
    "The worst {listed.size.with_commas()} of {counted(tracker.outbreak_count, "outbreak")}:\n"
  )
  for entry in listed {
    @add_entry(edit out, entry)
    pass_on(edit out, add)
  }

  others = tracker.outbreak_count - listed.size
  if others == 0 { return }

  cells = tracker.latest.cell_count() - listed.sum(entry => entry.history.size)
  out.add("Not listed: {counted(others, "outbreak")}, with {counted(cells, "cell")} now.\n")
}

fn Report.add_entry(self, edit out: Text, entry: Entry) {
  Entry { outbreak, history, fate } = entry
  out.add("  outbreak {outbreak.number} (peak of {counted(history.peak, "cell")}")
  out.add(" in {@names[outbreak.snapshot + history.peak_age]}), which began ")
  @add_beginning(edit out, outbreak)
  out.add("\n    values: ")
  @add_values(edit out, history.values)
  out.add("    touches: ")
  @add_contacts(edit out, outbreak)

  for position, size in history.first_sizes() {
    out.add(if position == 0 { "    sizes: " } else { " -> " })
    add_count(edit out, size)
  }

  out.add(if history.lasted > sizes_shown { " -> ...\n" } else { "\n" })
  if history.intake is some(taken) {
    out.add("    took in: {counted(taken.count, "outbreak")}.")
    out.add(" The oldest, outbreak {taken.oldest.number}, began ")
    @add_beginning(edit out, taken.oldest)
    out.push('\n')
  }

  end = outbreak.snapshot + history.lasted
  out.add("    fate: ")
  match fate {
    :living => out.add("{counted(history.size, "cell")} now\n")
    :merged(heir) => out.add("merged into outbreak {heir} in {@names[end]}\n")
    :gone => out.add("gone in {@names[end]}\n")
  }
}

// Empties the buffer into `add` if it's full.
inline fn pass_on<E>(edit out: Text, add: fn([u8]) fails E) fails E {
  if out.size < buffer_bytes { return }
  add(out)
  out.clear()
}

fn Report.add_beginning(self, edit out: Text, outbreak: Outbreak) {
  out.add("in {@names[outbreak.snapshot]} as ")
  @add_cells(edit out, outbreak.region)
}

// This ends the line.
fn Report.add_contacts(self, edit out: Text, outbreak: Outbreak) {
  if outbreak.contacts.is_empty() { return out.add("no boundary or seam\n") }

  for position, touched in outbreak.contacts {
    if position > 0 { out.add(", ") }
    match touched {
      :landmark(index) => {
        landmark = @case.landmarks[index]
        out.add("{landmark.kind.name} \"{landmark.name}\"")
      }
      :masked(kind) => out.add("{kind.name} cells of the mask")
    }
  }

  out.push('\n')
}

// This ends the line.
inline fn Report.add_values(self, edit out: Text, tallies: [Tally]) {
  for position, tally in tallies {
    if position > 0 { out.add(", ") }
    add_count(edit out, tally.count)
    out.add(" {fault_of(tally.symptom).name} {@case.fields[field_of(tally.symptom)].name}")
  }

  out.push('\n')
}

fn Report.add_cells(self, edit out: Text, found: Region) {
  add_count(edit out, found.cell_count)
  out.add(if found.cell_count == 1 { " cell at " } else { " cells within " })
  @add_place(edit out, found.bounds)
}

fn Report.add_place(self, edit out: Text, real: Extent) {
  extent = @case.grid.as_stored(real)
  add_range(edit out, "x ", extent.x)
  add_range(edit out, ", y ", extent.y)
  add_range(edit out, ", z ", extent.z)
}

inline fn add_range(edit out: Text, label: Str, span: Span) {
  out.add("{label}{span.low}")
  if span.size() != 1 { out.add("-{span.high - 1}") }
}

inline fn add_count(edit out: Text, count: Int) {
  if count < 1000 { out.add_int(count) } else { out.add(count.with_commas()) }
}

fn counted(count: Int, noun: Str) -> Text {
  "{count.with_commas()} {noun}{if count == 1 { "" } else { "s" }}"
}
