// The words of the report. Each function returns whole lines.
import ./case_file { Case }
import ./grid { Extent, Span }
import ./regions { Region, Regions }
import ./scan { Tally }

pub fn heading(case: Case, checked_cells: Int) -> Text {
  grid = case.grid
  size = "{grid.x.size} x {grid.y.size} x {grid.z.size}"
  "Grid {size}: checking {checked_cells.with_commas()} of {counted(grid.cell_count(), "cell")}\n"
}

pub fn snapshot(case: Case, name: Str, found: Regions, tallies: [Tally]) -> Text {
  if found.list.is_empty() { return "{name}: clean\n" }
  damage = "{counted(found.cell_count(), "bad cell")} in {counted(found.list.size, "region")}"
  "{name}: {damage}\n  values: {bad_values(case, tallies)}\n"
}

pub fn region(found: Region) -> Text { "  region: {cells(found)}\n" }

fn cells(found: Region) -> Text {
  if found.cell_count == 1 { return "1 cell at {place(found.bounds)}" }
  "{found.cell_count.with_commas()} cells within {place(found.bounds)}"
}

fn place(extent: Extent) -> Text {
  "x {cell_range(extent.x)}, y {cell_range(extent.y)}, z {cell_range(extent.z)}"
}

fn cell_range(span: Span) -> Text {
  if span.size() == 1 { "{span.low}" } else { "{span.low}-{span.high - 1}" }
}

fn bad_values(case: Case, tallies: [Tally]) -> Text {
  tallies
    .map(tally => "{tally.count.with_commas()} {tally.fault.name} {case.fields[tally.field].name}")
    .join(", ")
}

fn counted(count: Int, noun: Str) -> Text {
  "{count.with_commas()} {noun}{if count == 1 { "" } else { "s" }}"
}
