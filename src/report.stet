// The words of the report. Each function returns whole lines.
import ./case_file { Case }
import ./scan { Tally }

pub fn heading(case: Case, checked_cells: Int) -> Text {
  grid = case.grid
  size = "{grid.x.size} x {grid.y.size} x {grid.z.size}"
  "Grid {size}: checking {checked_cells.with_commas()} of {counted(grid.cell_count(), "cell")}\n"
}

pub fn snapshot(case: Case, name: Str, bad_cells: Int, tallies: [Tally]) -> Text {
  if bad_cells == 0 { return "{name}: clean\n" }
  "{name}: {counted(bad_cells, "bad cell")}\n  values: {bad_values(case, tallies)}\n"
}

fn bad_values(case: Case, tallies: [Tally]) -> Text {
  tallies
    .map(tally => "{tally.count.with_commas()} {tally.fault.name} {case.fields[tally.field].name}")
    .join(", ")
}

fn counted(count: Int, noun: Str) -> Text {
  "{count.with_commas()} {noun}{if count == 1 { "" } else { "s" }}"
}
