// The command line. The comments on Options and its fields are the text of --help.
import cli
import ./ranking { Ranking }
import ./report { Form }

// Finds the broken values in a flow simulation's snapshots, and the cells where they began.
// Exits with 0 if all are clean, 1 if any has bad cells, and 2 if the input can't be used.
// A last snapshot that's cut off is left out, and then it exits with 2 if the others are clean.
pub data Options {
  case: cli.File,        // a JSON file that describes the grid and the fields
  snapshots: Snapshots,  // the raw results, oldest first
  mask: cli.File?,       // a byte for each cell: 0 is air, 1 is solid and 2 is unused
  lists_cells: Bool,     // list every cell of each fresh outbreak
  top: Top?,             // give a short report, which ranks the N worst outbreaks
} where top is none or not lists_cells, "--top can't be used with --cells"

pub Options is cli.Cli {
  case as "CASE",
  snapshots as "SNAPSHOT",
  mask as "--mask FILE",
  lists_cells as "--cells",
  top as "--top N"
}

pub fn Options.form(self) -> Form {
  if @top is some(top) { return :short(Ranking(top.count)) }
  if @lists_cells { :full_with_cells } else { :full }
}

type Snapshots = List<cli.File> where it.size > 0

// How many outbreaks to list. A number that's too large for a Size still means all of them.
data Top { count: Size }

Top is Shown {
  fn text(self) -> Text { "{@count}" }
}

pub Top is FromText {
  misfit = "must be a whole number of 1 or more"

  fn read(text: Str) -> Top? {
    count = try text.parse_size_clamped()
    if count >= 1 { Top { count } } else { none }
  }
}
