// A set of cells as runs along x. Finding which runs touch costs time for each run, and not for
// each cell.
import ./grid { Grid, Run, Span }
import ./volume { Volume }

// The runs are in the order of their cells, and two in one row always have a gap between them.
pub type Runs {
  pub readonly list: List<Run>,
  row_starts: List<u32>,  // row r's runs are `list[row_starts[r]..row_starts[r + 1]]`
}

pub fn Runs.new(grid: Grid) -> Runs {
  Runs { list: [], row_starts: List.filled(grid.row_count() + 1, u32(0)) }
}

// Replaces the runs with those of `cells`, which is left empty.
pub fn Runs.take_from(edit self, edit cells: Volume) {
  claim cells.grid == old cells.grid, cells.is_empty()

  cells.take_runs(edit @list)
  @find_row_starts()
}

// Keeps the runs for whose indexes `keeps` is true.
pub inline fn Runs.retain(edit self, keeps: fn(Size) -> Bool) {
  var kept = 0
  for index in 0..@list.size {
    @list[kept] = @list[index]
    kept += Int(keeps(index))
  }

  @list.truncate(kept)
  @find_row_starts()
}

fn Runs.find_row_starts(edit self) {
  @row_starts.fill(0)
  for index, run in @list { @row_starts[run.row + 1] = u32(index + 1) }
  var start: u32 = 0
  for edit entry in @row_starts {
    start = max(start, entry)
    entry = start
  }
}

// Calls `visit` with the indexes of each run here and each run of `other` that touch. It may be
// given a pair more than once.
pub inline fn Runs.each_contact(self, other: Runs, grid: Grid, visit: fn(Size, Size)) {
  if other.list.is_empty() { return }
  @each_nearby_row(grid, (here, _, near) => {
    @each_contact_in_rows(here, other, other.row_span(near), grid, visit)
  })
}

// The same for the runs among themselves, where a pair only needs to come in one of its orders.
pub inline fn Runs.each_inner_contact(self, grid: Grid, visit: fn(Size, Size)) {
  @each_nearby_row(grid, (here, row, near) => {
    if near < row {
      @each_contact_in_rows(here, self, @row_span(near), grid, visit)
    } else if near == row {
      @each_contact_around(here, self, here, grid, visit)
    }
  })
}

// Returns the indexes of a row's runs.
inline fn Runs.row_span(self, row: Size) -> Span {
  Span { low: @row_starts[row], high: @row_starts[row + 1] }
}

// Visits each row that has runs, with the indexes of those and each of the rows at or around it.
inline fn Runs.each_nearby_row(self, grid: Grid, visit: fn(Span, Size, Size)) {
  var at = 0
  while at < @list.size {
    row = @list[at].row
    (here, (y, z)) = (@row_span(row), grid.row_position(row))
    each_once(grid.z.cells_around(z), near_z => {
      each_once(grid.y.cells_around(y), near_y => visit(here, row, grid.row_at(near_y, near_z)))
    })

    at = here.high
  }
}

inline fn each_once(cells: [Size; 3], visit: fn(Size)) {
  for index, cell in cells {
    if index == 1 or cell != cells[1] { visit(cell) }
  }
}

// `here` and `there` are the indexes of one row's runs and of another's, and `here` isn't empty.
inline fn Runs.each_contact_in_rows(
  self,
  here: Span,
  other: Runs,
  there: Span,
  grid: Grid,
  visit: fn(Size, Size),
) {
  if there.low == there.high { return }

  // The run that ends first can't reach the other row's next one, because of the gap before that.
  // Which one that is can't be predicted, so it's not a branch.
  (ours, theirs) = (@list[..here.high], other.list[..there.high])
  var i = here.low, j = there.low
  while (i < ours.size) & (j < theirs.size) {
    (a, b) = (ours[i].span, theirs[j].span)
    if max(a.low, b.low) <= min(a.high, b.high) { visit(i, j) }
    (i, j) = (i + Int(a.high <= b.high), j + Int(b.high <= a.high))
  }

  @each_contact_around(here, other, there, grid, visit)
}

// Only a first run and a last one can touch across a periodic side.
inline fn Runs.each_contact_around(
  self,
  here: Span,
  other: Runs,
  there: Span,
  grid: Grid,
  visit: fn(Size, Size),
) {
  if not grid.x.is_periodic { return }
  for (a, b) in [(here.low, there.high - 1), (here.high - 1, there.low)] {
    if grid.x.touches(@list[a].span, other.list[b].span) { visit(a, b) }
  }
}
