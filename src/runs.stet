// A set of cells as runs along x. Finding which runs touch costs time for each run, and not for
// each cell.
import ./grid { Grid, Run }
import ./volume { Volume }

// The runs are in the order of their cells, and two in one row always have a gap between them.
pub type Runs {
  pub readonly list: List<Run>,
  row_starts: List<u32>,  // row r's runs are `list[row_starts[r]..row_starts[r + 1]]`
}

pub fn Runs.new(grid: Grid) -> Runs {
  Runs { list: [], row_starts: List.filled(grid.row_count() + 1, u32(0)) }
}

// Replaces the runs with those of `cells`, which is left empty.
pub fn Runs.take_from(edit self, edit cells: Volume) {
  @list.clear()
  cells.take_runs(edit @list)
  @find_row_starts()
}

// Keeps the runs for whose indexes `keeps` is true.
pub inline fn Runs.retain(edit self, keeps: fn(Size) -> Bool) {
  var kept = 0
  for index in 0..@list.size {
    @list[kept] = @list[index]
    kept += Int(keeps(index))
  }

  @list.truncate(kept)
  @find_row_starts()
}

fn Runs.find_row_starts(edit self) {
  @row_starts.fill(0)
  for index, run in @list { @row_starts[run.row + 1] = u32(index + 1) }
  var start: u32 = 0
  for edit entry in @row_starts {
    start = max(start, entry)
    entry = start
  }
}

// Calls `visit` with the indexes of each run here and each run of `other` that touch. It may be
// given a pair more than once.
pub inline fn Runs.each_contact(self, other: Runs, grid: Grid, visit: fn(Size, Size)) {
  @each_nearby_row(grid, (row, near) => @each_contact_in_rows(row, other, near, grid, visit))
}

// The same for the runs among themselves, where a pair only needs to come in one of its orders.
pub inline fn Runs.each_inner_contact(self, grid: Grid, visit: fn(Size, Size)) {
  @each_nearby_row(grid, (row, near) => {
    if near <= row { @each_contact_in_rows(row, self, near, grid, visit) }
  })
}

// Visits each row that has runs, along with each of the nine rows at or around it.
inline fn Runs.each_nearby_row(self, grid: Grid, visit: fn(Size, Size)) {
  var at = 0
  while at < @list.size {
    row = @list[at].row
    (y, z) = grid.row_position(row)
    for near_z in grid.z.cells_around(z) {
      for near_y in grid.y.cells_around(y) { visit(row, grid.row_at(near_y, near_z)) }
    }

    at = @row_starts[row + 1]
  }
}

inline fn Runs.each_contact_in_rows(
  self,
  row: Size,
  other: Runs,
  other_row: Size,
  grid: Grid,
  visit: fn(Size, Size),
) {
  (start, end) = (@row_starts[row], @row_starts[row + 1])
  (other_start, other_end) = (other.row_starts[other_row], other.row_starts[other_row + 1])
  if start == end or other_start == other_end { return }

  // The run that ends first can't reach the other row's next one, because of the gap before that.
  var i: Size = start, j: Size = other_start
  while i < end and j < other_end {
    (here, there) = (@list[i].span, other.list[j].span)
    if here.meets(there) { visit(i, j) }
    if here.high < there.high { i += 1 } else { j += 1 }
  }

  // Only a first run and a last one can touch across a periodic side.
  if grid.x.is_periodic {
    for (a, b) in [(start, other_end - 1), (end - 1, other_start)] {
      if grid.x.touches(@list[a].span, other.list[b].span) { visit(a, b) }
    }
  }
}
