// The shape of the grid. Rows, spans and grid lines count only the real cells, so ghosts play no
// part in what touches what. A cell's number is its place in a file, which has the ghosts too.
// There x changes fastest, then y, then z.
//
// Two things touch if they share any point: a face, an edge or a corner.

pub type Length = Size where it >= 1

// A stretch of an axis, between two grid lines. Cell i lies between the lines i and i + 1, so this
// holds the cells `low..high`. If the two are equal, it's just that line.
pub data Span { low: Size, high: Size }

pub spec fn Span.has(self, cell: Int) -> Bool { @low <= cell < @high }

pub fn Span.size(self) -> Size { @high - @low }

// True if the spans overlap or are end to end.
pub fn Span.meets(self, other: Span) -> Bool { @low <= other.high and other.low <= @high }

fn Span.hull(self, other: Span) -> Span {
  Span { low: min(@low, other.low), high: max(@high, other.high) }
}

// Cells that follow each other along x.
pub data Run { row: Size, span: Span }

// A box that's aligned with the grid, or a flat surface between cells.
pub data Extent { x: Span, y: Span, z: Span }

// Returns the smallest box that holds both.
pub fn Extent.hull(self, other: Extent) -> Extent {
  Extent { x: @x.hull(other.x), y: @y.hull(other.y), z: @z.hull(other.z) }
}

// On a periodic axis, the last grid line is the same place as the first. A file has `ghosts` more
// cells at each end.
pub data Axis { size: Length, is_periodic: Bool, ghosts: Size = 0 }

pub fn Axis.stored_size(self) -> Int { @size + 2 * @ghosts }

// Returns a span as the case file and the report give it, counting from the first ghost.
fn Axis.as_stored(self, span: Span) -> Span {
  Span { low: span.low + @ghosts, high: span.high + @ghosts }
}

// Goes the other way, and cuts off what's in the ghosts. Returns none if that leaves none of a
// span's cells, or loses a single line.
pub fn Axis.real_part(self, stored: Span) -> Span? {
  claim if result is some(real) {
    @has_span(real) and every cell in 0..@size { real.has(cell) == stored.has(cell + @ghosts) }
  }

  claim if stored.low < stored.high {
    (result is none) == (stored.high <= @ghosts or stored.low >= @ghosts + @size)
  }

  claim if stored.low == stored.high {
    line = stored.low - @ghosts
    if result is some(real) {
      real.low == line and real.high == line
    } else {
      line < 0 or line > @size
    }
  }

  (low, high) = (max(stored.low - @ghosts, 0), min(stored.high - @ghosts, @size))
  if low > high or (low == high and stored.low < stored.high) { return none }
  Span { low, high }
}

pub fn Axis.whole(self) -> Span { Span { low: 0, high: @size } }

pub spec fn Axis.has_span(self, span: Span) -> Bool { span.low <= span.high <= @size }

spec fn Axis.is_on(self, span: Span, line: Int) -> Bool {
  span.low <= line <= span.high or (@is_periodic and line == 0 and span.high == @size)
}

pub fn Axis.touches(self, a: Span, b: Span) -> Bool {
  // Two spans touch just when some grid line is on both.
  claim if @has_span(a) and @has_span(b) {
    result == any line: Int { @is_on(a, line) and @is_on(b, line) }
  }

  spec later_start = max(a.low, b.low)
  prove if @has_span(a) and @has_span(b) and a.meets(b) {
    @is_on(a, later_start) and @is_on(b, later_start)
  }

  meets_around = (a.low == 0 and b.high == @size) or (b.low == 0 and a.high == @size)
  a.meets(b) or (@is_periodic and meets_around)
}

// True if two cells of the axis are the same or are neighbors.
pub spec fn Axis.is_near(self, a: Int, b: Int) -> Bool {
  -1 <= a - b <= 1 or (@is_periodic and (a - b == @size - 1 or b - a == @size - 1))
}

// True if a cell is in a span of cells, or is next to it.
pub spec fn Axis.reaches(self, span: Span, cell: Int) -> Bool {
  span.low - 1 <= cell <= span.high
    or (@is_periodic
      and ((span.low == 0 and cell == @size - 1) or (span.high == @size and cell == 0)))
}

// Returns a cell and its two neighbors. The cell itself stands in for one that's off the grid.
pub fn Axis.cells_around(self, cell: Size) -> [Size; 3] {
  require cell < @size

  // These are all the cells that touch it, and no others.
  claim every near in result { near < @size }
  claim every other in 0..@size {
    result.has(other)
      == @touches(Span { low: cell, high: cell + 1 }, Span { low: other, high: other + 1 })
  }

  claim every other in 0..@size { result.has(other) == @is_near(cell, other) }

  last = @size - 1
  before = if cell > 0 { cell - 1 } else if @is_periodic { last } else { cell }
  after = if cell < last { cell + 1 } else if @is_periodic { 0 } else { cell }
  [before, cell, after]
}

pub data Grid { x: Axis, y: Axis, z: Axis }

// One real cell, as claims name it.
pub spec data Cell { row: Int, x: Int }

pub spec fn Run.has(self, cell: Cell) -> Bool { cell.row == @row and @span.has(cell.x) }

pub spec fn is_in(cell: Cell, runs: [Run]) -> Bool {
  any run in runs { run.has(cell) }
}

// True if it ends before the other starts, with a gap if they're in one row.
pub spec fn Run.is_before(self, other: Run) -> Bool {
  @row < other.row or (@row == other.row and @span.high < other.span.low)
}

// True if the runs are on the grid, and each is before the later ones.
pub spec fn Grid.are_in_order(self, runs: [Run]) -> Bool {
  (every run in runs { @has_run(run) }) and every j in 0..runs.size {
    every i in 0..j { runs[i].is_before(runs[j]) }
  }
}

pub spec fn Grid.rows(self) -> Int { @y.size * @z.size }

pub spec fn Grid.has(self, cell: Cell) -> Bool { 0 <= cell.row < @rows() and 0 <= cell.x < @x.size }

// A cell's place in the file's order.
pub spec fn Grid.number_of(self, cell: Cell) -> Int { @row_offset(cell.row) + cell.x }

// How many cells a file has before a row's first real one.
pub spec fn Grid.row_offset(self, row: Int) -> Int {
  opaque

  @stored_row(row % @y.size, row / @y.size) * @x.stored_size() + @x.ghosts
}

// A row's place among those of a file.
pub spec fn Grid.stored_row(self, y: Int, z: Int) -> Int {
  (z + @z.ghosts) * @y.stored_size() + y + @y.ghosts
}

pub spec fn Grid.has_run(self, run: Run) -> Bool {
  run.row < @rows() and run.span.low < run.span.high <= @x.size
}

pub spec fn Grid.rows_touch(self, a: Int, b: Int) -> Bool {
  @y.is_near(a % @y.size, b % @y.size) and @z.is_near(a / @y.size, b / @y.size)
}

// True if two cells are the same, or share a face, an edge or a corner.
pub spec fn Grid.cells_touch(self, a: Cell, b: Cell) -> Bool {
  @rows_touch(a.row, b.row) and @x.is_near(a.x, b.x)
}

// That's what `touches` says of their boxes, so it means that they have a grid point in common.
pub proof fn cells_touch_as_boxes(grid: Grid, row: Size, x: Size, other_row: Size, other_x: Size) {
  spec a = Cell { row, x }
  spec b = Cell { row: other_row, x: other_x }

  require grid.has(a), grid.has(b)

  claim grid.cells_touch(a, b) == grid.touches(
    grid.extent_of(row, Span { low: x, high: x + 1 }),
    grid.extent_of(other_row, Span { low: other_x, high: other_x + 1 }),
  )
}

pub spec fn Axis.spans_touch(self, a: Span, b: Span) -> Bool {
  (a.low <= b.high and b.low <= a.high)
    or (@is_periodic and ((a.low == 0 and b.high == @size) or (b.low == 0 and a.high == @size)))
}

pub spec fn Grid.runs_touch(self, a: Run, b: Run) -> Bool {
  @rows_touch(a.row, b.row) and @x.spans_touch(a.span, b.span)
}

// Two runs touch just when a cell of one touches a cell of the other.
pub proof fn runs_touch_by_cells(grid: Grid, a: Run, b: Run) {
  require grid.has_run(a), grid.has_run(b)

  claim grid.runs_touch(a, b) == any one: Cell {
    a.has(one) and any other: Cell { b.has(other) and grid.cells_touch(one, other) }
  }

  (first, last) = (Cell { row: b.row, x: b.span.low }, Cell { row: b.row, x: b.span.high - 1 })
  inside = Cell { row: b.row, x: max(a.span.low, b.span.low) }
  other = if b.has(inside) and grid.x.reaches(a.span, inside.x) {
    inside
  } else if grid.x.reaches(a.span, first.x) {
    first
  } else {
    last
  }

  prove if grid.runs_touch(a, b) {
    b.has(other)
      and a.has(grid.nearest_in(a, other))
      and grid.cells_touch(grid.nearest_in(a, other), other)
  }
}

// A cell that a run reaches touches one of the run's cells.
pub spec fn Grid.nearest_in(self, run: Run, cell: Cell) -> Cell {
  claim if @has_run(run) and @has(cell) and @x.reaches(run.span, cell.x) {
    run.has(result) and @x.is_near(result.x, cell.x)
  }

  (first, last) = (run.span.low, run.span.high - 1)
  x = if run.span.has(cell.x) { cell.x } else if @x.is_near(first, cell.x) { first } else { last }
  Cell { row: run.row, x }
}

pub spec fn Grid.has_extent(self, extent: Extent) -> Bool {
  @x.has_span(extent.x) and @y.has_span(extent.y) and @z.has_span(extent.z)
}

// True if the cell with this number is inside a box.
pub spec fn Grid.is_in_box(self, cell: Int, box: Extent) -> Bool {
  row = cell / @x.stored_size()
  box.x.has(cell % @x.stored_size() - @x.ghosts)
    and box.y.has(row % @y.stored_size() - @y.ghosts)
    and box.z.has(row / @y.stored_size() - @z.ghosts)
}

pub spec fn Grid.is_ghost(self, cell: Int) -> Bool { not @is_in_box(cell, @whole()) }

pub fn Grid.whole(self) -> Extent { Extent { x: @x.whole(), y: @y.whole(), z: @z.whole() } }

pub fn Grid.has_ghosts(self) -> Bool { @x.ghosts > 0 or @y.ghosts > 0 or @z.ghosts > 0 }

// How many cells a file has, with the ghosts.
pub fn Grid.stored_count(self) -> Size { @x.stored_size() * @y.stored_size() * @z.stored_size() }

// Returns the number of a row's first real cell.
pub fn Grid.first_in_row(self, y: Size, z: Size) -> Size {
  claim if y < @y.size { result == @row_offset(z * @y.size + y) }

  proof in_row(z * @y.size + y, z, @y.size)
  ((z + @z.ghosts) * @y.stored_size() + y + @y.ghosts) * @x.stored_size() + @x.ghosts
}

// The same, given the row. It's called for each run, so it only divides if there are ghosts.
pub inline fn Grid.first_of(self, row: Size) -> Size {
  claim result == @row_offset(row)

  if not @has_ghosts() { return row * @x.size }
  (y, z) = @row_position(row)
  @first_in_row(y, z)
}

// Returns the y and z of the row that has the cell with this number, or if that's a row of ghosts,
// of the next real one. z is past the grid if there isn't one.
pub fn Grid.first_row_from(self, cell: Size) -> (Size, Size) {
  claim result.0 < @y.size
  claim every earlier in 0..result.1 * @y.size + result.0 {
    @row_offset(earlier) + @x.size <= cell
  } by {
    (earlier_y, earlier_z) = (earlier % @y.size, earlier / @y.size)
    prove earlier_z < result.1 or (earlier_z == result.1 and earlier_y < result.0)
  }

  row = cell / @x.stored_size()
  (y, z) = (row % @y.stored_size() - @y.ghosts, row / @y.stored_size() - @z.ghosts)
  if z < 0 { (0, 0) } else if y < @y.size { (max(y, 0), z) } else { (0, z + 1) }
}

pub fn Grid.as_stored(self, extent: Extent) -> Extent {
  Extent { x: @x.as_stored(extent.x), y: @y.as_stored(extent.y), z: @z.as_stored(extent.z) }
}

// A row is a line of cells along x.
pub fn Grid.row_count(self) -> Size { @y.size * @z.size }

pub fn Grid.row_at(self, y: Size, z: Size) -> Size { z * @y.size + y }

// Returns a row's y and z.
pub fn Grid.row_position(self, row: Size) -> (Size, Size) { (row % @y.size, row / @y.size) }

pub fn Grid.extent_of(self, row: Size, x: Span) -> Extent {
  (y, z) = @row_position(row)
  Extent { x, y: Span { low: y, high: y + 1 }, z: Span { low: z, high: z + 1 } }
}

pub fn Grid.touches(self, a: Extent, b: Extent) -> Bool {
  @x.touches(a.x, b.x) and @y.touches(a.y, b.y) and @z.touches(a.z, b.z)
}

// A file has the real rows in order.
pub proof fn rows_are_apart(grid: Grid, a: Int, b: Int) {
  about grid.row_offset(a), grid.row_offset(b)

  claim if 0 <= a < b { grid.row_offset(a) + grid.x.size <= grid.row_offset(b) }
}

// The numbers of the real cells are just those in a file that aren't ghosts.
pub proof fn real_cells_are_stored(grid: Grid) {
  spec (width, height) = (grid.x.stored_size(), grid.y.stored_size())

  claim every cell: Cell {
    if grid.has(cell) {
      0 <= grid.number_of(cell) < grid.stored_count() and not grid.is_ghost(grid.number_of(cell))
    }
  } by {
    if grid.has(cell) {
      (y, z) = (cell.row % grid.y.size, cell.row / grid.y.size)
      prove 0 <= z < grid.z.size
      prove 0 <= grid.stored_row(y, z) < height * grid.z.stored_size()
      in_row(grid.number_of(cell), grid.stored_row(y, z), width)
      in_row(grid.stored_row(y, z), z + grid.z.ghosts, height)
    }
  }

  claim every number in 0..grid.stored_count() {
    grid.is_ghost(number) or any cell: Cell { grid.has(cell) and grid.number_of(cell) == number }
  } by {
    (y, z) = (number / width % height - grid.y.ghosts, number / width / height - grid.z.ghosts)
    real = Cell { row: z * grid.y.size + y, x: number % width - grid.x.ghosts }
    if not grid.is_ghost(number) {
      in_row(real.row, z, grid.y.size)
      prove grid.has(real) and grid.number_of(real) == number
    }
  }
}

// Says which row a number is in, and where, if the rows are `width` long.
pub proof fn in_row(number: Int, row: Int, width: Int) {
  require number >= 0, width > 0

  claim (number / width == row) == (row * width <= number < row * width + width)
  claim if number / width == row { number % width == number - row * width }
}
