// A slow and obvious version of the whole report, which shares no code with the program. It checks
// one float at a time, and has no runs: two things touch if they have a grid point in common.
import ./worlds { Feature, FieldRule, World, axis_names }

type Point = [Int; 3]

// A region, and the number of the outbreak that it's traced to.
data Blob { cells: List<Int>, points: Set<Point>, outbreak: Int = 0 }

data Birth { snapshot: Int, blob: Blob }

// The regions of every snapshot.
type Story = List<List<Blob>>

fn fault_of(stored: F32, rule: FieldRule) -> Str? {
  value = F64(stored)
  if value.is_nan() { return "undefined" }
  if value.abs() == F64.infinity() { return "infinite" }
  if value.abs() > rule.limit { return "extreme" }
  if rule.nonnegative and value < 0.0 { return "negative" }
  none
}

// The grid line where an axis's real cells end.
fn World.last_line(self, axis: Int) -> Int { @size[axis] - @ghosts[axis] }

fn World.is_real(self, cell: Int) -> Bool {
  [0, 1, 2].all(axis => @ghosts[axis] <= @position(cell)[axis] < @last_line(axis))
}

// Leaves out those that are off the real grid.
fn World.points_in(self, low: Point, high: Point) -> Set<Point> {
  var points = Set<Point>()
  for x in low[0]..=high[0] {
    for y in low[1]..=high[1] {
      for z in low[2]..=high[2] {
        var point = [x, y, z]
        if not [0, 1, 2].all(axis => @ghosts[axis] <= point[axis] <= @last_line(axis)) { continue }
        for axis in 0..3 {
          if @periodic[axis] and point[axis] == @last_line(axis) { point[axis] = @ghosts[axis] }
        }

        points.add(point)
      }
    }
  }

  points
}

fn World.corners(self, cell: Int) -> Set<Point> {
  [x, y, z] = @position(cell)
  @points_in([x, y, z], [x + 1, y + 1, z + 1])
}

fn World.air_cells(self) -> List<Int> {
  List.filled_by(@mask.size, cell => cell).filter(cell => {
    at = @position(cell)
    is_in_box =
      @features.any(box => [0, 1, 2].all(axis => box.low[axis] <= at[axis] < box.high[axis]))
    @is_real(cell) and @mask[cell] == 0 and not is_in_box
  })
}

pub fn checks_nothing(world: World) -> Bool { world.air_cells().is_empty() }

// Each bad cell swallows all the regions so far that it touches.
fn World.blobs(self, snapshot: Int, air: [Int]) -> List<Blob> {
  var blobs = List<Blob>()
  for cell in air {
    if @bad_values(snapshot, [cell]).is_empty() { continue }
    corners = @corners(cell)
    var grown = Blob { cells: [cell], points: corners }
    for blob in blobs {
      if blob.points.has_any(corners) {
        grown.cells.extend(blob.cells)
        grown.points.add_all(blob.points)
      }
    }

    grown.cells.sort()
    blobs.retain(blob => not blob.points.has_any(corners))
    blobs.push(grown)
  }

  blobs.sorted_by(blob => blob.cells[0])
}

fn World.bad_values(self, snapshot: Int, cells: [Int]) -> Text {
  var parts = List<Text>()
  for field, rule in @fields {
    for fault in ["undefined", "infinite", "extreme", "negative"] {
      count = cells.count(cell => fault_of(@snapshots[snapshot][cell][field], rule) == fault)
      if count > 0 { parts.push("{count} {fault} {rule.name}") }
    }
  }

  parts.join(", ")
}

fn World.sides(self) -> List<Feature> {
  var sides = List<Feature>()
  for axis, name in axis_names {
    ends = if @periodic[axis] {
      [("seam", "wrap", @ghosts[axis])][..]
    } else {
      [("boundary", "min", @ghosts[axis]), ("boundary", "max", @last_line(axis))][..]
    }

    for (kind, end, line) in ends {
      var side = Feature { kind, name: "{name}-{end}", low: [0; 3], high: @size }
      (side.low[axis], side.high[axis]) = (line, line)
      sides.push(side)
    }
  }

  sides
}

fn World.touched(self, blob: Blob) -> Text {
  var names = List<Text>()
  for feature in @features + @sides() {
    if blob.points.has_any(@points_in(feature.low, feature.high)) {
      names.push_unique("{feature.kind} \"{feature.name}\"")
    }
  }

  for (code, kind) in [(1, "solid"), (2, "unused")] {
    for cell, declared in @mask {
      if declared == code and @is_real(cell) and blob.points.has_any(@corners(cell)) {
        names.push_unique("{kind} cells of the mask")
      }
    }
  }

  if names.is_empty() { "no boundary or seam" } else { names.join(", ") }
}

fn World.place(self, cells: [Int]) -> Text {
  ranges = [0, 1, 2].map(axis => {
    along = cells.map(cell => @position(cell)[axis]).sorted()
    (low, high) = (along[0], along[along.size - 1])
    if low == high { "{axis_names[axis]} {low}" } else { "{axis_names[axis]} {low}-{high}" }
  })

  ranges.join(", ")
}

fn World.shape(self, cells: [Int]) -> Text {
  "{some_of(cells.size, "cell")} {if cells.size == 1 { "at" } else { "within" }} {@place(cells)}"
}

fn some_of(count: Int, noun: Str) -> Text { count.with_noun(noun, "{noun}s") }

fn World.fresh_lines(self, number: Int, birth: Birth) -> Text {
  cells = birth.blob.cells
  var lines = "  fresh outbreak {number}: {@shape(cells)}\n"
  lines += "    values: {@bad_values(birth.snapshot, cells)}\n    touches: {@touched(birth.blob)}\n"
  var start = 0
  for at, cell in cells {
    if cells.get(at + 1) != cell + 1 or (cell + 1) % @size[0] == 0 {
      lines += "    cells: {@place(cells[start..at + 1])}\n"
      start = at + 1
    }
  }

  lines
}

fn size_in(blobs: [Blob], outbreak: Int) -> Int {
  blobs.sum(blob => if blob.outbreak == outbreak { blob.cells.size } else { 0 })
}

// Returns what `--top` should print, or else `--cells`, for snapshots named s0, s1 and so on.
pub fn report(world: World, top: Int?) -> Text {
  air = world.air_cells()
  [x, y, z] = world.size
  var text = "Grid {x} x {y} x {z}: checking {air.size} of {some_of(x * y * z, "cell")}\n\n"
  var births = List<Birth>(), previous = List<Blob>(), story = Story()
  for snapshot in 0..world.snapshots.size {
    var blobs = world.blobs(snapshot, air), fresh = List<Text>(), spreading = List<Text>()
    for edit blob in blobs {
      parents = previous.filter(earlier => earlier.points.has_any(blob.points))
      if parents.is_empty() {
        births.push(Birth { snapshot, blob })
        blob.outbreak = births.size
        fresh.push(world.fresh_lines(births.size, births[births.size - 1]))
      } else {
        touched = Set.of(parents.map(parent => parent.outbreak)).keys().sorted()
        largest = touched.sorted_by(number => (-size_in(previous, number), number))[0]
        blob.outbreak = largest
        others = touched.filter(number => number != largest).map(number => "{number}").join(", ")
        merged = if others == "" { "" } else { " (merged with {others})" }
        spreading.push("  spreading from outbreak {largest}{merged}: {world.shape(blob.cells)}\n")
      }
    }

    if blobs.is_empty() {
      text += "s{snapshot}: clean\n"
    } else {
      bad_cells = blobs.sum(blob => blob.cells.size)
      text += "s{snapshot}: {some_of(bad_cells, "bad cell")} in {some_of(blobs.size, "region")} "
      text += "({fresh.size} fresh, {spreading.size} spreading)\n"
      text += "  values: {world.bad_values(snapshot, air)}\n"
      if top is none { text += fresh.join("") + spreading.join("") }
    }

    previous = blobs
    story.push(blobs)
  }

  if world.cut_off is some(written) {
    text += "s{world.snapshots.size}: cut off at {written.size.with_commas()} of "
    text += "{world.snapshot_file(0).size.with_commas()} bytes, and left out\n"
  }

  text + world.summary(births, story, top)
}

fn World.summary(self, births: [Birth], story: Story, top: Int?) -> Text {
  snapshots = some_of(@snapshots.size, "snapshot")
  first = births.first() else return "\nNo bad cells in {snapshots}.\n"
  var text = "\n{some_of(births.size, "outbreak")} in {snapshots}. "
  text += "The first began in s{first.snapshot} as {@shape(first.blob.cells)}\n"
  text += "  touches: {@touched(first.blob)}\n"
  if first.snapshot == 0 {
    text += "The first snapshot is already damaged, so its outbreaks may have begun earlier.\n"
  }

  if top is some(count) { return text + @ranking(births, story, count) }

  last = story[story.size - 1]
  if last.is_empty() {
    return text + "No damage is left in s{@snapshots.size - 1}.\n"
  }

  text += "The damage in s{@snapshots.size - 1} traces back to:\n"
  for index, birth in births {
    now = size_in(last, index + 1)
    if now > 0 {
      text += "  outbreak {index + 1} ({some_of(now, "cell")} now), which began in s{birth.snapshot} "
      text += "as {@shape(birth.blob.cells)}\n    touches: {@touched(birth.blob)}\n"
    }
  }

  text
}

fn peak_of(story: Story, outbreak: Int) -> Int {
  story.map(blobs => size_in(blobs, outbreak)).max() else panic("there's no snapshot")
}

// The first snapshot where an outbreak's size falls to 0, and which outbreak it merged into there.
data Ending { snapshot: Int, into: Int? }

fn ending_of(story: Story, outbreak: Int) -> Ending? {
  last = story.find_last_where(blobs => size_in(blobs, outbreak) > 0) else panic("it never began")
  next = try story.get(last + 1)
  touching = next.filter(blob => {
    story[last].any(earlier => earlier.outbreak == outbreak and earlier.points.has_any(blob.points))
  })

  Ending { snapshot: last + 1, into: touching.map(blob => blob.outbreak).min() }
}

// True if a chain of merges leads from one outbreak to the other.
fn ends_up_in(from: Int, to: Int, endings: [Ending?]) -> Bool {
  ending = endings[from - 1] else return false
  ending.into is some(next) and (next == to or ends_up_in(next, to, endings))
}

fn World.ranking(self, births: [Birth], story: Story, top: Int) -> Text {
  ranked = List
    .filled_by(births.size, index => index + 1)
    .sorted_by(number => (-peak_of(story, number), number))
  listed = ranked.first_items(top)
  others = ranked[listed.size..]
  var text = "The worst {listed.size} of {some_of(births.size, "outbreak")}:\n"
  endings = List.filled_by(births.size, index => ending_of(story, index + 1))
  for number in listed { text += @ranked_lines(number, births, story, endings) }
  if others.is_empty() { return text }

  now = others.sum(number => size_in(story[story.size - 1], number))
  text + "Not listed: {some_of(others.size, "outbreak")}, with {some_of(now, "cell")} now.\n"
}

fn World.ranked_lines(
  self,
  number: Int,
  births: [Birth],
  story: Story,
  endings: [Ending?],
) -> Text {
  (birth, peak) = (births[number - 1], peak_of(story, number))
  sizes = story.map(blobs => size_in(blobs, number))
  peak_snapshot = sizes.find(peak) else panic("the peak is one of the sizes")
  lasted = sizes.filter(size => size > 0).map(size => size.with_commas())
  var text = "  outbreak {number} (peak of {some_of(peak, "cell")} in s{peak_snapshot}), "
  text += "which began in s{birth.snapshot} as {@shape(birth.blob.cells)}\n"
  text += "    values: {@bad_values(birth.snapshot, birth.blob.cells)}\n"
  text += "    touches: {@touched(birth.blob)}\n"
  text += "    sizes: {lasted.first_items(6).join(" -> ")}"
  text += if lasted.size > 6 { " -> ...\n" } else { "\n" }

  taken = List
    .filled_by(births.size, index => index + 1)
    .filter(other => ends_up_in(other, number, endings))
  if taken.min() is some(oldest) {
    text += "    took in: {some_of(taken.size, "outbreak")}. The oldest, outbreak {oldest}, "
    text += "began in s{births[oldest - 1].snapshot} as {@shape(births[oldest - 1].blob.cells)}\n"
  }

  ending = endings[number - 1]
    else return text + "    fate: {some_of(sizes[sizes.size - 1], "cell")} now\n"
  fate = if ending.into is some(other) { "merged into outbreak {other}" } else { "gone" }
  text + "    fate: {fate} in s{ending.snapshot}\n"
}
