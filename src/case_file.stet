// Reads the case file, which says what the bare numbers in a snapshot are. README.md has its keys.
import json { Json }
import ./grid { Axis, Extent, Grid, Length, Span }
import ./values { Limit, Precision, Rule }

const default_limit = 1e20

// The report prints names as they are, so they can't hold a line break or a terminal's escape.
pub type Name = Text where is_printable(it), "must not be blank or hold control characters"

fn is_printable(text: Str) -> Bool {
  not text.is_blank() and text.chars.all(c => c >= ' ' and not c.is_unsafe_to_print())
}

pub data Field is Json { name: Name, limit: Limit = default_limit, nonnegative: Bool = false }

pub fn Field.rule(self) -> Rule { Rule { limit: @limit, forbids_negative: @nonnegative } }

type Fields = List<Field> where it.size > 0, "must list at least one field"

pub type ByteOrder = little | big

// A planar snapshot has all of one field and then the next. An interleaved one goes cell by cell.
pub type Layout = planar | interleaved

type AxisName = x | y | z

// A place along one axis: a single grid line, or the cells between two.
type Lines = one(Size) | two([Size; 2])

Lines is Json { tag = :untagged }

// An axis that's left out means the whole of it, but one that's null is refused.
data Place { name: Name, x: Lines?, y: Lines?, z: Lines? }

Place is Json { null_is_none = false }

// The file as it's written, before the checks that involve more than one key.
data Written is Json {
  grid: [Length; 3],
  precision: Precision,
  byte_order: ByteOrder = :little,
  layout: Layout = :planar,
  header_bytes: Size = 0,
  footer_bytes: Size = 0,
  fields: Fields,
  periodic: List<AxisName> = [],
  ghost_layers: [Size; 3] = [0, 0, 0],
  boundaries: List<Place> = [],
  seams: List<Place> = [],
  solids: List<Place> = [],
  unused: List<Place> = [],
}

pub table Kind | is_surface: Bool {
  boundary     | true
  seam         | true
  solid        | false
  unused       | false
}

// A named part of the real grid.
pub data Landmark { kind: Kind, name: Text, extent: Extent }

pub type Case {
  pub readonly grid: Grid,
  pub readonly precision: Precision,
  pub readonly byte_order: ByteOrder,
  pub readonly layout: Layout,
  pub readonly header_bytes: Size,
  pub readonly fields: List<Field>,
  pub readonly landmarks: List<Landmark>,
  pub readonly snapshot_bytes: Size,
}
  claim @fields.size > 0
  claim every landmark in @landmarks { @grid.has_extent(landmark.extent) }

// How many fields are stored together, cell by cell.
pub fn Case.fields_together(self) -> Size {
  if @layout is :interleaved { @fields.size } else { 1 }
}

pub data InvalidCase { message: Text }

pub fn parse(text: [u8]) -> Case {
  written = json.decode_strict<Written>(text) catch e { fail InvalidCase { message: "{e}" } }
  snapshot_bytes = written.snapshot_bytes()
    else fail InvalidCase { message: "a snapshot would be too large for any file to hold" }

  var names = Set<Text>()
  for field in written.fields {
    if not names.add(field.name) {
      fail InvalidCase { message: "two fields are named \"{field.name}\"" }
    }
  }

  grid = Grid { x: written.axis(:x), y: written.axis(:y), z: written.axis(:z) }
  landmarks = written.boundaries.map(place => place.landmark(:boundary, grid))
    + written.seams.map(place => place.landmark(:seam, grid))
    + written.solids.map(place => place.landmark(:solid, grid))
    + written.unused.map(place => place.landmark(:unused, grid))
    + outer_sides(grid)
  Case {
    grid,
    precision: written.precision,
    byte_order: written.byte_order,
    layout: written.layout,
    header_bytes: written.header_bytes,
    fields: written.fields,
    landmarks,
    snapshot_bytes,
  }
}

fn Written.axis(self, along: AxisName) -> Axis {
  (stored_size, ghosts) = (@grid[Int(along)], @ghost_layers[Int(along)])
  size = Length.of(stored_size - 2 * ghosts) else {
    problem = "leaves no real cell along {along.name}, so there's no cell to check"
    fail InvalidCase { message: "\"ghost_layers\": {problem}" }
  }

  Axis { size, is_periodic: @periodic.has(along), ghosts }
}

fn Written.snapshot_bytes(self) -> Size? {
  var total = @fields.size * @precision.bytes
  for length in @grid { total = try total.checked_mul(length) }
  Size.of(try total.checked_add(@header_bytes + @footer_bytes))
}

// The grid's sides need no declaring. Each is a boundary, but a periodic axis's two are one seam.
fn outer_sides(grid: Grid) -> List<Landmark> {
  claim every side in result { grid.has_extent(side.extent) }

  whole = grid.whole()
  sides_of("x", grid.x, x => Extent { ..whole, x })
    + sides_of("y", grid.y, y => Extent { ..whole, y })
    + sides_of("z", grid.z, z => Extent { ..whole, z })
}

fn sides_of(name: Str, axis: Axis, surface_at: fn(Span) -> Extent) -> List<Landmark> {
  first = surface_at(Span { low: 0, high: 0 })
  last = surface_at(Span { low: axis.size, high: axis.size })
  if axis.is_periodic {
    return [Landmark { kind: :seam, name: "{name}-wrap", extent: first }]
  }

  [
    Landmark { kind: :boundary, name: "{name}-min", extent: first },
    Landmark { kind: :boundary, name: "{name}-max", extent: last },
  ]
}

fn Place.landmark(self, kind: Kind, grid: Grid) -> Landmark {
  claim if succeeds { result.kind == kind and grid.has_extent(result.extent) }

  label = "{kind.name} \"{@name}\""
  extent = Extent {
    x: span(@x, grid.x, label, :x),
    y: span(@y, grid.y, label, :y),
    z: span(@z, grid.z, label, :z),
  }

  flat_axes = [extent.x, extent.y, extent.z].count(along => along.size() == 0)
  if kind.is_surface and flat_axes != 1 {
    fail InvalidCase { message: "{label} is a surface, so just one axis takes a single grid line" }
  }

  if not kind.is_surface and flat_axes != 0 {
    fail InvalidCase { message: "{label} is a box, so each axis takes two grid lines" }
  }

  Landmark { kind, name: @name, extent }
}

// Returns the part of the real axis that a place's lines take in.
fn span(lines: Lines?, axis: Axis, label: Str, along: AxisName) -> Span {
  (low, high) = match lines {
    none => (0, axis.stored_size())
    some(:one(line)) => (line, line)
    some(:two([from, to])) if from < to => (from, to)
    some(:two(_)) => fail InvalidCase {
      message: "{label}: {along.name} has to go from a lower line to a higher one",
    }
  }

  if high > axis.stored_size() {
    fail InvalidCase {
      message: "{label}: {along.name} goes past the grid's last line, which is {axis.stored_size()}",
    }
  }

  axis.real_part(Span { low, high }) else {
    real_lines = "lines {axis.ghosts} and {axis.ghosts + axis.size}"
    fail InvalidCase {
      message: "{label}: {along.name} is all in the ghost layers, outside {real_lines}",
    }
  }
}
