// Makes up small simulations, and writes them out as the files that the command reads.
import random { Rng }

pub data FieldRule { name: Text, limit: F64, nonnegative: Bool }

// `kind` is the word that the report uses, and the corners are on grid lines.
pub data Feature { kind: Text, name: Text, low: [Int; 3], high: [Int; 3] }

pub data World {
  size: [Int; 3],  // with the ghosts
  ghosts: [Int; 3] = [0; 3],
  periodic: [Bool; 3],
  fields: List<FieldRule>,
  features: List<Feature>,
  mask: List<u8>,
  snapshots: List<List<List<F32>>>,  // by snapshot, then cell, then field
  is_double: Bool,
  is_big_endian: Bool,
  is_interleaved: Bool,
  header_bytes: Size,
  footer_bytes: Size,
  cut_off: List<u8>? = none,  // what was written of one more snapshot
}

pub const axis_names = ["x", "y", "z"]

const kinds_and_keys = [
  ("boundary", "boundaries"),
  ("seam", "seams"),
  ("solid", "solids"),
  ("unused", "unused"),
]

// There are few, so places often share a name, with each other or with one of the grid's own sides.
const place_names = ["n0", "n1", "x-min", "y-wrap"]

pub fn make(seed: u64, least_cells: Size = 1) -> World {
  var rng = random.new(seed)

  // Some grids have rows that are longer than a block of 64.
  var size = if rng.chance(0.2) {
    [60 + rng.below(80), 1 + rng.below(2), 1 + rng.below(2)]
  } else {
    [1 + rng.below(9), 1 + rng.below(6), 1 + rng.below(5)]
  }

  while size[0] * size[1] * size[2] < least_cells { size[rng.below(3)] += 1 }

  cell_count = size[0] * size[1] * size[2]
  fields = List.filled_by(1 + rng.below(3), index => {
    FieldRule { name: "f{index}", limit: [2.5, 1e20][rng.below(2)], nonnegative: rng.chance(0.5) }
  })

  var features = List<Feature>()
  for (kind, _) in kinds_and_keys {
    for _ in 0..rng.below(4) {
      name = place_names[rng.below(place_names.size)]
      features.push(any_feature(edit rng, kind, name, size))
    }
  }

  masked_share = [0.0, 0.03, 0.3][rng.below(3)]
  World {
    size,
    periodic: [rng.chance(0.3), rng.chance(0.3), rng.chance(0.3)],
    fields,
    features,
    mask: List.filled_by(cell_count, _ => if rng.chance(masked_share) {
      u8(1 + rng.below(2))
    } else {
      0
    }),
    snapshots: List.filled_by(
      1 + rng.below(6),
      _ => any_snapshot(edit rng, cell_count, fields.size),
    ),
    is_double: rng.chance(0.5),
    is_big_endian: rng.chance(0.3),
    is_interleaved: rng.chance(0.3),
    header_bytes: [0, 3, 8, 300][rng.below(4)],
    footer_bytes: [0, 3, 8, 300][rng.below(4)],
  }
}

fn any_feature(edit rng: Rng, kind: Str, name: Str, size: [Int; 3]) -> Feature {
  var low = [0; 3], high = [0; 3]
  for axis in 0..3 {
    low[axis] = rng.below(size[axis])
    high[axis] = low[axis] + 1 + rng.below(size[axis] - low[axis])
  }

  if kind == "boundary" or kind == "seam" {
    flat = rng.below(3)
    low[flat] = rng.below(size[flat] + 1)
    high[flat] = low[flat]
  }

  Feature { kind, name, low, high }
}

fn any_snapshot(edit rng: Rng, cell_count: Size, field_count: Size) -> List<List<F32>> {
  odd: [F32; 9] = [F32.nan(), F32.infinity(), -F32.infinity(), 1e30, -1e30, 2.5, 2.51, -1e-40, -0.0]
  odd_share = [0.0, 0.02, 0.05, 0.1, 0.2, 0.9][rng.below(6)]
  List.filled_by(cell_count, _ => {
    List.filled_by(field_count, _ => if rng.chance(odd_share) { odd[rng.below(9)] } else { 1.0 })
  })
}

// Returns a longer run on the same grid, in which only some cells change from each snapshot to the
// next. So its outbreaks last, and they split and merge a little at a time.
pub fn World.with_slow_damage(self, seed: u64) -> World {
  var rng = random.new(~seed), world = self
  (spoils, heals) = ([0.03, 0.08, 0.2][rng.below(3)], [0.05, 0.2, 0.5][rng.below(3)])
  var cells = List.filled(@mask.size, List.filled(@fields.size, F32(1.0)))
  world.snapshots.clear()
  for _ in 0..5 + rng.below(6) {
    for edit cell in cells {
      if rng.chance(heals) { cell.fill(1.0) }
      if rng.chance(spoils) { cell[rng.below(cell.size)] = [F32.nan(), 1e30][rng.below(2)] }
    }

    world.snapshots.push(cells)
  }

  world
}

// Returns the same simulation inside layers of ghosts. Those hold any values and mask codes, and a
// feature that reaches a side may go on into them.
pub fn World.with_ghosts(self, seed: u64) -> World {
  var rng = random.new(~seed)
  ghosts = [rng.below(3), rng.below(3), rng.below(3)]
  size = [@size[0] + 2 * ghosts[0], @size[1] + 2 * ghosts[1], @size[2] + 2 * ghosts[2]]
  cell_count = size[0] * size[1] * size[2]
  var world = World {
    ..self,
    size,
    ghosts,
    mask: List.filled_by(cell_count, _ => u8(rng.below(3))),
    snapshots: @snapshots.map(_ => any_snapshot(edit rng, cell_count, @fields.size)),
  }

  for cell, code in @mask {
    [x, y, z] = @position(cell)
    stored = ((z + ghosts[2]) * size[1] + y + ghosts[1]) * size[0] + x + ghosts[0]
    world.mask[stored] = code
    for index, snapshot in @snapshots { world.snapshots[index][stored] = snapshot[cell] }
  }

  for edit feature in world.features {
    for axis, layers in ghosts {
      (low, high) = (feature.low[axis], feature.high[axis])
      (feature.low[axis], feature.high[axis]) = (low + layers, high + layers)
      if low < high and low == 0 { feature.low[axis] -= rng.below(layers + 1) }
      if low < high and high == @size[axis] { feature.high[axis] += rng.below(layers + 1) }
    }
  }

  world
}

// Returns the same simulation, which died as it wrote one more snapshot. That often has no bytes,
// or lacks just one.
pub fn World.with_cut_off(self, seed: u64) -> World {
  var rng = random.new(~seed)
  next = World { ..self, snapshots: [any_snapshot(edit rng, @mask.size, @fields.size)] }
  var written = next.snapshot_file(0)
  written.truncate([0, written.size - 1, rng.below(written.size)][rng.below(3)])
  World { ..self, cut_off: written }
}

pub fn World.position(self, cell: Int) -> [Int; 3] {
  [cell % @size[0], cell / @size[0] % @size[1], cell / (@size[0] * @size[1])]
}

pub fn World.case_file(self) -> Text {
  fields = @fields.map(field => {
    "\{\"name\": \"{field.name}\", \"limit\": {field.limit}, \"nonnegative\": {field.nonnegative}}"
  })

  periodic = [0, 1, 2].filter(axis => @periodic[axis]).map(axis => "\"{axis_names[axis]}\"")
  var members: List<Text> = [
    "\"grid\": {@size}",
    "\"precision\": \"{if @is_double { "f64" } else { "f32" }}\"",
    "\"byte_order\": \"{if @is_big_endian { "big" } else { "little" }}\"",
    "\"layout\": \"{if @is_interleaved { "interleaved" } else { "planar" }}\"",
    "\"header_bytes\": {@header_bytes}, \"footer_bytes\": {@footer_bytes}",
    "\"fields\": [{fields.join(", ")}]",
    "\"periodic\": [{periodic.join(", ")}]",
  ]
  if @ghosts != [0; 3] { members.push("\"ghost_layers\": {@ghosts}") }
  for (kind, key) in kinds_and_keys {
    places = @features.filter(feature => feature.kind == kind).map(feature => feature.json())
    members.push("\"{key}\": [{places.join(", ")}]")
  }

  "\{{members.join(", ")}}"
}

fn Feature.json(self) -> Text {
  lines = [0, 1, 2].map(axis => {
    (low, high) = (@low[axis], @high[axis])
    "\"{axis_names[axis]}\": {if low == high { "{low}" } else { "[{low}, {high}]" }}"
  })

  "\{\"name\": \"{@name}\", {lines.join(", ")}}"
}

pub fn World.snapshot_file(self, index: Size) -> List<u8> {
  cells = @snapshots[index]
  var numbers = List<F32>()
  if @is_interleaved {
    for cell in cells { numbers.extend(cell) }
  } else {
    for field in 0..@fields.size { numbers.append(cells.map(cell => cell[field])) }
  }

  // The header and the footer would be NaNs if they were read as values.
  var stored = List.filled(@header_bytes, u8(0xff))
  for number in numbers {
    match (@is_double, @is_big_endian) {
      (false, false) => stored.put_le32(number.bits())
      (false, true) => stored.put_be32(number.bits())
      (true, false) => stored.put_le64(F64(number).bits())
      (true, true) => stored.put_be64(F64(number).bits())
    }
  }

  stored.grow_by(@footer_bytes, 0xff)
  stored
}
