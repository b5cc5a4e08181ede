import random { Rng }

fn any_axis(edit rng: Rng) -> Axis {
  Axis { size: [1, 2, 31, 32, 33, 64, 65, 100, 700][rng.below(9)], is_periodic: rng.chance(0.5) }
}

// It's often at one end of the axis, and it may be just a line.
fn any_span(edit rng: Rng, axis: Axis) -> Span {
  ends = List
    .filled_by(2, _ => rng.between(-axis.size / 4 - 1, axis.size * 5 / 4 + 1))
    .map(line => line.clamp(0, axis.size))
    .sorted()
  Span { low: ends[0], high: if rng.chance(0.3) { ends[0] } else { ends[1] } }
}

// Returns a cell that's in the span, is next to it or just misses it, going around the axis.
fn any_cell_near(edit rng: Rng, span: Span, axis: Axis) -> Size {
  ([span.low, span.high][rng.below(2)] + rng.between(-2, 1)).floor_mod(axis.size)
}

test "a run gets the landmarks that trying each in turn finds" (seed: u64) {
  set_time_limit(120s)
  var rng = random.new(seed)
  grid = Grid { x: any_axis(edit rng), y: any_axis(edit rng), z: any_axis(edit rng) }
  extents = List.filled_by(8, _ => Extent {
    x: any_span(edit rng, grid.x),
    y: any_span(edit rng, grid.y),
    z: any_span(edit rng, grid.z),
  })

  atlas = Atlas(grid, extents)
  for _ in 0..100 {
    near = extents[rng.below(8)]
    ends = List.filled_by(2, _ => any_cell_near(edit rng, near.x, grid.x)).sorted()
    (y, z) = (any_cell_near(edit rng, near.y, grid.y), any_cell_near(edit rng, near.z, grid.z))
    run = Run { row: grid.row_at(y, z), span: Span { low: ends[0], high: ends[1] + 1 } }
    var found = Set<Size>()
    atlas.add_touched(run, edit found)
    for index, extent in extents {
      expect found.has(index) == grid.touches(grid.extent_of(run.row, run.span), extent)
    }
  }
}
