// Finds the landmarks that a run touches, without trying them all. A case can have thousands of
// landmarks, and a snapshot millions of runs. So the grid is cut into tiles, and each tile lists
// the landmarks that touch it.
import ./grid { Axis, Extent, Grid, Length, Run, Span }

const most_strips = 32

// An axis that's cut into strips of one width. The last may be narrower.
data Strips { axis: Axis, width: Length }

fn Strips.new(axis: Axis) -> Strips { Strips { axis, width: axis.size.ceil_div(most_strips) } }

fn Strips.count(self) -> Size { @axis.size.ceil_div(@width) }

fn Strips.touches(self, strip: Size, span: Span) -> Bool {
  @axis.touches(Span { low: strip * @width, high: min((strip + 1) * @width, @axis.size) }, span)
}

type Tile = List<Size>  // indexes of landmarks

pub type Atlas {
  pub readonly grid: Grid,
  pub readonly extents: List<Extent>,  // for each landmark
  xs: Strips,
  ys: Strips,
  zs: Strips,
  tiles: List<List<List<Tile>>>,  // by z, then y, then x
}
  claim @xs.axis == @grid.x, @ys.axis == @grid.y, @zs.axis == @grid.z
  claim every extent in @extents { @grid.has_extent(extent) }
  claim every layer in @tiles {
    every row in layer { row.size == @xs.count() }
  }
  claim every k, layer in @tiles {
    every j, row in layer {
      every i, tile in row {
        every index, extent in @extents {
          if @zs.touches(k, extent.z) and @ys.touches(j, extent.y) and @xs.touches(i, extent.x) {
            tile.has(index)
          }
        }
      }
    }
  }

pub spec fn Atlas.touches(self, cells: Extent, index: Int) -> Bool {
  @extents.get(index) is some(extent) and @grid.touches(cells, extent)
}

pub fn Atlas.new(grid: Grid, take extents: List<Extent>) -> Atlas {
  proved require every extent in extents { grid.has_extent(extent) }

  claim result.grid == grid, result.extents == extents

  (xs, ys, zs) = (Strips(grid.x), Strips(grid.y), Strips(grid.z))
  all = List<Size>.filled_by(extents.size, index => index)
  tiles = List.filled_by(zs.count(), k => {
    in_layer = all.filter(index => zs.touches(k, extents[index].z))
    List.filled_by(ys.count(), j => {
      in_row = in_layer.filter(index => ys.touches(j, extents[index].y))
      List.filled_by(xs.count(), i => in_row.filter(index => xs.touches(i, extents[index].x)))
    })
  })

  Atlas { grid, extents, xs, ys, zs, tiles }
}

// Adds the index of each landmark that the run touches.
pub fn Atlas.add_touched(self, run: Run, edit found: Set<Size>) {
  require run.row < @grid.row_count(), run.span.low < run.span.high <= @grid.x.size

  // The answer is that of trying each landmark in turn.
  claim every index: Size {
    found.has(index)
      == ((old found).has(index) or @touches(@grid.extent_of(run.row, run.span), index))
  }

  cells = @grid.extent_of(run.row, run.span)
  row = @tiles[cells.z.low / @zs.width][cells.y.low / @ys.width]
  (first, last) = (run.span.low / @xs.width, (run.span.high - 1) / @xs.width)
  prove last < row.size
  for i in first..last + 1 {
    invariant every index: Size {
      found.has(index)
        == ((old found).has(index)
          or (@touches(cells, index) and any done in first..i { row[done].has(index) }))
    }

    @add_from_tile(row[i], cells, edit found)
  }

  prove every index, extent in @extents {
    if @grid.touches(cells, extent) {
      any i in first..last + 1 { row[i].has(index) }
    }
  } by {
    strip_touches(@xs, cells.x, extent.x)
  }
}

inline fn Atlas.add_from_tile(self, tile: Tile, cells: Extent, edit found: Set<Size>) {
  claim every index: Size {
    found.has(index) == ((old found).has(index) or (tile.has(index) and @touches(cells, index)))
  }

  for index in tile {
    if @grid.touches(cells, @extents[index]) { found.add(index) }
  }
}

// What touches some cells touches one of the strips that they're in.
proof fn strip_touches(strips: Strips, cells: Span, other: Span) {
  require cells.low < cells.high <= strips.axis.size, strips.axis.has_span(other)

  claim if strips.axis.touches(cells, other) {
    any strip in cells.low / strips.width..(cells.high - 1) / strips.width + 1 {
      strips.touches(strip, other)
    }
  }

  (first, last) = (cells.low / strips.width, (cells.high - 1) / strips.width)
  nearest = other.low.clamp(cells.low, cells.high - 1) / strips.width
  prove if strips.axis.touches(cells, other) {
    strips.touches(first, other) or strips.touches(nearest, other) or strips.touches(last, other)
  }
}
