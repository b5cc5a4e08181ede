// Finds the landmarks that a run touches, without trying them all. A case can have thousands of
// landmarks, and a snapshot millions of runs. So the grid is cut into tiles, and each tile lists
// the landmarks that touch it.
import ./grid { Axis, Extent, Grid, Length, Run, Span }

const most_strips = 32

// An axis that's cut into strips of one width. The last may be narrower.
data Strips { axis: Axis, width: Length }

fn Strips.new(axis: Axis) -> Strips { Strips { axis, width: axis.size.ceil_div(most_strips) } }

fn Strips.count(self) -> Size { @axis.size.ceil_div(@width) }

fn Strips.touches(self, strip: Size, span: Span) -> Bool {
  @axis.touches(Span { low: strip * @width, high: min((strip + 1) * @width, @axis.size) }, span)
}

type Tile = List<Size>  // indexes of landmarks

pub type Atlas {
  pub readonly grid: Grid,
  pub readonly extents: List<Extent>,  // for each landmark
  xs: Strips,
  ys: Strips,
  zs: Strips,
  tiles: List<List<List<Tile>>>,  // by z, then y, then x
}

pub fn Atlas.new(grid: Grid, take extents: List<Extent>) -> Atlas {
  (xs, ys, zs) = (Strips(grid.x), Strips(grid.y), Strips(grid.z))
  all = List<Size>.filled_by(extents.size, index => index)
  tiles = List.filled_by(zs.count(), k => {
    in_layer = all.filter(index => zs.touches(k, extents[index].z))
    List.filled_by(ys.count(), j => {
      in_row = in_layer.filter(index => ys.touches(j, extents[index].y))
      List.filled_by(xs.count(), i => in_row.filter(index => xs.touches(i, extents[index].x)))
    })
  })

  Atlas { grid, extents, xs, ys, zs, tiles }
}

// Adds the index of each landmark that the run touches.
pub fn Atlas.add_touched(self, run: Run, edit found: Set<Size>) {
  cells = @grid.extent_of(run.row, run.span)
  row = @tiles[cells.z.low / @zs.width][cells.y.low / @ys.width]
  for i in run.span.low / @xs.width..run.span.high.ceil_div(@xs.width) {
    for index in row[i] {
      if @grid.touches(cells, @extents[index]) { found.add(index) }
    }
  }
}
