// The shape of the grid. Cells are numbered as they're stored: x changes fastest, then y, then z.

pub type Length = Int where it >= 1

// A stretch of an axis, between two grid lines. Cell i lies between the lines i and i + 1, so this
// holds the cells `low..high`.
pub data Span { low: Size, high: Size }

// A box that's aligned with the grid.
pub data Extent { x: Span, y: Span, z: Span }

pub data Axis { size: Length }

pub data Grid { x: Axis, y: Axis, z: Axis }

pub fn Grid.cell_count(self) -> Size { @x.size * @row_count() }

// A row is a line of cells along x.
pub fn Grid.row_count(self) -> Size { @y.size * @z.size }

pub fn Grid.row_at(self, y: Size, z: Size) -> Size { z * @y.size + y }
