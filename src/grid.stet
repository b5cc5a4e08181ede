// The shape of the grid. Cells are numbered as they're stored: x changes fastest, then y, then z.

pub type Length = Int where it >= 1

pub data Axis { size: Length }

pub data Grid { x: Axis, y: Axis, z: Axis }

pub fn Grid.cell_count(self) -> Size { @x.size * @row_count() }

// A row is a line of cells along x.
pub fn Grid.row_count(self) -> Size { @y.size * @z.size }
