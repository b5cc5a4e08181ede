// A set of cells, with one bit for each. Word i is the mask of the grid's block i of 64 cells.

// The bits past the last cell are always clear.
pub type Bitmap { pub readonly words: List<u64> }

pub fn Bitmap.empty(cell_count: Size) -> Bitmap {
  Bitmap { words: List.filled(cell_count.ceil_div(64), u64(0)) }
}

pub fn Bitmap.full(cell_count: Size) -> Bitmap {
  var words = List.filled(cell_count / 64, u64.max_value())
  if cell_count % 64 != 0 { words.push((u64(1) << (cell_count % 64)) - 1) }
  Bitmap { words }
}

pub fn Bitmap.add_mask(edit self, block: Size, mask: u64) { @words[block] |= mask }

pub fn Bitmap.count(self) -> Int { @words.sum(word => word.count_ones()) }

test "a full bitmap has no bits past its last cell" {
  cell_count = each(1, 63, 64, 65, 128)
  expect Bitmap.full(cell_count).count() == cell_count
  expect Bitmap.full(cell_count).words.size == Bitmap.empty(cell_count).words.size
}
