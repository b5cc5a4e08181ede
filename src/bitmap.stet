// A set of cells, with one bit for each. Word i is the mask of the grid's block i of 64 cells.

// The bits past the last cell are always clear.
pub type Bitmap { pub readonly words: List<u64> }

pub fn Bitmap.empty(cell_count: Size) -> Bitmap {
  Bitmap { words: List.filled(cell_count.ceil_div(64), u64(0)) }
}

pub fn Bitmap.full(cell_count: Size) -> Bitmap {
  var words = List.filled(cell_count / 64, u64.max_value())
  if cell_count % 64 != 0 { words.push(bits_below(cell_count % 64)) }
  Bitmap { words }
}

pub fn Bitmap.add_mask(edit self, block: Size, mask: u64) { @words[block] |= mask }

pub fn Bitmap.remove_all(edit self, other: Bitmap) {
  require other.words.size == @words.size

  for block, word in other.words { @words[block] &= ~word }
}

pub fn Bitmap.remove_range(edit self, from: Size, to: Size) {
  for block in from / 64..to.ceil_div(64) { @words[block] &= ~range_mask(block, from, to) }
}

// Returns the mask of a block's cells that are in `from..to`.
pub fn range_mask(block: Size, from: Size, to: Size) -> u64 {
  claim every k in 0..64 { has_bit(result, k) == (from <= 64 * block + k < to) }

  bits_below(to - 64 * block) & ~bits_below(from - 64 * block)
}

pub fn bits_below(end: Int) -> u64 {
  claim every k in 0..64 { has_bit(result, k) == (k < end) }

  if end <= 0 { 0 } else if end >= 64 { u64.max_value() } else { (u64(1) << end) - 1 }
}

pub fn Bitmap.count(self) -> Int { count_ones(@words) }

pub simd fn count_ones(words: [u64]) -> Size {
  var count = 0
  for word in words { count += word.count_ones() }
  count
}

// Counts the bits of `from..to` that are set.
pub inline fn count_range(words: [u64], from: Size, to: Size) -> Size {
  if from >= to { return 0 }

  var count = 0, at = from / 64, word = words[at] & (u64.max_value() <<% (from % 64))
  while at < (to - 1) / 64 {
    count += word.count_ones()
    at += 1
    word = words[at]
  }

  count + (word <<% (63 - (to - 1) % 64)).count_ones()
}

// Returns the first set bit from the middle of a word on, going around.
pub fn middle_bit(word: u64) -> Int { (word.rotate_right(32).trailing_zeros() + 32) % 64 }

test "a full bitmap has no bits past its last cell" {
  cell_count = each(1, 63, 64, 65, 128)
  expect Bitmap.full(cell_count).count() == cell_count
  expect Bitmap.full(cell_count).words.size == Bitmap.empty(cell_count).words.size
}

test "removing a range clears just its cells" (a: u8, b: u8) {
  var bitmap = Bitmap.full(256)
  bitmap.remove_range(a, b)
  for cell in 0..256 {
    expect ((bitmap.words[cell / 64] >> (cell % 64)) & 1 == 0) == (a <= cell < b)
  }
}
