// A set of cells, with one bit for each. Word i is the mask of the grid's block i of 64 cells.

// The bits past the last cell are always clear.
pub type Bitmap { pub readonly words: List<u64> }

pub spec fn has_cell(words: [u64], cell: Int) -> Bool {
  0 <= cell < 64 * words.size and has_bit(words[cell / 64], cell % 64)
}

// Counts a word's set bits below `end`, one at a time.
pub spec fn ones_below(word: u64, end: Int) -> Int {
  if end <= 0 { 0 } else { ones_below(word, end - 1) + Int(has_bit(word, end - 1)) }
}

// Counts the cells of many words in the same way.
pub spec fn count_below(words: [u64], end: Int) -> Int {
  if end <= 0 { 0 } else { count_below(words, end - 1) + Int(has_cell(words, end - 1)) }
}

pub proof fn ones_are_counted(word: u64) { claim word.count_ones() == ones_below(word, 64) }

pub spec fn Bitmap.has(self, cell: Int) -> Bool { has_cell(@words, cell) }

pub fn Bitmap.empty(cell_count: Size) -> Bitmap {
  claim result.words.size == cell_count.ceil_div(64)
  claim every cell: Int { not result.has(cell) }

  Bitmap { words: List.filled(cell_count.ceil_div(64), u64(0)) }
}

// A word that gains nothing isn't stored, since memory that's never written costs none.
pub fn Bitmap.add_mask(edit self, block: Size, mask: u64) {
  claim @words.size == old @words.size
  claim every cell in 0..64 * @words.size {
    @has(cell) == ((old self).has(cell) or has_bit(mask, cell - 64 * block))
  }

  if mask != 0 { @words[block] |= mask }
}

pub fn Bitmap.add_all(edit self, other: Bitmap) {
  require other.words.size == @words.size

  claim @words.size == old @words.size
  claim every cell in 0..64 * @words.size {
    @has(cell) == ((old self).has(cell) or other.has(cell))
  }

  for block, word in other.words { @add_mask(block, word) }
}

pub fn Bitmap.add_range(edit self, from: Size, to: Size) {
  claim @words.size == old @words.size
  claim every cell in 0..64 * @words.size {
    @has(cell) == ((old self).has(cell) or from <= cell < to)
  }

  for block in from / 64..to.ceil_div(64) {
    invariant every cell in 0..64 * @words.size {
      @has(cell) == ((old self).has(cell) or from <= cell < min(to, 64 * block))
    }

    @add_mask(block, range_mask(block, from, to))
  }
}

// Returns the cells before `end` that aren't in the set.
pub fn Bitmap.others(self, end: Size) -> Bitmap {
  claim result.words.size == end.ceil_div(64)
  claim every cell in 0..end { result.has(cell) == not @has(cell) }

  var others = Bitmap.empty(end)
  @copy_others(0, end, edit others.words)
  others
}

// Fills `words` with the cells of `from..to` that aren't in the set. `from` starts a block.
pub simd fn Bitmap.copy_others(self, from: Size, to: Size, edit words: [u64]) {
  require words.size == (to - from).ceil_div(64), from < to, from % 64 == 0

  claim every at in 0..64 * words.size {
    has_cell(words, at) == (from + at < to and not @has(from + at))
  }

  for at, word in @words[from / 64..][..words.size] { words[at] = ~word }
  words[words.size - 1] &= bits_below(to - from - 64 * (words.size - 1))
}

// Returns the mask of a block's cells that are in `from..to`.
pub fn range_mask(block: Size, from: Size, to: Size) -> u64 {
  claim every k in 0..64 { has_bit(result, k) == (from <= 64 * block + k < to) }

  bits_below(to - 64 * block) & ~bits_below(from - 64 * block)
}

pub fn bits_below(end: Int) -> u64 {
  claim every k in 0..64 { has_bit(result, k) == (k < end) }

  if end <= 0 { 0 } else if end >= 64 { u64.max_value() } else { (u64(1) << end) - 1 }
}

pub fn Bitmap.count(self) -> Int {
  // It can't have all of the first `result + 1` cells.
  claim any cell in 0..result + 1 { not @has(cell) }

  proof one_is_missing(@words, 64 * @words.size)
  count_ones(@words)
}

proof fn one_is_missing(words: [u64], end: Int) {
  require end >= 0

  claim count_below(words, end) == end
    or any cell in 0..count_below(words, end) + 1 { not has_cell(words, cell) }

  if end > 0 { one_is_missing(words, end - 1) }
}

pub simd fn count_ones(words: [u64]) -> Size {
  claim result == count_below(words, 64 * words.size)

  var count = 0
  for at, word in words {
    invariant count == count_below(words, 64 * at)

    prove every k in 0..65 {
      count_below(words, 64 * at + k) == count_below(words, 64 * at) + ones_below(word, k)
    }

    count += word.count_ones()
  }

  count
}

// Counts the bits of `from..to` that are set.
pub inline fn count_range(words: [u64], from: Size, to: Size) -> Size {
  if from >= to { return 0 }

  var count = 0, at = from / 64, word = words[at] & (u64.max_value() <<% (from % 64))
  while at < (to - 1) / 64 {
    count += word.count_ones()
    at += 1
    word = words[at]
  }

  count + (word <<% (63 - (to - 1) % 64)).count_ones()
}

// Returns the first set bit from the middle of a word on, going around.
pub fn middle_bit(word: u64) -> Int { (word.rotate_right(32).trailing_zeros() + 32) % 64 }

test "the cells outside a set end at the last cell" {
  cell_count = each(1, 63, 64, 65, 128)
  var words = List.filled(Bitmap.empty(cell_count).words.size, u64(0))
  Bitmap.empty(cell_count).copy_others(0, cell_count, edit words)
  expect count_ones(words) == cell_count and count_range(words, 0, cell_count) == cell_count
}

test "adding a range sets just its cells" (a: u8, b: u8) {
  var bitmap = Bitmap.empty(256)
  bitmap.add_range(a, b)
  for cell in 0..256 {
    expect ((bitmap.words[cell / 64] >> (cell % 64)) & 1 == 1) == (a <= cell < b)
  }
}
