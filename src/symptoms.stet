// Remembers what's wrong with each bad cell of a piece, in as little memory as it can. That's only
// needed for the cells of fresh outbreaks, but those aren't known until the whole snapshot is read.
//
// A symptom is one fault in one field, and its number is `4 * field + Int(fault)`.
import masks
import ./bitmap { bits_below, count_ones, count_range, middle_bit }
import ./values { Counts }

// A row of masks for each symptom that a piece has, with a word for each block.
pub type Marks {
  blocks: Size = 0,
  symptoms: List<Size> = [],
  row_starts: List<Size> = [],  // where each of those has its row
  rows: List<u64> = [],
}

// Most of a piece's bad cells tend to have just the same symptoms, as inside a ball of NaNs. Those
// typical cells take no room. Each odd one takes a bit for each symptom that any odd one has.
pub type Chart {
  odd_blocks: List<u64>,  // a bit for each block that has an odd cell
  odd_cells: List<u64>,   // a word for each such block
  odd_before: List<u32>,  // how many odd cells come before each eight of those words
  columns: List<Column>,
}

// `bits` has one for each odd cell in turn. It's empty if none of them has the symptom.
data Column { symptom: Size, is_typical: Bool, bits: List<u64> }

// The chart of a piece that has no bad cells.
pub fn Chart.blank() -> Chart {
  Chart { odd_blocks: [], odd_cells: [], odd_before: [], columns: [] }
}

pub fn Marks.new() -> Marks { Marks {} }

// Starts on a piece.
pub fn Marks.clear(edit self, blocks: Size) {
  @blocks = blocks
  @symptoms.clear()
  @row_starts.clear()
}

fn Marks.row(self, index: Size) -> [u64] { @rows[@row_starts[index]..][..@blocks] }

// Has `classify` fill in a row for each fault and count them, and adds those to `counts`.
pub inline fn Marks.add_field(
  edit self,
  field: Size,
  edit counts: [Int],
  classify: fn(edit [u64]) -> Counts,
) {
  start = if @row_starts.last() is some(last) { last + @blocks } else { 0 }
  @rows.grow_to(max(@rows.size, start + 4 * @blocks), 0)
  for fault, count in classify(edit @rows[start..][..4 * @blocks]) {
    if count == 0 { continue }
    @symptoms.push(4 * field + fault)
    @row_starts.push(start + fault * @blocks)
    counts[4 * field + fault] += count
  }
}

// Returns the piece's bad cells and their chart, or none if it has no bad cells.
pub simd fn Marks.chart(self) -> (List<u64>, Chart)? {
  if @symptoms.is_empty() { return none }

  var bad = List.filled(@blocks, u64(0))
  for index in 0..@symptoms.size {
    for block, word in @row(index) { bad[block] |= word }
  }

  // A cell in the thick of the damage stands for the typical ones.
  sample = bad.find(u64.max_value())
    else bad.find_max_by(word => word.count_ones())
    else panic("a piece has a block")
  lane = middle_bit(bad[sample])
  var columns = List<Column>(), odd = List.filled(@blocks, u64(0))
  columns.reserve_exact(@symptoms.size)
  for index, symptom in @symptoms {
    is_typical = (@row(index)[sample] >> lane) & 1 == 1
    typical = if is_typical { u64.max_value() } else { 0 }
    for block, word in @row(index) { odd[block] |= (word ^ typical) & bad[block] }
    columns.push(Column { symptom, is_typical, bits: [] })
  }

  if count_ones(odd) == 0 { return (bad, Chart { ..Chart.blank(), columns }) }

  odd.grow_to(@blocks.round_up(64), 0)
  var odd_blocks = List.filled(odd.size / 64, u64(0))
  for index, edit blocks in odd_blocks {
    words = odd[64 * index..64 * index + 64]
    blocks = masks.bitmask_x64(k => words[k] != 0)
  }

  var places = List.filled(count_ones(odd_blocks), 0), count = 0
  for index, blocks in odd_blocks {
    var left = blocks
    while left != 0 {
      places[count] = 64 * index + masks.first_set_bit(left)
      (left, count) = (masks.clear_first_set_bit(left), count + 1)
    }
  }

  odd_cells = List.filled_by(places.size, at => odd[places[at]])
  var packer = Packer(odd_cells)
  for index, edit column in columns {
    row = @row(index)
    column.bits = packer.pack(at => row[places[at]])
  }

  var odd_before = List.filled(odd_cells.size / 8 + 1, u32(0))
  for eight in 1..odd_before.size {
    odd_before[eight] = odd_before[eight - 1]
    for word in odd_cells[8 * eight - 8..8 * eight] { odd_before[eight] += u32(word.count_ones()) }
  }

  (bad, Chart { odd_blocks, odd_cells, odd_before, columns })
}

// Packs together the bits of some words that a mask for each word selects. That's the job of x86's
// pext, which is done here in six rounds of shifts, so that it works on a vector of words at once.
type Packer {
  selectors: [u64],
  bit_count: Size,
  moves: List<u64>,  // a row for each round, with the bits that it shifts
  words: List<u64>,
}

inline fn Packer.new(selectors: [u64]) -> Packer {
  count = selectors.size
  var moves = List.filled(6 * count, u64(0))
  var selected = copy selectors
  var gaps = selectors.map(mask => ~mask <<% 1)

  // A bit moves by 2^round if the number of gaps below it has that power of two in it.
  for round in 0..6 {
    edit moved = moves[round * count..][..count]
    for at in 0..count {
      var is_odd = gaps[at]
      for doubling in 0..6 { is_odd ^= is_odd <<% (1 << doubling) }
      moved[at] = is_odd & selected[at]
      selected[at] = (selected[at] ^ moved[at]) | (moved[at] >> (1 << round))
      gaps[at] &= ~is_odd
    }
  }

  Packer { selectors, bit_count: count_ones(selectors), moves, words: selected }
}

// Returns the selected bits of each `word_at(i)` in turn, or an empty list if all of those are 0.
inline fn Packer.pack(edit self, word_at: fn(Size) -> u64) -> List<u64> {
  count = @selectors.size
  edit words = @words[..count]
  var seen: u64 = 0
  for at, mask in @selectors {
    words[at] = word_at(at) & mask
    seen |= words[at]
  }

  if seen == 0 { return [] }

  for round in 0..6 {
    for at, move in @moves[round * count..][..count] {
      words[at] = (words[at] & ~move) | ((words[at] & move) >> (1 << round))
    }
  }

  var packed = List.filled(@bit_count / 64 + 1, u64(0)), end: Size = 0, last: u64 = 0
  for at, word in words {
    (index, shift) = (end / 64, end % 64)
    last |= word <<% shift
    packed[index] = last
    end += @selectors[at].count_ones()
    last = if end / 64 == index { last } else { (word >> 1) >> (63 - shift) }
  }

  packed[end / 64] = last
  packed
}

// Adds up the symptoms of the cells `from..to`, which all have to be bad.
pub inline fn Chart.count(self, from: Size, to: Size, edit counts: [Int]) {
  (start, end) = @odd_cells_in(from, to)
  typical_count = (to - from) - (end - start)
  for column in @columns {
    odd_count = if column.bits.is_empty() { 0 } else { count_range(column.bits, start, end) }
    counts[column.symptom] += odd_count + Int(column.is_typical) * typical_count
  }
}

// Returns where the odd cells of `from..to` start and end among all the odd ones.
inline fn Chart.odd_cells_in(self, from: Size, to: Size) -> (Size, Size) {
  if @odd_cells.is_empty() { return (0, 0) }

  var index = count_range(@odd_blocks, 0, from / 64)
  before =
    Int(@odd_before[index / 8]) + @odd_cells[index / 8 * 8..index].sum(word => word.count_ones())
  var start = before, end = before
  for block in from / 64..to.ceil_div(64) {
    if (@odd_blocks[block / 64] >> (block % 64)) & 1 == 0 { continue }
    start += (@odd_cells[index] & bits_below(from - 64 * block)).count_ones()
    end += (@odd_cells[index] & bits_below(to - 64 * block)).count_ones()
    index += 1
  }

  (start, end)
}
