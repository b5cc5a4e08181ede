// A symptom is one fault in one field, such as a negative k. This module numbers and tallies the
// symptoms. It also remembers which of them each bad cell of a piece has, in as little memory as it
// can. That's only needed for the cells of fresh outbreaks, but those aren't known until the whole
// snapshot is read.
import ./bitmap { bits_below, count_ones, count_range, has_cell, middle_bit }
import ./packer { Packer }
import ./store { Slot, Store }
import ./values { Counts, Fault, Precision, Rule, checked_fault, plain_count }

const faults_per_field = Fault.all.size

// Symptoms are numbered from 0, by field and then by fault, which is the report's order.
pub fn symptom_of(field: Size, fault: Fault) -> Size { faults_per_field * field + Int(fault) }

pub fn field_of(symptom: Size) -> Size { symptom / faults_per_field }

pub fn fault_of(symptom: Size) -> Fault { Fault.all[symptom % faults_per_field] }

// How many symptoms there can be in this many fields.
pub fn possible_symptoms(field_count: Size) -> Size { faults_per_field * field_count }

// How many values have one symptom. The scan adds up in a list with a count for every symptom, but
// what it found is passed on as these. A case can have many fields, and most outbreaks have just
// one symptom.
pub data Tally { symptom: Size, count: Int }

// Replaces `tallies` with one for each count that isn't 0, and sets those counts back to 0. That's
// quicker than clearing all of them for the next region, since so few are used.
pub inline fn take_tallies(edit counts: [Int], edit tallies: List<Tally>) {
  tallies.clear()
  for symptom, edit count in counts {
    if count == 0 { continue }
    tallies.push(Tally { symptom, count })
    count = 0
  }
}

// A row of masks for each symptom that a piece has, with a word for each block.
pub type Marks {
  pub readonly blocks: Size = 0,
  symptoms: List<Size> = [],
  row_starts: List<Size> = [],  // where each of those has its row
  rows: List<u64> = [],
}
  claim @symptoms.size == @row_starts.size
  claim every start in @row_starts {
    start <= @row_starts[@row_starts.size - 1] and start + @blocks <= @rows.size
  }

// Most of a piece's bad cells tend to have just the same symptoms, as inside a ball of NaNs. Those
// typical cells take no room. Each odd one takes a bit for each symptom that any odd one has.
pub type Chart { columns: List<Column> = [], odd: OddCells? = none }

data OddCells {
  blocks: Slot,  // a bit for each block that has any
  cells: Slot,   // a word for each such block
  before: Slot,  // how many come before each 16 of those words
}

// `bits` has one for each odd cell in turn, unless none of them has the symptom.
data Column { symptom: Size, is_typical: Bool, bits: Slot? = none }

// True if the cell has any symptom.
pub spec fn Marks.has(self, cell: Int) -> Bool {
  any start in @row_starts { has_cell(@rows[start..][..@blocks], cell) }
}

pub fn Marks.new() -> Marks { Marks {} }

// Starts on a piece.
pub fn Marks.clear(edit self, blocks: Size) {
  claim @blocks == blocks
  claim every cell: Int { not @has(cell) }

  @blocks = blocks
  @symptoms.clear()
  @row_starts.clear()
}

fn Marks.row(self, index: Size) -> [u64] { @rows[@row_starts[index]..][..@blocks] }

// Marks the faults of one field's checked values, and adds them to `counts`.
pub fn Marks.add_values(
  edit self,
  field: Size,
  stored: [u8],
  precision: Precision,
  rule: Rule,
  checked: [u64],
  edit counts: [Int],
) {
  require checked.size == @blocks, stored.size == checked.size * 64 * precision.bytes
  require possible_symptoms(field + 1) <= counts.size

  claim @blocks == old @blocks
  claim every cell in 0..64 * @blocks {
    @has(cell)
      == ((old self).has(cell) or checked_fault(stored, precision, rule, checked, cell) is not none)
  }

  claim every symptom in 0..counts.size {
    counts[symptom]
      == (old counts)[symptom]
        + if field_of(symptom) == field {
          plain_count(stored, precision, rule, checked, fault_of(symptom), 64 * @blocks)
        } else {
          0
        }
  }

  start = @make_room()
  edit rows = @rows[start..][..faults_per_field * @blocks]
  found = values.classify(stored, precision, rule, checked, edit rows)
  @keep_rows(start, field, found, edit counts)
}

// Returns where there's room for a field's rows.
inline fn Marks.make_room(edit self) -> Size {
  start = if @row_starts.last() is some(last) { last + @blocks } else { 0 }
  @rows.grow_to(max(@rows.size, start + faults_per_field * @blocks), 0)
  start
}

// Keeps those of a field's rows that have any faults, and adds those to `counts`.
inline fn Marks.keep_rows(edit self, start: Size, field: Size, found: Counts, edit counts: [Int]) {
  proved require start + faults_per_field * @blocks <= @rows.size,
    every earlier in @row_starts { earlier <= start }

  claim @blocks == old @blocks, @rows == old @rows
  claim every cell in 0..64 * @blocks {
    @has(cell)
      == ((old self).has(cell) or any row in 0..faults_per_field {
        found[row] > 0 and has_cell(@rows[start + row * @blocks..][..@blocks], cell)
      })
  }

  claim every symptom in 0..counts.size {
    counts[symptom]
      == (old counts)[symptom]
        + if field_of(symptom) == field { found[Int(fault_of(symptom))] } else { 0 }
  }

  for row, count in found {
    invariant every earlier in @row_starts {
      earlier <= @row_starts[@row_starts.size - 1]
        and earlier <= start + row * @blocks
        and earlier + @blocks <= @rows.size
    }

    if count == 0 { continue }
    symptom = symptom_of(field, Fault.all[row])
    @symptoms.push(symptom)
    @row_starts.push(start + row * @blocks)
    counts[symptom] += count
  }
}

// Returns the cells that have any symptom, or none if there aren't any.
pub simd fn Marks.bad_cells(self) -> List<u64>? {
  claim if result is some(bad) { bad.size == @blocks }
  claim every cell in 0..64 * @blocks {
    @has(cell) == (result is some(bad) and has_cell(bad, cell))
  }

  if @symptoms.is_empty() { return none }

  var bad = copy @row(0)
  for index in 1..@symptoms.size { add_cells(edit bad, @row(index)) }

  bad
}

inline fn add_cells(edit words: [u64], others: [u64]) {
  require words.size == others.size

  claim every cell in 0..64 * words.size {
    has_cell(words, cell) == (has_cell(old words, cell) or has_cell(others, cell))
  }

  for block, word in others { words[block] |= word }
}

// The chart of a piece that has no bad cells.
pub fn Chart.blank() -> Chart { Chart {} }

// Charts a piece whose bad cells are `bad`. Most of the chart goes into `rows`.
pub simd fn Chart.of(marks: Marks, bad: [u64], edit packer: Packer, edit rows: Store) -> Chart {
  // A cell in the thick of the damage stands for the typical ones.
  sample = bad.find(u64.max_value())
    else bad.find_max_by(word => word.count_ones())
    else panic("a piece has a block")
  lane = middle_bit(bad[sample])
  var columns = List<Column>(), odd = List.filled(bad.size.round_up(64), u64(0))
  columns.reserve_exact(marks.symptoms.size)
  for index, symptom in marks.symptoms {
    is_typical = (marks.row(index)[sample] >> lane) & 1 == 1
    typical = if is_typical { u64.max_value() } else { 0 }
    for block, word in marks.row(index) { odd[block] |= (word ^ typical) & bad[block] }
    columns.push(Column { symptom, is_typical })
  }

  if count_ones(odd) == 0 { return Chart { columns } }

  packer.select(odd)
  for index, edit column in columns {
    if packer.pack(marks.row(index)) { column.bits = rows.add(packer.packed) }
  }

  Chart {
    columns,
    odd: OddCells {
      blocks: rows.add(packer.used_words),
      cells: rows.add(packer.selectors),
      before: rows.add(running_counts(packer.selectors)),
    },
  }
}

inline fn running_counts(words: [u64]) -> List<u64> {
  var counts = List.filled(words.size / 16 + 1, u64(0))
  for at in 1..counts.size {
    counts[at] = counts[at - 1] + u64(count_ones(words[16 * at - 16..16 * at]))
  }

  counts
}

// Adds up the symptoms of the cells `from..to`, which all have to be bad.
pub inline fn Chart.count(self, rows: Store, from: Size, to: Size, edit counts: [Int]) {
  (start, end) = if @odd is some(odd) { odd.span_of(rows, from, to) } else { (0, 0) }
  typical_count = (to - from) - (end - start)
  for column in @columns {
    odd_count = if column.bits is some(bits) { count_range(rows.row(bits), start, end) } else { 0 }
    counts[column.symptom] += odd_count + Int(column.is_typical) * typical_count
  }
}

// Returns where the odd cells of `from..to` start and end among all the odd ones.
inline fn OddCells.span_of(self, rows: Store, from: Size, to: Size) -> (Size, Size) {
  (blocks, cells) = (rows.row(@blocks), rows.row(@cells))
  var index = count_range(blocks, 0, from / 64)
  before = Int(rows.row(@before)[index / 16])
    + cells[index / 16 * 16..index].sum(word => word.count_ones())
  var start = before, end = before
  for block in from / 64..to.ceil_div(64) {
    if (blocks[block / 64] >> (block % 64)) & 1 == 0 { continue }
    start += (cells[index] & bits_below(from - 64 * block)).count_ones()
    end += (cells[index] & bits_below(to - 64 * block)).count_ones()
    index += 1
  }

  (start, end)
}
