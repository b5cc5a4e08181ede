import random { Rng }
import ./store { SparePages, Spares }

with Spares = SparePages()

fn any_word(edit rng: Rng) -> u64 {
  bits = rng.bytes(24)
  (a, b, c) = (bits.load_le64(0), bits.load_le64(8), bits.load_le64(16))
  [0, 0, u64.max_value(), a, a & b & c, a | b | c][rng.below(6)]
}

fn is_set(words: [u64], bit: Size) -> Bool { (words[bit / 64] >> (bit % 64)) & 1 == 1 }

test "a chart gives back the symptoms of every stretch of bad cells" (seed: u64) {
  set_time_limit(120s)
  var rng = random.new(seed)
  blocks = [1, 2, 9, 64, 70, 512][rng.below(6)]  // A piece usually has 512.
  rows = List.filled_by(8, _ => {
    share = [0.0, 0.0, 0.1, 1.0][rng.below(4)]
    List.filled_by(blocks, _ => if rng.chance(share) { any_word(edit rng) } else { 0 })
  })

  var marks = Marks(), totals = [0; 8]
  marks.clear(blocks)
  for field in 0..2 {
    start = marks.make_room()
    marks.rows[start..][..4 * blocks].copy_from(rows[4 * field..4 * field + 4].flatten())
    count_of = rows[4 * field..].map(row => row.sum(word => word.count_ones()))
    marks.keep_rows(start, field, [count_of[0], count_of[1], count_of[2], count_of[3]], edit totals)
  }

  expect totals.list() == rows.map(row => row.sum(word => word.count_ones()))
  bad = marks.bad_cells() else {
    expect totals == [0; 8]
    return
  }

  // The packer has been used before, as the program's has.
  var packer = Packer(), stored = Store()
  packer.select([u64.max_value(); 128])
  _ = packer.pack([u64.max_value(); 128])
  chart = Chart.of(marks, bad, edit packer, edit stored)

  var from = 0, expected = [0; 8]
  for cell in 0..64 * blocks {
    expect is_set(bad, cell) == rows.any(row => is_set(row, cell))
    for symptom, row in rows { expected[symptom] += Int(is_set(row, cell)) }
    if not is_set(bad, cell) {
      from = cell + 1
    } else if cell + 1 == 64 * blocks or not is_set(bad, cell + 1) or rng.chance(0.1) {
      var counts = [0; 8]
      chart.count(stored, from, cell + 1, edit counts)
      expect counts == expected
      (from, expected) = (cell + 1, [0; 8])
    }
  }
}
