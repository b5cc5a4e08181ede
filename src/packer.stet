// Packs together the bits of a row of words that a row of masks selects. That's the job of x86's
// pext, which is done here in six rounds of shifts, so that it works on a vector of words at once.
import masks
import ./bitmap { count_ones }

// It's made once and used for many rows of masks, so that its lists are used again.
pub type Packer {
  pub readonly used_words: List<u64> = [],  // a bit for each mask that isn't 0
  pub readonly selectors: List<u64> = [],   // those masks
  pub readonly packed: List<u64> = [],
  places: List<u32> = [],  // where they were
  moves: List<u64> = [],   // a row for each round, with the bits that it shifts
  scratch: List<u64> = [],
}

pub fn Packer.new() -> Packer { Packer {} }

// Gets ready to pack by these masks.
pub simd fn Packer.select(edit self, selected: [u64]) {
  require selected.size % 64 == 0

  @used_words.clear()
  for first in 0..selected.size by 64 {
    words = selected[first..first + 64]
    @used_words.push(masks.bitmask_x64(k => words[k] != 0))
  }

  @selectors.clear()
  @places.clear()
  @selectors.reserve(selected.size)
  @places.reserve(selected.size)
  for index, used in @used_words {
    var left = used
    while left != 0 {
      place = 64 * index + masks.first_set_bit(left)
      @places.push(u32(place))
      @selectors.push(selected[place])
      left = masks.clear_first_set_bit(left)
    }
  }

  @packed.clear()
  @packed.grow_to(count_ones(@selectors) / 64 + 1, 0)
  @moves.grow_to(max(@moves.size, 6 * selected.size), 0)
  @scratch.grow_to(max(@scratch.size, selected.size), 0)
  find_moves(@selectors, edit @moves[..6 * @selectors.size])
}

// A bit moves by 2^round if the number of gaps below it has that power of two in it.
inline fn find_moves(selectors: [u64], edit moves: [u64]) {
  require moves.size == 6 * selectors.size

  count = selectors.size
  for at, selector in selectors {
    var selected = selector, gaps = ~selector <<% 1
    for round in 0..6 {
      var is_odd = gaps
      for doubling in 0..6 { is_odd ^= is_odd <<% (1 << doubling) }
      moved = is_odd & selected
      moves[round * count + at] = moved
      selected = (selected ^ moved) | (moved >> (1 << round))
      gaps &= ~is_odd
    }
  }
}

// Puts the selected bits of `row` in `packed`, or returns false if they're all 0.
pub simd fn Packer.pack(edit self, row: [u64]) -> Bool {
  count = @selectors.size
  (selectors, moves) = (@selectors[..], @moves[..6 * count])
  edit words = @scratch[..count]
  for at, place in @places[..count] { words[at] = row[place] }

  var seen: u64 = 0
  for at in 0..count {
    var word = words[at] & selectors[at]
    for round in 0..6 {
      moved = word & moves[round * count + at]
      word = (word ^ moved) | (moved >> (1 << round))
    }

    words[at] = word
    seen |= word
  }

  if seen != 0 { join_bits(words, selectors, edit @packed) }
  seen != 0
}

// Lays the low bits of the words end to end. Each has as many as its selector has set.
inline fn join_bits(words: [u64], selectors: [u64], edit joined: [u64]) {
  require words.size == selectors.size

  var end: Size = 0, last: u64 = 0
  for at, word in words {
    (index, shift) = (end / 64, end % 64)
    last |= word <<% shift
    joined[index] = last
    end += selectors[at].count_ones()
    last = if end / 64 == index { last } else { (word >> 1) >> (63 - shift) }
  }

  joined[end / 64] = last
}
