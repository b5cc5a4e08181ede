// Works on rows of bits, eight words at a time. Each function claims what it does to every bit, so
// the proofs about a Volume needn't look at shifts.
import masks { Lane64 }
import ./bitmap { bits_below, has_cell }
import ./grid { Span }

pub const vector_bytes = 64

// A vector that doesn't start on a word has its 512 bits in this many.
pub const words_spanned = 9

pub type Vector = [u64; 8]

pub spec fn bit_at(bytes: [u8], bit: Int) -> Bool {
  0 <= bit < 8 * bytes.size and has_bit(bytes[bit / 8], bit % 8)
}

// Returns a vector whose bits below `end` are set.
pub inline fn mask_below(end: Int) -> Vector {
  claim every k in 0..512 { has_cell(result, k) == (k < end) }

  var cells: Vector = [0; 8]
  for k in 0..8 { cells[k] = bits_below(end - 64 * k) }
  cells
}

pub inline fn both(a: Vector, b: Vector) -> Vector {
  claim every k in 0..512 { has_cell(result, k) == (has_cell(a, k) and has_cell(b, k)) }

  var cells: Vector = [0; 8]
  for k in 0..8 { cells[k] = a[k] & b[k] }
  cells
}

pub inline fn either(a: Vector, b: Vector) -> Vector {
  claim every k in 0..512 { has_cell(result, k) == (has_cell(a, k) or has_cell(b, k)) }

  var cells: Vector = [0; 8]
  for k in 0..8 { cells[k] = a[k] | b[k] }
  cells
}

pub inline fn just_one(a: Vector, b: Vector) -> Vector {
  claim every k in 0..512 { has_cell(result, k) == (has_cell(a, k) != has_cell(b, k)) }

  var cells: Vector = [0; 8]
  for k in 0..8 { cells[k] = a[k] ^ b[k] }
  cells
}

// Returns a bit for each word that isn't 0.
pub inline fn used_words(words: Vector) -> u8 {
  claim every k in 0..64 { has_bit(result, k) == (k < 8 and words[k] != 0) }

  var used: u8 = 0
  for k in 0..8 {
    used |= if words[k] != 0 { u8(1) << k } else { 0 }
  }

  used
}

pub inline fn is_zero(words: Vector) -> Bool {
  claim result == every k in 0..512 { not has_cell(words, k) }

  used_words(words) == 0
}

pub inline fn vector_from_bit(words: [u64], bit: Size) -> Vector {
  claim every k in 0..512 { has_cell(result, k) == has_cell(words, bit + k) }

  (part, shift) = (words[bit / 64..bit / 64 + words_spanned], bit % 64)
  var vector: Vector = [0; 8]
  for k in 0..8 { vector[k] = bits_from(part[k], part[k + 1], shift) }

  vector
}

// Returns 64 bits of two words, from `shift` on.
inline fn bits_from(low: u64, high: u64, shift: Lane64) -> u64 {
  claim every k in 0..64 {
    has_bit(result, k)
      == if shift + k < 64 { has_bit(low, shift + k) } else { has_bit(high, shift + k - 64) }
  }

  (low >> shift) | ((high <<% 1) <<% (63 - shift))
}

pub inline fn has_bit_in(word: u64, first: Int, count: Int) -> Bool {
  require 0 <= first < 8, 1 <= count <= 56

  claim result == any k in first..first + count { has_bit(word, k) }

  (word >> first) <<% (64 - count) != 0
}

// Sets each bit of a word that's at or next to a set one, given the words a byte each way from it.
pub inline fn widened(earlier: u64, later: u64) -> u64 {
  claim every k in 0..64 {
    has_bit(result, k)
      == (has_bit(earlier, k + 7)
        or has_bit(earlier, k + 8)
        or has_bit(earlier, k + 9)
        or has_bit(later, k - 7)
        or has_bit(later, k - 8)
        or has_bit(later, k - 9))
  }

  (earlier >> 7) | (earlier >> 8) | (earlier >> 9) | (later <<% 7) | (later <<% 8) | (later <<% 9)
}

pub inline fn word_at(bytes: [u8], at: Int) -> u64 {
  claim every k in 0..64 { has_bit(result, k) == bit_at(bytes, 8 * at + k) }

  bytes.load_le64(at)
}

pub inline fn store_word(edit bytes: [u8], at: Size, word: u64) {
  claim every bit in 0..8 * bytes.size {
    bit_at(bytes, bit)
      == if 0 <= bit - 8 * at < 64 { has_bit(word, bit - 8 * at) } else { bit_at(old bytes, bit) }
  }

  bytes.store_le64(at, word)
}

pub inline fn vector_at(bytes: [u8], at: Size) -> Vector {
  claim at + vector_bytes <= bytes.size
  claim every k in 0..512 { has_cell(result, k) == bit_at(bytes, 8 * at + k) }

  part = bytes[at..at + vector_bytes]
  var words: Vector = [0; 8]
  for k in 0..8 { words[k] = word_at(part, 8 * k) }

  words
}

pub inline fn store_vector(edit bytes: [u8], at: Size, words: Vector) {
  claim at + vector_bytes <= bytes.size
  claim every bit in 0..8 * bytes.size {
    bit_at(bytes, bit)
      == if 0 <= bit - 8 * at < 512 {
        has_cell(words, bit - 8 * at)
      } else {
        bit_at(old bytes, bit)
      }
  }

  store_words(edit bytes[at..at + vector_bytes], words)
}

inline fn store_words(edit part: [u8], words: Vector) {
  require part.size == vector_bytes

  claim every bit in 0..512 { bit_at(part, bit) == has_cell(words, bit) }

  for k in 0..8 { store_word(edit part, 8 * k, words[k]) }
}

// Sets a span of the bits from the byte `start` on.
pub inline fn add_bits(edit bytes: [u8], start: Size, span: Span) {
  claim every bit in 0..8 * bytes.size {
    bit_at(bytes, bit) == (bit_at(old bytes, bit) or span.has(bit - 8 * start))
  }

  for word in span.low / 64..span.high.ceil_div(64) {
    invariant every bit in 0..8 * bytes.size {
      bit_at(bytes, bit)
        == (bit_at(old bytes, bit) or (span.has(bit - 8 * start) and bit < 8 * start + 64 * word))
    }

    at = start + 8 * word
    store_word(edit bytes, at, word_at(bytes, at) | bitmap.range_mask(word, span.low, span.high))
  }
}

// A vector that's already clear isn't stored, since memory that's never written costs none.
pub inline fn clear_bits(edit bytes: [u8]) {
  require bytes.size % vector_bytes == 0

  claim every bit: Int { not bit_at(bytes, bit) }

  for index in 0..bytes.size / vector_bytes {
    invariant every bit in 0..512 * index { not bit_at(bytes, bit) }

    at = vector_bytes * index
    if not is_zero(vector_at(bytes, at)) { store_vector(edit bytes, at, [0; 8]) }
  }
}

pub spec fn is_edge(bytes: [u8], bit: Int) -> Bool { bit_at(bytes, bit) != bit_at(bytes, bit - 1) }

// A run starts or ends at each bit that differs from the one before.
pub inline fn edges_at(bytes: [u8], at: Size) -> Vector {
  claim every bit in 8 * at..8 * at + 512 { has_cell(result, bit - 8 * at) == is_edge(bytes, bit) }

  (words, earlier) = (vector_at(bytes, at), vector_at(bytes, at - 8))
  var shifted: Vector = [0; 8]
  for k in 0..8 { shifted[k] = bits_from(earlier[k], words[k], 63) }

  just_one(words, shifted)
}

pub spec fn is_unbroken(cells: u64, low: Int, high: Int) -> Bool {
  every at in low..high + 1 { has_bit(cells, at) }
}

// True if bit `k` is in an unbroken stretch of `cells` that has a seed.
pub spec fn is_seeded(cells: u64, seeds: u64, k: Int) -> Bool {
  any seed in 0..64 {
    has_bit(seeds, seed) and is_unbroken(cells, min(seed, k), max(seed, k))
  }
}

// Does `whole_runs` for each word.
pub inline fn runs_with(cells: Vector, seeds: Vector) -> Vector {
  proved require every k in 0..512 { has_cell(cells, k) or not has_cell(seeds, k) }

  claim every k in 0..512 {
    has_cell(result, k) == is_seeded(cells[k / 64], seeds[k / 64], k % 64)
  }

  claim every k in 0..512 { has_cell(cells, k) or not has_cell(result, k) }

  var found: Vector = [0; 8]
  for k in 0..8 { found[k] = whole_runs(cells[k], seeds[k]) }

  found
}

// Returns the runs of `cells` that have a bit of `seeds`, all of which are among `cells`.
inline fn whole_runs(cells: u64, seeds: u64) -> u64 {
  proved require every k in 0..64 { has_bit(cells, k) or not has_bit(seeds, k) }

  claim every k in 0..64 { has_bit(result, k) == is_seeded(cells, seeds, k) }

  (down, up) = (spread_down(cells, seeds), spread_up(cells, seeds))
  prove every k in 0..64 {
    (has_bit(down, k) or has_bit(up, k)) == is_seeded(cells, seeds, k)
  } by {
    spreads_down(cells, seeds, down, k)
    spreads_up(cells, seeds, up, k)
  }

  down | up
}

// Going down takes steps that double in length.
inline fn spread_down(cells: u64, seeds: u64) -> u64 {
  claim if seeds & ~cells == 0 { result == cells & (seeds | (result >> 1)) } by bits

  var found = seeds, open = cells
  for doubling in 0..6 {
    found |= open & (found >> (1 << doubling))
    open &= open >> (1 << doubling)
  }

  found
}

// A carry runs up from each seed.
inline fn spread_up(cells: u64, seeds: u64) -> u64 {
  claim if seeds & ~cells == 0 { result == cells & (seeds | (result <<% 1)) } by bits

  seeds | (cells & ((cells +% seeds) ^ cells))
}

proof fn spreads_down(cells: u64, seeds: u64, found: u64, k: Int) {
  require found == cells & (seeds | (found >> 1)), 0 <= k <= 64
  decreases 64 - k

  claim has_bit(found, k)
    == any seed in k..64 { has_bit(seeds, seed) and is_unbroken(cells, k, seed) }

  if k < 64 { spreads_down(cells, seeds, found, k + 1) }
}

proof fn spreads_up(cells: u64, seeds: u64, found: u64, k: Int) {
  require found == cells & (seeds | (found <<% 1)), -1 <= k < 64
  decreases k + 1

  claim has_bit(found, k)
    == any seed in 0..k + 1 { has_bit(seeds, seed) and is_unbroken(cells, seed, k) }

  if k >= 0 { spreads_up(cells, seeds, found, k - 1) }
}
