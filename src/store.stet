// Holds rows of words in pages that all the cores share. A core's allocator keeps the most that
// it has ever needed, so four of them would hold about twice as much as was ever in use.

const page_words = 2048

pub locked port Spares = SparePages

pub port type SparePages { pages: List<List<u64>> = [] }

pub fn SparePages.new() -> SparePages { SparePages {} }

internal fn SparePages.take_one(edit self) -> List<u64>? { @pages.pop() }

internal fn SparePages.give_back(edit self, take pages: List<List<u64>>) { @pages.append(pages) }

pub type Store { pages: List<List<u64>> = [] }

// Where a row is in its Store.
pub data Slot { page: u32, low: u32, high: u32 }

pub spec fn Store.has(self, slot: Slot) -> Bool {
  slot.page < @pages.size and slot.low <= slot.high <= @pages[slot.page].size
}

pub fn Store.new() -> Store { Store {} }

pub fn Store.add(edit self, row: [u64]) -> Slot {
  claim @has(result) and @row(result) == row
  claim every slot: Slot {
    if (old self).has(slot) { @has(slot) and @row(slot) == (old self).row(slot) }
  }

  if not (@pages.last() is some(last) and last.size + row.size <= page_words) {
    var page = Spares.take_one() else []
    page.clear()
    page.reserve_exact(page_words)
    @pages.push(page)
  }

  index = @pages.size - 1
  low = @pages[index].size
  @pages[index].extend(row)
  Slot { page: u32(index), low: u32(low), high: u32(low + row.size) }
}

pub inline fn Store.row(self, slot: Slot) -> [u64] { @pages[slot.page][slot.low..slot.high] }

// Lets any core use the pages again.
pub fn Store.release(take self) {
  if not @pages.is_empty() { Spares.give_back(take @pages) }
}

test "rows are kept apart, also in pages that were used before" with Spares = SparePages() {
  rows = [0, 1, 512, 1535, 1, 2048, 3000, 7].map(size => List.filled_by(size, at => u64(at * size)))
  for _ in 0..2 {
    var store = Store()
    slots = rows.map(row => store.add(row))
    expect slots.map(slot => store.row(slot).list()) == rows
    store.release()
  }
}
