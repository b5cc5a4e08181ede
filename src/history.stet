// What the short report says of one outbreak. It takes the same room however long that lasts.
import ./tracking { Outbreak }

pub const sizes_shown = 6

// How many values have one symptom.
pub data Tally { symptom: Size, count: Int }

pub type History {
  pub readonly outbreak: Outbreak,
  pub readonly values: List<Tally>,  // when it was fresh
  pub readonly size: Size,           // in the latest snapshot, so 0 once it has ended
  pub readonly peak: Size,
  pub readonly peak_snapshot: Size,
  pub readonly lasted: Size = 1,  // how many snapshots it had cells in
  early_sizes: [Size; sizes_shown],
}

pub fn History.new(outbreak: Outbreak, take values: List<Tally>) -> History {
  size = outbreak.region.cell_count
  History {
    outbreak,
    values,
    size,
    peak: size,
    peak_snapshot: outbreak.snapshot,
    early_sizes: [size; sizes_shown],
  }
}

// Takes its size in the next snapshot.
pub fn History.add_size(edit self, size: Size) {
  if size > @peak {
    (@peak, @peak_snapshot) = (size, @outbreak.snapshot + @lasted)
  }

  if @lasted < sizes_shown { @early_sizes[@lasted] = size }
  @size = size
  @lasted += 1
}

pub fn History.end(edit self) { @size = 0 }

pub fn History.has_ended(self) -> Bool { @size == 0 }

pub fn History.first_sizes(self) -> [Size] { @early_sizes.first_items(@lasted) }

// True if this comes before the other in the ranking.
pub fn History.outranks(self, other: History) -> Bool {
  @peak > other.peak or (@peak == other.peak and @outbreak.number < other.outbreak.number)
}
