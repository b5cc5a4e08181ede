// What the short report says of one outbreak. It takes the same room however long that lasts.
import ./tracking { Outbreak }

pub const sizes_shown = 6

// How many values have one symptom.
pub data Tally { symptom: Size, count: Int }

// All the outbreaks that ended by merging into one, however indirectly.
pub data Intake { count: Size, oldest: Outbreak }

// `merged` has the number of the outbreak that took this one in.
pub type Fate = living | merged(Size) | gone

pub type History {
  pub readonly outbreak: Outbreak,
  pub readonly values: List<Tally>,  // when it was fresh
  pub readonly size: Size,           // in the latest snapshot, so 0 once it has ended
  pub readonly peak: Size,
  pub readonly peak_snapshot: Size,
  pub readonly lasted: Size = 1,  // how many snapshots it had cells in
  early_sizes: [Size; sizes_shown],
  pub readonly intake: Box<Intake>? = none,  // boxed, since few have any
  pub readonly fate: Fate = :living,
}

pub fn History.new(outbreak: Outbreak, take values: List<Tally>) -> History {
  size = outbreak.region.cell_count
  History {
    outbreak,
    values,
    size,
    peak: size,
    peak_snapshot: outbreak.snapshot,
    early_sizes: [size; sizes_shown],
  }
}

// The first snapshot after those that it had cells in.
pub fn History.snapshot_after(self) -> Size { @outbreak.snapshot + @lasted }

// Takes its size in the next snapshot.
pub fn History.add_size(edit self, size: Size) {
  if size > @peak { (@peak, @peak_snapshot) = (size, @snapshot_after()) }

  if @lasted < sizes_shown { @early_sizes[@lasted] = size }
  @size = size
  @lasted += 1
}

pub fn History.end(edit self) { (@size, @fate) = (0, :gone) }

pub fn History.has_ended(self) -> Bool { @fate is not :living }

// Hands an outbreak that has just ended to the one that took its damage, with all that it took in.
pub fn History.merge_into(edit self, edit heir: History) {
  @fate = :merged(heir.outbreak.number)
  heir.take_in(1, @outbreak)
  if @intake is some(taken) { heir.take_in(taken.count, taken.oldest) }
}

fn History.take_in(edit self, count: Size, oldest: Outbreak) {
  if edit @intake is some(taken) {
    taken.count += count
    if oldest.number < taken.oldest.number { taken.oldest = oldest }
  } else {
    @intake = Box.of(Intake { count, oldest })
  }
}

pub fn History.first_sizes(self) -> [Size] { @early_sizes.first_items(@lasted) }

// True if this comes before the other in the ranking.
pub fn History.outranks(self, other: History) -> Bool {
  @peak > other.peak or (@peak == other.peak and @outbreak.number < other.outbreak.number)
}
