// What the short report says of an outbreak, beyond what the tracker knows. There can be a million
// of these at once, so each is small, and takes the same room however long its outbreak lasts.
import ./symptoms { Tally }
import ./tracking { Outbreak }

pub const sizes_shown = 6

// All the outbreaks that ended by merging into one, however indirectly.
pub data Intake { count: Size, oldest: Outbreak }

pub type History {
  pub readonly number: Size,
  pub readonly values: List<Tally>,  // when it was fresh
  pub readonly size: Size,           // in the latest snapshot, so 0 once it has ended
  pub readonly peak: Size,
  pub readonly peak_age: Size = 0,  // how many snapshots it had lasted before its peak
  pub readonly lasted: Size = 1,    // how many snapshots it had cells in
  early_sizes: [Size; sizes_shown],
  pub readonly intake: Box<Intake>? = none,  // boxed, since few have any
  sizes: ProofOnly<List<Size>>,              // in each snapshot that it lasted
}
  // The peak is the greatest of its sizes, and is dated by the first snapshot with that size.
  claim @lasted == @sizes.size, @peak_age < @lasted, @sizes[@peak_age] == @peak
  claim every age, size in @sizes {
    if age < @peak_age { size < @peak } else { size <= @peak }
  }

pub fn History.new(outbreak: Outbreak, take values: List<Tally>) -> History {
  require outbreak.region.cell_count > 0

  size = outbreak.region.cell_count
  History {
    number: outbreak.number,
    values,
    size,
    peak: size,
    early_sizes: [size; sizes_shown],
    sizes: proof_only([size]),
  }
}

// Takes its size in the next snapshot.
pub fn History.add_size(edit self, size: Size) {
  claim @sizes == if size == 0 { old @sizes } else { old @sizes + [size] }
  claim @peak == max(old @peak, size)

  @size = size
  if @has_ended() { return }

  if size > @peak { (@peak, @peak_age) = (size, @lasted) }
  if @lasted < sizes_shown { @early_sizes[@lasted] = size }
  @lasted += 1
  @sizes = proof_only(@sizes + [size])
}

pub fn History.has_ended(self) -> Bool { @size == 0 }

pub fn History.first_sizes(self) -> [Size] { @early_sizes.first_items(@lasted) }

// Takes in an outbreak that has just ended, with all that it took in.
pub fn History.take_in(edit self, outbreak: Outbreak, its_history: History) {
  add_intake(edit @intake, 1, outbreak)
  if its_history.intake is some(taken) { add_intake(edit @intake, taken.count, taken.oldest) }
}

fn add_intake(edit intake: Box<Intake>?, count: Size, oldest: Outbreak) {
  if edit intake is some(taken) {
    taken.count += count
    if oldest.number < taken.oldest.number { taken.oldest = oldest }
  } else {
    intake = Box.of(Intake { count, oldest })
  }
}

// True if this comes before the other in the ranking.
pub fn History.outranks(self, other: History) -> Bool {
  @peak > other.peak or (@peak == other.peak and @number < other.number)
}
