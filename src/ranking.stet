// Ranks the outbreaks by their peak sizes, for `--top`. It only reads the tracker, so it can't
// change what's found, and a full report doesn't pay for it.
import ./history { History, Tally }
import ./scan { Scan }
import ./tracking { Outbreak, Succession, Tracker }

// `merged` has the number of the outbreak that took this one in.
pub type Fate = living | merged(Size) | gone

pub data Entry { outbreak: Outbreak, history: History, fate: Fate }
  where history.number == outbreak.number

// Of the outbreaks that it's offered, this keeps the `limit` that rank highest.
type Shortlist { limit: Size, kept: Heap<Entry> = Heap() }

// The heap's order, which puts the next one to be dropped first.
fn ranks_lower(one: Entry, other: Entry) -> Bool { other.history.outranks(one.history) }

// An outbreak is only copied if it's kept.
fn Shortlist.offer(edit self, outbreak: Outbreak, history: History, fate: Fate) {
  if @kept.size < @limit {
    @kept.push(Entry { outbreak, history, fate }, ranks_lower)
  } else if @kept.peek() is some(lowest) and history.outranks(lowest.history) {
    @kept.replace_first(Entry { outbreak, history, fate }, ranks_lower)
  }
}

// Any outbreak that's living may yet be the worst, so each of those has its history kept.
pub type Ranking {
  living: List<History> = [],  // in the order of the tracker's outbreaks
  ended: Shortlist,
}

pub fn Ranking.new(limit: Size) -> Ranking { Ranking { ended: Shortlist { limit } } }

// Follows the living outbreaks into the next snapshot. `add_fresh` then adds those that begin
// there.
pub fn Ranking.carry_over(edit self, next: Succession) {
  require next.outbreaks.size == @living.size

  (sizes, heirs) = (next.sizes(), next.heirs())
  for index, outbreak in next.outbreaks {
    @living[index].add_size(sizes[index])
    if not @living[index].has_ended() { continue }

    var fate = Fate.gone
    if heirs[index] is some(heir) {
      // An heir has cells in this snapshot, so nothing is handed to an outbreak that has ended.
      @living.edit_two(heir, index, (edit taker, edit taken) => taker.take_in(outbreak, taken))
      fate = :merged(next.outbreaks[heir].number)
    }

    @ended.offer(outbreak, @living[index], fate)
  }

  @living.retain(history => not history.has_ended())
}

pub fn Ranking.add_fresh(edit self, tracker: Tracker, scanned: Scan) {
  require @living.size + tracker.fresh_count == tracker.outbreaks.size

  @living.reserve(tracker.fresh_count)
  var counts = List.filled(scanned.counts.size, 0)
  for region in 0..tracker.latest.list.size {
    if not tracker.is_fresh(region) { continue }
    counts.fill(0)
    tracker.latest.each_run(region, run => scanned.count_in(run, tracker.latest.grid, edit counts))
    @living.push(History(tracker.origin(region), tallies_of(counts)))
  }
}

// A case can have many fields, and most outbreaks have just one symptom.
fn tallies_of(counts: [Int]) -> List<Tally> {
  var tallies = List<Tally>()
  tallies.reserve_exact(counts.count(count => count > 0))
  for symptom, count in counts {
    if count > 0 { tallies.push(Tally { symptom, count }) }
  }

  tallies
}

// Returns the outbreaks to list, from the greatest peak down.
pub fn Ranking.worst(take self, tracker: Tracker) -> List<Entry> {
  require tracker.outbreaks.size == @living.size

  var shortlist = take @ended
  for index, history in @living { shortlist.offer(tracker.outbreaks[index], history, :living) }

  var listed = shortlist.kept.into_list()
  listed.sort_with((one, other) => one.history.outranks(other.history))
  listed
}
