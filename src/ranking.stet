// Ranks the outbreaks by their peak sizes, for `--top`. It only reads the tracker, so it can't
// change what's found, and a full report doesn't pay for it.
import ./history { History, Tally }
import ./scan { Scan }
import ./tracking { Tracker }

// Of the outbreaks that it's offered, this keeps the `limit` that rank highest.
type Shortlist { limit: Size, kept: Heap<History> = Heap() }

// The heap's order, which puts the next one to be dropped first.
fn ranks_lower(one: History, other: History) -> Bool { other.outranks(one) }

fn Shortlist.offer(edit self, offered: History) {
  if @kept.size < @limit {
    @kept.push(offered, ranks_lower)
  } else if @kept.peek() is some(lowest) and offered.outranks(lowest) {
    @kept.replace_first(offered, ranks_lower)
  }
}

// Any outbreak that's living may yet be the worst, so all of those are kept.
pub type Ranking {
  living: List<History> = [],  // one for each of the tracker's outbreaks
  ended: Shortlist,
}

pub fn Ranking.new(limit: Size) -> Ranking { Ranking { ended: Shortlist { limit } } }

// Takes the tracker's latest snapshot. It has to be given each one in turn.
pub fn Ranking.record(edit self, tracker: Tracker, scanned: Scan) {
  sizes = tracker.sizes()
  var survivors = List<Size>()  // where each outbreak that the tracker has kept is in `living`
  for index, edit known in @living {
    if tracker.outbreaks.get(survivors.size)?.number == known.outbreak.number {
      known.add_size(sizes[survivors.size])
      survivors.push(index)
    } else {
      known.end()
    }
  }

  // An heir has cells in this snapshot, so nothing is handed to an outbreak that has ended.
  for index, heir in tracker.heirs(@living.size) {
    if not @living[index].has_ended() { continue }
    if heir is some(at) {
      @living.edit_two(
        index,
        survivors[at],
        (edit ended, edit survivor) => ended.merge_into(edit survivor),
      )
    }

    @ended.offer(@living[index])
  }

  @living.retain(known => not known.has_ended())
  add_fresh(edit @living, tracker, scanned)
}

fn add_fresh(edit living: List<History>, tracker: Tracker, scanned: Scan) {
  require living.size + tracker.fresh_count == tracker.outbreaks.size

  living.reserve(tracker.fresh_count)
  var counts = List.filled(scanned.counts.size, 0)
  for region in 0..tracker.latest.list.size {
    if not tracker.is_fresh(region) { continue }
    counts.fill(0)
    tracker.latest.each_run(region, run => scanned.count_in(run, tracker.latest.grid, edit counts))
    living.push(History(tracker.origin(region), tallies_of(counts)))
  }
}

// A case can have many fields, and most outbreaks have just one symptom.
fn tallies_of(counts: [Int]) -> List<Tally> {
  var tallies = List<Tally>()
  tallies.reserve_exact(counts.count(count => count > 0))
  for symptom, count in counts {
    if count > 0 { tallies.push(Tally { symptom, count }) }
  }

  tallies
}

// Returns the outbreaks to list, from the greatest peak down.
pub fn Ranking.worst(take self) -> List<History> {
  var shortlist = take @ended
  for known in @living { shortlist.offer(known) }

  var listed = shortlist.kept.into_list()
  listed.sort_with((one, other) => one.outranks(other))
  listed
}
