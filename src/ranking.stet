// Ranks the outbreaks by their peak sizes, for `--top`. It only reads the findings, so it can't
// change what's found, and a full report doesn't pay for it.
import ./findings { Findings }
import ./history { History }
import ./tracking { Outbreak, Succession, Tracker }

// `merged` has the number of the outbreak that took this one in.
pub type Fate = living | merged(Size) | gone

pub data Entry { outbreak: Outbreak, history: History, fate: Fate }
  where history.number == outbreak.number

// Of the outbreaks that it's offered, this keeps the `limit` that rank highest.
type Shortlist { limit: Size, kept: Heap<Entry> = Heap() }
  claim @kept.size <= @limit, is_heap(@kept.items(), ranks_lower)

// True if a list does justice to an outbreak that once had `size` cells. Either that's listed with
// a peak at least as great, or the list is full of others that have one.
pub spec fn is_fair_to(number: Int, size: Int, listed: [Entry], limit: Int) -> Bool {
  (any entry in listed {
    entry.outbreak.number == number and entry.history.peak >= size
  }) or (listed.size == limit and every entry in listed { entry.history.peak >= size })
}

spec fn Shortlist.has_seen(self, number: Int, size: Int) -> Bool {
  is_fair_to(number, size, @kept.items(), @limit)
}

// The heap's order, which puts the next one to be dropped first.
fn ranks_lower(one: Entry, other: Entry) -> Bool { other.history.outranks(one.history) }

// An outbreak is only copied if it's kept.
fn Shortlist.offer(edit self, outbreak: Outbreak, history: History, fate: Fate) {
  require history.number == outbreak.number

  claim every number: Int {
    every size: Int {
      if (old self).has_seen(number, size) or (number == outbreak.number and size <= history.peak) {
        @has_seen(number, size)
      }
    }
  }

  if @kept.size < @limit {
    @kept.push(Entry { outbreak, history, fate }, ranks_lower)
  } else if @kept.peek() is some(lowest) and history.outranks(lowest.history) {
    @kept.replace_first(Entry { outbreak, history, fate }, ranks_lower)
  }
}

// Any outbreak that's living may yet be the worst, so each of those has its history kept.
pub type Ranking {
  living: List<History> = [],  // in the order of the tracker's outbreaks
  ended: Shortlist,
}

// True if the ranking takes into account that an outbreak once had `size` cells.
pub spec fn Ranking.has_seen(self, number: Int, size: Int) -> Bool {
  is_living(number, size, @living) or @ended.has_seen(number, size)
}

spec fn is_living(number: Int, size: Int, histories: [History]) -> Bool {
  any history in histories {
    history.number == number and history.peak >= size and history.size > 0
  }
}

pub fn Ranking.new(limit: Size) -> Ranking { Ranking { ended: Shortlist { limit } } }

// Follows the living outbreaks into the next snapshot. `add_fresh` then adds the new ones.
pub fn Ranking.carry_over(edit self, next: Succession) {
  require next.outbreaks.size == @living.size

  // It sees each outbreak's new size, and forgets none that it has seen.
  claim every index, outbreak in next.outbreaks { @has_seen(outbreak.number, next.size_at(index)) }
  claim every number: Int {
    every size: Int {
      if (old self).has_seen(number, size) { @has_seen(number, size) }
    }
  }

  (sizes, heirs) = (next.sizes(), next.heirs())
  for index, outbreak in next.outbreaks {
    invariant every done in 0..index { @has_seen(next.outbreaks[done].number, sizes[done]) }
    invariant every number: Int {
      every size: Int {
        if (old self).has_seen(number, size) { @has_seen(number, size) }
      }
    }

    if @living[index].number != outbreak.number { panic("the ranking has missed a snapshot") }
    @living[index].add_size(sizes[index])
    if not @living[index].has_ended() { continue }

    var fate = Fate.gone
    if heirs[index] is some(heir) {
      // An heir has cells in this snapshot, so nothing is handed to an outbreak that has ended.
      @living.edit_two(heir, index, (edit taker, edit taken) => taker.take_in(outbreak, taken))
      fate = :merged(next.outbreaks[heir].number)
    }

    @ended.offer(outbreak, @living[index], fate)
  }

  @living.retain(history => not history.has_ended())
}

pub fn Ranking.add_fresh(edit self, findings: Findings) {
  require @living.size + findings.tracker.fresh_count == findings.tracker.outbreaks.size

  claim every number: Int {
    every size: Int {
      if (old self).has_seen(number, size) { @has_seen(number, size) }
    }
  }

  claim every region in 0..findings.tracker.latest.list.size {
    outbreak = findings.tracker.origin(region)
    if findings.tracker.is_fresh(region) { @has_seen(outbreak.number, outbreak.region.cell_count) }
  }

  tracker = findings.tracker
  @living.reserve(tracker.fresh_count)
  findings.each_fresh((region, tallies) => @living.push(History(tracker.origin(region), tallies)))
}

// Returns the outbreaks to list, from the greatest peak down.
pub fn Ranking.worst(take self, tracker: Tracker) -> List<Entry> {
  require tracker.outbreaks.size == @living.size

  spec limit = old @ended.limit

  // No outbreak that's left out had a greater peak than one that's listed.
  claim result.size <= limit
  claim every number: Int {
    every size: Int {
      if (old self).has_seen(number, size) { is_fair_to(number, size, result, limit) }
    }
  }

  claim every b in 0..result.size {
    every a in 0..b { result[a].history.peak >= result[b].history.peak }
  }

  spec before = @ended
  for index, history in @living {
    invariant every number: Int {
      every size: Int {
        if before.has_seen(number, size) or is_living(number, size, @living[..index]) {
          @ended.has_seen(number, size)
        }
      }
    }

    @ended.offer(tracker.outbreaks[index], history, :living)
  }

  var listed = (take @ended.kept).into_list()
  listed.sort_with((one, other) => one.history.outranks(other.history))
  listed
}
