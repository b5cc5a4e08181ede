// Puts the parts of each snapshot together, and hands the whole to the tracker. The claims here
// join up those of the other modules, and say what's true of the values that the report prints.
import ./atlas { Atlas }
import ./case_file { Case }
import ./domain { Domain }
import ./evidence
import ./grid { Cell, real_cells_are_stored }
import ./namesakes { Namesakes }
import ./plain { Snapshot }
import ./scan { Cuts, Part, Scan }
import ./symptoms { Tally, take_tallies }
import ./tracking { Succession, Tracker, touches_damage }
import ./volume { Volume }

// The story so far, and what has come in of the next snapshot.
pub type Findings {
  pub readonly tracker: Tracker,
  pub readonly scanned: Scan,
  bad: Volume,
  atlas: Atlas,
  namesakes: Namesakes,
  pub readonly is_finished: Bool = false,  // the tracker has taken the bad cells
  parts: ProofOnly<List<Part>> = proof_only([]),
}
  claim @bad.grid == @tracker.latest.grid,
    @bad.ends_by(@scanned.end),
    not @is_finished or @bad.is_empty()
  claim every snapshot: Snapshot {
    if every part in @parts { part.matches(snapshot) } {
      @scanned.matches(snapshot) and (@is_finished or has_bad_cells(@bad, snapshot, @scanned.end))
    }
  }

// True if each part that has come in is the plain check's answer for this snapshot.
pub spec fn Findings.is_from(self, snapshot: Snapshot) -> Bool {
  every part in @parts { part.matches(snapshot) }
}

spec fn has_bad_cells(bad: Volume, snapshot: Snapshot, end: Int) -> Bool {
  every cell: Cell {
    number = bad.grid.number_of(cell)
    bad.has(cell) == (bad.grid.has(cell) and number < end and snapshot.is_bad(number))
  }
}

pub fn Findings.new(case: Case, cuts: Cuts) -> Findings {
  claim every snapshot: Snapshot { result.is_from(snapshot) }
  claim every cell: Cell { not result.tracker.is_bad(cell) }

  Findings {
    tracker: Tracker(case.grid),
    scanned: Scan(case, cuts),
    bad: Volume(case.grid),
    atlas: Atlas(case.grid, case.landmarks.map(landmark => landmark.extent)),
    namesakes: Namesakes(case.landmarks),
  }
}

// Takes the snapshot's next part.
pub fn Findings.add(edit self, take part: Part) {
  require not @is_finished

  claim identical(@tracker, old @tracker)
  claim every snapshot: Snapshot {
    @is_from(snapshot) == ((old self).is_from(snapshot) and part.matches(snapshot))
  }

  spec added = part
  @scanned.add(take part, edit @bad)
  @parts = proof_only(@parts + [added])
}

pub fn Findings.has_every_part(self) -> Bool { @scanned.end == @tracker.latest.grid.stored_count() }

// Joins the snapshot's bad cells into regions, and traces those.
pub fn Findings.finish_snapshot(edit self, domain: Domain, observe: fn(Succession)) {
  spec grid = old @tracker.latest.grid
  require not @is_finished, @has_every_part()

  claim every snapshot: Snapshot {
    if (old self).is_from(snapshot) {
      // The counts are those of checking each value in turn.
      @scanned.bad_count == snapshot.bad_count(grid.stored_count())
        and (every symptom, count in @scanned.counts {
          count == snapshot.cells_with(symptom, grid.stored_count())
        })
        // The regions have all the cells that such a check finds bad, and no others.
        and every cell: Cell {
          @tracker.is_bad(cell) == (grid.has(cell) and snapshot.is_bad(grid.number_of(cell)))
        }
    }
  }

  // No solid or unused cell is in a region.
  claim every snapshot: Snapshot {
    every cell: Cell {
      if (old self).is_from(snapshot) and snapshot.skipped.has(grid.number_of(cell)) {
        not @tracker.is_bad(cell)
      }
    }
  }

  // A region is fresh just when it touches no bad cell of the snapshot before.
  claim every region in 0..@tracker.latest.list.size {
    @tracker.is_fresh(region) == not touches_damage(@tracker.latest, region, old @tracker)
  }

  proof real_cells_are_stored(grid)
  @tracker.advance(
    edit @bad,
    (all, region) => evidence.contacts_of(all, region, @atlas, @namesakes, domain),
    observe,
  )
  @is_finished = true
}

// The symptoms of all the snapshot's bad cells.
pub fn Findings.tallies(self) -> List<Tally> {
  var counts = copy @scanned.counts, tallies = List<Tally>()
  take_tallies(edit counts, edit tallies)
  tallies
}

// Calls `visit` with each of a finished snapshot's fresh regions in order, and with its symptoms.
pub inline fn Findings.each_fresh<E>(self, visit: fn(Size, [Tally]) fails E) fails E {
  found = @tracker.latest
  var counts = List.filled(@scanned.counts.size, 0), tallies = List<Tally>()
  for region in 0..found.list.size {
    if not @tracker.is_fresh(region) { continue }
    found.each_run(region, run => @scanned.count_in(run, found.grid, edit counts))
    take_tallies(edit counts, edit tallies)
    visit(region, tallies)
  }
}

pub fn Findings.start_snapshot(edit self) {
  require @is_finished

  claim identical(@tracker, old @tracker)
  claim every snapshot: Snapshot { @is_from(snapshot) }

  @scanned.clear()
  @is_finished = false
  @parts = proof_only([])
}
