// A lemma for the rule about fresh regions.
part of tracking

proof fn damage_is_a_parent(latest: Regions, before: Tracker) {
  require every cell: Cell { latest.region_before(cell) == before.latest.region_at(cell) }

  claim every region in 0..latest.list.size {
    touches_damage(latest, region, before)
      == any parent in 0..latest.count_before { latest.has_parent(region, parent) }
  } by {
    prove every cell: Cell {
      every earlier: Cell {
        if latest.region_at(cell) == region
            and latest.region_before(earlier) is some(parent)
            and latest.grid.cells_touch(cell, earlier) {
          0 <= parent < latest.count_before and latest.has_parent(region, parent)
        }
      }
    }
  }
}
