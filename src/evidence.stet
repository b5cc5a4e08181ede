// Gathers the clues to why an outbreak began.
import ./bitmap { Bitmap }
import ./case_file { Case, Kind }
import ./domain { Domain }
import ./grid { Grid }
import ./regions { Regions }
import ./runs { Run }
import ./scan { Scan, Tally }

// Something that a region touches: one of the case's landmarks, or cells that the mask declares.
pub type Contact = landmark(Size) | masked(Kind)

pub data Evidence { tallies: List<Tally>, contacts: List<Contact> }

pub fn gather(found: Regions, region: Size, scanned: Scan, case: Case, cells: Domain) -> Evidence {
  shape = case.grid
  members = found.runs_of(region)
  var contacts = List<Contact>()
  for index, landmark in case.landmarks {
    // The bounds rule most landmarks out, but a bent region can pass around one.
    if not shape.touches(found.list[region].bounds, landmark.extent) { continue }
    if members.any(run => shape.touches(shape.extent_of(run.row, run.span), landmark.extent)) {
      contacts.push(:landmark(index))
    }
  }

  for (kind, declared) in cells.masked {
    if members.any(run => touches_any(run, declared, shape)) { contacts.push(:masked(kind)) }
  }

  Evidence { tallies: scanned.tallies_in(members, shape), contacts }
}

fn touches_any(run: Run, cells: Bitmap, shape: Grid) -> Bool {
  (y, z) = shape.row_position(run.row)
  [before, _, _] = shape.x.cells_around(run.span.low)
  [_, _, after] = shape.x.cells_around(run.span.high - 1)
  for near_z in shape.z.cells_around(z) {
    for near_y in shape.y.cells_around(y) {
      start = shape.row_at(near_y, near_z) * shape.x.size
      for (from, to) in [(before, before + 1), (run.span.low, run.span.high), (after, after + 1)] {
        if cells.next_inside(start + from, start + to) < start + to { return true }
      }
    }
  }

  false
}
