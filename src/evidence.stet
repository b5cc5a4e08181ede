// Gathers the clues to why an outbreak began.
import ./case_file { Case, Kind }
import ./domain { Domain }
import ./regions { Regions }
import ./scan { Scan, Tally, symptom_count }

// Something that a region touches: one of the case's landmarks, or cells that the mask declares.
pub type Contact = landmark(Size) | masked(Kind)

pub data Evidence { tallies: List<Tally>, contacts: List<Contact> }

pub fn gather(found: Regions, region: Size, scanned: Scan, case: Case, cells: Domain) -> Evidence {
  shape = case.grid
  var contacts = List<Contact>()
  for index, landmark in case.landmarks {
    // The bounds rule most landmarks out, but a bent region can pass around one.
    if not shape.touches(found.list[region].bounds, landmark.extent) { continue }
    if found.any_run(
      region,
      run => shape.touches(shape.extent_of(run.row, run.span), landmark.extent),
    ) {
      contacts.push(:landmark(index))
    }
  }

  for (kind, declared) in cells.masked {
    if found.any_run(region, run => declared.touches_run(run)) { contacts.push(:masked(kind)) }
  }

  var counts = List.filled(symptom_count(case), 0)
  found.each_run(region, run => scanned.count_in(run, shape, edit counts))
  Evidence { tallies: scan.tallies(counts), contacts }
}
