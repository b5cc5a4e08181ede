// Finds what an outbreak touches, which is the clue to why it began.
import ./case_file { Case, Kind }
import ./domain { Domain }
import ./regions { Regions }

// Something that a region touches: one of the case's landmarks, or cells that the mask declares.
pub type Contact = landmark(Size) | masked(Kind)

pub fn contacts_of(found: Regions, region: Size, case: Case, cells: Domain) -> List<Contact> {
  shape = case.grid
  var contacts = List<Contact>()
  for index, landmark in case.landmarks {
    // The bounds rule most landmarks out, but a bent region can pass around one.
    if not shape.touches(found.list[region].bounds, landmark.extent) { continue }
    if found.any_run(
      region,
      run => shape.touches(shape.extent_of(run.row, run.span), landmark.extent),
    ) {
      contacts.push(:landmark(index))
    }
  }

  for (kind, declared) in cells.masked {
    if found.any_run(region, run => declared.touches_run(run)) { contacts.push(:masked(kind)) }
  }

  contacts
}
