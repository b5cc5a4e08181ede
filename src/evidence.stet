// Finds what an outbreak touches, which is the clue to why it began.
import ./atlas { Atlas }
import ./case_file { Kind }
import ./domain { Domain }
import ./namesakes { Namesakes }
import ./regions { Regions }

// Something that a region touches: one of the case's landmarks, or cells that the mask declares.
pub type Contact = landmark(Size) | masked(Kind)

pub fn contacts_of(
  found: Regions,
  region: Size,
  atlas: Atlas,
  names: Namesakes,
  domain: Domain,
) -> List<Contact> {
  var touched = Set<Size>()
  found.each_run(region, run => atlas.add_touched(run, edit touched))
  var contacts = names.one_of_each(touched).map(index => Contact.landmark(index))
  for (kind, declared) in domain.masked {
    if found.any_run(region, run => declared.touches_run(run)) { contacts.push(:masked(kind)) }
  }

  contacts
}
