// Landmarks that have the same kind and name are namesakes, and a report lists them as one. There
// can be millions of outbreaks, so the names are compared once, and not for each.
import ./case_file { Kind, Landmark }

// `firsts` has the index of each landmark's first namesake, which may be itself.
pub type Namesakes { firsts: List<Size> }

pub fn Namesakes.new(landmarks: [Landmark]) -> Namesakes {
  var firsts = List<Size>(), by_name = Map<(Kind, Str), Size>()
  for index, landmark in landmarks {
    firsts.push(by_name.get_or_insert((landmark.kind, landmark.name), index))
  }

  Namesakes { firsts }
}

// Puts the indexes of some landmarks in order, and keeps only the first of each kind and name.
pub fn Namesakes.one_of_each(self, take indexes: Set<Size>) -> List<Size> {
  var kept = indexes.keys().sorted()

  // Once a name has been kept, its first landmark is in the set.
  kept.retain(index => @firsts[index] == index or indexes.add(@firsts[index]))
  kept
}
