// Landmarks that have the same kind and name are namesakes, and a report lists them as one. There
// can be millions of outbreaks, so the names are compared once, and not for each.
import ./case_file { Kind, Landmark }

pub type Namesakes {
  firsts: List<Size>,  // the index of each landmark's first namesake, which may be itself
  pub readonly landmarks: ProofOnly<List<Landmark>>,
}
  claim @firsts.size == @landmarks.size
  claim every index, first in @firsts { is_first_namesake(@landmarks, first, index) }

pub spec fn are_namesakes(landmarks: [Landmark], a: Int, b: Int) -> Bool {
  landmarks.get(a) is some(one)
    and landmarks.get(b) is some(other)
    and one.kind == other.kind
    and one.name == other.name
}

spec fn is_first_namesake(landmarks: [Landmark], first: Int, index: Int) -> Bool {
  are_namesakes(landmarks, first, index)
    and every earlier in 0..first { not are_namesakes(landmarks, earlier, index) }
}

pub fn Namesakes.new(landmarks: [Landmark]) -> Namesakes {
  claim result.landmarks == landmarks

  var firsts = List<Size>(), by_name = Map<(Kind, Str), Size>()
  by_name.reserve(landmarks.size)
  for index, landmark in landmarks {
    invariant firsts.size == index
    invariant every done, first in firsts {
      is_first_namesake(landmarks, first, done)
        and by_name.get((landmarks[done].kind, landmarks[done].name)) == first
    }

    invariant every key, first in by_name {
      first < index
        and firsts[first] == first
        and landmarks[first].kind == key.0
        and landmarks[first].name == key.1
    }

    firsts.push(by_name.get_or_insert((landmark.kind, landmark.name), index))
  }

  Namesakes { firsts, landmarks: proof_only(landmarks) }
}

// Puts the indexes of some landmarks in order, and keeps only the first of each kind and name.
pub fn Namesakes.one_of_each(self, take indexes: Set<Size>) -> List<Size> {
  // No name is lost, none is added, and none comes twice.
  claim every index in old indexes {
    any listed in result { are_namesakes(@landmarks, listed, index) }
  }

  claim every listed in result { (old indexes).has(listed) }
  claim every b in 0..result.size {
    every a in 0..b { not are_namesakes(@landmarks, result[a], result[b]) }
  }

  in_order = indexes.keys().sorted()
  var kept = List<Size>()
  for at, index in in_order {
    invariant every listed in kept {
      any done in 0..at { in_order[done] == listed }
    }

    invariant every other: Size {
      indexes.has(other)
        == ((old indexes).has(other) or any listed in kept { @firsts.get(listed) == other })
    }

    invariant every done in 0..at {
      any listed in kept { are_namesakes(@landmarks, listed, in_order[done]) }
    }

    invariant every b in 0..kept.size {
      every a in 0..b { not are_namesakes(@landmarks, kept[a], kept[b]) }
    }

    // Once a name has been kept, its first landmark is in the set.
    first = @firsts[index]
    if first == index or indexes.add(first) { kept.push(index) }
  }

  kept
}
