// What it means for a list to serve a clue, and why such a list leads the partner to the truth.
part of board

import ./facts { Facet, Role }
import ./museum { Museum }

spec fn is_in_group(half: Half, id: Int, object: Int) -> Bool {
  half.clues[id].condition is :shared_with(group)
    and half.entries[object].facts[group.facet.column()] == group.value
}

spec fn has_group(half: Half, list: Shortlist, id: Int) -> Bool {
  half.clues[id].condition is :shared_with(_) and every object in 0..object_count {
    if is_in_group(half, id, object) { list.has(object) }
  }
}

// Only the "Nothing" clues about one facet may share a list.
spec fn may_share(half: Half, id: Int, other: Int) -> Bool {
  (first, second) = (half.clues[id], half.clues[other])
  id == other or (not first.holds and not second.holds and first.facet == second.facet)
}

// The object is in a group that the list has whole, of one of the first `count` clues, which may
// share a list with clue `id`.
spec fn is_explained(half: Half, list: Shortlist, id: Int, object: Int, count: Int) -> Bool {
  any other in 0..count {
    may_share(half, id, other) and has_group(half, list, other) and is_in_group(half, other, object)
  }
}

// `half` is what `role` sees of the museum, with clues that suit them.
pub spec fn is_half_of(half: Half, place: Museum, role: Role) -> Bool {
  (every held in half.clues { held.suits(role) }) and every object in 0..object_count {
    half.entries[object].facts[0] == place.objects[object].fact(role.facets[0])
      and half.entries[object].facts[1] == place.objects[object].fact(role.facets[1])
  }
}

// Applied to a list that serves it, a clue rules out every object that breaks it. It rules out no
// object that fits all of its holder's clues, though the list may have their other groups too.
pub proof fn served_clue_is_sound(
  place: Museum,
  holder: Role,
  theirs: Half,
  mine: Half,
  list: Shortlist,
  id: ClueId,
  object: ObjectId,
) {
  require is_half_of(theirs, place, holder), is_half_of(mine, place, holder.partner())
  require theirs.clues[id].condition is :in_family(_) or serves(theirs, list, id)

  spec held = theirs.clues[id]
  spec is_out = rules_out(mine, held, list, mine.entries[object].facts[held.facet.column()])
  claim if not held.fits(place.objects[object], place) { is_out }
  claim if is_out {
    any other in theirs.clues { not other.fits(place.objects[object], place) }
  }
}
