// How a clue passes from its holder, who lists its group, to the partner, who checks it. All of
// this is worked out from one half of the puzzle.
import ./clue { Clue, ClueId, clue_ids }
import ./facts { Column, Value }
import ./museum { ObjectId, object_count }
import ./puzzle { Half }
import ./shortlist { Shortlist }

pub fn objects_with(half: Half, column: Column, value: Value) -> Shortlist {
  Shortlist.matching(id => half.cards[id].facts[column] == value)
}

// The objects in the group that one of this side's clues names, if it names one.
pub fn group_of(half: Half, id: ClueId) -> Shortlist? {
  :shared_with(group) = half.clues[id].condition else return none
  objects_with(half, group.facet.column(), group.value)
}

// Whether the partner can check one of this side's clues by this list.
pub fn serves(half: Half, list: Shortlist, id: ClueId) -> Bool {
  group = group_of(half, id) else return false
  held = half.clues[id]
  if held.holds { return list == group }

  // The list has to be just the groups that it holds whole, of the "Nothing" clues about this
  // facet.
  var together = Shortlist {}
  for other, alike in half.clues {
    members = group_of(half, other) else continue
    if not alike.holds and alike.facet == held.facet and list.has_all(members) {
      together = together.union(members)
    }
  }

  list.has_all(group) and list == together
}

pub fn clues_served(half: Half, list: Shortlist) -> List<ClueId> {
  clue_ids.filter(id => serves(half, list, id))
}
