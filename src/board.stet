// How a clue passes from its holder, who lists its group, to the partner, who checks it. All of
// this is worked out from one half of the puzzle.
part board_proofs

import ./clue { Clue, ClueId, clue_ids, clues_per_hand }
import ./facts { Column, Value, family_of }
import ./museum { ObjectId, object_count }
import ./puzzle { Half }
import ./shortlist { Shortlist }

// An "It is…" clue is applied outright, and a group clue to the list of the exchange at a position.
pub type Application = outright | to_list(Size)

// How each of the partner's clues is applied, if it is.
pub type Applied = [Application?; clues_per_hand]

pub const nothing_applied: Applied = [none; clues_per_hand]

pub fn objects_with(half: Half, column: Column, value: Value) -> Shortlist {
  Shortlist.matching(id => half.entries[id].facts[column] == value)
}

// The objects in the group that one of this side's clues names, if it names one.
pub fn group_of(half: Half, id: ClueId) -> Shortlist? {
  claim (result is none) == (half.clues[id].condition is :in_family(_))
  claim if result is some(members) {
    every object in 0..object_count { members.has(object) == is_in_group(half, id, object) }
  }

  :shared_with(group) = half.clues[id].condition else return none
  objects_with(half, group.facet.column(), group.value)
}

// Whether the partner can check one of this side's clues by this list.
pub fn serves(half: Half, list: Shortlist, id: ClueId) -> Bool {
  // The list has all of the clue's group, and nothing but whole groups that may share it.
  claim result
    == (has_group(half, list, id) and every object in 0..object_count {
      if list.has(object) { is_explained(half, list, id, object, clues_per_hand) }
    })

  group = group_of(half, id) else return false
  held = half.clues[id]
  if held.holds { return list.has_all(group) and group.has_all(list) }

  // The list has to be just the groups that it holds whole, of the "Nothing" clues about this
  // facet.
  var together = Shortlist {}
  for other, alike in half.clues {
    invariant every object in 0..object_count {
      together.has(object) == is_explained(half, list, id, object, other)
    }

    members = group_of(half, other) else continue
    if not alike.holds and alike.facet == held.facet and list.has_all(members) {
      together = together.union(members)
    }
  }

  list.has_all(group) and together.has_all(list)
}

pub fn clues_served(half: Half, list: Shortlist) -> List<ClueId> {
  clue_ids.filter(id => serves(half, list, id))
}

// Whether one of the partner's clues rules out a value of its facet, if `list` is taken for its
// group.
pub fn rules_out(half: Half, held: Clue, list: Shortlist, value: Value) -> Bool {
  held.holds != match held.condition {
    :in_family(family) => family_of(value) == family
    :shared_with(_) => occurs_on(half, list, held.facet.column(), value)
  }
}

fn occurs_on(half: Half, list: Shortlist, column: Column, value: Value) -> Bool {
  claim result
    == any id in 0..object_count { list.has(id) and half.entries[id].facts[column] == value }

  for id in 0..object_count {
    if list.has(id) and half.entries[id].facts[column] == value { return true }
  }

  false
}
