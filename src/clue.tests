const amber = Group { facet: :material, value: 6 }

// The first object is amber and in the Crypt, and the second is brass and in the Crypt. The rest
// are brass and in the Attic.
fn fitting_ids(clue: Clue) -> List<Int> {
  var objects = List.filled(50, Object { name: "Bell", facts: [0, 0, 0, 0] })
  objects[0].facts = [6, 0, 4, 0]
  objects[1].facts = [0, 0, 4, 0]
  place = Museum { title: "", objects }
  List.filled_by(50, id => id).filter(id => clue.fits(place.objects[id], place))
}

test "a clue about a family" {
  clue = Clue { facet: :room, condition: :in_family(1), holds: true }
  expect clue.sentence() == "It is kept underground."
  expect fitting_ids(clue) == [0, 1]

  denial = Clue { facet: :material, condition: :in_family(0), holds: false }
  expect denial.sentence() == "It is not made of metal."
  expect fitting_ids(denial) == [0]
}

test "a clue about a group counts the group's own members" {
  clue = Clue { facet: :room, condition: :shared_with(amber), holds: true }
  expect clue.sentence() == "Something made of amber is in the same room."
  expect fitting_ids(clue) == [0, 1]

  denial = Clue { ..clue, holds: false }
  expect denial.sentence() == "Nothing made of amber is in the same room."
  expect fitting_ids(denial) == List.filled_by(48, at => at + 2)
}

test "a clue suits the partner who sees its group and not its facet" {
  clue = Clue { facet: :room, condition: :shared_with(amber), holds: true }
  expect clue.suits(:conservator) and not clue.suits(:archivist)
  expect not Clue { ..clue, facet: :maker }.suits(each(Role.all))
}
