import ./facts { Facet, Role }
import ./player { Player, down, left, right, up }

test "each partner sees their own facts and clues" {
  role = each(Role.all)
  var ann = Player.new(role)
  screen = ann.press("")
  for held in ann.state.game.half.clues { expect screen.contains(held.sentence()) }
  for facet in Facet.all {
    for value in 0..10 {
      expect screen.contains(facet.value_name(value)) == role.sees(facet)
    }
  }
}

test "crossing out narrows the catalog, and can be undone" {
  var ann = Player.new(:conservator)
  expect ann.press("{right}x{up}x").contains("40 of 50 left")
  expect ann.press("").contains("✗ ebony     ·")
  expect ann.press("x").contains("45 of 50 left")
  expect ann.press(right + "x{down}".repeat(10)).contains("Catalog: 0 of 50")
  expect ann.press("r").contains("45 of 50 left")
}

test "Space shortlists an object, or a whole group whatever the filter hides" {
  var ann = Player.new(:conservator)
  _ = ann.press(" {down} {down}  ")
  expect ann.state.shortlist.ids() == [0, 1]

  _ = ann.press("c{left}" + "x{down}".repeat(10))
  expect ann.press("{left} \t").contains("Your shortlist: 5 objects, 5 ruled out")
  expect ann.state.shortlist.ids().all(id => ann.state.game.half.cards[id].facts[0] == 0)
}

test "a shortlists just what's left" {
  var ann = Player.new(:archivist)
  expect ann.press("{right} xa\x1b[Z").contains("Your shortlist: 45 objects, 0 ruled out")
}
