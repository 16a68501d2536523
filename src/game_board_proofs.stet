// Why a clue that's applied to a list that serves it rules out the right objects. This carries the
// lemma in board_proofs.stet over to two games, for catalog_fits_partner_clues in desk_proofs.stet.
part of game

// One of this side's own clues is true of the object.
pub spec fn Game.clue_fits(self, id: ClueId, object: ObjectId) -> Bool {
  @half.clues[id].fits(@puzzle.museum().objects[object], @puzzle.museum())
}

// The clue is applied, and if it's a group clue, to a list that its holder's page says serves it.
pub spec fn is_served(mine: Game, theirs: Game, id: ClueId) -> Bool {
  match mine.applied[id] {
    none => false
    some(:outright) => true
    some(:to_list(at)) => board.serves(theirs.half, mine.exchanges[at].list, id)
  }
}

pub proof fn served_clue_is_sound(mine: Game, theirs: Game, id: ClueId, object: ObjectId) {
  require mine.seed == theirs.seed, mine.role != theirs.role, is_served(mine, theirs, id)

  spec place = theirs.puzzle.museum()
  claim if not theirs.clue_fits(id, object) { mine.rules_out_object(id, object) }
  claim if mine.rules_out_object(id, object) {
    any other in 0..clues_per_hand { not theirs.clue_fits(other, object) }
  }

  list = if mine.applied[id] is some(:to_list(at)) { mine.exchanges[at].list } else { Shortlist {} }
  board.served_clue_is_sound(place, theirs.role, theirs.half, mine.half, list, id, object)
}
