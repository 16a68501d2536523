fn puzzle_for(words: Str) -> Puzzle { Puzzle.from_seed(Seed.parse(words) else panic("no words")) }

test "any seed gives a puzzle, and the same one each time" (words: Text) {
  chosen = Seed.parse(words) else return
  expect Puzzle.from_seed(chosen) == Puzzle.from_seed(chosen)
}

test "seeds differ in their answers and their par" {
  puzzles = List.filled_by(30, number => puzzle_for("seed {number}"))
  expect Set.of(puzzles.map(drawn => drawn.answer)).size >= 18
  expect Set.of(puzzles.map(drawn => drawn.par())).keys().sorted() == [4, 5]
}

test "the check refuses a wrong answer, too few clues and swapped hands" {
  Puzzle { place, answer, conservator_clues, archivist_clues } = puzzle_for("paper moon")
  good = Draft { place, answer, conservator_clues, archivist_clues }
  expect good.is_sound()
  expect not Draft { ..good, answer: (answer + 1) % 50 }.is_sound()
  expect not Draft { ..good, archivist_clues: [] }.is_sound()
  expect not Draft {
    ..good,
    conservator_clues: archivist_clues,
    archivist_clues: conservator_clues,
  }.is_sound()
}
