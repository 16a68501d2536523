fn puzzle_for(words: Str) -> Puzzle { Puzzle.from_seed(Seed.parse(words) else panic("no words")) }

test "any seed gives a puzzle, and the same one each time" (words: Text) {
  chosen = Seed.parse(words) else return
  expect Puzzle.from_seed(chosen) == Puzzle.from_seed(chosen)
}

test "seeds differ in their answers and their par" {
  puzzles = List.filled_by(30, number => puzzle_for("seed {number}"))
  expect Set.of(puzzles.map(drawn => drawn.answer)).size >= 18
  expect Set.of(puzzles.map(drawn => drawn.half(:archivist).par)).keys().sorted() == [4, 5]
}

test "the check refuses a wrong answer, too few clues and swapped hands" {
  Puzzle { place, answer, conservator_clues, archivist_clues } = puzzle_for("paper moon")
  good = Draft { place, answer, conservator_clues, archivist_clues }
  expect good.is_sound()
  expect not Draft { ..good, answer: (answer + 1) % 50 }.is_sound()
  expect not Draft { ..good, archivist_clues: [] }.is_sound()
  expect not Draft {
    ..good,
    conservator_clues: archivist_clues,
    archivist_clues: conservator_clues,
  }.is_sound()
}

test "every object but the answer is judged wrong, with a clue that it breaks" {
  drawn = puzzle_for("paper moon")
  for id in 0..object_count {
    verdict = drawn.judge(id)
    expect verdict.is_right() == (id == drawn.answer)
    expect verdict.broken_clues.is_empty() == verdict.is_right()
  }
}

// If this fails, saved games and partners with an older build no longer match this one.
test "a seed's puzzle never changes" {
  drawn = puzzle_for("paper moon")
  expect drawn.place.title == "The Bellwether Museum of Lost Causes"
  expect drawn.judge(0).answer
    == Exhibit { id: 24, object: Object { name: "Dowager's Compass", facts: [6, 0, 7, 8] } }
  expect drawn.half(:conservator).clues.map(held => held.sentence()) == [
    "It is not remembered for a crime.",
    "Nothing made of brass has the same history.",
    "Nothing made by Hildreth has the same history.",
    "Nothing made of marble is in the same room.",
  ]
  expect drawn.half(:archivist).clues.map(held => held.sentence()) == [
    "It is not the work of a forger.",
    "Nothing once sunk has the same maker.",
    "Nothing kept in the Vault has the same maker.",
    "Nothing once ransomed has the same maker.",
  ]
  expect drawn.half(:archivist).par == 4
}
