import codec
import sha256
import ./samples { seed_of }

fn puzzle_for(words: Str) -> Puzzle { Puzzle.from_seed(seed_of(words)) }

test "any seed gives a puzzle, and the same one each time" (words: Text) {
  chosen = Seed.parse(words) else return
  expect Puzzle.from_seed(chosen) == Puzzle.from_seed(chosen)
}

test "seeds differ in their answers and their par" {
  puzzles = List.filled_by(30, number => puzzle_for("seed {number}"))
  expect Set.of(puzzles.map(drawn => drawn.answer)).size >= 18
  expect Set.of(puzzles.map(drawn => drawn.half(:archivist).par)).keys().sorted() == [4, 5]
}

test "the check refuses a wrong answer, too few clues and swapped hands" {
  Puzzle { place, answer, conservator_clues, archivist_clues } = puzzle_for("paper moon")
  good = Draft { place, answer, conservator_clues, archivist_clues }
  expect good.is_sound()
  expect not Draft { ..good, answer: (answer + 1) % 50 }.is_sound()
  expect not Draft { ..good, archivist_clues: [] }.is_sound()
  expect not Draft {
    ..good,
    conservator_clues: archivist_clues,
    archivist_clues: conservator_clues,
  }.is_sound()
}

test "every object but the answer is judged wrong, with a clue that it breaks" {
  drawn = puzzle_for("paper moon")
  for id in 0..object_count {
    verdict = drawn.judge(id)
    expect verdict.is_right() == (id == drawn.answer)
    expect verdict.broken_clues.is_empty() == verdict.is_right()
  }
}

// If this fails, saved games and partners with an older build no longer match this one.
test "a seed's puzzle never changes" {
  drawn = puzzle_for("paper moon")
  expect drawn.place.title == "The Bellwether Museum of Lost Causes"
  expect drawn.judge(0).answer
    == Exhibit { id: 24, object: Object { name: "Dowager's Compass", facts: [6, 0, 7, 8] } }
  expect drawn.half(:conservator).clues.map(held => held.sentence()) == [
    "It is not remembered for a crime.",
    "Nothing made of brass has the same history.",
    "Nothing made by Hildreth has the same history.",
    "Nothing made of marble is in the same room.",
  ]
  expect drawn.half(:archivist).clues.map(held => held.sentence()) == [
    "It is not the work of a forger.",
    "Nothing once sunk has the same maker.",
    "Nothing kept in the Vault has the same maker.",
    "Nothing once ransomed has the same maker.",
  ]
  expect drawn.half(:archivist).par == 4
}

// A line for each object, with each fact and that fact's family.
fn catalog_of(drawn: Puzzle) -> Text {
  var lines = ""
  for id, object in drawn.place.objects {
    labels = Facet.all.map(facet => {
      value = object.fact(facet)
      "{facet.value_name(value)} ({facet.family_name(facts.family_of(value))})"
    })

    lines.add("{id + 1}. {object.name}: {labels.join(", ")}\n")
  }

  lines
}

const paper_moon_catalog: [u8] = embed "golden/paper-moon.txt"

test "a seed's objects and their facts never change" {
  expect catalog_of(puzzle_for("paper moon")).lines() == paper_moon_catalog.utf8_lossy().lines()
}

// One seed would miss a change that shows only in some, such as to a title's words or to which
// drafts are accepted. Clues go in by their meaning, so that they can be reworded.
fn digest_of(seeds: [Text]) -> Text {
  var described = ""
  for words in seeds {
    drawn = puzzle_for(words)
    described.add("{drawn.place.title}\n{catalog_of(drawn)}")
    described.add("{drawn.answer} {drawn.half(:archivist).par}\n")
    for held in drawn.conservator_clues + drawn.archivist_clues {
      subject = match held.condition {
        :in_family(family) => held.facet.family_name(family)
        :shared_with(group) => group.facet.value_name(group.value)
      }

      described.add("{held.facet.name} {subject} {held.holds}\n")
    }
  }

  codec.hex(sha256.sha256(described)[..8])
}

test "a hundred more seeds' puzzles never change" {
  expect digest_of(List.filled_by(100, number => "seed {number}")) == "a81897dd8ff835d4"
}

test "the puzzles of seeds in other scripts never change" {
  expect digest_of(["Straße", "ΟΔΟΣ", "CAFE\u{301}\u{a0}crème", "Луна", "紙の月", "🌙 42"])
    == "9e2012bc91015d79"
}
