// A museum, the object that's sought in it, and each partner's clues. As in museum.stet, a change
// to the draws, or to what's accepted, gives every seed a new puzzle.
import random { Rng }
import ./clue { Clue, Condition, Group, clues_per_hand }
import ./facts { Facet, Role, Value, family_count, value_count }
import ./museum { Museum, Object, ObjectId, object_count }
import ./seed { Seed }

const several = 4
const group_clues_per_hand = 3

// A proposed puzzle, which may have any number of answers.
data Draft {
  place: Museum,
  answer: ObjectId,
  conservator_clues: List<Clue>,
  archivist_clues: List<Clue>,
}

spec fn fits_every(clues: [Clue], object: Object, place: Museum) -> Bool {
  every held in clues { held.fits(object, place) }
}

// Each group that the clues name is one that `holder` can list, and leaves out the sought object.
spec fn has_fair_groups(clues: [Clue], holder: Role, sought: Object) -> Bool {
  every held in clues {
    if held.condition is :shared_with(group) { holder.sees(group.facet) and not group.has(sought) }
  }
}

pub type Puzzle {
  place: Museum,
  answer: ObjectId,
  conservator_clues: List<Clue>,
  archivist_clues: List<Clue>,
}
  // Together the clues fit the answer, and nothing else.
  claim every id, object in @place.objects {
    (fits_every(@conservator_clues, object, @place)
        and fits_every(@archivist_clues, object, @place))
      == (id == @answer)
  }
  // Neither partner's clues are enough by themselves.
  claim @place.objects.count(object => fits_every(@conservator_clues, object, @place)) >= 4
  claim @place.objects.count(object => fits_every(@archivist_clues, object, @place)) >= 4
  // Each clue is about something that only the other partner sees.
  claim every held in @conservator_clues { held.facet is :room | :history }
  claim every held in @archivist_clues { held.facet is :material | :maker }
  // A clue's holder can see the group that it names, and the answer is never in that group.
  claim has_fair_groups(@conservator_clues, :conservator, @place.objects[@answer])
  claim has_fair_groups(@archivist_clues, :archivist, @place.objects[@answer])
  claim @conservator_clues.size == 4 and @archivist_clues.size == 4

pub spec fn Puzzle.museum(self) -> Museum { @place }

// Draws museums and clues until they make a good puzzle.
pub fn Puzzle.from_seed(chosen: Seed) -> Puzzle {
  var rng = chosen.rng()

  // One code for each group would take seven exchanges, so these leave shortcuts to find.
  par = rng.below(2) + 4
  loop {
    draft = Draft.draw(edit rng)
    if par_for(draft.conservator_clues, draft.archivist_clues) != par { continue }
    if draft.is_sound() and draft.is_interesting() {
      Draft { place, answer, conservator_clues, archivist_clues } = take draft
      return Puzzle { place, answer, conservator_clues, archivist_clues }
    }
  }
}

fn Draft.draw(edit rng: Rng) -> Draft {
  place = Museum.invent(edit rng)
  answer = rng.below(object_count)
  conservator_clues = draw_hand(edit rng, :conservator, place.objects[answer], place)
  archivist_clues = draw_hand(edit rng, :archivist, place.objects[answer], place)
  Draft { place, answer, conservator_clues, archivist_clues }
}

fn draw_hand(edit rng: Rng, holder: Role, sought: Object, place: Museum) -> List<Clue> {
  claim result.size == 4 and has_fair_groups(result, holder, sought)

  var conditions: List<Condition> = [:in_family(rng.below(family_count))]
  for _ in 0..group_clues_per_hand {
    // The sought object is never in the group, so "something" always means something else.
    facet = draw_facet(edit rng, holder)
    value = (sought.fact(facet) + 1 + rng.below(value_count - 1)) % value_count
    conditions.push(:shared_with(Group { facet, value }))
  }

  var hand = List<Clue>()
  for condition in conditions {
    stated = Clue { facet: draw_facet(edit rng, holder.partner()), condition, holds: true }
    hand.push(Clue { ..stated, holds: stated.fits(sought, place) })
  }

  hand
}

fn draw_facet(edit rng: Rng, viewer: Role) -> Facet { viewer.facets[rng.below(2)] }

fn fits_all(clues: [Clue], object: Object, place: Museum) -> Bool {
  claim result == fits_every(clues, object, place)

  clues.all(held => held.fits(object, place))
}

fn count_fitting(clues: [Clue], place: Museum) -> Size {
  claim result == place.objects.count(object => fits_every(clues, object, place))

  place.objects.count(object => fits_all(clues, object, place))
}

fn Draft.is_sound(self) -> Bool {
  for id, object in @place.objects {
    fits =
      fits_all(@conservator_clues, object, @place) and fits_all(@archivist_clues, object, @place)
    if fits != (id == @answer) { return false }
  }

  count_fitting(@conservator_clues, @place) >= several
    and count_fitting(@archivist_clues, @place) >= several
    and @conservator_clues.all(held => held.suits(:conservator))
    and @archivist_clues.all(held => held.suits(:archivist))
}

fn Draft.is_interesting(self) -> Bool {
  is_interesting_hand(@conservator_clues, @archivist_clues, @place)
    and is_interesting_hand(@archivist_clues, @conservator_clues, @place)
}

// A good hand's groups are needed for the answer, and none of its clues follows from the rest.
fn is_interesting_hand(hand: [Clue], other_hand: [Clue], place: Museum) -> Bool {
  without_groups = hand.filter(held => held.condition is :in_family(_))
  if count_fitting(without_groups + other_hand, place) == 1 { return false }

  left = count_fitting(hand, place)
  for at in 0..hand.size {
    if count_fitting(hand[..at] + hand[at + 1..], place) == left { return false }
  }

  true
}

// How many shortlists it takes to pass on a hand's groups. The "Nothing" clues about one facet can
// share a list, since the partner crosses out every value on it, whichever group that came from.
fn lists_to_send(hand: [Clue]) -> Int {
  grouped = hand.filter(held => held.condition is :shared_with(_))
  grouped.count(held => held.holds)
    + Facet.all.count(facet => grouped.any(held => held.facet == facet and not held.holds))
}

// The number of exchanges that's sure to be enough. One partner sends their groups, and the other
// sends theirs and then the candidates. They alternate, so it matters who begins.
fn par_for(hand: [Clue], other_hand: [Clue]) -> Int {
  first = lists_to_send(hand)
  second = lists_to_send(other_hand)
  if first == second { 2 * first + 1 } else { 2 * max(first, second) }
}

// An object as one partner sees it. The facts are in the order of their role's facets.
pub data CatalogEntry { name: Text, facts: [Value; 2] }

// All that one partner may know while the game is on.
pub data Half { title: Text, entries: List<CatalogEntry>, clues: List<Clue>, par: Int }
  where entries.size == object_count and clues.size == clues_per_hand

pub fn Puzzle.half(self, role: Role) -> Half {
  claim result.clues == if role is :conservator { @conservator_clues } else { @archivist_clues }
  claim every held in result.clues {
    not role.sees(held.facet) and role.partner().sees(held.facet)
  }

  claim result.title == @place.title and result.entries.size == object_count
  claim every id, object in @place.objects {
    result.entries[id].name == object.name
      and result.entries[id].facts == match role {
        :conservator => [object.fact(:material), object.fact(:maker)]
        :archivist => [object.fact(:room), object.fact(:history)]
      }
  }

  [first, second] = role.facets
  Half {
    title: @place.title,
    entries: @place.objects.map(object => CatalogEntry {
      name: object.name,
      facts: [object.fact(first), object.fact(second)],
    }),
    clues: if role is :conservator { @conservator_clues } else { @archivist_clues },
    par: par_for(@conservator_clues, @archivist_clues),
  }
}

// An object with all of its facts.
pub data Exhibit { id: ObjectId, object: Object }

pub data Verdict { named: Exhibit, answer: Exhibit, broken_clues: List<Clue> }

pub fn Verdict.is_right(self) -> Bool { @named.id == @answer.id }

pub fn Puzzle.judge(self, id: ObjectId) -> Verdict {
  // Nobody loses with an object that fits all of the clues, or wins with one that doesn't.
  claim result.is_right()
    == (fits_every(@conservator_clues, @place.objects[id], @place)
      and fits_every(@archivist_clues, @place.objects[id], @place))
  claim result.named == Exhibit { id, object: @place.objects[id] }
  claim result.answer == Exhibit { id: @answer, object: @place.objects[@answer] }

  // The clues that are blamed are just the ones that the object breaks.
  claim every held: Clue {
    result.broken_clues.has(held)
      == ((@conservator_clues.has(held) or @archivist_clues.has(held))
        and not held.fits(@place.objects[id], @place))
  }

  object = @place.objects[id]
  Verdict {
    named: Exhibit { id, object },
    answer: Exhibit { id: @answer, object: @place.objects[@answer] },
    broken_clues: (@conservator_clues + @archivist_clues).filter(
      held => not held.fits(object, @place)
    ),
  }
}
