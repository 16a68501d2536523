// What a clue says about the object that's sought.
import ./facts { Facet, Family, Role, Value, family_of }
import ./museum { Museum, Object }

pub const clues_per_hand = 4

// A clue's place among its holder's.
pub type ClueId = Int where 0 <= it < clues_per_hand

pub const clue_ids: List<ClueId> = [0, 1, 2, 3]

// What both partners call a clue, from C1 to A4.
pub fn label(holder: Role, id: ClueId) -> Text { "{holder.title[..1]}{id + 1}" }

// As in "C1, C2 and C4".
pub fn labels(holder: Role, ids: [ClueId]) -> Text { in_words(ids.map(id => label(holder, id))) }

fn in_words(items: [Text]) -> Text {
  if items.size < 2 { return items.join("") }
  "{items[..items.size - 1].join(", ")} and {items[items.size - 1]}"
}

// All the objects that have one value, such as everything made of amber.
pub data Group { facet: Facet, value: Value }

pub spec fn Group.has(self, object: Object) -> Bool { object.fact(@facet) == @value }

pub type Condition =
  | in_family(Family)   // "It's kept upstairs."
  | shared_with(Group)  // "Something made of amber is kept in its room."

// A clue about `facet` says that the condition holds of the object's value, or that it doesn't.
//
// The clues that name a group are what make codes necessary: only their holder can list the group,
// and only the partner can see what its members share.
pub data Clue { facet: Facet, condition: Condition, holds: Bool }

pub fn Clue.fits(self, object: Object, place: Museum) -> Bool {
  // The claims on Puzzle call this function, so these say what it has to mean.
  claim if @condition is :in_family(family) {
    result == (@holds == (family_of(object.fact(@facet)) == family))
  }

  claim if @condition is :shared_with(group) {
    spec members = place.objects.filter(other => group.has(other))
    spec sharing = members.count(member => member.fact(@facet) == object.fact(@facet))
    result == if @holds { sharing > 0 } else { sharing == 0 }
  }

  value = object.fact(@facet)
  @holds == match @condition {
    :in_family(family) => family_of(value) == family
    :shared_with(group) => place.objects.any(other => {
      other.fact(group.facet) == group.value and other.fact(@facet) == value
    })
  }
}

// A holder can't check their own clue, but can list any group that it names.
pub fn Clue.suits(self, holder: Role) -> Bool {
  if @condition is :shared_with(group) and not holder.sees(group.facet) { return false }
  not holder.sees(@facet)
}

table family_phrases(facet: Facet) -> [Str; 3] {
  :material => ["made of metal", "made of stone", "made of something once alive"]
  :maker    => ["the work of a clockmaker", "the work of a hermit", "the work of a forger"]
  :room     => ["kept upstairs", "kept underground", "kept in the garden"]
  :history  => ["remembered for a crime", "remembered for a deal", "remembered for a mishap"]
}

table sharing_phrase(facet: Facet) -> Str {
  :material => "is of the same material"
  :maker    => "has the same maker"
  :room     => "is in the same room"
  :history  => "has the same history"
}

pub fn Clue.sentence(self) -> Text {
  match @condition {
    :in_family(family) => {
      verb = if @holds { "is" } else { "is not" }
      "It {verb} {family_phrases(@facet)[family]}."
    }
    :shared_with(group) => {
      subject = if @holds { "Something" } else { "Nothing" }
      "{subject} {group.facet.phrase(group.value)} {sharing_phrase(@facet)}."
    }
  }
}
