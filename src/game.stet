// One partner's side of a game: whose turn it is, the codes that have passed, and how it ends. The
// puzzle is private to this module, so the screen can't show more than this partner's half.
part game_board_proofs, game_message_proofs, game_turn_proofs

import ./board { Application, Applied }
import ./clue { Clue, ClueId, clues_per_hand }
import ./code
import ./facts { Column, Role, Value }
import ./museum { ObjectId }
import ./puzzle { Half, Puzzle, Verdict }
import ./seed { Seed }
import ./shortlist { Shortlist }

pub data Exchange { sender: Role, list: Shortlist }

// A new game can't know what was sent before it, so only this order gives the turn back.
pub const how_to_catch_up =
  "begin with no save, and go through the chat in its first order, one code at a time, "
    + "entering your partner's and sending your own lists again"

pub table Refusal | message: Str {
  not_your_turn   | "It's your partner's turn. Enter their code before you send another.\n\nIf you're both waiting after one of you started again, the way out is for that one to catch up: {how_to_catch_up}."
  already_sent    | "It's still your turn. You've sent this very list before, and its code is on its page. Change the list to send it."
  game_over       | "The game is over."
}

pub type Game {
  pub readonly seed: Seed,
  pub readonly role: Role,
  pub readonly half: Half,
  pub readonly exchanges: List<Exchange> = [],
  pub readonly named: ObjectId? = none,
  pub readonly partner_clues: List<Clue> = [],  // empty until the partner's card is entered
  pub readonly applied: Applied = board.nothing_applied,
  puzzle: Puzzle,
}
  claim @puzzle == Puzzle.from_seed(@seed)
  // The screen is drawn from this side's half of the puzzle, and never the partner's.
  claim @half == @puzzle.half(@role)
  // A card shows exactly the partner's clues.
  claim @partner_clues.is_empty() or @partner_clues == @puzzle.half(@role.partner()).clues
  // A clue is applied only once it's on the board, and a group clue only to a list that was
  // received.
  claim is_fair_board(@applied, @partner_clues, @exchanges, @role)
  // No code is counted twice.
  claim every exchange in @exchanges { @exchanges.count(other => other == exchange) == 1 }
  // You never send twice in a row.
  claim every at in 1..@exchanges.size {
    @exchanges[at - 1].sender != @role or @exchanges[at].sender != @role
  }

// The exchanges that a game on this side can have had.
pub spec fn is_fair_history(exchanges: [Exchange], role: Role) -> Bool {
  (every exchange in exchanges { exchanges.count(other => other == exchange) == 1 })
    and every at in 1..exchanges.size {
      exchanges[at - 1].sender != role or exchanges[at].sender != role
    }
}

pub spec fn is_fair_board(
  applied: Applied,
  clues: [Clue],
  exchanges: [Exchange],
  role: Role,
) -> Bool {
  every id in 0..clues_per_hand {
    match applied[id] {
      none => true
      some(:outright) => id < clues.size and clues[id].condition is :in_family(_)
      some(:to_list(at)) => id < clues.size
        and clues[id].condition is :shared_with(_)
        and at < exchanges.size
        and exchanges[at].sender != role
    }
  }
}

// The partner's clues, whether or not their card has been entered.
pub spec fn Game.partner_hand(self) -> [Clue] { @puzzle.half(@role.partner()).clues }

pub fn Game.new(take chosen: Seed, role: Role) -> Game {
  // The puzzle depends on the seed alone, so both sides have the same one.
  claim result.puzzle == Puzzle.from_seed(chosen)
  claim result.seed == chosen and result.role == role
  claim result.exchanges.is_empty() and result.named is none and not result.has_card()
  claim result.applied == board.nothing_applied

  drawn = Puzzle.from_seed(chosen)
  Game { seed: chosen, role, half: drawn.half(role), puzzle: drawn }
}

// Either partner may begin.
pub fn Game.is_my_turn(self) -> Bool {
  claim result == (@exchanges.size == 0 or @exchanges[@exchanges.size - 1].sender != @role)

  @exchanges.last()?.sender != @role
}

pub fn Game.score(self) -> Text {
  "{@exchanges.size.with_noun("exchange", "exchanges")}, par {@half.par}"
}

pub fn Game.code_for(self, exchange: Exchange) -> Text {
  code.encode(@seed, exchange.sender, exchange.list)
}

pub fn Game.clue_card(self) -> Text { code.encode_card(@seed, @role) }

// Whether the partner's card has been entered.
pub fn Game.has_card(self) -> Bool { not @partner_clues.is_empty() }

// Returns false if this isn't the partner's card.
pub fn Game.receive_card(edit self, typed: Str) -> Bool {
  claim result == code.is_card(@seed, @role.partner(), typed)
  claim if result { @has_card() } else { identical(self, old self) }

  // A card is no exchange, and changes nothing else.
  claim identical(self, Game { ..old self, partner_clues: @partner_clues })

  if not code.is_card(@seed, @role.partner(), typed) { return false }
  @record_card()
  true
}

pub fn Game.record_card(edit self) {
  claim @has_card() and identical(self, Game { ..old self, partner_clues: @partner_clues })

  @partner_clues = @puzzle.half(@role.partner()).clues
}

// The positions of the exchanges that the partner sent.
pub fn Game.received(self) -> List<Size> {
  var positions = List<Size>()
  for at, exchange in @exchanges {
    if exchange.sender != @role { positions.push(at) }
  }

  positions
}

// Any list that was received will do, since refusing a wrong one would give away the partner's
// facts.
pub fn Game.can_apply(self, id: ClueId, how: Application) -> Bool {
  held = @partner_clues.get(id) else return false
  match how {
    :outright => held.condition is :in_family(_)
    :to_list(at) =>
      held.condition is :shared_with(_) and @exchanges.get(at)?.sender == @role.partner()
  }
}

// Applying and undoing are free, on anyone's turn.
pub fn Game.apply(edit self, id: ClueId, how: Application) {
  require @can_apply(id, how)

  claim identical(self, Game { ..old self, applied: @applied })
  claim every other: ClueId {
    @applied[other] == if other == id { some(how) } else { old @applied[other] }
  }

  @applied[id] = how
}

pub fn Game.undo(edit self, id: ClueId) {
  claim identical(self, Game { ..old self, applied: @applied })
  claim every other: ClueId {
    @applied[other] == if other == id { none } else { old @applied[other] }
  }

  @applied[id] = none
}

// Whether one of the partner's clues is applied, and rules this value out.
pub fn Game.rules_out(self, id: ClueId, column: Column, value: Value) -> Bool {
  how = @applied[id] else return false
  list = if how is :to_list(at) { @exchanges[at].list } else { Shortlist {} }
  held = @partner_clues[id]
  held.facet.column() == column and board.rules_out(@half, held, list, value)
}

pub fn Game.rules_out_object(self, id: ClueId, object: ObjectId) -> Bool {
  [first, second] = @half.entries[object].facts
  @rules_out(id, 0, first) or @rules_out(id, 1, second)
}

// `after` is `before` with the exchange counted once, and nothing else changed.
pub spec fn counts_once(before: Game, after: Game, exchange: Exchange) -> Bool {
  (if before.exchanges.has(exchange) {
    after.exchanges == before.exchanges
  } else {
    after.exchanges == before.exchanges + [exchange]
  })
    and after.seed == before.seed
    and after.role == before.role
    and after.named == before.named
    and after.puzzle == before.puzzle
    and after.half == before.half
    and after.partner_clues == before.partner_clues
    and after.applied == before.applied
}

// The same list would get the same code, which the partner's side doesn't count again. So it
// couldn't pass the turn.
pub fn Game.check_can_send(self, list: Shortlist) {
  if not @is_my_turn() { fail Refusal.not_your_turn }
  if @exchanges.has(Exchange { sender: @role, list }) { fail Refusal.already_sent }
}

// Returns the exchange's position.
pub fn Game.send(edit self, list: Shortlist) -> Size {
  spec sent = Exchange { sender: old @role, list }
  claim succeeds == old (@named is none and @is_my_turn() and not @exchanges.has(sent))
  claim if succeeds { counts_once(old self, self, sent) }
  claim if succeeds { @exchanges[result] == Exchange { sender: @role, list } }
  claim if fails { identical(self, old self) }

  @record(Exchange { sender: @role, list })
}

// Returns the exchange's position. Entering a code again is free.
pub fn Game.receive(edit self, typed: Str) -> Size {
  // A code that's refused costs nothing.
  claim if fails { identical(self, old self) }

  // A partner's good code is accepted until the game ends, and no other code is.
  claim succeeds == (old @named is none and code.decode(@seed, @role.partner(), typed) succeeds)
  claim if succeeds {
    spec received = Exchange {
      sender: @role.partner(),
      list: code.decode(@seed, @role.partner(), typed),
    }

    @exchanges[result] == received and counts_once(old self, self, received)
  }

  sender = @role.partner()
  @record(Exchange { sender, list: code.decode(@seed, sender, typed) })
}

// Enters each of the partner's codes in turn. One that's refused changes nothing.
pub fn Game.receive_each(edit self, codes: [Str]) {
  spec card = code.card_digits(old @seed, old @role.partner())
  spec are_good = old @named is none
    and every typed in codes { code.is_from(old @seed, old @role.partner(), typed) }

  claim identical(self, Game { ..old self, exchanges: @exchanges, partner_clues: @partner_clues })
  claim if are_good { has_entered(old self, self, card, codes) }

  for at, typed in codes {
    invariant identical(self, Game {
      ..old self,
      exchanges: @exchanges,
      partner_clues: @partner_clues,
    })

    invariant if are_good { has_entered(old self, self, card, codes[..at]) }

    spec earlier = self
    if not @receive_card(typed) {
      _ = @receive(typed) catch _ { continue }
    }

    proof if are_good {
      prove has_entered_one(earlier, self, card, typed)
      one_more_code(old self, earlier, self, card, codes, at)
    }
  }
}

// A partner's code is welcome at any time, since messages can cross.
pub fn Game.record(edit self, exchange: Exchange) -> Size {
  claim if succeeds { counts_once(old self, self, exchange) }
  claim fails
    == old (@named is not none
      or (exchange.sender == @role and (not @is_my_turn() or @exchanges.has(exchange))))
  claim if fails or old @exchanges.has(exchange) {
    identical(self, old self)
  } else {
    @exchanges == old @exchanges + [exchange]
  }

  claim if succeeds { @exchanges[result] == exchange }

  if @named is not none { fail Refusal.game_over }
  if exchange.sender == @role { @check_can_send(exchange.list) }
  if @exchanges.find(exchange) is some(at) { return at }

  @exchanges.push(exchange)
  @exchanges.size - 1
}

// Ends the game. There's no second guess.
pub fn Game.name_object(edit self, id: ObjectId) {
  claim @named == ((old @named) else id)
  claim identical(self, Game { ..old self, named: @named })

  if @named is none { @named = id }
}

pub fn Game.verdict(self) -> Verdict? {
  // The answer stays hidden until an object is named.
  claim (result is none) == (@named is none)
  claim if @named is some(id) { result == @puzzle.judge(id) }

  @puzzle.judge(try @named)
}

// The label of a clue that the verdict blames, which may be either partner's.
pub fn Game.label_of(self, held: Clue) -> Text {
  require @named is not none

  holder = if @role.sees(held.facet) { @role.partner() } else { @role }
  id = @puzzle.half(holder).clues.find(held) else panic("a verdict blames only the puzzle's clues")
  clue.label(holder, id)
}
