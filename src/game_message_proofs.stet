// What it means to have entered several codes in turn. The claims of Game.receive_each rest on
// this, and so do the stories about messages in desk_proofs.stet.
part of game

// The exchanges once each of the partner's good codes has been entered in turn. `card` is the
// digits of their card.
pub spec fn exchanges_after(before: Game, card: [code.Digit], codes: [Str]) -> [Exchange] {
  claim every typed in codes {
    code.digits_in(typed.bytes) == card
      or result.has(Exchange { sender: before.role.partner(), list: code.list_in(typed.bytes) })
  }

  if codes.size == 0 { return before.exchanges }

  (earlier, typed) = (exchanges_after(before, card, codes[..codes.size - 1]), codes[codes.size - 1])
  received = Exchange { sender: before.role.partner(), list: code.list_in(typed.bytes) }
  if code.digits_in(typed.bytes) == card or earlier.has(received) {
    earlier
  } else {
    earlier + [received]
  }
}

// `after` has the exchanges and the card that `before` would have with all of `codes` entered.
pub spec fn has_entered(before: Game, after: Game, card: [code.Digit], codes: [Str]) -> Bool {
  after.exchanges == exchanges_after(before, card, codes)
    and after.has_card()
      == (before.has_card() or any typed in codes { code.digits_in(typed.bytes) == card })
}

// `after` is `before` with one of the partner's good codes entered.
pub spec fn has_entered_one(before: Game, after: Game, card: [code.Digit], typed: Str) -> Bool {
  received = Exchange { sender: before.role.partner(), list: code.list_in(typed.bytes) }
  if code.digits_in(typed.bytes) == card {
    after.has_card() and after.exchanges == before.exchanges
  } else {
    counts_once(before, after, received)
  }
}

// The step that takes a loop over the codes from one to the next.
pub proof fn one_more_code(
  first: Game,
  before: Game,
  after: Game,
  card: [code.Digit],
  codes: [Str],
  at: Int,
) {
  require 0 <= at < codes.size, first.role == before.role
  require has_entered(first, before, card, codes[..at]),
    has_entered_one(before, after, card, codes[at])

  claim has_entered(first, after, card, codes[..at + 1])
}
