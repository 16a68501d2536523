// What two partners can rely on, from one's desk to the other's. The game runs none of this. Most
// of these functions act out a story, and claim that it ends well for all inputs.
part of desk

// The two desks are the two sides of one game, and neither has ended it.
fn are_playing_together(one: Desk, other: Desk) -> Bool {
  one.game.seed == other.game.seed
    and one.game.role != other.game.role
    and one.game.named is none
    and other.game.named is none
}

// Sending a new shortlist on your turn gives a code. When your partner enters it, in any case or
// spacing and with any whitespace around it, it's accepted, and opens exactly the shortlist that
// you had.
pub fn delivers_shortlist(edit sender: Desk, edit receiver: Desk, typed: Str) -> ProofOnly<Bool>
    fails nothing {
  claim result

  list = sender.shortlist
  is_new = not sender.game.exchanges.has(game.Exchange { sender: sender.game.role, list })
  if not are_playing_together(sender, receiver) or not sender.game.is_my_turn() or not is_new {
    return proof_only(true)
  }

  sender.send()
  sent = sender.code_on_page() else return proof_only(false)
  trimmed = unicode.trim(typed)
  proof code.copy_reads_alike(sent.bytes, trimmed.bytes)
  prove if code.is_copy_of(sent.bytes, trimmed.bytes) {
    code.decode(receiver.game.seed, receiver.game.role.partner(), trimmed) succeeds
      and code.decode(receiver.game.seed, receiver.game.role.partner(), trimmed) == list
  }

  receiver.enter_text(typed)
  opened = receiver.shown()
  proof_only(
    if code.is_copy_of(sent.bytes, trimmed.bytes) {
      receiver.dialog is none and receiver.page is :exchange(_) and opened == list
    }
  )
}

// A send never only seems to work. Either a notice opens and nothing else changes, or you get a
// code and it's no longer your turn. Entering that code makes it your partner's, and adds one
// exchange to each score.
pub fn hands_over_turn(edit sender: Desk, edit receiver: Desk) -> ProofOnly<Bool> fails nothing {
  claim result

  if not are_playing_together(sender, receiver) { return proof_only(true) }

  (sender_before, receiver_before) = (copy sender, copy receiver)
  sender.send()
  if sender.dialog is some(:notice(_)) {
    return proof_only(identical(sender, Desk { ..sender_before, dialog: sender.dialog }))
  }

  sent = sender.code_on_page() else return proof_only(false)
  prove unicode.trim(sent) == sent
  prove code.restores_shortlist(sender.game.seed, sender.game.role, sender_before.shortlist)
  receiver.enter_text(sent)
  prove game.counts_once(receiver_before.game, receiver.game, game.Exchange {
    sender: sender.game.role,
    list: sender_before.shortlist,
  })

  proof_only(
    if game.has_only_real_codes(receiver_before.game, sender_before.game) {
      not sender.game.is_my_turn()
        and receiver.game.is_my_turn()
        and sender.game.exchanges.size == sender_before.game.exchanges.size + 1
        and receiver.game.exchanges.size == receiver_before.game.exchanges.size + 1
    }
  )
}

// Your card is accepted in any case or spacing, however often or late it's entered. It shows
// exactly your clues, and leaves the turn, the score and what's applied as they were.
pub fn delivers_card(sender: Desk, edit receiver: Desk, typed: Str) -> ProofOnly<Bool>
    fails nothing {
  claim result

  if sender.game.seed != receiver.game.seed or sender.game.role == receiver.game.role {
    return proof_only(true)
  }

  card = sender.game.clue_card()
  trimmed = unicode.trim(typed)
  proof code.copy_reads_alike(card.bytes, trimmed.bytes)
  before = copy receiver
  receiver.enter_text(typed)
  proof_only(
    if code.is_copy_of(card.bytes, trimmed.bytes) {
      receiver.game.partner_clues == sender.game.half.clues
        and receiver.game.exchanges == before.game.exchanges
        and receiver.game.applied == before.game.applied
        and receiver.game.named == before.game.named
        and identical(receiver, Desk {
          ..before,
          game: receiver.game,
          dialog: none,
          is_on_board: true,
        })
    }
  )
}

// Your own card is refused, and all that changes is that the dialog opens.
pub fn refuses_own_card(edit own: Desk, typed: Str) -> ProofOnly<Bool> fails nothing {
  claim result

  card = own.game.clue_card()
  trimmed = unicode.trim(typed)
  proof code.copy_reads_alike(card.bytes, trimmed.bytes)
  before = copy own
  own.enter_text(typed)
  proof_only(
    if code.is_copy_of(card.bytes, trimmed.bytes) {
      own.dialog is some(:enter_code(_)) and identical(own, Desk { ..before, dialog: own.dialog })
    }
  )
}

// Your partner means to type your code or your card, in any case or spacing, and gets one character
// wrong or leaves some out. With or without whitespace around it, it's refused, and all that
// changes on their desk is that the dialog opens, with what they typed.
pub fn refuses_typo(
  sender: Desk,
  edit receiver: Desk,
  is_card: Bool,
  meant: Str,
  typed: Str,
  at: Int,
) -> ProofOnly<Bool> fails nothing {
  claim result

  sent = if is_card {
    sender.game.clue_card()
  } else {
    sender.code_on_page() else return proof_only(true)
  }

  trimmed = unicode.trim(typed)
  spec is_code = code.is_copy_of(sent.bytes, meant.bytes) and code.has_firm_ends(meant.bytes)
  spec is_bare_typo = code.has_any_typo(meant.bytes, typed.bytes, at)
  spec is_padded_typo = code.has_any_typo(meant.bytes, trimmed.bytes, at)

  // With a digit added, another seed's code can be a word and one of this seed's.
  spec may_be_message = sender.game.seed != receiver.game.seed and code.is_too_long(trimmed.bytes)
  spec is_typo = (is_code and (is_bare_typo or is_padded_typo) and not may_be_message)
    or code.is_too_short(typed.bytes)
  proof code.copy_reads_alike(sent.bytes, meant.bytes)
  proof if is_code and is_bare_typo { code.trimmed_typo_is_ill_formed(meant.bytes, typed, at) }
  proof code.any_typo_is_ill_formed(meant.bytes, trimmed.bytes, at)
  proof code.trimmed_short_code_is_ill_formed(typed)
  proof code.short_text_holds_no_code(trimmed.bytes)
  proof if is_code and code.has_any_typo(meant.bytes, trimmed.bytes, at) {
    code.typo_holds_no_code(meant.bytes, trimmed.bytes, at)
    code.long_typo_adds_one_digit(meant.bytes, trimmed.bytes, at)
  }

  is_alone = code.stands_alone(receiver.game.seed, trimmed)
  prove if is_typo {
    not code.is_well_formed(trimmed.bytes) and (is_alone or not code.holds_code(trimmed.bytes))
  }

  before = copy receiver
  receiver.enter_text(typed)
  proof_only(
    if is_typo {
      receiver.dialog is some(:enter_code(entry))
        and (entry.field.text() == typed or identical(entry.field, Field.holding(typed)))
        and identical(receiver, Desk { ..before, dialog: receiver.dialog })
    }
  )
}

// Wherever your code or card is written in a message, in either case, your partner gets it.
pub fn delivers_in_message(
  sender: Desk,
  edit receiver: Desk,
  is_card: Bool,
  typed: Str,
  start: Size,
) -> ProofOnly<Bool> fails nothing {
  claim result

  sent = if is_card {
    sender.game.clue_card()
  } else {
    sender.code_on_page() else return proof_only(true)
  }

  (chosen, role, list) = (copy receiver.game.seed, receiver.game.role.partner(), sender.shown())
  text = unicode.trim(typed)
  if not are_playing_together(sender, receiver) or code.stands_alone(chosen, text) {
    return proof_only(true)
  }

  written = text.slice(start, start + sent.size) else return proof_only(true)
  spec is_there =
    code.is_written_at(text.bytes, start) and code.is_copy_of(sent.bytes, written.bytes)
  proof code.copy_reads_alike(sent.bytes, written.bytes)
  spec card = code.card_digits(chosen, role)
  is_good = code.is_from(chosen, role, written)
  prove if is_there { is_good }
  prove if is_there { is_card == (code.digits_in(written.bytes) == card) }
  prove if is_there and not is_card { code.list_in(written.bytes) == list }
  (shaped, codes) = (message.codes_in(text), message.codes_from(chosen, role, text))
  prove if is_there { shaped.has(written) }
  prove if is_there { codes.has(written) }

  // A good code would stand alone if it were the whole text, so this is read as a message.
  prove if is_there { text.size > 17 }
  receiver.enter_text(typed)

  proof_only(
    if is_there and is_card {
      receiver.game.partner_clues == sender.game.half.clues
    } else if is_there {
      receiver.game.exchanges.has(game.Exchange { sender: role, list })
    } else {
      true
    }
  )
}

// A message leaves you with the same lists, card, score and turn as entering your partner's codes
// from it one by one. Its words apply no clue, and change no mark.
pub fn enters_one_by_one(edit pasting: Desk, typed: Str) -> ProofOnly<Bool> fails nothing {
  claim result

  before = copy pasting
  (chosen, partner, text) = (before.game.seed, before.game.role.partner(), unicode.trim(typed))
  if before.game.named is not none or code.stands_alone(chosen, text) { return proof_only(true) }

  // This changes nothing. It lets the proof speak of the card, as its own comment explains.
  code.work_out_card(chosen, partner)
  spec card = code.card_digits(chosen, partner)
  codes = message.codes_from(chosen, partner, text)
  var by_hand = copy before
  for at, found in codes {
    invariant by_hand.game.seed == chosen
      and by_hand.game.role == before.game.role
      and by_hand.game.named is none
    invariant game.has_entered(before.game, by_hand.game, card, codes[..at])

    spec earlier = by_hand.game
    enter_by_hand(edit by_hand, found)
    proof game.one_more_code(before.game, earlier, by_hand.game, card, codes, at)
  }

  pasting.enter_text(typed)
  proof_only(
    pasting.game.exchanges == by_hand.game.exchanges
      and pasting.game.has_card() == by_hand.game.has_card()
      and pasting.game.is_my_turn() == by_hand.game.is_my_turn()
      and pasting.game.applied == before.game.applied
      and pasting.game.named is none
      and pasting.marks == before.marks
      and pasting.shortlist == before.shortlist
  )
}

// One step of that story: a code from the message is entered by itself.
fn enter_by_hand(edit mine: Desk, found: Str) {
  spec before = old mine.game
  spec card = code.card_digits(before.seed, before.role.partner())
  spec is_whole = code.has_firm_ends(found.bytes) and code.is_well_formed(found.bytes)
  claim mine.game.seed == before.seed
    and mine.game.role == before.role
    and mine.game.named == before.named
  claim if before.named is none
      and is_whole
      and code.is_from(before.seed, before.role.partner(), found) {
    game.has_entered_one(before, mine.game, card, found)
  }

  (chosen, partner) = (copy mine.game.seed, mine.game.role.partner())
  trimmed = unicode.trim(found)
  is_good = code.is_from(chosen, partner, trimmed)
  is_card = code.is_card(chosen, partner, trimmed)
  mine.enter_text(found)

  prove if before.named is none and is_whole and is_good and not is_card {
    game.counts_once(before, mine.game, game.Exchange {
      sender: partner,
      list: code.list_in(found.bytes),
    })
  }
}

// With all four of your partner's clues applied, each group clue to a list that serves it, and no
// marks of your own, your catalog holds exactly the objects that fit those four.
pub proof fn catalog_fits_partner_clues(mine: Desk, theirs: Game, object: ObjectId) {
  require mine.game.seed == theirs.seed, mine.game.role != theirs.role
  require every id in 0..4 { game.is_served(mine.game, theirs, id) }
  require mine.marks == [[false; value_count]; 2], mine.page is :catalog

  claim mine.shown().has(object) == every id in 0..4 { theirs.clue_fits(id, object) }

  game.served_clue_is_sound(mine.game, theirs, 0, object)
  game.served_clue_is_sound(mine.game, theirs, 1, object)
  game.served_clue_is_sound(mine.game, theirs, 2, object)
  game.served_clue_is_sound(mine.game, theirs, 3, object)
}

// Undoing a clue brings back just the values that nothing else rules out, and crosses none out.
pub fn undoes_one_clue(
  edit mine: Desk,
  id: ClueId,
  column: Column,
  value: Value,
) -> ProofOnly<Bool> {
  claim result

  before = copy mine
  mine.game.undo(id)
  spec has_other_reason = before.marks[column][value]
    or any other in 0..4 { other != id and before.game.rules_out(other, column, value) }
  proof_only(mine.is_out(column, value) == has_other_reason)
}
