// What's proved of codes. First come three stories, each of which makes a few calls and claims that
// they end well. The rest are lemmas about copies of a code, typos in one and trimming it, which
// the stories in desk_proofs.stet rest on. The game runs none of this.
part of code

import unicode

// A code is always accepted, and restores exactly the shortlist that was sent.
pub fn restores_shortlist(seed: Seed, sender: Role, list: Shortlist) -> Bool {
  claim succeeds and result

  decode(seed, sender, encode(seed, sender, list)) == list
}

// A code is never taken for one from the other side, whatever the seal's odds.
pub fn refuses_own_code(seed: Seed, sender: Role, list: Shortlist) -> Bool {
  claim result

  _ = decode(seed, sender.partner(), encode(seed, sender, list)) catch _ { return true }
  false
}

// A shortlist's code is never taken for either side's card.
pub fn is_never_a_card(seed: Seed, sender: Role, list: Shortlist, holder: Role) -> Bool {
  claim result

  not is_card(seed, holder, encode(seed, sender, list))
}

// A copy of a code is as good as the code.
pub proof fn copy_reads_alike(sent: [u8], typed: [u8]) {
  claim if is_well_formed(sent) and is_copy_of(sent, typed) {
    is_well_formed(typed) and digits_in(typed) == digits_in(sent)
  }

  bare_reads_alike(sent)
  bare_reads_alike(typed)
}

proof fn bare_reads_alike(typed: [u8]) {
  claim digits_in(bare(typed)) == digits_in(typed)
  claim (every byte in bare(typed) { is_allowed(byte) }) == every byte in typed { is_allowed(byte) }
}

// A typo brings in a stray character, changes the number of digits, or moves their sum by less than
// 32.
proof fn typo_is_ill_formed(sent: [u8], typed: [u8], at: Int) {
  claim if is_well_formed(sent) and has_one_typo(sent, typed, at) { not is_well_formed(typed) }

  if has_one_typo(sent, typed, at) {
    digits_around(sent, at)
    digits_around(typed, at)
  }
}

proof fn digits_around(typed: [u8], at: Int) {
  require 0 <= at < typed.size

  claim digits_in(typed).size
    == digits_in(typed[..at]).size
      + (if digit_of(typed[at]) is none { 0 } else { 1 })
      + digits_in(typed[at + 1..]).size
  claim digits_in(typed).sum()
    == digits_in(typed[..at]).sum()
      + (digit_of(typed[at]) else 0)
      + digits_in(typed[at + 1..]).sum()
}

pub proof fn any_typo_is_ill_formed(sent: [u8], typed: [u8], at: Int) {
  claim if is_well_formed(sent) and has_any_typo(sent, typed, at) { not is_well_formed(typed) }

  typo_is_ill_formed(sent, typed, at)
}

// Trimming can't mend a typo. One in the middle is left as it is, and one at an end has cost the
// code a digit.
pub proof fn trimmed_typo_is_ill_formed(sent: [u8], typed: Str, at: Int) {
  require is_well_formed(sent), has_firm_ends(sent)
  require has_any_typo(sent, typed.bytes, at)

  claim not is_well_formed(unicode.trim(typed).bytes)
  claim unicode.trim(typed).bytes == typed.bytes or digits_in(unicode.trim(typed).bytes).size < 15

  end = at + 1 + typed.size - sent.size
  if is_ink(typed.bytes[0]) and is_ink(typed.bytes[typed.size - 1]) {
    any_typo_is_ill_formed(sent, typed.bytes, at)
  } else {
    // The ends were digits, so it's one of those that the typo has replaced.
    prove at == 0 or at == sent.size - 1
    trimming_adds_no_digits(typed)
    digits_around(sent, at)
    no_digits_in(typed.bytes, at, end)
  }
}

pub proof fn trimmed_short_code_is_ill_formed(typed: Str) {
  claim if is_too_short(typed.bytes) { not is_well_formed(unicode.trim(typed).bytes) }
  claim if is_too_short(typed.bytes) { digits_in(unicode.trim(typed).bytes).size < 15 }

  trimming_adds_no_digits(typed)
  digits_are_alphanumeric(typed.bytes)
}

pub proof fn short_text_holds_no_code(text: [u8]) {
  claim if digits_in(text).size < 15 { not holds_code(text) }
}

proof fn digits_by_thirds(text: [u8], start: Int, end: Int) {
  require 0 <= start <= end <= text.size

  claim digits_in(text)
    == digits_in(text[..start]) + digits_in(text[start..end]) + digits_in(text[end..])
}

// A typo can't turn a code into a message with a code in it, unless it adds a digit.
pub proof fn typo_holds_no_code(sent: [u8], typed: [u8], at: Int) {
  require is_well_formed(sent), has_firm_ends(sent), has_any_typo(sent, typed, at)

  claim is_too_long(typed) or not holds_code(typed)

  prove every start in 0..=typed.size - 17 {
    is_too_long(typed) or not is_well_formed(typed[start..start + 17])
  } by {
    stretch_of_typo_is_ill_formed(sent, typed, at, start, start + 17)
  }
}

// A well-formed stretch would have all of the digits, and so reach both ends.
proof fn stretch_of_typo_is_ill_formed(sent: [u8], typed: [u8], at: Int, start: Int, end: Int) {
  require is_well_formed(sent), has_firm_ends(sent), has_any_typo(sent, typed, at)
  require 0 <= start <= end <= typed.size

  claim is_too_long(typed) or not is_well_formed(typed[start..end])

  any_typo_is_ill_formed(sent, typed, at)
  digits_by_thirds(typed, start, end)
  digits_around(sent, at)
  if digit_of(typed[0]) is none or digit_of(typed[typed.size - 1]) is none {
    // The typo has replaced an end, and so cost the code a digit.
    prove digits_in(typed).size < 15 by {
      if has_one_typo(sent, typed, at) {
        digits_around(typed, at)
      } else {
        no_digits_in(typed, at, at + 1 + typed.size - sent.size)
      }
    }
  }
}

pub proof fn long_typo_adds_one_digit(sent: [u8], typed: [u8], at: Int) {
  require is_well_formed(sent), has_firm_ends(sent), has_any_typo(sent, typed, at)

  claim if is_too_long(typed) { has_digit_added(digits_in(sent), typed) }

  if is_too_long(typed) {
    digits_around(sent, at)
    if not has_one_typo(sent, typed, at) {
      no_digits_in(typed, at, at + 1 + typed.size - sent.size)
    }

    digits_around(typed, at)

    // The only typo that adds a digit is one that puts it in place of a dash or a space.
    prove digit_of(sent[at]) is none and digit_of(typed[at]) is not none
    place = digits_in(sent[..at]).size
    prove digits_in(typed)[..place] + digits_in(typed)[place + 1..] == digits_in(sent)
  }
}

proof fn digits_are_alphanumeric(typed: [u8]) {
  claim digits_in(typed).size <= typed.count(byte => is_alphanumeric(byte))
}

proof fn trimming_adds_no_digits(typed: Str) {
  claim digits_in(unicode.trim(typed).bytes).size <= digits_in(typed.bytes).size

  kept = unicode.trim(typed).bytes
  prove every start in 0..=typed.size {
    if appears_at(typed.bytes, kept, start) { digits_in(kept).size <= digits_in(typed.bytes).size }
  } by {
    part_has_no_more_digits(typed.bytes, kept, start)
  }
}

proof fn part_has_no_more_digits(whole: [u8], part: [u8], start: Int) {
  require appears_at(whole, part, start)

  claim digits_in(part).size <= digits_in(whole).size
}

proof fn no_digits_in(typed: [u8], start: Int, end: Int) {
  require 0 <= start <= end <= typed.size
  require every byte in typed[start..end] { not is_ink(byte) }

  claim digits_in(typed).size == digits_in(typed[..start]).size + digits_in(typed[end..]).size
}

// Works out a card and throws it away, for the sake of the story enters_one_by_one.
//
// The prover will reason about a function's answer only if it knows that there is one. card_digits
// builds a string from the seed, and a seed can be any length, so for all that the prover knows, it
// could run out of memory instead. But a story's claim is only about the runs that reach its end.
// So once the story has called this, the prover may take it that the card exists.
//
// The story can't call card_digits itself, since package.stet keeps that from other modules, so
// that the screen can't make the partner's card. That's also why this returns nothing.
pub fn work_out_card(seed: Seed, sender: Role) { _ = card_digits(seed, sender) }
