// The codes that carry a shortlist, such as 2A2K2-J2234-7TQ9M.
//
// A code is 15 digits in base 32. Ten are the shortlist, with a bit for each object. Four are a
// seal, which ties it to its seed and its sender. The last makes the digits add up to a multiple of
// 32, so that one wrong character is caught for certain, and not just by the seal's good odds.
//
// A clue card has the same form. The seed already gives both sides the clues, so a card only has to
// show who sent it, and for which seed.
part code_specs, code_proofs

import sha256
import ./facts { Role }
import ./layout { block_size, digit_count }
import ./seed { Seed }
import ./shortlist { Shortlist }

pub type Digit = u64 where it < 32
pub type Digits = [Digit; digit_count]

pub table BadCode | message: Str {
  stray_character | "Codes have only letters and digits, and never 0, 1, I or O."
  wrong_length    | "A code has 15 letters and digits."
  mistyped        | "A character is mistyped."
  own_side        | "That code is from your own side. Did you both choose the same one?"
  wrong_seal      | "That code is garbled, or it's for another seed."
  not_found       | "No code was found. A code has 15 letters and digits, and never 0, 1, I or O. In a message, it's three blocks of five joined by dashes."
}

// 0, 1, I and O are left out, since they're mistaken for each other.
const symbols = "23456789ABCDEFGHJKLMNPQRSTUVWXYZ"

fn symbol(digit: Digit) -> u8 {
  claim result < 128 and digit_of(result) == digit

  symbols[digit]
}

fn digit_of(typed: u8) -> Digit? {
  upper = typed.upper_ascii()
  match upper {
    '2'..='9' => u64(upper - '2')
    'A'..='H' => u64(upper - 'A' + 8)
    'J'..='N' => u64(upper - 'J' + 16)
    'P'..='Z' => u64(upper - 'P' + 21)
    else => none
  }
}

fn is_separator(typed: u8) -> Bool { typed is '-' | ' ' }

fn is_allowed(typed: u8) -> Bool { is_separator(typed) or digit_of(typed) is not none }

// Returns a number's digit, counting from the lowest.
fn digit_at(number: u64, place: Int) -> Digit {
  require 0 <= place < 10

  (number >> (5 * place)) & 31
}

fn fingerprint(seed: Seed, sender: Role, list: Shortlist) -> u64 {
  sha256.sha256("{sender.name} {list.bits} {seed.words}").load_le64(0)
}

// The lowest bit is the sender, so the two sides never have a code in common.
fn seal(seed: Seed, sender: Role, list: Shortlist) -> u64 {
  claim result % 2 == Int(sender)

  (fingerprint(seed, sender, list) <<% 1) | u64(Int(sender))
}

fn pack(list: Shortlist, sealed: u64) -> Digits {
  claim unpack(result) == list
  claim result.sum() % 32 == 0
  claim result[10] == sealed % 32 and result[10] % 2 == sealed % 2

  var digits: Digits = [0; digit_count]
  for place in 0..10 { digits[place] = digit_at(list.bits, place) }
  for place in 0..4 { digits[10 + place] = digit_at(sealed, place) }
  digits[14] = (32 - digits.sum() % 32) % 32
  digits
}

// A hash stands in for the shortlist. Its seal is off by one bit, so that no shortlist has this
// code.
pub fn card_digits(seed: Seed, sender: Role) -> Digits {
  claim result != pack(unpack(result), seal(seed, sender, unpack(result)))
  claim result.sum() % 32 == 0
  claim result[10] % 2 == Int(sender)

  filler = Shortlist { bits: sha256.sha256("{sender.name} card {seed.words}").load_le64(0) >> 14 }
  sealed = seal(seed, sender, filler)
  prove (sealed ^ 2) % 2 == sealed % 2 by bits
  pack(filler, sealed ^ 2)
}

fn unpack(digits: [Digit]) -> Shortlist {
  require digits.size == digit_count

  var bits: u64 = 0
  for place in 0..10 { bits |= digits[place] << (5 * place) }
  Shortlist { bits }
}

fn write_digits(digits: [Digit]) -> Text {
  claim digits_in(result.bytes) == digits
  claim every byte in result.bytes { is_allowed(byte) }
  claim if digits.size == digit_count { has_blocks(result.bytes) }

  var written = ""
  for at, digit in digits {
    invariant written.size == at + max(at - 1, 0) / block_size
    invariant every place in 0..written.size {
      if place % 6 == 5 {
        written.bytes[place] == '-'
      } else {
        is_alphanumeric(written.bytes[place])
      }
    }

    if at > 0 and at % block_size == 0 { written.push('-') }
    written.push(symbol(digit))
  }

  written
}

fn read_digits(typed: Str) -> List<Digit> {
  claim succeeds == is_well_formed(typed.bytes)
  claim if succeeds { result == digits_in(typed.bytes) }

  if not typed.bytes.all(byte => is_allowed(byte)) { fail BadCode.stray_character }

  digits = typed.bytes.filter_map(byte => digit_of(byte))
  if digits.size != digit_count { fail BadCode.wrong_length }
  if digits.sum() % 32 != 0 { fail BadCode.mistyped }
  digits
}

pub fn encode(seed: Seed, sender: Role, list: Shortlist) -> Text {
  claim is_well_formed(result.bytes) and has_firm_ends(result.bytes)
  claim are_digits_from_either_side(seed, digits_in(result.bytes)) and has_blocks(result.bytes)

  write_digits(pack(list, seal(seed, sender, list)))
}

pub fn encode_card(seed: Seed, sender: Role) -> Text {
  claim is_well_formed(result.bytes) and has_firm_ends(result.bytes)
  claim digits_in(result.bytes) == card_digits(seed, sender)
  claim are_digits_from_either_side(seed, digits_in(result.bytes)) and has_blocks(result.bytes)

  write_digits(card_digits(seed, sender))
}

// As with any code, case, dashes and spaces make no difference.
pub fn is_card(seed: Seed, sender: Role, typed: Str) -> Bool {
  claim result
    == (is_well_formed(typed.bytes) and digits_in(typed.bytes) == card_digits(seed, sender))

  // No text is both a card and a shortlist's code.
  claim if result { decode(seed, sender, typed) fails }

  digits = read_digits(typed) catch _ { return false }
  digits == card_digits(seed, sender)
}

// Reads a shortlist's code that `sender` made. Case, dashes and spaces make no difference.
pub fn decode(seed: Seed, sender: Role, typed: Str) -> Shortlist {
  claim if not is_well_formed(typed.bytes) { fails }
  claim if succeeds { digits_in(typed.bytes)[10] % 2 == Int(sender) }
  claim if typed.bytes.any(byte => byte >= 128) { fails }
  claim if succeeds { result == list_in(typed.bytes) }

  digits = read_digits(typed)
  list = unpack(digits)
  if digits == pack(list, seal(seed, sender, list)) { return list }
  if digits == pack(list, seal(seed, sender.partner(), list)) { fail BadCode.own_side }
  if digits == card_digits(seed, sender.partner()) { fail BadCode.own_side }
  fail BadCode.wrong_seal
}

// Whether this is `sender`'s card or one of their shortlists, for this seed.
pub fn is_from(seed: Seed, sender: Role, typed: Str) -> Bool {
  claim result == (is_card(seed, sender, typed) or decode(seed, sender, typed) succeeds)
  claim if result { is_well_formed(typed.bytes) }

  problem_with(seed, sender, typed) is none
}

// Why this isn't from `sender`, or none if it is.
pub fn problem_with(seed: Seed, sender: Role, typed: Str) -> BadCode? {
  claim (result is none) == (is_card(seed, sender, typed) or decode(seed, sender, typed) succeeds)
  claim if result is none { is_well_formed(typed.bytes) }

  if is_card(seed, sender, typed) { return none }
  _ = decode(seed, sender, typed) catch bad { return bad }
  none
}

pub fn is_from_either_side(seed: Seed, typed: Str) -> Bool {
  digits = read_digits(typed) catch _ { return false }
  are_digits_from_either_side(seed, digits)
}

// Whether `head` and then `tail` spell `sender`'s card or one of their shortlists, with at most one
// digit missing between them. It doesn't say which digit, since the game never corrects a code.
pub fn is_nearly_from(seed: Seed, sender: Role, head: [u8], tail: [u8]) -> Bool {
  if not head.all(byte => is_allowed(byte)) or not tail.all(byte => is_allowed(byte)) {
    return false
  }

  var digits = head.filter_map(byte => digit_of(byte))
  rest = tail.filter_map(byte => digit_of(byte))
  shortfall = (32 - (digits.sum() + rest.sum()) % 32) % 32
  if digits.size + rest.size < digit_count { digits.push(shortfall) }
  digits.extend(rest)
  digits.size == digit_count and digits.sum() % 32 == 0 and are_digits_from(seed, sender, digits)
}

// These two ask the same as is_from and is_from_either_side, of digits that have been read already.
fn are_digits_from(seed: Seed, sender: Role, digits: [Digit]) -> Bool {
  require digits.size == digit_count

  list = unpack(digits)
  digits == pack(list, seal(seed, sender, list)) or digits == card_digits(seed, sender)
}

fn are_digits_from_either_side(seed: Seed, digits: [Digit]) -> Bool {
  require digits.size == digit_count

  are_digits_from(seed, :conservator, digits) or are_digits_from(seed, :archivist, digits)
}

// Whether this is one code, good or bad, with nothing around it. Anything else is a message.
pub fn stands_alone(seed: Seed, typed: Str) -> Bool {
  claim if is_well_formed(typed.bytes) { result }
  claim if result {
    every byte in typed.bytes { is_alphanumeric(byte) or byte is '-' | ' ' }
  }

  claim if result {
    digits_in(typed.bytes).size == 15 or has_extra_digit(seed, digits_in(typed.bytes))
  }

  if not typed.bytes.all(byte => is_allowed(byte)) { return false }

  digits = typed.bytes.filter_map(byte => digit_of(byte))
  digits.size == digit_count or has_extra_digit(seed, digits)
}

// A digit in place of a space can make a code look like a message, as in "6 6N4T2-2262A-6SZAY".
// It's still a typo. One that's added at either end is just a word.
fn has_extra_digit(seed: Seed, digits: [Digit]) -> Bool {
  claim result
    == (digits.size == digit_count + 1 and any at in 1..digit_count {
      are_digits_from_either_side(seed, digits[..at] + digits[at + 1..])
    })

  if digits.size != digit_count + 1 { return false }

  for at in 1..digit_count {
    if are_digits_from_either_side(seed, digits[..at] + digits[at + 1..]) { return true }
  }

  false
}
