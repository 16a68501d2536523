// The bad codes in a message, and what the game says of a message that has no good one.
import ./code { BadCode }
import ./facts { Role }
import ./layout { code_size }
import ./message
import ./seed { Seed }
import ./slip

pub data Reject { written: Str, problem: BadCode }

// A stretch of text that its seal shows to be a code of this seed.
data Sealed { start: Size, end: Size, has_slip: Bool }

// The codes that are mistyped or for another seed, in order. Lookalikes are sought only between the
// sealed codes, since words that are joined on to one, as in "lists-6N4T2-2262A-6SZAY", can have a
// code's shape too.
pub fn rejects_in(seed: Seed, sender: Role, text: Str) -> List<Reject> {
  var rejects = List<Reject>(), rest = text
  while first_sealed(seed, sender, rest) is some(found) {
    rejects.append(lookalikes_in(seed, sender, rest[..found.start]))
    if found.has_slip {
      rejects.push(Reject { written: rest[found.start..found.end], problem: :mistyped })
    }

    rest = rest[found.end..]
  }

  rejects + lookalikes_in(seed, sender, rest)
}

// The first code that's either good, whoever sent it, or `sender`'s with one slip.
fn first_sealed(seed: Seed, sender: Role, text: Str) -> Sealed? {
  for start in 0..text.size {
    if not layout.starts_word(text.bytes, start) { continue }
    if message.is_good_code_at(seed, text, start) {
      return Sealed { start, end: start + code_size, has_slip: false }
    }

    if slip.size_of_slipped_code(seed, sender, text[start..]) is some(size) {
      return Sealed { start, end: start + size, has_slip: true }
    }
  }

  none
}

// Another seed's code, or one with worse damage than a slip, can be told only by its shape.
fn lookalikes_in(seed: Seed, sender: Role, text: Str) -> List<Reject> {
  message.codes_in(text).filter_map(written => {
    if reads_as_words(written) { return none }
    Reject { written, problem: try code.problem_with(seed, sender, written) }
  })
}

// "black-white-green" has a code's shape too.
fn reads_as_words(written: Str) -> Bool {
  not written.bytes.any(byte => byte.is_digit()) and written != written.upper_ascii()
}

// Whether this is a bad code in its three blocks, with nothing around it. With a 0, 1, I or O in
// it, code.stands_alone would leave it to be read as a message.
pub fn stands_alone(seed: Seed, sender: Role, text: Str) -> Bool {
  claim if result { text.size == code_size }

  text.size == code_size
    and layout.fits(text.bytes, 0)
    and not rejects_in(seed, sender, text).is_empty()
}

// What's wrong with a message that has none of `sender`'s codes.
pub fn problem_with_message(seed: Seed, sender: Role, text: Str) -> BadCode {
  if rejects_in(seed, sender, text).first() is some(first) { return first.problem }

  has_own_code = not message.codes_from(seed, sender.partner(), text).is_empty()
  if has_own_code { :own_side } else { :not_found }
}
