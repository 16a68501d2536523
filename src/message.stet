// Finds the codes in a message, such as "For C2 and C3: 6N4T2-2262A-6SZAY."
import ./code { BadCode }
import ./facts { Role }
import ./layout { code_size, is_word_byte, starts_word }
import ./seed { Seed }
import ./slip

// A block of six isn't cut down to five, so a doubled character is still refused.
fn is_code_at(text: [u8], start: Int) -> Bool {
  claim result == code.is_written_at(text, start)

  end = start + code_size
  if start < 0 or end > text.size { return false }
  if start > 0 and is_word_byte(text[start - 1]) { return false }
  if end < text.size and is_word_byte(text[end]) { return false }

  layout.fits(text[start..end], 0)
}

fn starts_in(text: [u8]) -> List<Size> {
  claim every start in result { code.is_written_at(text, start) }
  claim every start in 0..text.size {
    if code.is_written_at(text, start) { result.has(start) }
  }

  claim every at in 1..result.size { result[at - 1] < result[at] }

  var starts = List<Size>()
  for start in 0..text.size {
    if is_code_at(text, start) { starts.push(start) }
  }

  starts
}

// All that's written like a code, in order, whether or not it's a good one. Two may overlap, as in
// "lists-6N4T2-2262A-6SZAY".
pub fn codes_in(text: Str) -> List<Str> {
  claim every start in 0..text.size {
    if code.is_written_at(text.bytes, start) { result.has(text[start..start + code_size]) }
  }

  claim every found in result { code.has_firm_ends(found.bytes) }
  claim every found in result {
    if code.is_well_formed(found.bytes) { code.holds_code(text.bytes) }
  }

  starts_in(text.bytes).map(start => text[start..start + code_size])
}

// Just the codes that are `sender`'s card or one of their shortlists.
pub fn codes_from(seed: Seed, sender: Role, text: Str) -> List<Str> {
  claim every found in result { code.is_from(seed, sender, found) }
  claim every found in result {
    code.is_well_formed(found.bytes) and code.has_firm_ends(found.bytes)
  }

  claim every found in codes_in(text) {
    if code.is_from(seed, sender, found) { result.has(found) }
  }

  claim result.is_empty() or code.holds_code(text.bytes)

  codes_in(text).filter(found => code.is_from(seed, sender, found))
}

pub data Reject { written: Str, problem: BadCode, end: Size }

// The codes that are mistyped or for another seed, in order.
pub fn rejects_in(seed: Seed, sender: Role, text: Str) -> List<Reject> {
  var rejects = List<Reject>(), known_until = 0
  for start in 0..text.size {
    if start < known_until or not starts_word(text.bytes, start) { continue }

    is_good = is_good_code_at(seed, text, start)
    known_end = if is_good {
      some(start + code_size)
    } else {
      slip.size_of_slipped_code(seed, sender, text[start..]).map(size => start + size)
    }

    end = known_end else {
      if lookalike_at(seed, sender, text, start) is some(reject) { rejects.push(reject) }
      continue
    }

    // What looked like a code was just words that are joined on to this one.
    while rejects.last() is some(last) and last.end > start { _ = rejects.pop() }
    if not is_good {
      rejects.push(Reject { written: text[start..end], problem: :mistyped, end })
    }

    known_until = end
  }

  rejects
}

// Another seed's code, or one with worse damage, can be told only by its shape.
fn lookalike_at(seed: Seed, sender: Role, text: Str, start: Size) -> Reject? {
  if not is_code_at(text.bytes, start) { return none }

  end = start + code_size
  written = text[start..end]
  if reads_as_words(written) { return none }
  Reject { written, problem: try code.problem_with(seed, sender, written), end }
}

// Whether a good code is written at `start`, even if it's your own side's.
pub fn is_good_code_at(seed: Seed, text: Str, start: Int) -> Bool {
  is_code_at(text.bytes, start) and code.is_from_either_side(seed, text[start..start + code_size])
}

// "black-white-green" has a code's shape too.
fn reads_as_words(written: Str) -> Bool {
  not written.bytes.any(byte => byte.is_digit()) and written != written.upper_ascii()
}

// Why a message is refused, if it has none of `sender`'s codes.
pub fn refusal(seed: Seed, sender: Role, text: Str) -> BadCode {
  if rejects_in(seed, sender, text).first() is some(reject) {
    // Someone who has typed just a code is still told that it can't have 0, 1, I or O.
    is_alone = text.size == code_size and is_code_at(text.bytes, 0)
    return if is_alone and code.problem_with(seed, sender, text) is some(own) {
      own
    } else {
      reject.problem
    }
  }

  has_own_code =
    codes_in(text).any(found => code.problem_with(seed, sender, found) is some(:own_side))
  if has_own_code { :own_side } else { :not_found }
}
