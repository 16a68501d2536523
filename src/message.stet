// Finds the codes in a message, such as "For C2 and C3: 6N4T2-2262A-6SZAY."
import ./code { BadCode }
import ./facts { Role }
import ./seed { Seed }

// Three blocks of five, and the two dashes that join them.
const code_size = 17
const block_step = 6

// Other scripts' letters don't count, since many languages put no space around a word.
fn is_block_byte(byte: u8) -> Bool { byte.is_letter() or byte.is_digit() }

// A block of six isn't cut down to five, so a doubled character is still refused.
fn is_code_at(text: [u8], start: Int) -> Bool {
  claim result == code.is_written_at(text, start)

  end = start + code_size
  if start < 0 or end > text.size { return false }
  if start > 0 and is_block_byte(text[start - 1]) { return false }
  if end < text.size and is_block_byte(text[end]) { return false }

  for at, byte in text[start..end] {
    is_dash_due = at % block_step == block_step - 1
    if not (if is_dash_due { byte == '-' } else { is_block_byte(byte) }) { return false }
  }

  true
}

fn starts_in(text: [u8]) -> List<Size> {
  claim every start in result { code.is_written_at(text, start) }
  claim every start in 0..text.size {
    if code.is_written_at(text, start) { result.has(start) }
  }

  claim every at in 1..result.size { result[at - 1] < result[at] }

  var starts = List<Size>()
  for start in 0..text.size {
    if is_code_at(text, start) { starts.push(start) }
  }

  starts
}

// All that's written like a code, in order, whether or not it's a good one. Two may overlap, as in
// "lists-6N4T2-2262A-6SZAY".
pub fn codes_in(text: Str) -> List<Str> {
  claim every start in 0..text.size {
    if code.is_written_at(text.bytes, start) { result.has(text[start..start + code_size]) }
  }

  claim every found in result { code.has_firm_ends(found.bytes) }
  claim every found in result {
    if code.is_well_formed(found.bytes) { code.holds_code(text.bytes) }
  }

  starts_in(text.bytes).map(start => text[start..start + code_size])
}

// Just the codes that are `sender`'s card or one of their shortlists.
pub fn codes_from(game: Seed, sender: Role, text: Str) -> List<Str> {
  claim every found in result { code.problem_with(game, sender, found) is none }
  claim every found in result {
    code.is_well_formed(found.bytes) and code.has_firm_ends(found.bytes)
  }

  claim every found in codes_in(text) {
    if code.problem_with(game, sender, found) is none { result.has(found) }
  }

  claim result.is_empty() or code.holds_code(text.bytes)

  codes_in(text).filter(found => code.problem_with(game, sender, found) is none)
}

pub data Reject { written: Str, problem: BadCode }

// The codes that are mistyped or for another seed, in order.
pub fn rejects_in(game: Seed, sender: Role, text: Str) -> List<Reject> {
  starts_in(text.bytes).filter_map(start => {
    written = text[start..start + code_size]
    problem = try code.problem_with(game, sender, written)
    is_overlapped =
      [-2, -1, 1, 2].any(blocks => is_real_at(game, text, start + blocks * block_step))
    if problem is :own_side or is_overlapped or reads_as_words(written) { return none }
    Reject { written, problem }
  })
}

fn is_real_at(game: Seed, text: Str, start: Int) -> Bool {
  is_code_at(text.bytes, start)
    and Role.all.any(
      sender => code.problem_with(game, sender, text[start..start + code_size]) is none
    )
}

// "black-white-green" has a code's shape too.
fn reads_as_words(written: Str) -> Bool {
  not written.bytes.any(byte => byte.is_digit()) and written != written.upper_ascii()
}

// Why a message is refused, if it has none of `sender`'s codes.
pub fn refusal(game: Seed, sender: Role, text: Str) -> BadCode {
  if rejects_in(game, sender, text).first() is some(reject) { return reject.problem }

  has_own_code =
    codes_in(text).any(found => code.problem_with(game, sender, found) is some(:own_side))
  if has_own_code { :own_side } else { :not_found }
}

// It has too few letters and digits to hold a code.
pub fn is_fragment(text: Str) -> Bool {
  text.bytes.count(byte => is_block_byte(byte)) < code.digit_count
}
