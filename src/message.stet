// Finds the codes in a message, such as "For C2 and C3: 6N4T2-2262A-6SZAY."
import ./code { BadCode }
import ./facts { Role }
import ./seed { Seed }

// Three blocks of five, and the two dashes that join them.
const code_size = 17
const block_step = 6

// Other scripts' letters don't count, since many languages put no space around a word.
fn is_block_byte(byte: u8) -> Bool { byte.is_letter() or byte.is_digit() }

// A block of six isn't cut down to five, so a doubled character is still refused.
fn is_code_at(text: [u8], start: Int) -> Bool {
  end = start + code_size
  if start < 0 or end > text.size { return false }
  if start > 0 and is_block_byte(text[start - 1]) { return false }
  if end < text.size and is_block_byte(text[end]) { return false }

  for at, byte in text[start..end] {
    is_dash_due = at % block_step == block_step - 1
    if not (if is_dash_due { byte == '-' } else { is_block_byte(byte) }) { return false }
  }

  true
}

fn starts_in(text: [u8]) -> List<Size> {
  var starts = List<Size>()
  for start in 0..text.size {
    if is_code_at(text, start) { starts.push(start) }
  }

  starts
}

// All that's written like a code, in order, whether or not it's a good one. Two may overlap, as in
// "lists-6N4T2-2262A-6SZAY".
pub fn codes_in(text: Str) -> List<Str> {
  starts_in(text.bytes).map(start => text[start..start + code_size])
}

// Why a message is refused, if it has none of `sender`'s codes.
pub fn refusal(game: Seed, sender: Role, text: Str) -> BadCode {
  problems = codes_in(text).filter_map(found => code.problem_with(game, sender, found))
  problems.first_where(problem => problem is not :own_side) else problems.first() else :not_found
}
