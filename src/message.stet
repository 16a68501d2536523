// Finds the codes in a message, such as "For C2 and C3: 6N4T2-2262A-6SZAY."
import ./code
import ./facts { Role }
import ./layout { code_size, is_word_byte }
import ./seed { Seed }

// A block of six isn't cut down to five, so a doubled character is still refused.
fn is_code_at(text: [u8], start: Int) -> Bool {
  claim result == code.is_written_at(text, start)

  end = start + code_size
  if start < 0 or end > text.size { return false }
  if start > 0 and is_word_byte(text[start - 1]) { return false }
  if end < text.size and is_word_byte(text[end]) { return false }

  layout.fits(text[start..end], 0)
}

fn starts_in(text: [u8]) -> List<Size> {
  claim every start in result { code.is_written_at(text, start) }
  claim every start in 0..text.size {
    if code.is_written_at(text, start) { result.has(start) }
  }

  claim every at in 1..result.size { result[at - 1] < result[at] }

  var starts = List<Size>()
  for start in 0..text.size {
    if is_code_at(text, start) { starts.push(start) }
  }

  starts
}

// All that's written like a code, in order, whether or not it's a good one. Two may overlap, as in
// "lists-6N4T2-2262A-6SZAY".
pub fn codes_in(text: Str) -> List<Str> {
  claim every start in 0..text.size {
    if code.is_written_at(text.bytes, start) { result.has(text[start..start + code_size]) }
  }

  claim every found in result { code.has_firm_ends(found.bytes) }
  claim every found in result {
    if code.is_well_formed(found.bytes) { code.holds_code(text.bytes) }
  }

  starts_in(text.bytes).map(start => text[start..start + code_size])
}

// Just the codes that are `sender`'s card or one of their shortlists.
pub fn codes_from(seed: Seed, sender: Role, text: Str) -> List<Str> {
  claim every found in result { code.is_from(seed, sender, found) }
  claim every found in result {
    code.is_well_formed(found.bytes) and code.has_firm_ends(found.bytes)
  }

  claim every found in codes_in(text) {
    if code.is_from(seed, sender, found) { result.has(found) }
  }

  claim result.is_empty() or code.holds_code(text.bytes)

  codes_in(text).filter(found => code.is_from(seed, sender, found))
}

// Whether a good code is written at `start`, even if it's your own side's.
pub fn is_good_code_at(seed: Seed, text: Str, start: Int) -> Bool {
  is_code_at(text.bytes, start) and code.is_from_either_side(seed, text[start..start + code_size])
}
