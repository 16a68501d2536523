// Spots a code with one slip in it: a character that's changed, lost or added. Its shape can't tell
// such a code from words, but its seal can.
import unicode
import ./code
import ./facts { Role }
import ./layout { code_size }
import ./message
import ./seed { Seed }

// A slip takes up `size` bytes of the text, where the code should have `places` characters.
data Slip { size: Size, places: Size }

// How many bytes it takes, if `text` begins with one of `sender`'s codes that has a slip. The slip
// is tried at every place, and if several readings pass, the longest is taken.
pub fn size_of_slipped_code(seed: Seed, sender: Role, text: Str) -> Size? {
  var sizes = List<Size>()
  for place in 0..=layout.fitting_size(text.bytes) {
    for slip in possible_slips(text[place..]) {
      if size_read_with(seed, sender, text.bytes, place, slip) is some(size) { sizes.push(size) }
    }
  }

  // A word that's joined on to a good code could pass the seal by chance.
  longest = try sizes.max()
  for start in 0..longest {
    if message.is_good_code_at(seed, text, start) { return none }
  }

  longest
}

// Reads `text` as the head of a code, then the slip at `place`, and then the code's tail. Returns
// the size of those three, if they end a word and pass the seal.
fn size_read_with(seed: Seed, sender: Role, text: [u8], place: Size, slip: Slip) -> Size? {
  tail_place = place + slip.places
  if tail_place > code_size { return none }

  head = text[..place]
  tail = try text[head.size + slip.size..].slice(0, code_size - tail_place)
  size = head.size + slip.size + tail.size
  is_laid_out = layout.ends_word(text, size) and layout.fits(tail, tail_place)
  if is_laid_out and code.is_nearly_from(seed, sender, head, tail) { size } else { none }
}

// What the slip could be, if it's at the start of `rest`.
fn possible_slips(rest: Str) -> List<Slip> {
  lost = Slip { size: 0, places: 1 }
  var slips: List<Slip> = [lost]
  for size in first_character_sizes(rest) {
    (changed, added) = (Slip { size, places: 1 }, Slip { size, places: 0 })
    if size > 0 and not slips.has(changed) { slips.extend([changed, added]) }
  }

  slips
}

// The first character's size in bytes, in each sense of the word, or 0 where there's none. An emoji
// or a line break is one character to a person, though it may be several Chars.
fn first_character_sizes(text: Str) -> [Size; 3] {
  char_size = if text.bytes.decode_char(0) is some((_, size)) { size } else { 0 }
  [char_size, unicode.first_graphemes(text, 1).size, text.bytes.skip(0, layout.line_breaks)]
}
