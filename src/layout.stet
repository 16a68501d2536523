// How a code is written: three blocks of five letters and digits, joined by dashes. A code's places
// count from 0, and include its dashes.

pub const block_size = 5
const block_count = 3
pub const digit_count = block_count * block_size
pub const code_size = digit_count + block_count - 1

// A run of these is one line break, since a terminal may paste a CR LF as two CRs.
pub const line_breaks = ascii_set("\r\n")

// Other scripts' letters don't count, since many languages put no space around a word.
pub fn is_word_byte(byte: u8) -> Bool { byte.is_letter() or byte.is_digit() }

fn fits_place(byte: u8, place: Int) -> Bool {
  is_dash_due = place % (block_size + 1) == block_size
  if is_dash_due { byte == '-' } else { is_word_byte(byte) }
}

// Whether these bytes could be the part of a code that begins at `place`.
pub fn fits(part: [u8], place: Int) -> Bool {
  for at, byte in part {
    if not fits_place(byte, place + at) { return false }
  }

  true
}

// How many of the first bytes could be the first bytes of a code.
pub fn fitting_size(text: [u8]) -> Size {
  front = text.first_items(code_size)
  for place, byte in front {
    if not fits_place(byte, place) { return place }
  }

  front.size
}

fn is_in_word(text: [u8], at: Int) -> Bool { text.get(at) is some(byte) and is_word_byte(byte) }

// In these three, `at` is the point just before the byte at that position.
pub fn starts_word(text: [u8], at: Int) -> Bool {
  is_in_word(text, at) and not is_in_word(text, at - 1)
}

pub fn ends_word(text: [u8], at: Int) -> Bool {
  is_in_word(text, at - 1) and not is_in_word(text, at)
}

pub fn splits_word(text: [u8], at: Int) -> Bool {
  is_in_word(text, at - 1) and is_in_word(text, at)
}

test fitting_size {
  "6N4T2-2262A-6SZAY-and-more" => 17
  "6N4T2-22"                   => 8
  "6N4T2 2262A"                => 5
  "6N4T22"                     => 5
  "ab-cd"                      => 2
  "é"                          => 0
}
