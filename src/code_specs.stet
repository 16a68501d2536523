// The terms that claims use for codes and messages. They spell out a code's layout for themselves,
// and not by layout.stet, so that a slip there can't change what's claimed too.
part of code

pub spec fn digits_in(typed: [u8]) -> [Digit] { typed.filter_map(byte => digit_of(byte)) }

// It has only a code's characters, the right number of digits and a check digit that fits.
pub spec fn is_well_formed(typed: [u8]) -> Bool {
  (every byte in typed { is_allowed(byte) })
    and digits_in(typed).size == 15
    and digits_in(typed).sum() % 32 == 0
}

spec fn bare(typed: [u8]) -> [u8] {
  typed.filter(byte => not (byte is '-' | ' ')).map(byte => byte.upper_ascii())
}

// `typed` is `sent`, apart from case, dashes and spaces.
pub spec fn is_copy_of(sent: [u8], typed: [u8]) -> Bool { bare(typed) == bare(sent) }

// `typed` is `sent` with another character at `at`. The same letter in the other case isn't a typo,
// and nor is a space for a dash.
spec fn has_one_typo(sent: [u8], typed: [u8], at: Int) -> Bool {
  typed.size == sent.size
    and 0 <= at < sent.size
    and typed[..at] == sent[..at]
    and typed[at + 1..] == sent[at + 1..]
    and typed[at].upper_ascii() != sent[at].upper_ascii()
    and not (typed[at] is '-' | ' ' and sent[at] is '-' | ' ')
}

// `typed` is `sent` with a character from outside ASCII at `at`, which takes several bytes.
spec fn has_foreign_typo(sent: [u8], typed: [u8], at: Int) -> Bool {
  end = at + 1 + typed.size - sent.size
  0 <= at < sent.size <= typed.size
    and typed[..at] == sent[..at]
    and typed[end..] == sent[at + 1..]
    and every byte in typed[at..end] { byte >= 128 }
}

pub spec fn has_any_typo(sent: [u8], typed: [u8], at: Int) -> Bool {
  has_one_typo(sent, typed, at) or has_foreign_typo(sent, typed, at)
}

// The shortlist in a code, whoever sealed it.
pub spec fn list_in(typed: [u8]) -> Shortlist {
  if digits_in(typed).size == 15 { unpack(digits_in(typed)) } else { Shortlist {} }
}

spec fn is_alphanumeric(byte: u8) -> Bool { byte is '0'..='9' | 'A'..='Z' | 'a'..='z' }

// Three blocks of five letters and digits, joined by dashes.
pub spec fn has_blocks(written: [u8]) -> Bool {
  written.size == 17 and every at in 0..17 {
    if at == 5 or at == 11 { written[at] == '-' } else { is_alphanumeric(written[at]) }
  }
}

// A message has those blocks at `start`, and no other letter or digit touches them.
pub spec fn is_written_at(text: [u8], start: Int) -> Bool {
  0 <= start <= text.size - 17
    and has_blocks(text[start..start + 17])
    and (start == 0 or not is_alphanumeric(text[start - 1]))
    and (start + 17 == text.size or not is_alphanumeric(text[start + 17]))
}

// It has fewer letters and digits than a code, whatever else it has.
pub spec fn is_too_short(typed: [u8]) -> Bool { typed.count(byte => is_alphanumeric(byte)) < 15 }

// It has more of a code's characters than a code does.
pub spec fn is_too_long(typed: [u8]) -> Bool { digits_in(typed).size > 15 }

// Some stretch of it would pass a code's check digit.
pub spec fn holds_code(text: [u8]) -> Bool {
  any start in 0..=text.size - 17 { is_well_formed(text[start..start + 17]) }
}

// It has no dash or space at either end.
pub spec fn has_firm_ends(typed: [u8]) -> Bool {
  typed.size > 0 and not (typed[0] is '-' | ' ') and not (typed[typed.size - 1] is '-' | ' ')
}

// `typed` is a code with these digits, and one more somewhere between its ends.
spec fn has_digit_added(digits: [Digit], typed: [u8]) -> Bool {
  (every byte in typed { is_allowed(byte) }) and digits_in(typed).size == 16 and any at in 1..15 {
    digits_in(typed)[..at] + digits_in(typed)[at + 1..] == digits
  }
}

// A byte that trimming never removes.
spec fn is_ink(byte: u8) -> Bool { ' ' < byte < 128 }
