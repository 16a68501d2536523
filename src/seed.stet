// The words that two partners agree on, from which everything else follows.
import random
import sha256
import unicode

pub type Seed { pub readonly words: Text }

// Partners type a seed on different keyboards, so case, spacing and the way that an accent is
// encoded make no difference. Returns none if there are no words.
pub fn Seed.parse(typed: Str) -> Seed? {
  var spaced = ""
  for char in typed.chars {
    spaced.push_char(if char.is_space() { ' ' } else { char })
  }

  words = unicode.name_key(spaced).words().list().join(" ")
  if words.is_empty() { none } else { Seed { words } }
}

pub fn Seed.digest(self) -> [u8; 32] { sha256.sha256(@words) }

pub fn Seed.rng(self) -> random.Rng { random.new(@digest().load_le64(0)) }

test "case, spacing and the encoding of accents don't change a seed" {
  expect Seed.parse("  Caf\u{e9} \t MOTH ")?.words == "caf\u{e9} moth"
  expect Seed.parse("cafe\u{301}\u{a0}moth\u{3000}") == Seed.parse("caf\u{e9} moth")
  expect Seed.parse("cafe moth") != Seed.parse("cafemoth")
}

test "any seed is the same in lower case, spaced out, or with its accents apart" (typed: Text) {
  chosen = Seed.parse(typed)
  expect Seed.parse(unicode.lower(typed)) == chosen and Seed.parse(typed.upper_ascii()) == chosen
  expect Seed.parse(" {typed.replace(" ", "\t\u{a0} ")}\n") == chosen
  expect Seed.parse(unicode.nfd(typed)) == chosen and Seed.parse(unicode.nfc(typed)) == chosen
}

// If this fails, some seeds would get new puzzles, and lose their saved games.
test "digits and punctuation are kept as they are" {
  marks = `0123456789!"#$%&'()*+,-./:;<=>?@[\]^_{|}~’–…`
  expect Seed.parse("a{marks} b")?.words == "a{marks} b"
}

expect Seed.parse("") is none and Seed.parse(" \t") is none
