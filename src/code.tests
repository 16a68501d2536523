import ./museum { ObjectId }
import ./samples { seed_of }

fn sample_list() -> Shortlist { Shortlist.matching(id => id is 0 | 7 | 23 | 49) }

fn sample_code() -> Text { encode(seed_of("paper moon"), :conservator, sample_list()) }

fn read(typed: Str) -> Shortlist { decode(seed_of("paper moon"), :conservator, typed) }

test "a code restores its shortlist" (seed: Seed, sender: Role, list: Shortlist) {
  expect decode(seed, sender, encode(seed, sender, list)) == list
}

test "a code's first ten characters are its objects, five to a character" {
  expect sample_code().starts_with("3622A-2222J-") and sample_code().size == 17
}

fn is_code_both_ways(words: Str, sender: Role, ids: [ObjectId], sent: Str) -> Bool {
  encode(seed_of(words), sender, Shortlist.matching(id => ids.has(id))) == sent
    and decode(seed_of(words), sender, sent).ids() == ids
}

// If this fails, the codes that are already in people's messages would be refused.
test "a shortlist's code never changes" {
  expect is_code_both_ways("paper moon", :conservator, [0, 7, 23, 49], "3622A-2222J-YAXU8")
  expect is_code_both_ways("paper moon", :archivist, [0, 7, 23, 49], "3622A-2222J-9U7HG")
  expect is_code_both_ways("paper moon", :archivist, [24], "2222J-22222-BWPRZ")
  expect is_code_both_ways("moon", :conservator, [0], "32222-22222-8UJA9")
  expect is_code_both_ways("moon", :archivist, List.filled_by(50, id => id), "ZZZZZ-ZZZZZ-9WEU3")
  expect is_code_both_ways("Straße CAFÉ 月", :conservator, [1, 2, 3, 30, 31], "G2222-25222-U85HX")
}

test "a clue card never changes" {
  expect encode_card(seed_of("paper moon"), :conservator) == "UNB4W-65MMT-EBMMC"
  expect encode_card(seed_of("paper moon"), :archivist) == "SVKFD-LHP67-MAM7L"
}

test "a card and a shortlist's code aren't taken for each other" (
  seed: Seed,
  sender: Role,
  list: Shortlist,
) {
  card = encode_card(seed, sender)
  expect is_card(seed, sender, card) and not is_card(seed, sender.partner(), card)
  expect decode(seed, sender, card) fails :wrong_seal
  expect decode(seed, sender.partner(), card) fails :own_side

  lookalike = unpack(read_digits(card))
  expect not is_card(seed, sender, encode(seed, sender, each(list, lookalike)))
}

test "a card or a list is from its sender alone, and with a typo it's from nobody" (
  seed: Seed,
  sender: Role,
  list: Shortlist?,
) {
  sent = if list is some(objects) {
    encode(seed, sender, objects)
  } else {
    encode_card(seed, sender)
  }

  expect is_from(seed, sender, sent) and not is_from(seed, sender.partner(), sent)
  expect is_from_either_side(seed, sent)

  typo = (if sent.starts_with("2") { "3" } else { "2" }) + sent[1..]
  expect not is_from(seed, sender, typo) and not is_from_either_side(seed, typo)
}

test "each digit keeps its character" {
  expect write_digits(List.filled_by(32, digit => Digit(digit)))
    == "23456-789AB-CDEFG-HJKLM-NPQRS-TUVWX-YZ"
}

test "case, dashes and spaces make no difference" {
  sent = sample_code()
  expect read(sent.lower_ascii()) == sample_list()
  expect read(sent.replace("-", "")) == sample_list()
  expect read(" {sent.replace("-", " ")} ") == sample_list()
}

test "every way to mistype one character is refused" {
  sent = sample_code()
  for at, meant in sent.bytes {
    for byte in u8(' ')..='~' {
      if byte.upper_ascii() == meant or (byte == ' ' and meant == '-') { continue }
      expect read("{sent[..at]}{Char(byte)}{sent[at + 1..]}") fails _
    }

    expect read("{sent[..at]}é{sent[at + 1..]}") fails :stray_character
  }
}

test "a character that's dropped, doubled or swapped with the next is refused" {
  sent = sample_code().replace("-", "")
  for at in 0..sent.size {
    expect read(sent[..at] + sent[at + 1..]) fails :wrong_length
    expect read(sent[..at + 1] + sent[at..]) fails :wrong_length
    if at > 0 and sent[at - 1] != sent[at] {
      swapped = "{sent[..at - 1]}{Char(sent[at])}{Char(sent[at - 1])}{sent[at + 1..]}"
      expect read(swapped) fails :wrong_seal
    }
  }
}

test "a refusal says what went wrong" {
  expect read("") fails :wrong_length
  expect read("4" + sample_code()[1..]) fails :mistyped
  expect decode(seed_of("paper moon"), :archivist, sample_code()) fails :own_side
  expect decode(seed_of("paper moons"), :conservator, sample_code()) fails :wrong_seal
}
