import ./samples { five, nine }

test "a code is found whatever is around it, in either case" {
  (before, after) = each(
    ("", ""),
    ("For C2 and C3: ", "."),
    ("voilà 🙂 «", "»"),
    ("🙂", "🙂"),
    ("代码是", "请查收"),
    ("הקוד \u{200e}", "\u{200f}"),
    ("_*`\"", "\"`*_"),
    ("one\r", "\r\ntwo"),
    ("C2-", "--thanks"),
  )
  written = each(nine, "6n4t2-2262a-6szay", "6n4T2-2262a-6SzAy")
  expect codes_in("{before}{written}{after}") == [written]
}

test "codes are found in order, as often as they appear" {
  expect codes_in("{nine},{five}\n{nine}") == [nine, five, nine]
}

test "a word that's joined on by a dash doesn't hide a code" {
  expect codes_in("lists-{nine}") == ["lists-6N4T2-2262A", nine]
}

test "nothing else is taken for a code" {
  text = each(
    "",
    "Try me on 2027-01-09.",
    "it's 6N4T2 2262A 6SZAY",
    "it's 6N4T22262A6SZAY",
    "it's 6N4T-22262A-6SZAY",
    "it's 6N4T2–2262A–6SZAY",
    "it's 6N4T2-2262A-\n6SZAY",
    "it's 6N4T2-2262A-6SZA",
    "it's 6N4T2-2262A-6SZé",
    "it's 66N4T2-2262A-6SZAY",
    "it's 6N4T2-2262A-6SZAYY",
  )
  expect codes_in(text).is_empty()
}
