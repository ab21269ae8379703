fn finds(phrase: Str, text: Str) -> Bool { Phrase(phrase).is_in(text) }

test "a phrase is literal, and may be inside a word" {
  expect finds("red fold", "Colored folders")
  expect finds(".*", "a.*b") and not finds("a.*b", "axb") and not finds("a?", "ab")
  expect not finds("red", "") and not finds("red", "re")
}

test "case is ignored, by full folding" {
  expect finds("STRASSE", "Straße") and finds("straße", "STRASSE") and finds("ẞ", "ss")
  expect finds("office", "Oﬃce")
  expect finds("ΟΔΟΣ", "οδοστρωτήρας") and finds("οδοσ", "οδος")
}

test "an accent is the same whether or not it's composed" {
  expect finds(each("CAFÉ", "cafe\u{301}"), each("café", "CAFE\u{301}S"))
  expect finds("ệ", each("e\u{323}\u{302}", "e\u{302}\u{323}", "ê\u{323}"))
  expect finds("ᾴ", "α\u{345}\u{301}")  // U+0345 folds to a letter, so it has to be put last first.
  expect finds("한", "\u{1112}\u{1161}\u{11ab}") and not finds("하", "한")
}

test "accents count" {
  expect not finds("cafe", each("café", "cafe\u{301}", "CAFÉ"))
  expect not finds("café", each("cafe", "cafè"))
  expect not finds("j", "ǰ") and not finds("ê", "ệ") and not finds("か", "か\u{3099}")
}

test "an accent counts even if it has no composed form" {
  expect not finds("вода", "вода\u{301}") and not finds("ẹ", "ẹ\u{301}")
  expect not finds("i", "İ") and not finds("ज", "\u{95b}")
  expect finds("ВОДА\u{301}", "вода\u{301}")
}

test "the search goes on after a letter that has an accent" {
  expect finds("вода", "вода\u{301} и вода")
  expect finds("q\u{301}q", "q\u{301}q\u{301}q")
}

test "other marks and symbols aren't accents" {
  expect finds("कर", each("करें", "कर्म"))
  expect finds("❤", "❤\u{fe0f}") and finds("a", "a^") and finds("タ", "ター")
}

test "any run of white space equals any other" {
  runs = [" ", "\n", " \t\r\n ", "\u{a0}", "\u{202f}\u{3000}", "\u{85}", "\u{2028}"]
  expect finds("a{each(runs)}b", "a{each(runs)}b")
  expect not finds("a b", each("ab", "a\u{200b}b")) and not finds("ab", "a b")
}

test "the phrase isn't trimmed" {
  expect finds("  red\n", "a red folder")
  expect not finds(" red", each("red", "colored")) and not finds("red ", each("red", "reds"))
}
