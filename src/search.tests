fn finds(phrase: Str, text: Str) -> Bool { Phrase(phrase).is_in(text) }

test "a phrase is literal, and may be inside a word" {
  expect finds("red fold", "Colored folders")
  expect finds(".*", "a.*b") and not finds("a.*b", "axb") and not finds("a?", "ab")
  expect not finds("red", "") and not finds("red", "re")
}

test "case is ignored, by full folding" {
  expect finds("STRASSE", "Straße") and finds("straße", "STRASSE") and finds("ẞ", "ss")
  expect finds("office", "Oﬃce")
  expect finds("ΟΔΟΣ", "οδοστρωτήρας") and finds("οδοσ", "οδος")
}

test "an accent is the same whether or not it's composed" {
  expect finds(each("CAFÉ", "cafe\u{301}"), each("café", "CAFE\u{301}S"))
  expect finds("ệ", each("e\u{323}\u{302}", "e\u{302}\u{323}", "ê\u{323}"))
  expect finds("ᾴ", "α\u{345}\u{301}")  // U+0345 folds to a letter, so it has to be put last first.
  expect finds("한", "\u{1112}\u{1161}\u{11ab}") and not finds("하", "한")
}

test "accents count" {
  expect not finds("cafe", each("café", "cafe\u{301}", "CAFÉ"))
  expect not finds("café", each("cafe", "cafè"))
  expect not finds("j", "ǰ") and not finds("ê", "ệ") and not finds("か", "か\u{3099}")
}

test "an accent counts even if it has no composed form" {
  expect not finds("вода", "вода\u{301}") and not finds("ẹ", "ẹ\u{301}")
  expect not finds("i", "İ") and not finds("ज", "\u{95b}")
  expect finds("ВОДА\u{301}", "вода\u{301}")
}

test "the search goes on after a letter that has an accent" {
  expect finds("вода", "вода\u{301} и вода")
  expect finds("q\u{301}q", "q\u{301}q\u{301}q")
}

test "other marks and symbols aren't accents" {
  expect finds("कर", each("करें", "कर्म"))
  expect finds("❤", "❤\u{fe0f}") and finds("a", "a^") and finds("タ", "ター")
}

test "any run of white space equals any other" {
  runs = [" ", "\n", " \t\r\n ", "\u{a0}", "\u{202f}\u{3000}", "\u{85}", "\u{2028}"]
  expect finds("a{each(runs)}b", "a{each(runs)}b")
  expect not finds("a b", each("ab", "a\u{200b}b")) and not finds("ab", "a b")
}

test "the phrase isn't trimmed" {
  expect finds("  red\n", "a red folder")
  expect not finds(" red", each("red", "colored")) and not finds("red ", each("red", "reds"))
}

// What a passage may hold, and what a person would type for it.
table Glyph   | typeset: Str | typed: Str {
  letter      | "e"          | "e"
  accent      | "\u{301}"    | "\u{301}"
  dot         | "\u{323}"    | "\u{323}"
  space       | " "          | " "
  apostrophe  | "'"          | "'"
  left_quote  | "\u{2018}"   | "'"
  right_quote | "\u{2019}"   | "'"
  modifier    | "\u{2bc}"    | "'"
  afrikaans   | "\u{149}"    | "'n"
  minus       | "-"          | "-"
  hyphen      | "\u{2010}"   | "-"
  unbroken    | "\u{2011}"   | "-"
  soft        | "\u{ad}"     | ""
}

test "how a phrase or a passage is typeset never changes what's found" (
  before: List<Glyph>,
  sought: List<Glyph>,
  after: List<Glyph>,
) {
  passage = before + each(sought, []) + after
  (phrase, text) =
    (sought.map(glyph => glyph.typed).join(""), passage.map(glyph => glyph.typed).join(""))
  if phrase.is_blank() { return }  // The command line refuses it.

  expect finds(phrase, passage.map(glyph => glyph.typeset).join("")) == finds(phrase, text)
  expect finds(sought.map(glyph => glyph.typeset).join(""), text) == finds(phrase, text)
}

test "no other character is taken for an apostrophe, a hyphen or nothing" {
  var chars = List<Char>()
  for code in 0..0x1_0000 {
    if Char.of(u32(code)) is some(char) { chars.push(char) }
  }

  expect chars.filter(char => finds("<'>", "<{char}>")) == ['\'', '\u{2bc}', '\u{2018}', '\u{2019}']
  expect chars.filter(char => finds("<->", "<{char}>")) == ['-', '\u{2010}', '\u{2011}']
  expect chars.filter(char => finds("<>", "<{char}>") and char is not '<' | '>') == ['\u{ad}']
  expect not finds(`"`, "“”„«»")
}
