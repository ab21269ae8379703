test wrap {
  "", 8                  => [""]
  "  one  two three ", 8 => ["  one  ", "two ", "three "]
  "unbreakable", 8       => ["unbreaka", "ble"]
  `a⟦\n⟧⟦\n⟧b⟦\n⟧`, 8    => [`a⟦\n⟧`, `⟦\n⟧`, `b⟦\n⟧`]
  "abcdef⟦/1⟧g", 8       => ["abcdef", "⟦/1⟧g"]
  "ab⟦1 unclosed⟧", 12   => ["ab", "⟦1 unclosed⟧"]
  "⟦1 unclosed⟧", 8      => ["⟦1 unclo", "sed⟧"]
  "a 日本語の文", 7      => ["a 日本", "語の文"]
  "abe\u{301}c", 3       => ["abe\u{301}", "c"]
  "日本", 1              => ["日", "本"]
}

test "a marker is kept whole, whatever its code holds" {
  marker = "⟦1={each("a b c", "日本語", `⟦\n⟧a`, `⟦\t⟧ a`, `⟦\u27E7⟧ `)}⟧"
  width = unicode.display_width(marker)
  expect wrap("a{marker}", width) == ["a", marker]
  expect wrap("{marker}a", width + 1) == ["{marker}a"]
}

test "a sign stays with its marker if there's room, and otherwise begins the next line" {
  expect wrap("a⟦1/⟧\u{9c7}bc", 6) == ["a⟦1/⟧\u{9c7}", "bc"]
  expect wrap("a⟦1/⟧\u{301}b", 5) == ["a⟦1/⟧\u{301}", "b"]
  expect wrap("a⟦1/⟧\u{9c7}b", 5) == ["a⟦1/⟧", "\u{9c7}b"]
  expect wrap("a ⟦1/⟧\u{9c7}b", 6) == ["a ", "⟦1/⟧\u{9c7}b"]
}

test "what follows a split marker wraps as usual" {
  expect wrap(`⟦1=abc⟦\t⟧de⟧f⟦2=g h⟧`, 8) == [`⟦1=abc⟦\`, "t⟧de⟧f", "⟦2=g h⟧"]
  expect wrap(`⟦1=abcde⟦\t⟧⟧ fghi`, 8) == ["⟦1=abcde", `⟦\t⟧⟧ `, "fghi"]
}

table Piece | text: Str {
  letter    | "a"
  space     | " "
  wide      | "日"
  accent    | "\u{301}"
  family    | "👨\u{200d}👩\u{200d}👧"
  marker    | "⟦/12⟧"
  newline   | `⟦\n⟧`
}

type Width = Int where 5 <= it <= 12
type WideWidth = Int where 12 <= it <= 24

test "lines fit, and no marker that fits is split" (pieces: List<Piece>, width: Width) {
  for line in wrap(pieces.map(piece => piece.text).join(""), width) {
    expect unicode.display_width(line) <= width
    expect line.count("⟦") == line.count("⟧")
  }
}

test "no marker that fits is split at an escape in its code" (
  before: List<Piece>,
  after: List<Piece>,
  width: WideWidth,
) {
  marker = `⟦1=⟦\n⟧ 日a⟧`
  (start, end) = (before.map(piece => piece.text).join(""), after.map(piece => piece.text).join(""))
  for line in wrap("{start}{marker}{end}{marker}", width) {
    expect unicode.display_width(line) <= width
    expect line.count("⟦") == line.count("⟧")
  }
}

test "no character on either side splits a marker that fits, or keeps a line from ending" {
  for code in 0..0x2_0000 {
    char = Char.of(u32(code)) else continue
    if char is '⟦' | '⟧' or char.is_unsafe_to_print() { continue }  // These are spelled out.
    expect (char, wrap("⟦/12⟧{char}", 5)[0].starts_with("⟦/12⟧")) == (char, true)
    expect (char, wrap("{char}⟦/12⟧", 5).any(line => line.ends_with("⟦/12⟧"))) == (char, true)
    expect wrap(`⟦\n⟧` + "{char}", 8) == [`⟦\n⟧`, "{char}"]
  }
}

// Unicode joins each of the signs to what's before it, and the reph to what's after it.
table Neighbor | text: Str {
  letter       | "ক"
  space        | " "
  accent       | "\u{301}"
  narrow_sign  | "\u{947}"
  vowel_sign   | "\u{9c7}"
  skin_tone    | "\u{1f3fd}"
  joiner       | "\u{200d}"
  reph         | "\u{d4e}"
  marker       | "⟦/12⟧"
  coded        | "⟦1=\u{d4e}⟦\\t⟧\u{9c7}\u{d4e}⟧"
  escape       | `⟦\u202E⟧`
  newline      | `⟦\n⟧`
}

type FittingWidth = Int where 11 <= it <= 16

test "whatever is joined to them, markers stay whole and line breaks end their lines" (
  pieces: List<Neighbor>,
  width: FittingWidth,
) {
  for line in wrap(pieces.map(piece => piece.text).join(""), width) {
    expect unicode.display_width(line) <= width or unicode.grapheme_count(line) == 1
    expect line.count("⟦") == line.count("⟧")
    expect not line.trim_suffix(`⟦\n⟧`).contains(`⟦\n⟧`)
  }
}
