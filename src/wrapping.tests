test wrap {
  "", 8                  => [""]
  "  one  two three ", 8 => ["  one  ", "two ", "three "]
  "unbreakable", 8       => ["unbreaka", "ble"]
  `a⟦\n⟧⟦\n⟧b⟦\n⟧`, 8    => [`a⟦\n⟧`, `⟦\n⟧`, `b⟦\n⟧`]
  "abcdef⟦/1⟧g", 8       => ["abcdef", "⟦/1⟧g"]
  "ab⟦1 unclosed⟧", 12   => ["ab", "⟦1 unclosed⟧"]
  "⟦1 unclosed⟧", 8      => ["⟦1 unclo", "sed⟧"]
  "a 日本語の文", 7      => ["a 日本", "語の文"]
  "abe\u{301}c", 3       => ["abe\u{301}", "c"]
  "日本", 1              => ["日", "本"]
}

test "a marker is kept whole, whatever its code holds" {
  marker = "⟦1={each("a b c", "日本語", `⟦\n⟧a`, `⟦\t⟧ a`, `⟦\u27E7⟧ `)}⟧"
  width = unicode.display_width(marker)
  expect wrap("a{marker}", width) == ["a", marker]
  expect wrap("{marker}a", width + 1) == ["{marker}a"]
}

test "a sign stays with its marker if there's room, and otherwise begins the next line" {
  expect wrap("a⟦1/⟧\u{9c7}bc", 6) == ["a⟦1/⟧\u{9c7}", "bc"]
  expect wrap("a⟦1/⟧\u{301}b", 5) == ["a⟦1/⟧\u{301}", "b"]
  expect wrap("a⟦1/⟧\u{9c7}b", 5) == ["a⟦1/⟧", "\u{9c7}b"]
  expect wrap("a ⟦1/⟧\u{9c7}b", 6) == ["a ", "⟦1/⟧\u{9c7}b"]
}

test "what follows a split marker wraps as usual" {
  expect wrap(`⟦1=abc⟦\t⟧de⟧f⟦2=g h⟧`, 8) == [`⟦1=abc⟦\`, "t⟧de⟧f", "⟦2=g h⟧"]
  expect wrap(`⟦1=abcde⟦\t⟧⟧ fghi`, 8) == ["⟦1=abcde", `⟦\t⟧⟧ `, "fghi"]
}

test "no character on either side splits a marker that fits, or keeps a line from ending" {
  for code in 0..0x2_0000 {
    char = Char.of(u32(code)) else continue
    if char is '⟦' | '⟧' or char.is_unsafe_to_print() { continue }  // These are spelled out.
    expect (char, wrap("⟦/12⟧{char}", 5)[0].starts_with("⟦/12⟧")) == (char, true)
    expect (char, wrap("{char}⟦/12⟧", 5).any(line => line.ends_with("⟦/12⟧"))) == (char, true)
    expect wrap(`⟦\n⟧` + "{char}", 8) == [`⟦\n⟧`, "{char}"]
  }
}

// Unicode joins each of the signs to what's before it, and the reph to what's after it. A run of
// the pieces that `can_pile_up` may be one grapheme that's wider than a line.
table Piece   | text: Str                        | can_pile_up: Bool {
  letter      | "a"                              | false
  bengali     | "ক"                              | false
  space       | " "                              | false
  wide        | "日"                             | false
  accent      | "\u{301}"                        | false
  family      | "👨\u{200d}👩\u{200d}👧"         | false
  marker      | "⟦/12⟧"                          | false
  coded_break | `⟦1=⟦\n⟧ 日a⟧`                   | false
  coded_signs | "⟦1=\u{d4e}⟦\\t⟧\u{9c7}\u{d4e}⟧" | false
  escape      | `⟦\u202E⟧`                       | false
  newline     | `⟦\n⟧`                           | false
  narrow_sign | "\u{947}"                        | true
  vowel_sign  | "\u{9c7}"                        | true
  skin_tone   | "\u{1f3fd}"                      | true
  joiner      | "\u{200d}"                       | true
  reph        | "\u{d4e}"                        | true
}

test "lines fit, markers that fit stay whole, and line breaks end their lines" (
  before: List<Piece>,
  after: List<Piece>,
) {
  drawn = each(before + after, before + [Piece.coded_break] + after + [Piece.coded_break])
  pieces = each(drawn, drawn.filter(piece => not piece.can_pile_up))
  may_pile_up = pieces.any(piece => piece.can_pile_up)
  for width in 5..=24 {
    fitting = pieces.map(piece => piece.text).filter(text => unicode.display_width(text) <= width)
    for line in wrap(fitting.join(""), width) {
      expect unicode.display_width(line) <= width
        or (may_pile_up and unicode.grapheme_count(line) == 1)
      expect line.count("⟦") == line.count("⟧")

      // A line break in a code isn't the text's own, and ends no line.
      expect not line.replace(Piece.coded_break.text, "⟦1⟧").trim_suffix(`⟦\n⟧`).contains(`⟦\n⟧`)
    }
  }
}
