test wrap {
  "", 8                  => [""]
  "  one  two three ", 8 => ["  one  ", "two ", "three "]
  "unbreakable", 8       => ["unbreaka", "ble"]
  `a⟦\n⟧⟦\n⟧b⟦\n⟧`, 8    => [`a⟦\n⟧`, `⟦\n⟧`, `b⟦\n⟧`]
  "abcdef⟦/1⟧g", 8       => ["abcdef", "⟦/1⟧g"]
  "ab⟦1 unclosed⟧", 12   => ["ab", "⟦1 unclosed⟧"]
  "⟦1 unclosed⟧", 8      => ["⟦1 unclo", "sed⟧"]
  "a 日本語の文", 7      => ["a 日本", "語の文"]
  "abe\u{301}c", 3       => ["abe\u{301}", "c"]
  "日本", 1              => ["日", "本"]
}

table Piece | text: Str {
  letter    | "a"
  space     | " "
  wide      | "日"
  accent    | "\u{301}"
  family    | "👨\u{200d}👩\u{200d}👧"
  marker    | "⟦/12⟧"
  newline   | `⟦\n⟧`
}

type Width = Int where 5 <= it <= 12

test "lines fit, and no marker that fits is split" (pieces: List<Piece>, width: Width) {
  for line in wrap(pieces.map(piece => piece.text).join(""), width) {
    expect unicode.display_width(line) <= width
    expect line.count("⟦") == line.count("⟧")
  }
}
