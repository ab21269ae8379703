// Pieces of a printed passage, with some that look like the layout itself.
table Piece | text: Str {
  word      | "word"
  space     | " "
  quote     | `"`
  between   | `" │ "`
  rule      | "── 2 "
  wide      | "日本"
  accent    | "e\u{301}"
  sign      | "⟦2/⟧\u{9c7}"
  skin_tone | "⟦34/⟧\u{1f3fd}"
  marker    | "⟦/12⟧"
  newline   | `⟦\n⟧`
  coded     | `⟦1=" │ "⟦\n⟧日⟧`
}

type NarrowWidth = Int where 20 <= it <= 45

// Finds the divider by its column, as an eye does.
fn split_at_divider(line: Str, column: Int) -> (Str, Str) {
  var size = 0
  for grapheme in unicode.graphemes(line) {
    if unicode.display_width(line[..size]) >= column { break }
    size += grapheme.size
  }

  right = line[size..].strip_prefix(" │") else panic("the divider is out of line: {line}")
  (line[..size].trim_end(), right.trim_prefix(" "))
}

// README.md's rule: join what's between the outer quotes.
fn rejoined(cells: [Str]) -> Text? {
  filled = cells.filter(cell => not cell.is_empty())
  if filled.join("") == "⟦missing⟧" { return none }
  filled
    .map(cell => cell.strip_prefix(`"`)?.strip_suffix(`"`) else panic("no quotes: {cell}"))
    .join("")
}

test "each column joins up to its own passage, and fits the width" (
  left: List<Piece>?,
  right: List<Piece>?,
  width: NarrowWidth,
) {
  row = Row {
    number: 7,
    id: none,
    left: left.map(pieces => pieces.map(piece => piece.text).join("")),
    right: right.map(pieces => pieces.map(piece => piece.text).join("")),
  }

  printed = Layout.columns(width).lines(row)
  lines = printed.lines()
  expect lines[0] == "── 7 " + "─".repeat(width - 5)
  expect lines.all(line => unicode.display_width(line) <= width)

  cells = lines[1..].map(line => split_at_divider(line, (width - 3) / 2))
  expect rejoined(cells.map(cell => cell.0)) == row.left
  expect rejoined(cells.map(cell => cell.1)) == row.right
}

test "a missing passage doesn't push the divider aside at the narrowest width" {
  row = Row { number: 1, id: none, left: none, right: "a" }
  expect Layout.columns(20).lines(row).lines()[1..] == [`⟦missing │ "a"`, "⟧        │"]
  expect Layout.columns(21).lines(row).lines()[1..] == [`⟦missing⟧ │ "a"`]
}
