// Breaks a printed passage into lines. Unlike most word wrapping, it drops no spaces.
import unicode
import ./safety { is_safe }

// An empty passage is one empty line.
pub fn wrap(passage: Str, width: Int) -> List<Str> {
  claim result.size >= 1
  claim result.join("") == passage
  claim if is_safe(passage) {
    every line in result { is_safe(line) }
  }

  var lines = List<Str>(), rest = passage
  loop {
    invariant if is_safe(passage) {
      is_safe(rest) and every line in lines { is_safe(line) }
    }

    size = first_line_size(rest, width)
    proof if is_safe(rest) and rest.is_boundary(size) { safety.safe_cut(rest, size) }
    lines.push(rest[..size])
    rest = rest[size..]
    if rest.is_empty() { return lines }
  }
}

// A line ends at the text's own line break. If it's full before that, it ends after its last space
// or wide character, or else outside any ⟦…⟧, or else between any two graphemes. It isn't empty.
fn first_line_size(text: Str, width: Int) -> Int {
  var size = 0, used_width = 0, depth = 0
  var after_word: Int? = none, outside_brackets: Int? = none
  for grapheme in unicode.graphemes(text) {
    (opening, closing) = (grapheme.find_bytes("⟦"), grapheme.find_bytes("⟧"))

    // A bracket is one grapheme with a sign that's joined to it, but a line may end between them.
    if size == 0 and opening is some(at) and at > 0 { outside_brackets = at }
    if depth <= 1 and closing is some(at) {
      end = size + at + "⟧".size
      if used_width + unicode.display_width(text[size..end]) <= width {
        if text[..end].ends_with(`⟦\n⟧`) { return end }
        outside_brackets = end
      }
    }

    grapheme_width = unicode.display_width(grapheme)
    used_width += grapheme_width
    if used_width > width and size > 0 { return after_word else outside_brackets else size }

    size += grapheme.size

    // Brackets nest where a marker's code has an escape. A line may begin inside a split marker.
    if opening is not none { depth += 1 }
    if closing is not none and depth > 0 { depth -= 1 }
    if depth > 0 { continue }

    outside_brackets = size
    if grapheme == " " or grapheme_width > 1 { after_word = size }
  }

  size
}
