// Breaks a printed passage into lines. Unlike most word wrapping, it drops no spaces.
import unicode
import ./safety { is_safe }

// An empty passage is one empty line.
pub fn wrap(passage: Str, width: Int) -> List<Str> {
  claim result.size >= 1
  claim result.join("") == passage
  claim if is_safe(passage) {
    every line in result { is_safe(line) }
  }

  var lines = List<Str>(), rest = passage
  loop {
    invariant if is_safe(passage) {
      is_safe(rest) and every line in lines { is_safe(line) }
    }

    size = first_line_size(rest, width)
    proof if is_safe(rest) and rest.is_boundary(size) { safety.safe_cut(rest, size) }
    lines.push(rest[..size])
    rest = rest[size..]
    if rest.is_empty() { return lines }
  }
}

const line_break = `⟦\n⟧`

// A line ends at the text's own line break. If it's full before that, it ends after its last space
// or wide character, or else outside any ⟦…⟧, or else between any two graphemes.
//
// Unicode makes one grapheme of a bracket and a sign that's joined to it, such as a vowel sign
// after ⟧. A line ends between the two rather than split a marker or run past a line break.
fn first_line_size(text: Str, width: Int) -> Int {
  var size = 0, room = width, depth = 0
  var after_word: Int? = none, outside_brackets: Int? = none
  for grapheme in unicode.graphemes(text) {
    depth = depth_after(grapheme, depth)
    after_bracket = if depth == 0 { closing_bracket_end(grapheme, size, room) } else { none }
    if after_bracket is some(end) and text[..end].ends_with(line_break) { return end }

    // A line takes its first grapheme even if that's too wide, or wrapping would never end.
    grapheme_width = unicode.display_width(grapheme)
    if grapheme_width > room and size > 0 {
      return after_word
        else after_bracket
        else outside_brackets
        else leading_sign_end(text)
        else size
    }

    size += grapheme.size
    room -= grapheme_width
    if depth == 0 {
      outside_brackets = size
      if grapheme == " " or grapheme_width > 1 { after_word = size }
    }
  }

  size
}

// Returns how many of the line's brackets are open. They nest where a marker's code has an escape.
fn depth_after(grapheme: Str, depth: Int) -> Int {
  if grapheme.contains("⟦") { return depth + 1 }

  // A line that begins inside a split marker closes a bracket that it never opened.
  if depth > 0 and grapheme.contains("⟧") { depth - 1 } else { depth }
}

// Returns where the ⟧ ends in a grapheme that begins at `start`, if it has one and that much fits.
fn closing_bracket_end(grapheme: Str, start: Int, room: Int) -> Int? {
  end = (try grapheme.find_bytes("⟧")) + "⟧".size
  if unicode.display_width(grapheme[..end]) <= room { start + end } else { none }
}

// If the text begins with a sign that's joined to a ⟦, returns where the sign ends. Later in a
// line, such a sign needs no care, since it goes to the next line with its marker.
fn leading_sign_end(text: Str) -> Int? {
  first = try unicode.graphemes(text).first()
  end = try first.find_bytes("⟦")
  if end > 0 { end } else { none }
}
