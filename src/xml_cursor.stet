// A place in the text of an XML file. It keeps its scanner private, so that `is_at` and `eat` are
// the only ways to test for a token, and no test can overlook one that the text ends in.
//
// The `inline` functions here and in xml.stet run for every tag, where a call would slow the
// reading.
import scan
import ./xml_chars { spaces }

pub type Cursor {
  scanner: scan.Scanner,

  // The text ends partway through a token that was looked for, as `<!-` does for `<!--`. The reader
  // then tries its other choices, so what it finds wrong next may only be that the text is cut off.
  pub readonly ends_in_token: Bool = false,
}

pub fn Cursor.new(text: Str) -> Cursor { Cursor { scanner: scan.new(text) } }

// If the text ends partway through the token, this returns false and sets `ends_in_token`.
pub inline fn Cursor.is_at(edit self, token: Str) -> Bool {
  @note_if_ends_in(token)
  @scanner.rest.starts_with(token)
}

// Does what `is_at` does, and reads past the token if it's there.
pub inline fn Cursor.eat(edit self, token: Str) -> Bool {
  @note_if_ends_in(token)
  @scanner.eat(token)
}

inline fn Cursor.note_if_ends_in(edit self, token: Str) {
  rest = @scanner.rest
  if rest.size < token.size and not rest.is_empty() and token.starts_with(rest) {
    @ends_in_token = true
  }
}

pub fn Cursor.offset(self) -> Size { @scanner.offset() }

pub fn Cursor.is_at_end(self) -> Bool { @scanner.is_at_end() }

pub inline fn Cursor.peek(self) -> Char? { @scanner.peek() }

pub fn Cursor.next(edit self) -> Char? { @scanner.next() }

pub inline fn Cursor.skip_spaces(edit self) { @scanner.skip_while(spaces) }

// Returns whether there were any.
pub inline fn Cursor.eat_spaces(edit self) -> Bool { not @scanner.eat_while(spaces).is_empty() }

pub inline fn Cursor.eat_while(edit self, accepts: fn(Char) -> Bool) -> Str {
  @scanner.eat_chars_while(accepts)
}

pub fn Cursor.eat_until_one_of(edit self, stops: AsciiSet) -> Str {
  @scanner.eat_until_one_of(stops)
}

pub fn Cursor.eat_until_text(edit self, end: Str) -> Str { @scanner.eat_until_text(end) }

pub fn Cursor.text_since(self, start: Size) -> Str { @scanner.text_since(start) }
