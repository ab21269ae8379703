// What a terminal may be sent. These are terms for claims, so nothing here is in the built program.

// The control characters, the line and paragraph separators, and the marks that change the
// direction of text. They're listed from Unicode, and not taken from the test that the code uses.
pub spec fn is_command(code: Int) -> Bool {
  code is 0..=0x1f | 0x7f..=0x9f | 0x2028 | 0x2029
    or code is 0x61c | 0x200e | 0x200f | 0x202a..=0x202e | 0x2066..=0x2069
}

// Inert text has no command at all, so it can't even start a line or a field.
pub spec fn is_inert(text: [u8]) -> Bool {
  opaque
  is_utf8(text) and every code in utf8_chars(text) { not is_command(code) }
}

pub proof fn inert_join(a: [u8], b: [u8]) {
  require is_inert(a), is_inert(b)
  claim is_inert(a + b)

  utf8_join(a, b)
  utf8_chars_join(a, b)
}

pub proof fn ascii_chars(text: [u8]) {
  require every byte in text { byte < 128 }
  claim is_utf8(text)
  claim utf8_chars(text) == text.map(byte => Int(byte))

  utf8_ascii(text)
  if text.size > 0 { ascii_chars(text[1..]) }
}

pub proof fn ascii_is_inert(text: [u8]) {
  require every byte in text { ' ' <= byte <= '~' }
  claim is_inert(text)

  ascii_chars(text)
}
