// What a terminal may be sent. These are terms for claims, so nothing here is in the built program.

// The control characters, the line and paragraph separators, and the marks that change the
// direction of text. They're listed from Unicode, and not taken from the test that the code uses.
pub spec fn is_command(code: Int) -> Bool {
  code is 0..=0x1f | 0x7f..=0x9f | 0x2028 | 0x2029
    or code is 0x61c | 0x200e | 0x200f | 0x202a..=0x202e | 0x2066..=0x2069
}

// Inert text has no command at all, so it can't even start a line or a field.
pub spec fn is_inert(text: [u8]) -> Bool {
  opaque
  is_utf8(text) and every code in utf8_chars(text) { not is_command(code) }
}

// Safe text may also have the line breaks and tabs that lay it out.
pub spec fn is_safe(text: [u8]) -> Bool {
  opaque
  is_utf8(text) and every code in utf8_chars(text) { code is '\n' | '\t' or not is_command(code) }
}

pub proof fn inert_is_safe(text: [u8]) {
  about is_inert(text)
  claim if is_inert(text) { is_safe(text) }
}

pub proof fn safe_join(a: [u8], b: [u8]) {
  about is_safe(a + b)
  claim if is_safe(a) and is_safe(b) { is_safe(a + b) }
}

pub proof fn safe_cut(text: [u8], at: Int) {
  require is_safe(text), text.is_boundary(at)
  claim is_safe(text[..at]), is_safe(text[at..])

  utf8_chars_cut(text, at)
}

pub proof fn inert_join(a: [u8], b: [u8]) {
  require is_inert(a), is_inert(b)
  claim is_inert(a + b)
}

pub proof fn ascii_chars(text: [u8]) {
  require every byte in text { byte < 128 }
  claim is_utf8(text)
  claim utf8_chars(text) == text.map(byte => Int(byte))

  if text.size > 0 { ascii_chars(text[1..]) }
}

pub proof fn ascii_is_inert(text: [u8]) {
  require every byte in text { ' ' <= byte <= '~' }
  claim is_inert(text)
}

pub proof fn numbers_are_safe(number: Int) {
  about is_safe(signed_decimal(number))
  claim is_safe(signed_decimal(number))

  ascii_is_inert(signed_decimal(number))
}

pub proof fn counts_are_safe(number: Int) {
  about is_safe(decimal_with_commas(number))
  claim is_safe(decimal_with_commas(number))

  ascii_is_inert(decimal_with_commas(number))
}
