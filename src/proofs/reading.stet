// How each piece of the notation reads, and that the pieces can't run into one another.
part of reading

pub proof fn reads_join(a: [u8], a_items: [Item], b: [u8], b_items: [Item]) {
  require reads_as(a, a_items), reads_as(b, b_items)
  claim reads_as(a + b, a_items + b_items)

  read_back_join(utf8_chars(a), utf8_chars(b))
}

proof fn read_back_join(a: [Int], b: [Int]) {
  require read_back(a) is not none, read_back(b) is not none
  claim read_back(a + b) == some((read_back(a) else []) + (read_back(b) else []))
  decreases a.size

  if a.size > 1 and a[0] == opening and a[1] != '\\' {
    read_note_join(a[1..], b)
    if read_note(a[1..]) is some((_, size)) { read_back_join(a[1 + size..], b) }
  } else if read_char(a) is some((_, size)) {
    read_char_join(a, b)
    read_back_join(a[size..], b)
    prove (a + b)[size..] == a[size..] + b
  }
}

proof fn read_note_join(a: [Int], b: [Int]) {
  require read_note(a) is not none
  claim read_note(a + b) == read_note(a)
  decreases a.size

  if read_char(a) is some((_, size)) { read_note_join(a[size..], b) }
}

proof fn read_char_join(a: [Int], b: [Int]) {
  require read_char(a) is not none
  claim read_char(a + b) == read_char(a)
}

// Text that has no brackets reads as itself.
pub proof fn reads_itself(text: [u8]) {
  require is_utf8(text), every code in utf8_chars(text) { code != opening and code != closing }
  claim reads_as(text, plain(text))
}

// What reads as some text by itself reads as a note of that text between brackets.
pub proof fn reads_note(inside: [u8], text: [u8]) {
  require reads_as(inside, plain(text)), utf8_chars(inside).first() != '\\'
  claim reads_as("⟦".bytes + inside + "⟧", [note(text)])

  note_reads_back(utf8_chars(inside), utf8_chars(text))
}

proof fn note_reads_back(inside: [Int], text: [Int]) {
  require read_back(inside) == some(text.map(code => Item.char(code)))
  claim read_note(inside + [closing]) == some((text, inside.size + 1))
  decreases inside.size

  if read_char(inside) is some((_, size)) {
    read_char_join(inside, [closing])
    note_reads_back(inside[size..], text[1..])
  }
}

proof fn reads_escape(inside: [u8], char: Int) {
  require is_utf8(inside), every code in utf8_chars(inside) { code != closing }
  require read_escape(utf8_chars(inside)) == char
  claim reads_as("⟦".bytes + inside + "⟧", [Item.char(char)])
}

pub proof fn reads_hex_escape(digits: [u8]) {
  require every digit in digits { digit is '0'..='9' | 'A'..='F' }
  claim reads_as(`⟦\u`.bytes + digits + "⟧", [Item.char(value_of_digits(digits, 16))])

  spec inside = `\u`.bytes + digits
  safety.ascii_chars(inside)
  hex_values_agree(digits)
  reads_escape(inside, value_of_digits(digits, 16))
}

proof fn hex_values_agree(digits: [u8]) {
  require every digit in digits { digit is '0'..='9' | 'A'..='F' }
  claim hex_value(digits.map(byte => Int(byte))) == value_of_digits(digits, 16)

  if digits.size > 0 { hex_values_agree(digits[..digits.size - 1]) }
}

pub proof fn quote_reads_alike(rest: [u8]) {
  require is_utf8(rest)
  claim reads_alike(`⟦\u0022⟧`.bytes + rest, `"`.bytes + rest)

  utf8_chars_join(`⟦\u0022⟧`, rest)
  utf8_chars_join(`"`, rest)
  read_char_join(utf8_chars(`⟦\u0022⟧`), utf8_chars(rest))
}

pub proof fn reads_nothing() { claim reads_as("", []) }

pub proof fn plain_is_text(text: [u8]) { claim text_in(plain(text)) == utf8_chars(text) }
