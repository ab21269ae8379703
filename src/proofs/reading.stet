// How each piece of the notation reads, and that the pieces can't run into one another.
part of reading

pub proof fn reads_join(a: [u8], a_items: [Item], b: [u8], b_items: [Item]) {
  require reads_as(a, a_items), reads_as(b, b_items)
  claim reads_as(a + b, a_items + b_items)

  read_back_join(utf8_chars(a), utf8_chars(b))
}

proof fn read_back_join(a: [Int], b: [Int]) {
  require read_back(a) is not none, read_back(b) is not none
  claim read_back(a + b) == some((read_back(a) else []) + (read_back(b) else []))
  decreases a.size

  if a.size > 0 {
    if a[0] != opening {
      read_back_join(a[1..], b)
    } else {
      if a.find_where(code => code == closing) is some(end) {
        read_back_join(a[end + 1..], b)
        prove (a + b).find_where(code => code == closing) == some(end)
      }
    }
  }
}

proof fn reads_brackets(inside: [u8]) {
  require is_utf8(inside), every code in utf8_chars(inside) { code != closing }
  claim reads_as("⟦".bytes + inside + "⟧", [read_brackets(utf8_chars(inside))])
}

pub proof fn reads_note(inside: [u8]) {
  require is_utf8(inside), every code in utf8_chars(inside) { code != closing and code != '\\' }
  claim reads_as("⟦".bytes + inside + "⟧", [note(inside)])
}

pub proof fn reads_hex_escape(digits: [u8]) {
  require every digit in digits { digit is '0'..='9' | 'A'..='F' }
  claim reads_as(`⟦\u`.bytes + digits + "⟧", [Item.char(value_of_digits(digits, 16))])

  spec inside = `\u`.bytes + digits
  safety.ascii_chars(inside)
  reads_brackets(inside)
  hex_values_agree(digits)
}

proof fn hex_values_agree(digits: [u8]) {
  require every digit in digits { digit is '0'..='9' | 'A'..='F' }
  claim hex_value(digits.map(byte => Int(byte))) == value_of_digits(digits, 16)

  if digits.size > 0 { hex_values_agree(digits[..digits.size - 1]) }
}

pub proof fn reads_nothing() { claim reads_as("", []) }

pub proof fn plain_is_text(text: [u8]) { claim text_in(plain(text)) == utf8_chars(text) }
