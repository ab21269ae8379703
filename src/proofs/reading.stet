// How each piece of the notation reads, and that the pieces can't run into one another.
part of reading

pub proof fn reads_join(a: [u8], a_items: [Item], b: [u8], b_items: [Item]) {
  require reads_as(a, a_items), reads_as(b, b_items)
  claim reads_as(a + b, a_items + b_items)

  utf8_join(a, b)
  utf8_chars_join(a, b)
  read_back_join(utf8_chars(a), utf8_chars(b))
}

proof fn read_back_join(a: [Int], b: [Int]) {
  require read_back(a) is not none, read_back(b) is not none
  claim read_back(a + b) == some((read_back(a) else []) + (read_back(b) else []))
  decreases a.size

  if a.size > 0 {
    if a[0] != opening {
      read_back_join(a[1..], b)
      prove (a + b)[1..] == a[1..] + b
    } else {
      if a.find_where(code => code == closing) is some(end) {
        read_back_join(a[end + 1..], b)
        prove (a + b).find_where(code => code == closing) == some(end)
        prove (a + b)[end + 1..] == a[end + 1..] + b
        prove (a + b)[1..end] == a[1..end]
      }
    }
  }
}

pub proof fn reads_char(printed: [u8], code: Int) {
  require is_utf8(printed), utf8_chars(printed) == [code], code != opening, code != closing
  claim reads_as(printed, [Item.char(code)])
}

proof fn reads_brackets(inside: [u8]) {
  require is_utf8(inside), every code in utf8_chars(inside) { code != closing }
  claim reads_as("⟦".bytes + inside + "⟧", [read_brackets(utf8_chars(inside))])

  utf8_join("⟦", inside)
  utf8_join("⟦".bytes + inside, "⟧")
  utf8_chars_join("⟦", inside)
  utf8_chars_join("⟦".bytes + inside, "⟧")
  spec codes = [opening] + utf8_chars(inside) + [closing]
  prove utf8_chars("⟦".bytes + inside + "⟧") == codes
  prove codes.find_where(code => code == closing) == some(codes.size - 1)
  prove codes[1..codes.size - 1] == utf8_chars(inside)
  prove read_back(codes[codes.size..]) == some([])
}

pub proof fn reads_note(inside: [u8]) {
  require is_utf8(inside), every code in utf8_chars(inside) { code != closing and code != '\\' }
  claim reads_as("⟦".bytes + inside + "⟧", [note(inside)])

  reads_brackets(inside)
}

pub proof fn reads_hex_escape(digits: [u8]) {
  require every digit in digits { digit is '0'..='9' | 'A'..='F' }
  claim reads_as(`⟦\u`.bytes + digits + "⟧", [Item.char(value_of_digits(digits, 16))])

  spec inside = `\u`.bytes + digits
  safety.ascii_chars(inside)
  reads_brackets(inside)
  hex_values_agree(digits)
  prove utf8_chars(inside)[2..] == digits.map(byte => Int(byte))
  prove "⟦".bytes + inside + "⟧" == `⟦\u`.bytes + digits + "⟧"
}

proof fn hex_values_agree(digits: [u8]) {
  require every digit in digits { digit is '0'..='9' | 'A'..='F' }
  claim hex_value(digits.map(byte => Int(byte))) == value_of_digits(digits, 16)

  if digits.size > 0 {
    hex_values_agree(digits[..digits.size - 1])
    prove digits.map(byte => Int(byte))[..digits.size - 1]
      == digits[..digits.size - 1].map(byte => Int(byte))
  }
}

pub proof fn reads_nothing() { claim reads_as("", []) }

pub proof fn text_join(a: [Item], b: [Item]) { claim text_in(a + b) == text_in(a) + text_in(b) }

pub proof fn plain_is_text(text: [u8]) {
  claim text_in(plain(text)) == utf8_chars(text)

  spec codes = utf8_chars(text)
  prove every size in 0..=codes.size { text_in(plain(text)[..size]) == codes[..size] }
}
