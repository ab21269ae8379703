test escape {
  ` {1} <b> \n "é" 日本 `   => ` {1} <b> \n "é" 日本 `
  "a\u{a0}\u{200d}e\u{301}" => "a\u{a0}\u{200d}e\u{301}"
  "a\n\tb\r"                => `a⟦\n⟧⟦\t⟧b⟦\r⟧`
  "⟦1⟧"                     => `⟦\u27E6⟧1⟦\u27E7⟧`
  "\u{1b}[2J\u{9b}\u{202e}" => `⟦\u001B⟧[2J⟦\u009B⟧⟦\u202E⟧`
}

fn unescape(printed: Str) -> Text {
  (plain, rest) = printed.cut_text(`⟦\`)
  (code, after) = (rest else return plain).cut_text("⟧")
  char = match code {
    "n" => '\n'
    "r" => '\r'
    "t" => '\t'
    else => Char(u32(code[1..].bytes.parse_digits(16) else panic("not hex")))
  }

  "{plain}{char}{unescape(after else panic("no closing bracket"))}"
}

test "escaped text is safe to print, and nothing of it is lost" (before: Text, char: Char) {
  text = "{before}{each("", `⟦\n⟧`, "⟧")}{char}"
  expect escape(text).char_list().all(each => not each.is_unsafe_to_print())
  expect unescape(escape(text)) == text
}
