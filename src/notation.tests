import ./segments { segment_of }

fn printed(content: Str, side: Side, with_codes: Bool = false) -> Text {
  passage(segment_of(content), side, with_codes)
}

test "labels follow x when a translation reorders its pairs and reuses their i" {
  expect printed(`<bpt i="1" x="1"/>a<ept i="1"/> <bpt i="2" x="2"/>b<ept i="2"/>`, :left)
    == "⟦1⟧a⟦/1⟧ ⟦2⟧b⟦/2⟧"
  expect printed(`<bpt i="1" x="2"/>b<ept i="1"/> <bpt i="2" x="1"/>a<ept i="2"/>`, :right)
    == "⟦2⟧b⟦/2⟧ ⟦1⟧a⟦/1⟧"
}

test "overlapping pairs close under their own labels" {
  expect printed(`<bpt i="1" x="5"/>a<bpt i="2" x="6"/>b<ept i="1"/>c<ept i="2"/>`, :left)
    == "⟦5⟧a⟦6⟧b⟦/5⟧c⟦/6⟧"
}

test "markers without x never look linked" {
  content = `<bpt i="1"/>a<ph x="1"/><ph/><ept i="1"/>`
  expect printed(content, :left) == "⟦L#1⟧a⟦1/⟧⟦L#2/⟧⟦/L#1⟧"
  expect printed(content, :right) == "⟦R#1⟧a⟦1/⟧⟦R#2/⟧⟦/R#1⟧"
  expect printed(`<ph x="L#1"/><ph x="1/⟧"/>`, :left) == "⟦L%231/⟧⟦1%2F%E2%9F%A7/⟧"
}

test "each other kind of marker has its own form" {
  expect printed(`<it pos="end" x="1"/>a<hi x="2">\t</hi><it pos="begin" x="3"/>`, :left)
    == `⟦…/1⟧a⟦2⟧\t⟦/2⟧⟦3…⟧`
  expect printed(`<ept i="1"/>a<bpt i="1" x="1"/>`, :left) == "⟦/? unopened⟧a⟦1 unclosed⟧"
  expect printed(`⟦<ph x="1"><sub>b</sub></ph>&#10;`, :left) == `⟦\u27E6⟧⟦1/⟧⟦subflow omitted⟧⟦\n⟧`
}

test escape {
  ` {1} <b> \n "é" 日本 `   => ` {1} <b> \n "é" 日本 `
  "a\u{a0}\u{200d}e\u{301}" => "a\u{a0}\u{200d}e\u{301}"
  "a\n\tb\r"                => `a⟦\n⟧⟦\t⟧b⟦\r⟧`
  "⟦1⟧"                     => `⟦\u27E6⟧1⟦\u27E7⟧`
  "\u{1b}[2J\u{9b}\u{202e}" => `⟦\u001B⟧[2J⟦\u009B⟧⟦\u202E⟧`
}

fn unescape(printed: Str) -> Text {
  (plain, rest) = printed.cut_text(`⟦\`)
  (code, after) = (rest else return plain).cut_text("⟧")
  char = match code {
    "n" => '\n'
    "r" => '\r'
    "t" => '\t'
    else => Char(u32(code[1..].bytes.parse_digits(16) else panic("not hex")))
  }

  "{plain}{char}{unescape(after else panic("no closing bracket"))}"
}

test "escaped text is safe to print, and nothing of it is lost" (before: Text, char: Char) {
  text = "{before}{each("", `⟦\n⟧`, "⟧")}{char}"
  expect escape(text).char_list().all(each => not each.is_unsafe_to_print())
  expect unescape(escape(text)) == text
}

test "markers keep their places between wide characters, and next to each other" {
  expect printed(`é<ph x="1"/>日<hi x="2"></hi>😀<ph x="3"/>`, :left) == "é⟦1/⟧日⟦2⟧⟦/2⟧😀⟦3/⟧"
}

fn coded(content: Str) -> Text { printed(content, :left, with_codes: true) }

test coded {
  "<ph x='1'>  </ph>"               => "⟦1/=  ⟧"
  "<ph x='a=b'>=c</ph>"             => "⟦a%3Db/==c⟧"
  `<ph x="1">\n</ph>`               => `⟦1/=\n⟧`
  "<ph x='1'>a\n\tb&#13;</ph>"      => `⟦1/=a⟦\n⟧⟦\t⟧b⟦\r⟧⟧`
  "<ph x='1'>⟧a⟦2/</ph>"            => `⟦1/=⟦\u27E7⟧a⟦\u27E6⟧2/⟧`
  "<ph x='1'>\u{9b}2J\u{202e}</ph>" => `⟦1/=⟦\u009B⟧2J⟦\u202E⟧⟧`
  "<bpt i='1'/><ept i='1'>b</ept>"  => "⟦L#1⟧⟦/L#1=b⟧"
}
