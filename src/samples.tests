// Builds TMX for the tests.

pub const example: [u8] = embed "../examples/editor.tmx"

pub const header = `<header creationtool="t" creationtoolversion="1" segtype="sentence" `
  + `o-tmf="t" adminlang="en" srclang="en" datatype="html"/>`

// The units begin on line 2.
pub fn memory(units: Str) -> Text { "<tmx version='1.4'>{header}<body>\n{units}</body></tmx>" }

pub fn variant(language: Str, content: Str) -> Text {
  "<tuv xml:lang='{language}'><seg>{content}</seg></tuv>"
}

// A unit in English and French, on a line of its own.
pub fn en_fr(english: Str, french: Str, id: Str? = none) -> Text {
  start = if id is some(tuid) { "<tu tuid='{tuid}'>" } else { "<tu>" }
  "{start}{variant("en", english)}{variant("fr", french)}</tu>\n"
}

// A standalone marker.
pub fn ph(x: Int, code: Str) -> Text { "<ph x='{x}'>{code}</ph>" }

// A pair whose codes are an HTML element's tags.
pub fn tagged(name: Str, content: Str, x: Int = 1, i: Int = 1) -> Text {
  "<bpt i='{i}' x='{x}'>&lt;{name}&gt;</bpt>{content}<ept i='{i}'>&lt;/{name}&gt;</ept>"
}

pub fn bold(content: Str, x: Int = 1, i: Int = 1) -> Text { tagged("b", content, x, i) }
