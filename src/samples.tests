// Builds TMX for the tests.

pub const header = `<header creationtool="t" creationtoolversion="1" segtype="sentence" `
  + `o-tmf="t" adminlang="en" srclang="en" datatype="html"/>`

// The units begin on line 2.
pub fn memory(units: Str) -> Text { "<tmx version='1.4'>{header}<body>\n{units}</body></tmx>" }

pub fn variant(language: Str, content: Str) -> Text {
  "<tuv xml:lang='{language}'><seg>{content}</seg></tuv>"
}
