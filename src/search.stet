// Finds a phrase in a passage's text, whatever its case, its white space and its form of accents,
// apostrophes and hyphens.
import unicode

pub type Phrase { key: Text }

pub fn Phrase.new(typed: Str) -> Phrase { Phrase { key: search_key(typed) } }

// Returns whether a search would see nothing in it but white space.
pub fn is_blank(typed: Str) -> Bool { search_key(typed).is_blank() }

pub fn Phrase.is_in(self, text: Str) -> Bool {
  claim result == any at: Int { is_match(search_key(text), @key, at) }

  key = search_key(text)
  var start = 0
  while key.bytes[start..].find_bytes(@key) is some(skipped) {
    invariant every at in 0..start { not is_match(key, @key, at) }

    // An accent that has no composed form is still part of the letter before it.
    if not starts_with_accent(key.bytes[start + skipped + @key.size..]) { return true }
    start += skipped + 1
  }

  false
}

spec fn is_match(key: Str, phrase: Str, at: Int) -> Bool {
  appears_at(key, phrase, at) and not starts_with_accent(key.bytes[at + phrase.size..])
}

// The one spelling of all the texts that a search takes for the same.
fn search_key(text: Str) -> Text {
  // Soft hyphens go first, since one may stand between a letter and its accent.
  joined = text.replace("\u{ad}", "")

  // This is Unicode's canonical caseless match, but composed, so that "e" isn't a part of "é".
  folded = unicode.nfc(unicode.fold_full(unicode.nfd(joined)))
  var key = ""
  for char in folded.chars {
    match char {
      '\u{2018}' | '\u{2019}' | '\u{2bc}' => key.push('\'')
      '\u{2010}' | '\u{2011}' => key.push('-')
      _ if char.is_space() => if not key.ends_with(" ") { key.push(' ') }
      else => key.push_char(char)
    }
  }

  key
}

const diacritics = code_points("Diacritic")
const viramas = code_points("Grapheme_Link")

// Vowel signs and viramas are combining marks too, but a word's stem may end just before one.
fn starts_with_accent(text: [u8]) -> Bool {
  (char, _) = text.decode_char(0) else return false
  unicode.category(char) == :nonspacing_mark
    and diacritics.has(Int(char))
    and not viramas.has(Int(char))
}

fn code_points(property: Str) -> Set<Int> {
  ranges = unicode.property_ranges(property) else panic("Unicode has this property")
  var codes = Set<Int>()
  for range in ranges.chunks(2) {
    for code in range[0]..=range[1] { codes.add(code) }
  }

  codes
}
