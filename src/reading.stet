// How a person reads a printed passage, by README.md's rules. This is what the claims about
// `notation` are measured against, so it shares no code with it, and isn't in the built program.
import ./safety

part proofs/reading

// A character is its code point. A note is what's between a pair of brackets, other than an escape.
// It may have escapes in it, which stand for their characters there too.
pub spec type Item = char(Int) | note(List<Int>)

const opening = 0x27e6  // ⟦
const closing = 0x27e7  // ⟧

pub spec fn reads_as(printed: [u8], items: [Item]) -> Bool {
  opaque
  is_utf8(printed) and read_back(utf8_chars(printed)) == some(items)
}

pub spec fn reads_alike(a: [u8], b: [u8]) -> Bool {
  is_utf8(a) and is_utf8(b) and read_back(utf8_chars(a)) == read_back(utf8_chars(b))
}

// Returns none if a bracket has no partner, or if a note holds another.
spec fn read_back(printed: [Int]) -> [Item]? {
  decreases printed.size

  if printed.size == 0 { return [] }
  if printed.size > 1 and printed[0] == opening and printed[1] != '\\' {
    (inside, size) = try read_note(printed[1..])
    return [Item.note(inside)] + (try read_back(printed[1 + size..]))
  }

  (code, size) = try read_char(printed)
  [Item.char(code)] + (try read_back(printed[size..]))
}

// Returns the characters before the bracket that closes a note, and the size up to just past it.
spec fn read_note(printed: [Int]) -> ([Int], Int)? {
  claim if result is some((_, size)) { 1 <= size <= printed.size }
  decreases printed.size

  if printed.first() == closing { return ([], 1) }
  (code, size) = try read_char(printed)
  (rest, rest_size) = try read_note(printed[size..])
  ([code] + rest, size + rest_size)
}

// Returns the first character, which is itself or an escape, and the size that it's printed in.
spec fn read_char(printed: [Int]) -> (Int, Int)? {
  claim if result is some((_, size)) { 1 <= size <= printed.size }

  first = try printed.first()
  if first == closing { return none }
  if first != opening { return (first, 1) }
  end = try printed.find_where(code => code == closing)
  (try read_escape(printed[1..end]), end + 1)
}

spec fn read_escape(inside: [Int]) -> Int? {
  if inside == ['\\', 'n'] { return '\n' }
  if inside == ['\\', 'r'] { return '\r' }
  if inside == ['\\', 't'] { return '\t' }
  if inside.size < 2 or inside[0] != '\\' or inside[1] != 'u' { return none }
  hex_value(inside[2..])
}

spec fn hex_value(digits: [Int]) -> Int {
  last = digits.last() else return 0
  16 * hex_value(digits[..digits.size - 1]) + if last <= '9' { last - '0' } else { last - 'A' + 10 }
}

// Text with no markers in it.
pub spec fn plain(text: [u8]) -> [Item] { utf8_chars(text).map(code => Item.char(code)) }

pub spec fn note(inside: [u8]) -> Item { :note(utf8_chars(inside)) }

// What's left once the notes are struck out.
pub spec fn text_in(items: [Item]) -> [Int] {
  items.flat_map(item => if item is :char(code) { [code] } else { [] })
}
