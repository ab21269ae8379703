// How a person reads a printed passage, by README.md's rules. This is what the claims about
// `notation` are measured against, so it shares no code with it, and isn't in the built program.
import ./safety

part proofs/reading

// A character is its code point. A note is what's between a pair of brackets, other than an escape.
pub spec type Item = char(Int) | note(List<Int>)

const opening = 0x27e6  // ⟦
const closing = 0x27e7  // ⟧

pub spec fn reads_as(printed: [u8], items: [Item]) -> Bool {
  opaque
  is_utf8(printed) and read_back(utf8_chars(printed)) == some(items)
}

// Returns none if a bracket has no partner.
spec fn read_back(printed: [Int]) -> [Item]? {
  decreases printed.size

  first = printed.first() else return []
  if first == closing { return none }
  if first != opening { return [Item.char(first)] + (try read_back(printed[1..])) }
  end = try printed.find_where(code => code == closing)
  [read_brackets(printed[1..end])] + (try read_back(printed[end + 1..]))
}

spec fn read_brackets(inside: [Int]) -> Item {
  if inside.size < 2 or inside[0] != '\\' { return :note(inside) }
  if inside == ['\\', 'n'] { return :char('\n') }
  if inside == ['\\', 'r'] { return :char('\r') }
  if inside == ['\\', 't'] { return :char('\t') }
  if inside[1] == 'u' { :char(hex_value(inside[2..])) } else { :note(inside) }
}

spec fn hex_value(digits: [Int]) -> Int {
  last = digits.last() else return 0
  16 * hex_value(digits[..digits.size - 1]) + if last <= '9' { last - '0' } else { last - 'A' + 10 }
}

// Text with no markers in it.
pub spec fn plain(text: [u8]) -> [Item] { utf8_chars(text).map(code => Item.char(code)) }

pub spec fn note(inside: [u8]) -> Item { :note(utf8_chars(inside)) }

// What's left once the notes are struck out.
pub spec fn text_in(items: [Item]) -> [Int] {
  items.flat_map(item => if item is :char(code) { [code] } else { [] })
}
