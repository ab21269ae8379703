// Turns a file's bytes into text. TMX allows UTF-8, UTF-16 and ASCII.

pub table Encoding | title: Str {
  utf8             | "UTF-8"
  utf16            | "UTF-16"
  utf32            | "UTF-32"
}

// Every line of `text` ends in LF, as XML requires. If some bytes couldn't be decoded, `is_whole`
// is false, and `text` stops just before them.
pub data Source { text: Text, encoding: Encoding, is_whole: Bool }

// Tells the encoding by the byte-order mark, or else by how the first `<` is written.
pub fn decode(take bytes: List<u8>) -> Source {
  var source = match bytes[..] {
    [0xff, 0xfe, 0, 0, ..]
      | [0, 0, 0xfe, 0xff, ..]
      | ['<', 0, 0, 0, ..]
      | [0, 0, 0, '<', ..] => Source { text: "", encoding: :utf32, is_whole: false }
    [0xff, 0xfe, ..] => decode_utf16(bytes[2..], :little_endian)
    [0xfe, 0xff, ..] => decode_utf16(bytes[2..], :big_endian)
    ['<', 0, ..] => decode_utf16(bytes, :little_endian)
    [0, '<', ..] => decode_utf16(bytes, :big_endian)
    [0xef, 0xbb, 0xbf, ..] => decode_utf8(bytes.split_off(3))
    else => decode_utf8(bytes)
  }

  if source.text.has('\r') {
    source.text = source.text.replace("\r\n", "\n").replace("\r", "\n")
  }

  source
}

fn decode_utf8(take bytes: List<u8>) -> Source {
  invalid_at = bytes.find_invalid_utf8()
  if invalid_at is some(offset) { bytes.truncate(offset) }
  text = bytes.into_text() else panic("the bytes before the first invalid one are UTF-8")
  Source { text, encoding: :utf8, is_whole: invalid_at is none }
}

type ByteOrder = little_endian | big_endian

fn ByteOrder.unit_at(self, bytes: [u8], offset: Int) -> u16? {
  match self {
    :little_endian => bytes.le16(offset)
    :big_endian => bytes.be16(offset)
  }
}

// `Text.from_utf16` would hide half of a surrogate pair behind U+FFFD.
fn decode_utf16(bytes: [u8], order: ByteOrder) -> Source {
  var text = "", offset = 0
  while utf16_char_at(bytes, offset, order) is some((char, size)) {
    text.push_char(char)
    offset += size
  }

  Source { text, encoding: :utf16, is_whole: offset == bytes.size }
}

// Returns a character and its size in bytes, or none at the end or at an invalid character.
fn utf16_char_at(bytes: [u8], offset: Int, order: ByteOrder) -> (Char, Int)? {
  first = u32(try order.unit_at(bytes, offset))
  if first is not 0xd800..=0xdbff { return (try Char.of(first), 2) }
  second = u32(try order.unit_at(bytes, offset + 2))
  if second is not 0xdc00..=0xdfff { return none }
  (try Char.of(0x10000 + (first - 0xd800) * 0x400 + (second - 0xdc00)), 4)
}
