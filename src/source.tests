// Adds no byte-order mark.
pub fn utf16_bytes(text: Str, order: ByteOrder = :little_endian) -> List<u8> {
  var bytes = List<u8>()
  for unit in text.to_utf16() {
    match order {
      :little_endian => bytes.put_le16(unit)
      :big_endian => bytes.put_be16(unit)
    }
  }

  bytes
}

test "any text reads back from UTF-8 and UTF-16, with or without a mark" (words: Text) {
  text = "<é日😀>" + words.replace("\r", "")
  marked = each("", "\u{feff}") + text
  expect decode(marked.bytes) == Source { text, encoding: :utf8, is_whole: true }
  expect decode(utf16_bytes(marked, each(ByteOrder.all)))
    == Source { text, encoding: :utf16, is_whole: true }
}

test "every kind of line ending becomes LF" {
  expect decode("a\r\nb\rc\n\r\r\n".bytes).text == "a\nb\nc\n\n\n"
}

test "the text stops before bytes that can't be decoded" {
  expect decode(['<', 'a', 0xe9, '>']) == Source { text: "<a", encoding: :utf8, is_whole: false }

  stopped = Source { text: "<", encoding: :utf16, is_whole: false }
  expect decode(['<', 0, 'a']) == stopped
  expect decode(['<', 0, 0x3d, 0xd8]) == stopped
  expect decode(['<', 0, 0x3d, 0xd8, 'a', 0]) == stopped
  expect decode(['<', 0, 0x00, 0xde, 'a', 0]) == stopped
}

test "UTF-32 isn't mistaken for UTF-16" {
  expect decode([0xff, 0xfe, 0, 0, '<', 0, 0, 0]).encoding == :utf32
}
