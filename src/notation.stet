// How a file's text is printed. Whatever isn't the text itself goes between ⟦ and ⟧, so that
// braces, angle brackets and backslashes, which memories are full of, never need escaping.

// Spells out the brackets themselves, and the characters that a terminal would act on.
pub fn escape(text: Str) -> Text {
  var printed = ""
  for char in text.chars {
    match char {
      '\n' => printed.add(`⟦\n⟧`)
      '\r' => printed.add(`⟦\r⟧`)
      '\t' => printed.add(`⟦\t⟧`)
      _ if char is '⟦' | '⟧' or char.is_unsafe_to_print() => {
        printed.add(`⟦\u` + Int(char).hex(4).upper_ascii() + "⟧")
      }
      else => printed.push_char(char)
    }
  }

  printed
}
