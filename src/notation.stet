// How a file's text is printed. Whatever isn't the text itself goes between ⟦ and ⟧, so that
// braces, angle brackets and backslashes, which memories are full of, never need escaping.
import ./labels { Side, label_markers }
import ./markers { Role, find_partners }
import ./reading { Item, plain, reads_as }
import ./safety { is_inert }
import ./segments { Segment }

// Returns the segment's text with each marker in its place.
pub fn passage(segment: Segment, side: Side) -> Text {
  partners = find_partners(segment.markers)
  marker_labels = label_markers(segment.markers, side)
  var printed = "", position = 0
  for at, marker in segment.markers {
    printed.add(escape(segment.text[position..marker.position]))
    position = marker.position
    printed.add(marker_text(marker.role, marker_labels[at].printed(), partners[at] is not none))
    if marker.has_subflow { printed.add("⟦subflow omitted⟧") }
  }

  printed + escape(segment.text[position..])
}

fn marker_text(role: Role, label: Str, has_partner: Bool) -> Text {
  match role {
    :opener => if has_partner { "⟦{label}⟧" } else { "⟦{label} unclosed⟧" }
    :closer => if has_partner { "⟦/{label}⟧" } else { "⟦/{label} unopened⟧" }
    :standalone => "⟦{label}/⟧"
    :isolated_opener => "⟦{label}…⟧"
    :isolated_closer => "⟦…/{label}⟧"
  }
}

// Spells out the brackets themselves, and the characters that a terminal would act on.
pub fn escape(text: Str) -> Text {
  // Every character can be read back, and none is taken for a marker.
  claim reads_as(result, plain(text))
  claim is_inert(result)

  var printed = ""
  spec var done: [Item] = []
  for char in text.chars {
    invariant done + plain(_rest) == plain(text)
    invariant reads_as(printed, done), is_inert(printed)

    spec before = printed
    if needs_escape(char) {
      spelled = spell_out(char)
      printed.add(spelled)
      proof reading.reads_join(before, done, spelled, [Item.char(Int(char))])
      proof safety.inert_join(before, spelled)
    } else {
      printed.push_char(char)
      proof {
        utf8_one(Int(char))
        spec piece = utf8_of(Int(char))
        prove printed == before + piece
        reading.reads_char(piece, Int(char))
        reading.reads_join(before, done, piece, [Item.char(Int(char))])
        safety.inert_join(before, piece)
      }
    }

    spec done = done + [Item.char(Int(char))]
  }

  printed
}

fn needs_escape(char: Char) -> Bool { char is '⟦' | '⟧' or char.is_unsafe_to_print() }

fn spell_out(char: Char) -> Text {
  claim reads_as(result, [Item.char(Int(char))])
  claim is_inert(result)

  match char {
    '\n' => `⟦\n⟧`
    '\r' => `⟦\r⟧`
    '\t' => `⟦\t⟧`
    else => {
      digits = hex_digits(char)
      proof {
        reading.reads_hex_escape(digits)
        safety.ascii_is_inert(digits)
        safety.inert_join(`⟦\u`, digits)
        safety.inert_join(`⟦\u`.bytes + digits, "⟧")
      }

      `⟦\u` + digits + "⟧"
    }
  }
}

fn hex_digits(char: Char) -> Text {
  claim every digit in result { digit is '0'..='9' | 'A'..='F' }
  claim value_of_digits(result, 16) == Int(char)

  lower = Int(char).hex(4)
  upper = lower.upper_ascii()
  prove every digit in lower { digit is '0'..='9' | 'a'..='f' }
  prove value_of_digits(lower, 16) == Int(char)
  prove every size in 0..=lower.size {
    value_of_digits(upper[..size], 16) == value_of_digits(lower[..size], 16)
  }

  upper
}
