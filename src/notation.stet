// How a file's text is printed. Whatever isn't the text itself goes between ⟦ and ⟧, so that
// braces, angle brackets and backslashes, which memories are full of, never need escaping.
import ./labels { Side, label_markers }
import ./markers { Role, find_partners }
import ./segments { Segment }

// Returns the segment's text with each marker in its place.
pub fn passage(segment: Segment, side: Side) -> Text {
  partners = find_partners(segment.markers)
  marker_labels = label_markers(segment.markers, side)
  var printed = "", position = 0
  for at, marker in segment.markers {
    printed.add(escape(segment.text[position..marker.position]))
    position = marker.position
    printed.add(marker_text(marker.role, marker_labels[at].printed(), partners[at] is not none))
    if marker.has_subflow { printed.add("⟦subflow omitted⟧") }
  }

  printed + escape(segment.text[position..])
}

fn marker_text(role: Role, label: Str, has_partner: Bool) -> Text {
  match role {
    :opener => if has_partner { "⟦{label}⟧" } else { "⟦{label} unclosed⟧" }
    :closer => if has_partner { "⟦/{label}⟧" } else { "⟦/{label} unopened⟧" }
    :standalone => "⟦{label}/⟧"
    :isolated_opener => "⟦{label}…⟧"
    :isolated_closer => "⟦…/{label}⟧"
  }
}

// Spells out the brackets themselves, and the characters that a terminal would act on.
pub fn escape(text: Str) -> Text {
  var printed = ""
  for char in text.chars {
    match char {
      '\n' => printed.add(`⟦\n⟧`)
      '\r' => printed.add(`⟦\r⟧`)
      '\t' => printed.add(`⟦\t⟧`)
      _ if char is '⟦' | '⟧' or char.is_unsafe_to_print() => {
        printed.add(`⟦\u` + Int(char).hex(4).upper_ascii() + "⟧")
      }
      else => printed.push_char(char)
    }
  }

  printed
}
