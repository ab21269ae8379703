// Gives each marker the label that it's printed with.
import url
import ./markers { Marker, Number, find_partners, is_pair }

pub type Side = left | right

pub type Label =
  | linked(x: Number)
  | unlinked(Side, number: Int)  // It has no x, so nothing on the other side corresponds to it.
  | unknown                      // It's a closer with no opener to take a label from.

spec fn is_own_label(marker: Marker, side: Side, label: Label) -> Bool {
  match marker.x {
    some(x) => label is :linked(linked) and linked == x
    none => label is :unlinked(own, _) and own == side
  }
}

pub fn label_markers(markers: [Marker], side: Side) -> List<Label> {
  claim result.size == markers.size
  claim every at in 0..markers.size {
    if markers[at].role != :closer { is_own_label(markers[at], side, result[at]) }
  }

  // A closer has its opener's label, or else one that can't be mistaken for any.
  claim every closer in 0..markers.size {
    every opener in 0..closer {
      if is_pair(markers, opener, closer) { result[closer] == result[opener] }
    }
  }

  claim every at in 0..markers.size {
    if markers[at].role == :closer and result[at] != :unknown {
      any opener in 0..at { is_pair(markers, opener, at) }
    }
  }

  // Within a passage, only a pair or an equal x makes two labels the same.
  claim every b in 0..markers.size {
    every a in 0..b {
      if markers[a].role != :closer and markers[b].role != :closer and markers[a].x is none {
        result[a] != result[b]
      }
    }
  }

  partners = find_partners(markers)
  var labels = List<Label>(), unlinked_count = 0
  for at, marker in markers {
    invariant labels.size == at
    invariant every label in labels {
      if label is :unlinked(_, number) { number <= unlinked_count }
    }

    if marker.role == :closer {
      labels.push(if partners[at] is some(opener) { labels[opener] } else { :unknown })
    } else if marker.x is some(x) {
      labels.push(:linked(x))
    } else {
      unlinked_count += 1
      labels.push(:unlinked(side, unlinked_count))
    }
  }

  labels
}

// Across the two languages, printed labels are the same exactly when x links the markers. Their
// order and their i make no difference.
pub proof fn only_x_links_languages(left: [Marker], right: [Marker], a: Size, b: Size) {
  require a < left.size, b < right.size
  require left[a].role != :closer, right[b].role != :closer

  spec left_label = label_markers(left, :left)[a]
  spec right_label = label_markers(right, :right)[b]
  claim (left_label == right_label) == (left[a].x is not none and left[a].x == right[b].x)
  claim (spelling(left_label) == spelling(right_label)) == (left_label == right_label)

  labels_print_differently(left_label, right_label)
}

pub spec fn spelling(label: Label) -> [u8] {
  match label {
    :linked(x) => x.bytes.url_coded()
    :unlinked(:left, number) => "L#".bytes + signed_decimal(number)
    :unlinked(:right, number) => "R#".bytes + signed_decimal(number)
    :unknown => "?".bytes
  }
}

pub fn Label.printed(self) -> Text {
  claim result == spelling(self)

  match self {
    :linked(x) => x.percent_encode()
    :unlinked(:left, number) => "L#{number}"
    :unlinked(:right, number) => "R#{number}"
    :unknown => "?"
  }
}

pub proof fn labels_print_differently(a: Label, b: Label) {
  claim (spelling(a) == spelling(b)) == (a == b)

  // An encoded x can be decoded again.
  if a is :linked(x) { url.decode_inverts_encode(x, false) }
  if b is :linked(x) { url.decode_inverts_encode(x, false) }
}

// A label has no slash, backslash, equals sign, space or bracket, so it can't imitate the rest of a
// marker.
pub proof fn labels_are_plain(label: Label) {
  claim spelling(label).size > 0
  claim every byte in spelling(label) { '!' <= byte <= '~' and byte is not '/' | '\\' | '=' }

  if label is :linked(x) { url_coded_plain(x) }
}
