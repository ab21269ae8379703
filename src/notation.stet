// How a file's text is printed. Whatever isn't the text itself goes between ⟦ and ⟧, so that
// braces, angle brackets and backslashes, which memories are full of, never need escaping.
import ./labels { Label, Side, label_markers, spelling }
import ./markers { Role, find_partners, lacks_partner }
import ./reading { Item, note, plain, reads_alike, reads_as, text_in }
import ./safety { is_inert }
import ./segments { Segment }

part proofs/notation

// Stands in for the passage of a language that the unit lacks.
pub const missing = "⟦missing⟧"

// README.md's table of what's between a marker's brackets.
spec fn marker_form(role: Role, label: [u8], is_unpaired: Bool) -> [u8] {
  match role {
    :opener => if is_unpaired { label + " unclosed" } else { label }
    :closer => if is_unpaired { "/".bytes + label + " unopened" } else { "/".bytes + label }
    :standalone => label + "/"
    :isolated_opener => label + "…"
    :isolated_closer => "…/".bytes + label
  }
}

// What a marker's code adds after its form.
spec fn code_part(code: [u8]) -> [u8] {
  if code.size == 0 { [] } else { "=".bytes + code }
}

spec fn marker_items(
  segment: Segment,
  marker_labels: [Label],
  with_codes: Bool,
  at: Int,
) -> [Item] {
  require 0 <= at < segment.markers.size, marker_labels.size == segment.markers.size

  marker = segment.markers[at]
  form = marker_form(marker.role, spelling(marker_labels[at]), lacks_partner(segment.markers, at))
  own = note(if with_codes { form + code_part(marker.code) } else { form })
  if marker.has_subflow { [own, note("subflow omitted")] } else { [own] }
}

// The first `count` markers, among the first `size` bytes of the text.
spec fn items_until(
  segment: Segment,
  marker_labels: [Label],
  with_codes: Bool,
  count: Int,
  size: Int,
) -> [Item] {
  require 0 <= count <= segment.markers.size, marker_labels.size == segment.markers.size
  require start_of_run(segment, count) <= size <= segment.text.size
  decreases count

  start = start_of_run(segment, count)
  run = plain(segment.text.bytes[start..size])
  if count == 0 { return run }
  items_until(segment, marker_labels, with_codes, count - 1, start)
    + marker_items(segment, marker_labels, with_codes, count - 1)
    + run
}

// Where the text after the first `count` markers starts.
spec fn start_of_run(segment: Segment, count: Int) -> Int {
  require 0 <= count <= segment.markers.size

  if count == 0 { 0 } else { segment.markers[count - 1].position }
}

// All of the text, and each marker once, in its place, with its own label and, if codes are asked
// for, its own code.
pub spec fn items_of(segment: Segment, marker_labels: [Label], with_codes: Bool) -> [Item] {
  require marker_labels.size == segment.markers.size

  items_until(segment, marker_labels, with_codes, segment.markers.size, segment.text.size)
}

// Returns the segment's text with each marker in its place.
pub fn passage(segment: Segment, side: Side, with_codes: Bool) -> Text {
  claim reads_as(result, items_of(segment, label_markers(segment.markers, side), with_codes))
  claim is_inert(result)

  // No passage looks like the lack of one, even if an x is "missing".
  claim result != missing

  partners = find_partners(segment.markers)
  marker_labels = label_markers(segment.markers, side)
  var printed = Printed.new(), position = 0
  for at, marker in segment.markers {
    invariant position == start_of_run(segment, at)
    invariant printed.items == items_until(segment, marker_labels, with_codes, at, position)

    printed.add_text(segment.text[position..marker.position])
    position = marker.position
    is_unpaired = marker.is_unpaired(partners[at])
    prove is_unpaired == lacks_partner(segment.markers, at)
    code: Str = if with_codes { marker.code } else { "" }
    printed.add_marker(marker.role, marker_labels[at], is_unpaired, code)
    if marker.has_subflow { printed.add_omission() }
  }

  printed.add_text(segment.text[position..])
  proof is_never_missing(segment, marker_labels, with_codes)
  take printed.text
}

// Strike the markers out of a printed passage, and what's left is the segment's text.
pub proof fn text_comes_through(segment: Segment, marker_labels: [Label], with_codes: Bool) {
  require marker_labels.size == segment.markers.size
  claim text_in(items_of(segment, marker_labels, with_codes)) == utf8_chars(segment.text)

  text_until(segment, marker_labels, with_codes, segment.markers.size, segment.text.size)
}

// Two markers only look alike if they have the same label, the same role and the same code.
pub proof fn markers_print_differently(
  a: Role,
  a_label: Label,
  is_a_unpaired: Bool,
  a_code: Str,
  b: Role,
  b_label: Label,
  is_b_unpaired: Bool,
  b_code: Str,
) {
  spec a_form = marker_form(a, spelling(a_label), is_a_unpaired)
  spec b_form = marker_form(b, spelling(b_label), is_b_unpaired)
  spec look_alike = note(a_form + code_part(a_code)) == note(b_form + code_part(b_code))
  claim if look_alike { a == b and a_label == b_label and a_code == b_code }
  claim if look_alike and a is :opener | :closer { is_a_unpaired == is_b_unpaired }

  form_is_plain(a, a_label, is_a_unpaired)
  form_is_plain(b, b_label, is_b_unpaired)
  utf8_back(a_form + code_part(a_code), b_form + code_part(b_code))

  // The first equals sign is where the code starts.
  if look_alike { code_splits_off(a_form, a_code, b_form, b_code) }

  // Each form can be taken apart in only one way.
  form_reads_back(a, a_label, is_a_unpaired)
  form_reads_back(b, b_label, is_b_unpaired)
  labels.labels_print_differently(a_label, b_label)
}

// Spells out the brackets themselves, and the characters that a terminal would act on.
pub fn escape(text: Str) -> Text {
  // Every character can be read back, and none is taken for a marker.
  claim reads_as(result, plain(text))
  claim is_inert(result)

  var printed = Printed.new()
  printed.add_text(text)
  take printed.text
}

// Makes printed text a field of --tsv, where a quote at the start would open a quoted field.
pub fn field(printed: Str) -> Text {
  claim result.bytes.first() != '"', reads_alike(result, printed)
  claim if printed.bytes.first() != '"' { result == printed }
  claim if is_inert(printed) { is_inert(result) }

  rest = printed.strip_prefix(`"`) else return printed
  proof reading.quote_reads_alike(rest)
  proof if is_inert(printed) { safety.inert_join(`⟦\u0022⟧`, rest) }
  `⟦\u0022⟧` + rest
}

// The end of a message: a marker that doesn't lack its partner, and then some text.
pub data Ending { role: Role, label: Label, text: Text }

pub spec fn items_in(ending: Ending?) -> [Item] {
  last = ending else return []
  [note(marker_form(last.role, spelling(last.label), false))] + plain(last.text)
}

// Escapes all of a message but its ending's marker, which is printed as it is in its passage,
// though never with its code.
pub fn message(start: Str, ending: Ending?) -> Text {
  claim reads_as(result, plain(start) + items_in(ending))
  claim is_inert(result)

  var printed = Printed.new()
  printed.add_text(start)
  if ending is some(last) {
    printed.add_marker(last.role, last.label, false, code: "")
    printed.add_text(last.text)
  }

  take printed.text
}

// What's been printed so far, and what a reader will take it for.
type Printed { text: Text, items: ProofOnly<List<Item>> }
  claim reads_as(@text, @items), is_inert(@text)

fn Printed.new() -> Printed {
  proof reading.reads_nothing()
  Printed { text: "", items: proof_only([]) }
}

fn Printed.add(edit self, piece: Str, items: ProofOnly<List<Item>>) {
  proved require reads_as(piece, items), is_inert(piece)
  claim @items == old @items + items

  proof reading.reads_join(@text, @items, piece, items)
  @text.add(piece)
  @items = proof_only(@items + items)
}

fn Printed.add_text(edit self, text: Str) {
  claim @items == old @items + plain(text)

  for char in text.chars { @add_char(char) }
}

fn Printed.add_char(edit self, char: Char) {
  spec items = [Item.char(Int(char))]
  claim @items == old @items + items

  if char is '⟦' | '⟧' or char.is_unsafe_to_print() {
    return @add(spell_out(char), proof_only(items))
  }

  proof append_char(@text, @items, Int(char))
  @text.push_char(char)
  @items = proof_only(@items + items)
}

fn Printed.add_marker(edit self, role: Role, label: Label, is_unpaired: Bool, code: Str) {
  spec items = [note(marker_form(role, spelling(label), is_unpaired) + code_part(code))]
  claim @items == old @items + items

  suffix = code_suffix(code)
  proof marker_is_a_note(role, label, is_unpaired, suffix, code_part(code))
  @add(marker_text(role, label.printed(), is_unpaired, suffix), proof_only(items))
}

fn Printed.add_omission(edit self) {
  @add("⟦subflow omitted⟧", proof_only([note("subflow omitted")]))
}

// A code is escaped as text is, so it can't end its marker early or reach the terminal as a
// command.
fn code_suffix(code: Str) -> Text {
  claim reads_as(result, plain(code_part(code))), is_inert(result)

  if code.is_empty() { "" } else { escape("={code}") }
}

fn marker_text(role: Role, label: Str, is_unpaired: Bool, suffix: Str) -> Text {
  claim result == "⟦".bytes + marker_form(role, label, is_unpaired) + suffix + "⟧"

  match role {
    :opener => if is_unpaired { "⟦{label} unclosed{suffix}⟧" } else { "⟦{label}{suffix}⟧" }
    :closer => if is_unpaired { "⟦/{label} unopened{suffix}⟧" } else { "⟦/{label}{suffix}⟧" }
    :standalone => "⟦{label}/{suffix}⟧"
    :isolated_opener => "⟦{label}…{suffix}⟧"
    :isolated_closer => "⟦…/{label}{suffix}⟧"
  }
}

fn spell_out(char: Char) -> Text {
  claim reads_as(result, [Item.char(Int(char))])
  claim is_inert(result)

  match char {
    '\n' => `⟦\n⟧`
    '\r' => `⟦\r⟧`
    '\t' => `⟦\t⟧`
    else => {
      digits = hex_digits(char)
      proof {
        reading.reads_hex_escape(digits)
        safety.ascii_is_inert(digits)
        safety.inert_join(`⟦\u`, digits)
      }

      `⟦\u` + digits + "⟧"
    }
  }
}

fn hex_digits(char: Char) -> Text {
  claim every digit in result { digit is '0'..='9' | 'A'..='F' }
  claim value_of_digits(result, 16) == Int(char)

  lower = Int(char).hex(4)
  upper = lower.upper_ascii()
  prove every size in 0..=lower.size {
    value_of_digits(upper[..size], 16) == value_of_digits(lower[..size], 16)
  }

  upper
}
