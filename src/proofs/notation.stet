part of notation

proof fn append_char(printed: [u8], done: [Item], code: Int) {
  require reads_as(printed, done), is_inert(printed)
  require 0 <= code < 0x11_0000,
    code is not 0xd800..=0xdfff | 0x27e6 | 0x27e7,
    not safety.is_command(code)
  claim reads_as(printed + utf8_of(code), done + [Item.char(code)]),
    is_inert(printed + utf8_of(code))

  utf8_one(code)
  reading.reads_join(printed, done, utf8_of(code), [Item.char(code)])
}

proof fn form_is_plain(role: Role, label: Label, is_unpaired: Bool) {
  spec form = marker_form(role, spelling(label), is_unpaired)
  claim form.size > 0, is_utf8(form), every byte in form { byte != '=' }
  claim every code in utf8_chars(form) { (' ' <= code <= '~' and code != '\\') or code == 0x2026 }

  spec name = spelling(label)
  labels.labels_are_plain(label)
  safety.ascii_chars(name)

  // Only the two forms of an <it> have a character that isn't ASCII.
  if role is not :isolated_opener | :isolated_closer { safety.ascii_chars(form) }
}

// `suffix` is how `added` is printed.
proof fn marker_is_a_note(role: Role, label: Label, is_unpaired: Bool, suffix: [u8], added: [u8]) {
  require is_utf8(added), reads_as(suffix, plain(added)), is_inert(suffix)

  spec form = marker_form(role, spelling(label), is_unpaired)
  spec printed = "⟦".bytes + form + suffix + "⟧"
  claim reads_as(printed, [note(form + added)]), is_inert(printed)

  form_is_plain(role, label, is_unpaired)
  reading.reads_itself(form)
  reading.reads_join(form, plain(form), suffix, plain(added))
  reading.reads_note(form + suffix, form + added)
  safety.inert_join("⟦".bytes + form, suffix)
}

proof fn code_splits_off(a_form: [u8], a_code: [u8], b_form: [u8], b_code: [u8]) {
  require every byte in a_form { byte != '=' }
  require every byte in b_form { byte != '=' }
  require a_form + code_part(a_code) == b_form + code_part(b_code)
  claim a_form == b_form, a_code == b_code
}

proof fn text_until(
  segment: Segment,
  marker_labels: [Label],
  with_codes: Bool,
  count: Int,
  size: Int,
) {
  require 0 <= count <= segment.markers.size, marker_labels.size == segment.markers.size
  require start_of_run(segment, count) <= size <= segment.text.size, segment.text.is_boundary(size)
  claim text_in(items_until(segment, marker_labels, with_codes, count, size))
    == utf8_chars(segment.text.bytes[..size])
  decreases count

  spec text = segment.text.bytes[..size]
  spec start = start_of_run(segment, count)
  spec run = segment.text.bytes[start..size]
  reading.plain_is_text(run)
  if count > 0 {
    text_until(segment, marker_labels, with_codes, count - 1, start)
    utf8_chars_cut(text, start)
    spec notes = marker_items(segment, marker_labels, with_codes, count - 1)
    prove text_in(notes) == []
  }
}

proof fn items_are_counted(
  segment: Segment,
  marker_labels: [Label],
  with_codes: Bool,
  count: Int,
  size: Int,
) {
  require 0 <= count <= segment.markers.size, marker_labels.size == segment.markers.size
  require start_of_run(segment, count) <= size <= segment.text.size
  claim items_until(segment, marker_labels, with_codes, count, size).size >= count
  decreases count

  if count > 0 {
    items_are_counted(segment, marker_labels, with_codes, count - 1, start_of_run(segment, count))
  }
}

// Undoes `marker_form`.
spec fn read_form(form: [u8]) -> (Role, [u8], Bool) {
  require form.size > 0

  size = form.size
  is_unpaired = size > 9 and form[size - 9] == ' '
  end = if is_unpaired { size - 9 } else { size }
  if form[0] == '/' { return (:closer, form[1..end], is_unpaired) }
  if form[0] > '~' and size > 4 { return (:isolated_closer, form[4..], false) }
  if form[size - 1] > '~' and size > 3 { return (:isolated_opener, form[..size - 3], false) }
  if form[size - 1] == '/' { return (:standalone, form[..size - 1], false) }
  (:opener, form[..end], is_unpaired)
}

proof fn form_reads_back(role: Role, label: Label, is_unpaired: Bool) {
  spec form = marker_form(role, spelling(label), is_unpaired)
  claim form.size > 0
    and read_form(form) == (role, spelling(label), is_unpaired and role is :opener | :closer)

  labels.labels_are_plain(label)
}

proof fn is_never_missing(segment: Segment, marker_labels: [Label], with_codes: Bool) {
  require marker_labels.size == segment.markers.size
  claim not reads_as(missing, items_of(segment, marker_labels, with_codes))

  reading.reads_itself("missing")
  reading.reads_note("missing", "missing")
  if items_of(segment, marker_labels, with_codes) == [note("missing")] {
    items_are_counted(segment, marker_labels, with_codes, segment.markers.size, segment.text.size)
    if segment.markers.size == 0 {
      prove items_of(segment, marker_labels, with_codes) == plain(segment.text)
    } else {
      prove segment.markers.size == 1
      spec role = segment.markers[0].role
      spec form = marker_form(role, spelling(marker_labels[0]), lacks_partner(segment.markers, 0))
      spec added = if with_codes { code_part(segment.markers[0].code) } else { [] }
      prove note(form + added) == note("missing")
      form_is_plain(role, marker_labels[0], lacks_partner(segment.markers, 0))
      utf8_back(form + added, "missing")
      prove if added.size > 0 { (form + added)[form.size] == '=' }
      prove form == "missing"
      prove form[0] == 'm', form[form.size - 1] == 'g'
    }
  }

  prove not reads_as(missing, items_of(segment, marker_labels, with_codes)) by {
    unfold reads_as(missing, items_of(segment, marker_labels, with_codes))
    unfold reads_as(missing, [note("missing")])
  }
}
