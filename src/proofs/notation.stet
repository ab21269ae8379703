part of notation

proof fn append_char(printed: [u8], done: [Item], code: Int) {
  require reads_as(printed, done), is_inert(printed)
  require 0 <= code < 0x11_0000,
    code is not 0xd800..=0xdfff | 0x27e6 | 0x27e7,
    not safety.is_command(code)
  claim reads_as(printed + utf8_of(code), done + [Item.char(code)]),
    is_inert(printed + utf8_of(code))

  utf8_one(code)
  reading.reads_join(printed, done, utf8_of(code), [Item.char(code)])
}

proof fn marker_is_a_note(role: Role, label: Label, is_unpaired: Bool) {
  spec form = marker_form(role, spelling(label), is_unpaired)
  claim is_utf8(form)
  claim reads_as("⟦".bytes + form + "⟧", [note(form)]), is_inert("⟦".bytes + form + "⟧")

  spec name = spelling(label)
  labels.labels_are_plain(label)
  safety.ascii_chars(name)
  if role == :isolated_opener {
    utf8_join(name, "…")
    utf8_chars_join(name, "…")
  } else if role == :isolated_closer {
    utf8_join("…/", name)
    utf8_chars_join("…/", name)
  } else {
    safety.ascii_chars(form)
  }

  prove every code in utf8_chars(form) { (' ' <= code <= '~' and code != '\\') or code == 0x2026 }
  reading.reads_note(form)
  safety.inert_join("⟦", form)
  safety.inert_join("⟦".bytes + form, "⟧")
}

proof fn text_until(segment: Segment, marker_labels: [Label], count: Int, size: Int) {
  require 0 <= count <= segment.markers.size, marker_labels.size == segment.markers.size
  require start_of_run(segment, count) <= size <= segment.text.size, segment.text.is_boundary(size)
  claim text_in(items_until(segment, marker_labels, count, size))
    == utf8_chars(segment.text.bytes[..size])
  decreases count

  spec text = segment.text.bytes[..size]
  spec start = start_of_run(segment, count)
  spec run = segment.text.bytes[start..size]
  reading.plain_is_text(run)
  if count > 0 {
    text_until(segment, marker_labels, count - 1, start)
    utf8_chars_cut(text, start)
    spec notes = marker_items(segment, marker_labels, count - 1)
    prove text_in(notes) == []
  }
}

proof fn items_are_counted(segment: Segment, marker_labels: [Label], count: Int, size: Int) {
  require 0 <= count <= segment.markers.size, marker_labels.size == segment.markers.size
  require start_of_run(segment, count) <= size <= segment.text.size
  claim items_until(segment, marker_labels, count, size).size >= count
  decreases count

  if count > 0 {
    items_are_counted(segment, marker_labels, count - 1, start_of_run(segment, count))
  }
}

// Undoes `marker_form`.
spec fn read_form(form: [u8]) -> (Role, [u8], Bool) {
  require form.size > 0

  size = form.size
  is_unpaired = size > 9 and form[size - 9] == ' '
  end = if is_unpaired { size - 9 } else { size }
  if form[0] == '/' { return (:closer, form[1..end], is_unpaired) }
  if form[0] > '~' and size > 4 { return (:isolated_closer, form[4..], false) }
  if form[size - 1] > '~' and size > 3 { return (:isolated_opener, form[..size - 3], false) }
  if form[size - 1] == '/' { return (:standalone, form[..size - 1], false) }
  (:opener, form[..end], is_unpaired)
}

proof fn form_reads_back(role: Role, label: Label, is_unpaired: Bool) {
  spec form = marker_form(role, spelling(label), is_unpaired)
  claim form.size > 0
    and read_form(form) == (role, spelling(label), is_unpaired and role is :opener | :closer)

  labels.labels_are_plain(label)
}

proof fn is_never_missing(segment: Segment, marker_labels: [Label]) {
  require marker_labels.size == segment.markers.size
  claim not reads_as(missing, items_of(segment, marker_labels))

  reading.reads_note("missing")
  if items_of(segment, marker_labels) == [note("missing")] {
    items_are_counted(segment, marker_labels, segment.markers.size, segment.text.size)
    if segment.markers.size == 0 {
      prove items_of(segment, marker_labels) == plain(segment.text)
    } else {
      prove segment.markers.size == 1
      spec role = segment.markers[0].role
      spec form = marker_form(role, spelling(marker_labels[0]), lacks_partner(segment.markers, 0))
      prove note(form) == note("missing")
      marker_is_a_note(role, marker_labels[0], lacks_partner(segment.markers, 0))
      utf8_back(form, "missing")
      prove form == "missing"
      prove form[0] == 'm', form[form.size - 1] == 'g'
    }
  }

  prove not reads_as(missing, items_of(segment, marker_labels)) by {
    unfold reads_as(missing, items_of(segment, marker_labels))
    unfold reads_as(missing, [note("missing")])
  }
}
