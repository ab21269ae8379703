part of notation

proof fn append_char(printed: [u8], done: [Item], code: Int) {
  require reads_as(printed, done), is_inert(printed)
  require 0 <= code < 0x11_0000,
    code is not 0xd800..=0xdfff | 0x27e6 | 0x27e7,
    not safety.is_command(code)
  claim reads_as(printed + utf8_of(code), done + [Item.char(code)]),
    is_inert(printed + utf8_of(code))

  utf8_one(code)
  reading.reads_char(utf8_of(code), code)
  reading.reads_join(printed, done, utf8_of(code), [Item.char(code)])
  safety.inert_join(printed, utf8_of(code))
}

proof fn marker_is_a_note(role: Role, label: Label, is_unpaired: Bool) {
  spec form = marker_form(role, spelling(label), is_unpaired)
  claim is_utf8(form)
  claim reads_as("⟦".bytes + form + "⟧", [note(form)]), is_inert("⟦".bytes + form + "⟧")

  spec name = spelling(label)
  labels.labels_are_plain(label)
  safety.ascii_chars(name)
  if role == :isolated_opener {
    utf8_join(name, "…")
    utf8_chars_join(name, "…")
  } else if role == :isolated_closer {
    utf8_join("…/", name)
    utf8_chars_join("…/", name)
  } else {
    safety.ascii_chars(form)
  }

  prove every code in utf8_chars(form) { (' ' <= code <= '~' and code != '\\') or code == 0x2026 }
  reading.reads_note(form)
  safety.inert_join("⟦", form)
  safety.inert_join("⟦".bytes + form, "⟧")
}
