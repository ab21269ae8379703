// Lays out what's printed: a unit's two passages side by side, or a file's summary.
import unicode
import ./labels { Side }
import ./notation { escape, field, missing }
import ./problems
import ./reading { plain, reads_as }
import ./safety { is_inert, is_safe }
import ./tmx { Summary, Unit }
import ./wrapping { wrap }

// The two chosen languages, as `tmx.language_key` spells them.
pub data Languages { left: Text, right: Text }

// A side is none if the unit doesn't have that language.
pub type Row { number: Int, id: Text?, left: Text?, right: Text? }
  // Nothing from the file can start a line or a field, and so move the passages after it.
  claim is_inert_cell(@id), is_inert_cell(@left), is_inert_cell(@right)

spec fn is_inert_cell(cell: Text?) -> Bool {
  if cell is some(text) { is_inert(text) }
}

// The columns of a whole line. A terminal counts them in 16 bits.
pub type Width = Int where 20 <= it <= 65_535

pub type Layout = columns(Width) | tab_separated

const divider = " │ "

spec fn shows(cell: Text?, unit: Unit, language: Str, side: Side, with_codes: Bool) -> Bool {
  match unit.passages.get(language) {
    some(segment) => cell is some(text) and text == notation.passage(segment, side, with_codes)
    none => cell is none
  }
}

// A row is made from one unit alone, so a gap in one can't move the passages of another.
pub fn row_of(unit: Unit, languages: Languages, with_codes: Bool) -> Row {
  claim result.number == unit.number
  claim match unit.id {
    some(id) => result.id is some(printed) and reads_as(printed, plain(id))
    none => result.id is none
  }

  claim shows(result.left, unit, languages.left, :left, with_codes)
  claim shows(result.right, unit, languages.right, :right, with_codes)

  Row {
    number: unit.number,
    id: unit.id.map(id => escape(id)),
    left: printed_passage(unit, languages.left, :left, with_codes),
    right: printed_passage(unit, languages.right, :right, with_codes),
  }
}

fn printed_passage(unit: Unit, language: Str, side: Side, with_codes: Bool) -> Text? {
  notation.passage(try unit.passages.get(language), side, with_codes)
}

pub fn Layout.titles(self, languages: Languages) -> Text {
  claim is_safe(result)

  left = escape(languages.left)
  right = escape(languages.right)
  match self {
    :columns(width) => join_cells(left, right, width)
    :tab_separated => tab_separated("unit", "tuid", field(left), field(right))
  }
}

pub fn Layout.lines(self, row: Row) -> Text {
  claim is_safe(result)
  claim if self == :tab_separated {
    result
      == "{row.number}\t{field(row.id else "")}\t".bytes
        + "{field(row.left else missing)}\t{field(row.right else missing)}\n"
  }

  prove is_inert(""), is_inert(missing), is_field(signed_decimal(row.number))
  match self {
    :columns(width) => columns(row, width)
    :tab_separated => tab_separated(
      "{row.number}",
      field(row.id else ""),
      field(row.left else missing),
      field(row.right else missing),
    )
  }
}

// Every reader takes this for one field, just as it's written. A quote only means something to a
// reader at the start of a field.
spec fn is_field(text: [u8]) -> Bool { is_inert(text) and text.first() != '"' }

fn tab_separated(number: Str, id: Str, left: Str, right: Str) -> Text {
  proved require is_field(number), is_field(id), is_field(left), is_field(right)
  claim if is_safe(number) and is_safe(id) and is_safe(left) and is_safe(right) { is_safe(result) }

  "{number}\t{id}\t{left}\t{right}\n"
}

fn columns(row: Row, width: Width) -> Text {
  claim is_safe(result)

  title = if row.id is some(id) { "── {row.number} ({id}) " } else { "── {row.number} " }
  var text = padded(title, width, '─') + "\n"
  left = cell_lines(row.left, width)
  right = cell_lines(row.right, width)
  for at in 0..max(left.size, right.size) {
    text.add(join_cells(left.get(at) else "", right.get(at) else "", width))
  }

  text
}

fn column_width(width: Width) -> Int { (width - divider.char_count()) / 2 }

// Each line is in quotes, as in a PO file, so that spaces at its ends can be told from padding.
fn cell_lines(passage: Text?, width: Width) -> List<Text> {
  claim if is_inert_cell(passage) {
    every line in result { is_safe(line) }
  }

  text = passage else return wrap(missing, column_width(width)).map(line => copy line)
  wrap(text, column_width(width) - 2).map(line => "\"{line}\"")
}

fn join_cells(left: Str, right: Str, width: Width) -> Text {
  claim if is_safe(left) and is_safe(right) { is_safe(result) }

  start = padded(left, column_width(width), ' ')
  if right.is_empty() { "{start}{divider.trim_end()}\n" } else { "{start}{divider}{right}\n" }
}

fn padded(text: Str, width: Int, fill: Char) -> Text {
  claim if is_safe(text) and fill is ' ' | '─' { is_safe(result) }

  unicode.pad_end(text, width, fill)
}

pub fn summary_lines(summary: Summary) -> Text {
  claim is_safe(result)

  var text = ""
  for language, count in summary.units_by_language {
    invariant is_safe(text)

    text.add("{escape(language)}: {count.with_noun("unit")}\n")
  }

  text + "{total(summary)}, {problems.tally(summary.problems)}\n"
}

fn total(summary: Summary) -> Text {
  claim is_safe(result)

  units = summary.unit_count.with_noun("unit")
  if summary.stopped_early { "{units} before reading stopped" } else { "{units} in all" }
}
