// Lays a unit's two passages out side by side.
import unicode
import ./labels { Side }
import ./notation { escape, missing }
import ./tmx { Unit }
import ./wrapping { wrap }

// The two chosen languages, as `tmx.language_key` spells them.
pub data Languages { left: Text, right: Text }

// A side is none if the unit doesn't have that language.
pub data Row { number: Int, id: Text?, left: Text?, right: Text? }

// The columns of a whole line. A terminal counts them in 16 bits.
pub type Width = Int where 20 <= it <= 65_535

pub type Layout = columns(Width) | tab_separated

const divider = " │ "

spec fn shows(cell: Text?, unit: Unit, language: Str, side: Side) -> Bool {
  match unit.passages.get(language) {
    some(segment) => cell is some(text) and text == notation.passage(segment, side)
    none => cell is none
  }
}

// A row is made from one unit alone, so a gap in one can't move the passages of another.
pub fn row_of(unit: Unit, languages: Languages) -> Row {
  claim result.number == unit.number
  claim shows(result.left, unit, languages.left, :left)
  claim shows(result.right, unit, languages.right, :right)

  Row {
    number: unit.number,
    id: unit.id.map(id => escape(id)),
    left: printed_passage(unit, languages.left, :left),
    right: printed_passage(unit, languages.right, :right),
  }
}

fn printed_passage(unit: Unit, language: Str, side: Side) -> Text? {
  notation.passage(try unit.passages.get(language), side)
}

pub fn Layout.titles(self, languages: Languages) -> Text {
  left = escape(languages.left)
  right = escape(languages.right)
  match self {
    :columns(width) => join_cells(left, right, width)
    :tab_separated => "unit\ttuid\t{left}\t{right}\n"
  }
}

pub fn Layout.lines(self, row: Row) -> Text {
  match self {
    :columns(width) => columns(row, width)
    :tab_separated =>
      "{row.number}\t{row.id else ""}\t{row.left else missing}\t{row.right else missing}\n"
  }
}

fn columns(row: Row, width: Width) -> Text {
  title = if row.id is some(id) { "── {row.number} ({id}) " } else { "── {row.number} " }
  var text = unicode.pad_end(title, width, '─') + "\n"
  left = cell_lines(row.left, width)
  right = cell_lines(row.right, width)
  for at in 0..max(left.size, right.size) {
    text.add(join_cells(left.get(at) else "", right.get(at) else "", width))
  }

  text
}

fn column_width(width: Width) -> Int { (width - divider.char_count()) / 2 }

// Each line is in quotes, as in a PO file, so that spaces at its ends can be told from padding.
fn cell_lines(passage: Text?, width: Width) -> List<Text> {
  wrap(passage else return [missing], column_width(width) - 2).map(line => "\"{line}\"")
}

fn join_cells(left: Str, right: Str, width: Width) -> Text {
  start = unicode.pad_end(left, column_width(width)) + divider
  if right.is_empty() { "{start.trim_end()}\n" } else { "{start}{right}\n" }
}
