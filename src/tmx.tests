import ./samples { example, header, memory, variant }
import ./source { utf16_bytes }

// Returns a line for each unit, and then one for each problem.
fn outline(document: [u8]) -> List<Text> {
  file = source.decode(document)
  var lines = List<Text>()
  summary = read(file, unit => {
    passages = unit.passages.map((language, segment) => " {language}={segment.text}")
    lines.push("{unit.number} {unit.id else "-"}{passages.join("")}")
  })

  lines + problems.describe(summary.problems, file.text).map(line => line.text)
}

test "each unit keeps its own variants, whatever their order and case" {
  units = [
    "<tu tuid='a'><note>n</note>{variant("EN-us", "one")}{variant("fr", "un")}</tu>",
    "<tu><tuv xml:lang='fr'><prop type='p'>p</prop><seg>deux</seg></tuv></tu>",
    "<tu>{variant("fr", "trois")} <tuv xml:lang='en-US'><seg/></tuv></tu>",
  ]

  expect outline(memory(units.join("\n")))
    == ["1 a en-us=one fr=un", "2 - fr=deux", "3 - fr=trois en-us="]
}

test "a faulty unit keeps its number, and what can be read of it" {
  units = [
    "<tu/>",
    "<tu><tuv><seg>lost</seg></tuv><tuv lang='fr'><seg>deux</seg></tuv></tu>",
    "<tu><tuv xml:lang='fr'/>{variant("en", "a")}{variant("EN", "b")}</tu>",
    "<tu> x<seg/><tuv xml:lang='en'><seg>c</seg><seg>d</seg></tuv></tu>",
    "<tuv/><tu>{variant("en", "e<ept i='1'/>")}</tu>",
  ]

  expect outline(memory(units.join("\n"))) == [
    "1 -",
    "2 - fr=deux",
    "3 - en=a",
    "4 - en=c",
    "5 - en=e",
    "2:1: error: unit 1: <tu> has no <tuv>",
    "3:5: error: unit 2: <tuv> has no xml:lang",
    "3:31: warning: unit 2: lang is deprecated, and is read as xml:lang",
    "4:5: error: unit 3: <tuv> has no <seg>",
    "4:62: warning: unit 3: only the unit's first en variant is printed",
    "5:6: error: unit 4: text isn't allowed in <tu>",
    "5:7: error: unit 4: <seg> isn't allowed in <tu>",
    "5:44: error: unit 4: <tuv> has another <seg>, which is left out",
    "6:1: error: <tuv> isn't allowed in <body>",
    `6:36: error: unit 5: <ept i="1"> has no open <bpt> before it in its segment`,
  ]
}

test "a passage is the first <seg> of the first variant that has one, and is never inherited" {
  units = [
    "<tu><tuv xml:lang='en'/><tuv xml:lang=' ' lang=' EN '><seg>a</seg></tuv></tu>",
    "<tu><tuv xml:lang='fr' lang='en'><seg>b</seg></tuv></tu>",
    "<tu><tu>{variant("en", "c")}</tu>{variant("de", "d")}</tu>",
  ]

  expect outline(memory(units.join("")))[..3] == ["1 - en=a", "2 - fr=b", "3 - de=d"]
}

test "a variant inside a note isn't dropped in silence" {
  expect outline(memory("<tu><note>{variant("fr", "un")}</note>{variant("en", "one")}</tu>"))
    == ["1 - en=one", "2:11: error: unit 1: <tuv> isn't allowed in <note>"]
}

test "only XML's own spaces may come between elements" {
  expect outline(memory(" \t\u{a0}")) == ["2:3: error: text isn't allowed in <body>"]
}

test "broken XML stops the reading, after the units before it" {
  unit = "<tu>{variant("en", "a")}</tu>\n"
  expect outline(memory("{unit}<tu></tuv>{unit}"))
    == ["1 - en=a", "3:5: error: expected </tu>, but found </tuv> (reading stopped here)"]
}

test "an unpaired marker is reported in a variant that's left out, or before broken XML" {
  unpaired = `<ept i="1"> has no open <bpt> before it in its segment`
  expect outline(memory("<tu>{variant("en", "a")}\n{variant("en", "<ept i='1'/>")}</tu>")) == [
    "1 - en=a",
    "3:1: warning: unit 1: only the unit's first en variant is printed",
    "3:25: error: unit 1: {unpaired}",
  ]

  expect outline(memory("<tu>{variant("en", "<ept i='1'/>")}\n")) == [
    "2:29: error: {unpaired}",
    "3:1: error: expected </tu>, but found </body> (reading stopped here)",
  ]
}

test "the root and the header are checked" {
  expect outline(memory("")) == []
  expect outline("<xliff/>")
    == ["1:1: error: expected <tmx>, but found <xliff> (reading stopped here)"]
  expect outline("<tmx>{header}<body/></tmx>") == ["1:1: error: <tmx> has no version attribute"]
  expect outline("<tmx version='1.1'>{header}<body/></tmx>")
    == ["1:1: unsupported: TMX 1.1 is read as 1.4b"]

  parts = each("", header, "<body/>", "<body/>{header}", "{header}<body/><body/>")
  expect outline("<tmx version='1.4'>{parts}</tmx>")
    == ["1:1: error: <tmx> needs one <header> and then one <body>"]

  sparse = "<header creationtool='t' creationtoolversion='1' segtype='block' srclang='en'>"
  expect outline("<tmx version='1.4'>{sparse}\n<note/><ude><map/></ude></header><body/></tmx>") == [
    "1:20: warning: <header> should have o-tmf, adminlang, datatype",
    "2:8: unsupported: the characters that <ude> defines are neither checked nor replaced",
  ]
}

// A valid document that has every supported element. `[name]` marks a place inside each.
const every_element = `<tmx version="1.4">[tmx]<header>[header]</header><body>[body]`
  + `<tu>[tu]<note>[note]</note><prop>[prop]</prop><tuv xml:lang="en">[tuv]<seg>[seg]<hi>[hi]</hi>`
  + `<bpt i="1">[bpt]</bpt><ept i="1">[ept]</ept><it pos="end">[it]</it><ph>[ph]</ph><ut>[ut]</ut>`
  + `</seg></tuv></tu></body></tmx>`

// `accepts` is what could be added there. It leaves out a second <header>, <body> or <seg>.
table Part | sample: Str                                | accepts: Str {
  tmx      | "<tmx/>"                                   | ""
  header   | "<header/>"                                | "note prop"
  body     | "<body/>"                                  | "tu"
  tu       | `<tu><tuv xml:lang="fr"><seg/></tuv></tu>` | "note prop tuv"
  tuv      | `<tuv xml:lang="fr"><seg/></tuv>`          | "note prop"
  note     | "<note/>"                                  | "text"
  prop     | "<prop/>"                                  | "text"
  seg      | "<seg/>"                                   | "text bpt it ph ut hi"
  hi       | "<hi/>"                                    | "text bpt it ph ut hi"
  bpt      | `<bpt i="2"/><ept i="2"/>`                 | "text"
  ept      | `<ept i="2"/>`                             | "text"
  it       | `<it pos="begin"/>`                        | "text"
  ph       | "<ph/>"                                    | "text"
  ut       | "<ut/>"                                    | "text"
  sub      | "<sub/>"                                   | ""
  ude      | "<ude/>"                                   | ""
  unknown  | "<b/>"                                     | ""
  text     | "words"                                    | ""
}

test "a file passes exactly when each part is supported, and is where TMX allows it" {
  for parent in Part.all.filter(each => every_element.contains("[{each.name}]")) {
    for child in Part.all {
      var document = every_element.replace("[{parent.name}]", child.sample)
      for other in Part.all { document = document.replace("[{other.name}]", "") }
      passes = problems.exit_code(read(source.decode(document.bytes), _ => {}).problems) == 0
      expect (parent, child, passes) == (parent, child, parent.accepts.words().has(child.name))
    }
  }
}

test "a file that's cut off anywhere never passes" {
  for size in 0..example.trim_end().size {
    summary = read(source.decode(example[..size]), _ => {})
    expect problems.exit_code(summary.problems) == 1
  }
}

test "the zeros that fill an unfinished download are one mistake" {
  expect outline(memory("").trim_suffix("</body></tmx>") + "\u{0}".repeat(3)) == [
    "2:1: error: text isn't allowed in <body>",
    "2:1: error: XML doesn't allow the character U+0000, or the 2 after it",
    "2:4: error: expected </body>, but the file ends (reading stopped here)",
  ]
}

test "characters aren't checked past the place where reading stopped" {
  // This is how UTF-16 looks if it has no byte-order mark and starts with a blank line.
  expect outline("\n\u{0}<\u{0}t\u{0}m\u{0}x\u{0}") == [
    "2:1: error: XML doesn't allow the character U+0000",
    "2:1: error: expected a root element (reading stopped here)",
  ]
}

// What a crash, a bad disk or a wrong conversion leaves in a file.
table Damage | sample: Str {
  zeros      | "\u{0}\u{0}"
  controls   | "\u{1a}\u{1}\u{ffff}"
  utf16      | "<\u{0}t\u{0}u\u{0}>\u{0}\n\u{0}"
}

test "a stretch of damage gets no more problems for being longer, wherever it is" {
  unit = "<tu tuid='a'>{variant("en", "a<ph x='1'>&lt;</ph>b")}</tu>"
  document = "<?xml version='1.0'?>" + memory(unit)
  at = each(0..=document.size)
  (damage, rest) = (each(Damage.all), each("", document[at..]))
  short = outline(document[..at] + damage.sample + rest)
  long = outline(document[..at] + damage.sample.repeat(9) + rest)
  expect short.any(line => line.contains(": error: "))
  expect long.size == short.size
}

// It has each kind of markup, and mistakes of each kind that reading goes on after.
fn readable_memory(external_id: Str) -> Text {
  "<?xml version='1.0' ?><!DOCTYPE tmx {external_id} 'a\u{1}' [<!-- c --><!ENTITY e '\u{2}'>] >\r\n"
    + "<?p?><tmx version='1.4'><header creationtool='t' creationtoolversion='1'/><body>\r"
    + "<tu tuid='&lt;é'>{variant("en", "a<![CDATA[\u{3}]]>&amp; & <ept i='1'/>😀")}</tu >x\n"
    + "<tu/><é><!-- \u{4} --><?p \u{5}?></é><tu>{variant("fr", "<ph><sub>b</sub></ph>")}</tu>"
    + "</body></tmx><!-- c --><?p q?>\n"
}

fn is_stop(line: Str) -> Bool { line.ends_with(" (reading stopped here)") }

fn bytes_error(before: Str, encoding: Str) -> Text {
  lines = before.replace("\r\n", "\n").replace("\r", "\n")
  place = "{lines.count("\n") + 1}:{(lines.cut_last('\n').1 else lines).char_count() + 1}"
  "{place}: error: the bytes here aren't valid {encoding} (reading stopped here)"
}

test "undecodable bytes end the file where they are, and are the reason that's given" {
  document = readable_memory(each("SYSTEM", "PUBLIC 'p'"))
  expect not outline(document).any(line => is_stop(line))

  for at in 1..=document.size {
    if not document.is_boundary(at) { continue }
    (before, after) = (document[..at], document[at..])
    kept = outline(before).filter(line => not is_stop(line))
    for damaged in [concat([before, [0xc3]]), concat([before, [0xff], after])] {
      expect (before, outline(damaged)) == (before, kept + [bytes_error(before, "UTF-8")])
    }

    start = utf16_bytes(before)
    for damaged in [concat([start, ['a']]), concat([start, [0, 0xdc], utf16_bytes(after)])] {
      expect (before, outline(damaged)) == (before, kept + [bytes_error(before, "UTF-16")])
    }
  }
}

test "a mistake that stops the reading is still reported, with undecodable bytes right after it" {
  broken = each(
    "<?xml version='1.0' encoding='ISO-8859-1'?>",
    "<?xml version='1.0' encoding=''?>",
    "<!DOCTYPE tmx SX",
    "text",
    "<xliff>",
    "<tmx a='' a=",
    "<tmx a=1",
    "<tmx/ ",
    "<tmx><!DOC",
    "<tmx></tm>",
    "<tmx></tmy",
    "<tmx></tmxx",
    "<tmx/><![",
  )

  expect outline(broken).any(line => is_stop(line))
  expect outline(concat([broken, [0xff]])) == outline(broken)
}
