// Reads the structure of a TMX document, and passes on its translation units one at a time.
import ./markers { are_unpaired_reported }
import ./meaning { elements_named, language_in, pieces_in, seg_for }
import ./problems { Problem, Stop, are_warnings, error, keeps, unsupported, warning }
import ./segments { Segment }
import ./source { Source }
import ./tree { Element, Node }
import ./xml { Reader, Tag }
import ./xml_chars

// `number` counts every <tu> from 1. The keys of `passages` come from `language_key`.
pub data Unit { number: Int, id: Text?, passages: Map<Text, Segment> }

// The unit has this <tu>'s id and passages, and no others.
pub spec fn Unit.is_read_from(self, tu: Element) -> Bool {
  opaque
  @id == tu.tag.attributes.get("tuid")
    and are_read_from(@passages, elements_named(tu.children, "tuv"))
}

spec fn are_read_from(passages: Map<Text, Segment>, variants: [Element]) -> Bool {
  every language: Text {
    is_read_from(passages.get(language), seg_for(variants, language))
  }
}

spec fn is_read_from(segment: Segment?, seg: Element?) -> Bool {
  match (segment, seg) {
    (some(found), some(element)) => found.pieces == pieces_in(element)
    (none, none) => true
    else => false
  }
}

pub data Summary {
  unit_count: Int = 0,
  units_by_language: Map<Text, Int> = Map(),
  problems: List<Problem> = [],
  stopped_early: Bool = false,  // The file may have units that aren't counted here.
}

// Language tags ignore case.
pub fn language_key(tag: Str) -> Text { tag.trim().lower_ascii() }

// No segment that's been read has an unpaired marker without its error.
spec fn are_reported(found: [Problem]) -> Bool {
  every segments.read_segment returned segment { are_unpaired_reported(segment.markers, found) }
}

// Goes on after a mistake in the TMX. It stops at one in the XML's markup, or at bytes that
// couldn't be decoded, and then `handle` has had the units that ended before that.
pub fn read<E>(file: Source, handle: fn(Unit) fails E) -> Summary {
  claim if succeeds { are_reported(result.problems) }

  // Every problem that the reader noted is in the summary.
  claim if succeeds {
    every read_document(noted) returned _ { keeps(noted.problems, result.problems) }
  }

  claim if succeeds {
    every read_document(noted) failed _ { keeps(noted.problems, result.problems) }
  }

  // So are those that it noted in giving up, which it does after any Stop.
  claim if succeeds {
    after read_document failed _ { Reader.give_up returned _ }
  }

  claim if succeeds {
    every Reader.give_up(noted, _) returned _ { keeps(noted.problems, result.problems) }
  }

  // The units are numbered in order, from 1.
  claim before read_unit(_, _, number) { number == read_unit.calls.size + 1 }

  // A file only passes if all of it was decoded and read.
  claim if succeeds and are_warnings(result.problems) { file.is_whole and Reader.finish returned _ }

  var reader = Reader(file), summary = Summary {}
  read_document(edit reader, edit summary, handle) catch Stop(stop) {
    reader.give_up(stop)
    summary.stopped_early = true
  }

  Summary { ..summary, problems: reader.into_problems() }
}

fn read_document<E>(edit reader: Reader, edit summary: Summary, handle: fn(Unit) fails E) {
  claim keeps(old reader.problems, reader.problems), are_reported(reader.problems)
  claim if succeeds { old reader.file.is_whole and Reader.finish returned _ }

  root = reader.read_root()
  if root.name != "tmx" {
    fail Stop(error(root.offset, "expected <tmx>, but found <{root.name}>"))
  }

  check_version(edit reader, root)

  var parts = List<Str>()
  while next_child(edit reader, "tmx", ["header", "body"]) is some(tag) {
    invariant reader.seen.open is :inside(_, _)

    parts.push(tag.name)
    if tag.name == "header" {
      read_header(edit reader, tag)
    } else {
      read_body(edit reader, edit summary, handle)
    }
  }

  if parts != ["header", "body"] {
    reader.report(error(root.offset, "<tmx> needs one <header> and then one <body>"))
  }

  reader.finish()
}

fn check_version(edit reader: Reader, root: Tag) {
  match root.attributes.get("version") {
    some("1.4" | "1.4b") => {}
    some(version) => reader.report(unsupported(root.offset, "TMX {version} is read as 1.4b"))
    none => reader.report(error(root.offset, "<tmx> has no version attribute"))
  }
}

const header_attributes: List<Text> = [
  "creationtool", "creationtoolversion", "segtype", "o-tmf", "adminlang", "srclang", "datatype",
]

fn read_header(edit reader: Reader, header: Tag) {
  proved require reader.seen.is_at_start_of(header)
  claim keeps(old reader.problems, reader.problems)
  claim if succeeds { reader.seen.has_closed(old reader.seen) }

  missing = header_attributes.filter(name => not header.attributes.has(name))
  if not missing.is_empty() {
    reader.report(warning(header.offset, "<header> should have {missing.join(", ")}"))
  }

  while next_child(edit reader, "header", ["note", "prop", "ude"]) is some(tag) {
    invariant reader.seen.open.is_level_with(old reader.seen.open)

    if tag.name == "ude" {
      message = "the characters that <ude> defines are neither checked nor replaced"
      reader.report(unsupported(tag.offset, message))
      reader.skip_element()
    } else {
      skip_annotation(edit reader, tag)
    }
  }
}

spec fn are_read(tus: [Element], count_before: Int, count_after: Int) -> Bool {
  read_unit.calls.size == tus.size
    and count_after == count_before + tus.size
    and every read_unit returned unit {
      count_before < unit.number <= count_after
        and unit.is_read_from(tus[unit.number - count_before - 1])
    }
}

fn read_body<E>(edit reader: Reader, edit summary: Summary, handle: fn(Unit) fails E) {
  proved require reader.seen.open is :inside(_, _) and reader.seen.children().size == 0
  claim keeps(old reader.problems, reader.problems), are_reported(reader.problems)
  claim if succeeds { reader.seen.has_closed(old reader.seen) }

  // Each <tu> of the body is read once and in order, and its number is its place.
  claim if succeeds {
    reader.seen.closed is some(body)
      and are_read(elements_named(body.children, "tu"), old summary.unit_count, summary.unit_count)
  }

  while next_child(edit reader, "body", ["tu"]) is some(tag) {
    invariant reader.seen.open.is_level_with(old reader.seen.open)
    invariant are_reported(reader.problems)
    invariant are_read(
      elements_named(reader.seen.children(), "tu"),
      old summary.unit_count,
      summary.unit_count,
    )

    unit = read_unit(edit reader, tag, summary.unit_count + 1)
    summary.unit_count += 1
    for language, _ in unit.passages { summary.units_by_language.increment(language) }
    handle(unit)
  }
}

fn read_unit(edit reader: Reader, tu: Tag, number: Int) -> Unit {
  proved require reader.seen.is_at_start_of(tu)
  claim keeps(old reader.problems, reader.problems), are_reported(reader.problems)
  claim if succeeds {
    reader.seen.has_closed(old reader.seen)
      and reader.seen.closed is some(element)
      and result.is_read_from(element)
      and result.number == number
  }

  first_problem = reader.problems.size
  var passages = Map<Text, Segment>(), has_variant = false
  while next_child(edit reader, "tu", ["note", "prop", "tuv"]) is some(tag) {
    invariant reader.seen.open.is_level_with(old reader.seen.open)
    invariant are_read_from(passages, elements_named(reader.seen.children(), "tuv"))

    spec variants = elements_named(reader.seen.parent_children(), "tuv")
    if tag.name == "tuv" {
      has_variant = true
      read_variant(edit reader, tag, edit passages, proof_only(variants))
    } else {
      skip_annotation(edit reader, tag)
    }
  }

  if not has_variant { reader.report(error(tu.offset, "<tu> has no <tuv>")) }
  if reader.problems.size > first_problem { reader.prefix_problems(first_problem, "unit {number}") }
  Unit { number, id: tu.attributes.get("tuid"), passages }
}

fn read_variant(
  edit reader: Reader,
  tuv: Tag,
  edit passages: Map<Text, Segment>,
  earlier: ProofOnly<List<Element>>,
) {
  proved require reader.seen.is_at_start_of(tuv), are_read_from(passages, earlier)
  claim keeps(old reader.problems, reader.problems), are_reported(reader.problems)
  claim if succeeds {
    reader.seen.has_closed(old reader.seen)
      and reader.seen.closed is some(element)
      and are_read_from(passages, earlier + [element])
  }

  language = language_of(edit reader, tuv)
  var segment: Segment? = none
  while next_child(edit reader, "tuv", ["note", "prop", "seg"]) is some(tag) {
    invariant reader.seen.open.is_level_with(old reader.seen.open)
    invariant is_read_from(segment, elements_named(reader.seen.children(), "seg").first())

    if tag.name != "seg" {
      skip_annotation(edit reader, tag)
    } else if segment is none {
      segment = segments.read_segment(edit reader)
    } else {
      reader.report(error(tag.offset, "<tuv> has another <seg>, which is left out"))
      reader.skip_element()
    }
  }

  passage = take segment else return reader.report(error(tuv.offset, "<tuv> has no <seg>"))
  key = language else return
  if passages.has(key) {
    reader.report(warning(tuv.offset, "only the unit's first {key} variant is printed"))
  } else {
    passages[key] = passage
  }
}

fn language_of(edit reader: Reader, tuv: Tag) -> Text? {
  claim keeps(old reader.problems, reader.problems), identical(reader.seen, old reader.seen)
  claim match result {
    some(key) => language_in(tuv) == some(key.bytes)
    none => language_in(tuv) is none
  }

  if tuv.attributes.get("xml:lang") is some(tag) and not tag.is_blank() { return language_key(tag) }
  if tuv.attributes.get("lang") is some(tag) and not tag.is_blank() {
    reader.report(warning(tuv.offset, "lang is deprecated, and is read as xml:lang"))
    return language_key(tag)
  }

  reader.report(error(tuv.offset, "<tuv> has no xml:lang"))
  none
}

// A <note> or a <prop> holds only text.
fn skip_annotation(edit reader: Reader, annotation: Tag) {
  proved require reader.seen.is_at_start_of(annotation)
  claim keeps(old reader.problems, reader.problems)
  claim if succeeds { reader.seen.has_closed(old reader.seen) }

  while reader.next() is some(content) {
    invariant reader.seen.open.is_level_with(old reader.seen.open)

    if content is :element(tag) { reader.reject(tag, annotation.name) }
  }
}

// Returns the next child that has one of these names, or none at the parent's end. Reports and
// skips any other element, and any text.
fn next_child(edit reader: Reader, parent: Str, names: [Str]) -> Tag? {
  claim keeps(old reader.problems, reader.problems)
  proved require reader.seen.open is :inside(_, _)

  // It passes over no child that has one of the names.
  claim if succeeds {
    match result {
      some(tag) => names.has(tag.name)
        and reader.seen.is_at_start_of(tag)
        and reader.seen.open is :inside(_, outer)
        and outer.is_level_with(old reader.seen.open)
        and has_no_more(reader.seen.parent_children(), (old reader.seen).children(), names)
      none => reader.seen.has_closed(old reader.seen)
        and reader.seen.closed is some(element)
        and has_no_more(element.children, (old reader.seen).children(), names)
    }
  }

  loop {
    invariant reader.seen.open.is_level_with(old reader.seen.open)
    invariant has_no_more(reader.seen.children(), (old reader.seen).children(), names)

    match take (try reader.next()) {
      :element(tag) => {
        if names.has(tag.name) { return tag }
        reader.reject(tag, parent)
      }
      :text(text, offset) => if not text.trim_chars(xml_chars.spaces).is_empty() {
        reader.report(error(offset, "text isn't allowed in <{parent}>"))
      }
    }
  }
}

spec fn has_no_more(children: [Node], earlier: [Node], names: [Str]) -> Bool {
  every name in names {
    identical(elements_named(children, name), elements_named(earlier, name))
  }
}
