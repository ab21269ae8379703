// Compares --find, --in and --only with a plain model. The program counts the markers of each kind,
// but the model matches them off one by one, as README.md describes under "Picking out units".
import server/scenarios { CommandResult, run_command }
import ../main { with_tool }
import ../samples { memory }
import ../states { State }

type Language = en | fr
type Link = one | two | absent
type Part = letters(Letters) | marker(Shape, Link)
data ModelUnit { en: List<Part>?, fr: List<Part>? }

// `folded` has one letter for each that a search can tell apart.
table Letters | written: Str  | folded: Str {
  plain       | "e"           | "e"
  composed    | "&#xC9;"      | "1"
  decomposed  | "e&#x301;"    | "1"
  sharp       | "&#xDF;"      | "ss"
  space       | " "           | " "
  wide        | "&#xA0;&#10;" | " "
}

table Query | typed: Str  | folded: Str {
  plain     | "E"         | "e"
  accented  | "é"         | "1"
  joined    | "Se"        | "se"
  spaced    | "s \u{a0}e" | "s e"
  untrimmed | "e "        | "e "
}

// X stands for the x attribute, I for an i of its own, and N for the label. A shape with no `form`
// lacks its partner.
table Shape | written: Str                 | form: Str    | printed: Str {
  bpt       | "<bpt i='I' X/><ept i='I'/>" | "pair"       | "⟦N⟧"
  hi        | "<hi X></hi>"                | "pair"       | "⟦N⟧"
  ph        | "<ph X>e</ph>"               | "standalone" | "⟦N/⟧"
  ut        | "<ut X/>"                    | "standalone" | "⟦N/⟧"
  begins    | "<it pos='begin' X/>"        | "begins"     | "⟦N…⟧"
  ends      | "<it pos='end' X/>"          | "ends"       | "⟦…/N⟧"
  unclosed  | "<bpt i='I' X/>"             | ""           | ""
}

fn written_parts(parts: [Part]) -> Text {
  var content = ""
  for at, part in parts {
    content.add(match part {
      :letters(letters) => "{letters.written}"
      :marker(shape, link) => shape.written
        .replace("I", "{at}")
        .replace("X", if link == :absent { "" } else { "x='{Int(link) + 1}'" })
    })
  }

  content
}

fn model_finds(passage: List<Part>?, query: Query) -> Bool {
  parts = passage else return false
  var text = parts.map(part => if part is :letters(each) { each.folded } else { "" }).join("")
  while text.contains("  ") { text = text.replace("  ", " ") }
  text.contains(query.folded)
}

fn model_left_over(own: [Part], other: [Part]) -> List<Int> {
  var taken = Set<Int>(), left_over = List<Int>()
  for at, part in own {
    :marker(shape, link) = part else continue
    var is_matched = false
    for index, candidate in other {
      :marker(other_shape, other_link) = candidate else continue
      if shape.form != "" and other_shape.form == shape.form and other_link == link {
        is_matched = is_matched or taken.add(index)
      }
    }

    if not is_matched { left_over.push(at) }
  }

  left_over
}

fn model_state(unit: ModelUnit) -> State {
  (some(en), some(fr)) = (unit.en, unit.fr) else return :untranslated
  if [en, fr].any(parts => parts.all(part => part is :letters(:space | :wide))) {
    return :untranslated
  }

  if model_left_over(en, fr) == [] and model_left_over(fr, en) == [] {
    :matched
  } else {
    :mismatched
  }
}

// Each passage starts a line, and is all in ASCII.
fn model_warnings(unit: ModelUnit, number: Int, language: Language) -> List<Text> {
  (some(en), some(fr)) = (unit.en, unit.fr) else return []
  (own, other, line, side, other_name) = if language == :en {
    (en, fr, 2 * number + 1, "L", "fr")
  } else {
    (fr, en, 2 * number + 2, "R", "en")
  }

  model_left_over(own, other).filter_map(at => {
    :marker(shape, link) = own[at] else return none
    if shape == :unclosed { return none }
    unlinked = own[..at + 1].count(part => part is :marker(_, :absent))
    label = if link == :absent { "{side}#{unlinked}" } else { "{Int(link) + 1}" }
    place = "-:{line}:{written_parts(own[..at]).size + 2}"
    some(
      "{place}: warning: unit {number}: {shape.printed.replace("N", label)} has no match in {other_name}"
    )
  })
}

fn written_passage(passage: List<Part>?, language: Str) -> Text {
  parts = passage else return "\n"
  "<tuv xml:lang='{language}'><seg\n>{written_parts(parts)}</seg></tuv>"
}

test "the options only leave out what a plain model does" (
  units: List<ModelUnit>,
  query: Query?,
  is_in_french: Bool,
) with scenarios {
  state: State? = each(none, some(State.untranslated), some(State.mismatched), some(State.matched))
  if state is none and query is none { return }
  var options = ""
  if state is some(only) { options.add(" --only {only.name}") }
  if query is some(phrase) { options.add(" --find '{phrase.typed}'") }
  if query is not none and is_in_french { options.add(" --in FR") }

  var body = "", kept = List<Int>(), warnings = List<Text>()
  for at, unit in units {
    body.add("<tu>{written_passage(unit.en, "en")}{written_passage(unit.fr, "fr")}</tu>")
    if state is some(only) and model_state(unit) != only { continue }
    if query is some(phrase) and not model_finds(unit.fr, phrase) {
      if is_in_french or not model_finds(unit.en, phrase) { continue }
    }

    kept.push(at + 1)
    if state == :mismatched {
      warnings += model_warnings(unit, at + 1, :en) + model_warnings(unit, at + 1, :fr)
    }
  }

  with_tool(() => {
    whole = run_command("show - en fr --tsv", memory(body))
    picked = run_command("show - en fr --tsv{options}", memory(body))
    rows = whole.stdout.lines()
    expect picked.stdout.lines() == [rows[0]] + kept.map(number => rows[number])
    expect picked.exit_code == whole.exit_code

    messages = picked.stderr.lines()
    expect messages.filter(line => line.contains("no match")).join("\n") == warnings.join("\n")
    expect messages.filter(line => not line.contains("no match")).join("\n")
      == "{whole.stderr}tmx: {kept.size} of {units.size} units shown"

    // --codes adds the one code that these markers have, and changes nothing else.
    coded = run_command("show - en fr --tsv{options} --codes", memory(body))
    expect CommandResult { ..coded, stdout: coded.stdout.replace("/=e⟧", "/⟧") } == picked
  })
}
