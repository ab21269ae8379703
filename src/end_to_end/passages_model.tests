// Compares the passages that `show` prints, with and without --codes, with those of a plain model.
import server/scenarios { run_command }
import ../main { with_tool }
import ../samples { memory, variant }

// The model has few values of each kind, so that they often meet.
type Number = Int where 1 <= it <= 3
type Language = en | fr | de

type Token =
  | words(Words)
  | bpt(i: Number, x: Number, Code)
  | ept(i: Number, Code)
  | ph(x: Number, Code)

data ModelVariant { language: Language, tokens: List<Token> }

table Words | written: Str          | printed: Str {
  spaced    | "  a "                | "  a "
  escaped   | "&lt;é&amp;&#x1F600;" | "<é&😀"
  cdata     | "<![CDATA[<ph/> ]]>"  | "<ph/> "
  controls  | "\t\r\n"              | `⟦\t⟧⟦\n⟧`
}

// `printed` is what --codes adds to the marker.
table Code | written: Str        | printed: Str {
  empty    | ""                  | ""
  tag      | "&lt;b>"            | "=<b>"
  format   | "%s"                | "=%s"
  spaced   | " a <![CDATA[&]]> " | "= a & "
  controls | "\t⟧\r\n"           | `=⟦\t⟧⟦\u27E7⟧⟦\n⟧`
}

fn Token.written(self) -> Text {
  match self {
    :words(words) => words.written
    :bpt(i, x, code) => "<bpt i='{i}' x='{x}'>{code.written}</bpt>"
    :ept(i, code) => "<ept i='{i}'>{code.written}</ept>"
    :ph(x, code) => "<ph x='{x}'>{code.written}</ph>"
  }
}

fn Token.has_i(self, wanted: Int) -> Bool { (self is :bpt(i, _, _) | :ept(i, _)) and i == wanted }

fn model_passage(tokens: [Token], with_codes: Bool) -> Text {
  var printed = ""
  for at, token in tokens {
    suffix = match token {
      :bpt(_, _, code) | :ept(_, code) | :ph(_, code) if with_codes => code.printed
      else => ""
    }

    printed.add(match token {
      :words(words) => "{words.printed}"
      :ph(x, _) => "⟦{x}/{suffix}⟧"
      :bpt(i, x, _) => match tokens[at + 1..].first_where(later => later.has_i(i)) {
        some(:ept(_, _)) => "⟦{x}{suffix}⟧"
        else => "⟦{x} unclosed{suffix}⟧"
      }
      :ept(i, _) => match tokens[..at].last_where(earlier => earlier.has_i(i)) {
        some(:bpt(_, x, _)) => "⟦/{x}{suffix}⟧"
        else => "⟦/? unopened{suffix}⟧"
      }
    })
  }

  printed
}

fn model_cell(unit: [ModelVariant], language: Language, with_codes: Bool) -> Text {
  found = unit.first_where(each => each.language == language) else return "⟦missing⟧"
  model_passage(found.tokens, with_codes)
}

test "show agrees with a plain model" (units: List<List<ModelVariant>>) with scenarios {
  with_codes = each(false, true)
  var body = "", expected = "unit\ttuid\ten\tfr\n", unpaired_count = 0
  for at, unit in units {
    body.add("<tu>")
    for each in unit {
      body.add(variant(each.language.name, each.tokens.map(token => token.written()).join("")))
      unpaired_count += model_passage(each.tokens, with_codes).count(" un")
    }

    body.add("</tu>")
    (left, right) = (model_cell(unit, :en, with_codes), model_cell(unit, :fr, with_codes))
    expected.add("{at + 1}\t\t{left}\t{right}\n")
  }

  with_tool(() => {
    result =
      run_command("show - en fr --tsv{if with_codes { " --codes" } else { "" }}", memory(body))
    expect result.stdout == expected
    expect result.stderr.count("it in its segment") == unpaired_count
    if unpaired_count > 0 { expect result.exit_code == 1 }
  })
}
