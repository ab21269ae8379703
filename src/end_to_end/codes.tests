// Showing native codes with --codes.
import server/scenarios { CommandResult, run_command }
import ../main { with_tool }
import ../samples { bold, en_fr, memory, ph, tagged, variant }

test "--codes prints each code in its own marker, on its own side" with scenarios {
  (count, line_break) = (ph(3, `{0}`), ph(1, "&lt;br/&gt;"))
  input = memory(
    en_fr(
      "Open the {bold("red")} {tagged("i", "folder", x: 2, i: 2)} {count}",
      "Ouvrez le {tagged("em", "dossier", x: 2)} {count} {tagged("strong", "rouge", i: 2)}",
    ) + "<tu>{variant("en", "One{line_break}Two")}</tu>"
  )

  with_tool(() => {
    expect run_command("show - en fr --tsv --codes", input) == CommandResult {
      stdout: "unit\ttuid\ten\tfr\n"
        + "1\t\tOpen the ⟦1=<b>⟧red⟦/1=</b>⟧ ⟦2=<i>⟧folder⟦/2=</i>⟧ ⟦3/=\{0}⟧\t"
        + "Ouvrez le ⟦2=<em>⟧dossier⟦/2=</em>⟧ ⟦3/=\{0}⟧ ⟦1=<strong>⟧rouge⟦/1=</strong>⟧\n"
        + "2\t\tOne⟦1/=<br/>⟧Two\t⟦missing⟧\n",
    }
  })
}

test "every form takes its code in the same place, unless it has none" with scenarios {
  input = memory(
    en_fr(
      `<it pos="begin" x="3">&lt;i&gt;</it>Hello <ph>%s</ph>`,
      `Bonjour <ut>%s</ut><it pos="end" x="4">&lt;/i&gt;</it>`,
    )
      + en_fr(
        `<hi x="1">Save <ph x="2">{n}</ph></hi><ph x="3"/>`,
        `<bpt i="1" x="1">{\b </bpt>Garder<ept i="1"></ept>`
          + ph(3, `<![CDATA[<a href="a&amp;b">]]>`),
      )
  )

  with_tool(() => {
    expect run_command("show - en fr --codes --tsv", input) == CommandResult {
      stdout: "unit\ttuid\ten\tfr\n"
        + "1\t\t⟦3…=<i>⟧Hello ⟦L#1/=%s⟧\tBonjour ⟦R#1/=%s⟧⟦…/4=</i>⟧\n"
        + "2\t\t⟦1⟧Save ⟦2/=\{n}⟧⟦/1⟧⟦3/⟧\t⟦1=\{\\b ⟧Garder⟦/1⟧⟦3/=<a href=\"a&amp;b\">⟧\n",
    }
  })
}

test "a marker without its partner shows its code, and keeps its error" with scenarios {
  input = memory(en_fr(`<bpt i="1" x="1">&lt;b&gt;</bpt>Bold`, `Gras<ept i="1">&lt;/b&gt;</ept>`))
  with_tool(() => {
    expect run_command("show - en fr --tsv --codes", input) == CommandResult {
      exit_code: 1,
      stdout: "unit\ttuid\ten\tfr\n1\t\t⟦1 unclosed=<b>⟧Bold\tGras⟦/? unopened=</b>⟧\n",
      stderr: "-:2:29: error: unit 1: <bpt i=\"1\"> has no <ept> after it in its segment\n"
        + "-:2:105: error: unit 1: <ept i=\"1\"> has no open <bpt> before it in its segment\n",
    }
  })
}

test "a code is joined around its subflow" with scenarios {
  image = ph(1, `&lt;img alt="<sub>A cat</sub>"/&gt;`)
  input = memory(en_fr("See {image}", "Voir {ph(1, "<sub>Un chat</sub>")}"))
  with_tool(() => {
    expect run_command("show - en fr --tsv --codes", input) == CommandResult {
      exit_code: 3,
      stdout: "unit\ttuid\ten\tfr\n"
        + "1\t\tSee ⟦1/=<img alt=\"\"/>⟧⟦subflow omitted⟧\tVoir ⟦1/⟧⟦subflow omitted⟧\n",
      stderr: "-:2:56: unsupported: unit 1: the subflow in <sub> is neither checked nor printed\n"
        + "-:2:134: unsupported: unit 1: the subflow in <sub> is neither checked nor printed\n",
    }
  })
}

test "codes play no part in a state, and a warning doesn't give them" with scenarios {
  (first, second) = (ph(1, `{0}`), ph(2, `{1}`))
  input = memory(
    en_fr(bold("Stop"), tagged("strong", "Arrêt")) + en_fr("{first} of {second}", "{first} sur")
  )

  with_tool(() => {
    expect run_command("show - en fr --tsv --codes --only mismatched", input) == CommandResult {
      stdout: "unit\ttuid\ten\tfr\n2\t\t⟦1/=\{0}⟧ of ⟦2/=\{1}⟧\t⟦1/=\{0}⟧ sur\n",
      stderr: "-:3:51: warning: unit 2: ⟦2/⟧ has no match in fr\ntmx: 1 of 2 units shown\n",
    }
  })
}

test "codes aren't searched, even when they're shown" with scenarios {
  (name, first) = (ph(1, `{name}`), ph(1, `{0}`))
  input = memory(en_fr("Hello {name}", "Bonjour {name}") + en_fr("Name: {first}", "Nom : {first}"))
  with_tool(() => {
    expect run_command("show - en fr --tsv --codes --find name", input) == CommandResult {
      stdout: "unit\ttuid\ten\tfr\n2\t\tName: ⟦1/=\{0}⟧\tNom : ⟦1/=\{0}⟧\n",
      stderr: "tmx: 1 of 2 units shown\n",
    }
  })
}
