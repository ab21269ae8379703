// These tests run the real main on a simulated machine.
import server/scenarios { CommandResult, run_command }
import ./samples { bold, en_fr, example, memory, utf16, variant }

pub fn with_tool(scene: fn()) {
  scenarios.run(main, autostart: false, files: [("editor.tmx", example)], scene)
}

test "check lists a valid file's languages" with scenarios {
  stdout = "en: 4 units\nfr: 3 units\nja: 2 units\n"
    + "4 units in all, 0 errors, 0 unsupported, 0 warnings\n"
  with_tool(() => {
    expect run_command("check editor.tmx") == CommandResult { stdout }
    expect run_command("check -", input: example) == CommandResult { stdout }
  })
}

test "check exits with 1 for an error, and says where it is" with scenarios {
  input = memory("<tu>{variant("en", "a<bpt i='1'/>b")}</tu>")
  with_tool(() => {
    expect run_command("check -", input) == CommandResult {
      exit_code: 1,
      stdout: "en: 1 unit\n1 unit in all, 1 error, 0 unsupported, 0 warnings\n",
      stderr: "-:2:30: error: unit 1: <bpt i=\"1\"> has no <ept> after it in its segment\n",
    }
  })
}

test "check exits with 3 if it left something out, and with 0 for a DOCTYPE" with scenarios {
  with_tool(() => {
    subflow = memory("<tu>{variant("en", "<ph><sub>a</sub></ph>")}</tu>")
    expect run_command("check -", subflow).exit_code == 3
    expect run_command("check -", "<!DOCTYPE tmx SYSTEM 'tmx14.dtd'>{memory("")}")
      == CommandResult {
        stdout: "0 units in all, 0 errors, 0 unsupported, 1 warning\n",
        stderr: "-:1:1: warning: DTD validation is unsupported, so the DOCTYPE is ignored\n",
      }
  })
}

test "show prints each unit's passages side by side" with scenarios {
  stdout = [
    `en                           │ fr`,
    `── 1 (reordered) ───────────────────────────────────────────`,
    `"Open the ⟦1⟧red⟦/1⟧ "       │ "Ouvrez le ⟦2⟧dossier⟦/2⟧ "`,
    `"⟦2⟧folder⟦/2⟧."             │ "⟦1⟧rouge⟦/1⟧."`,
    `── 2 (untranslated) ────────────────────────────────────────`,
    `"Save & close"               │ ⟦missing⟧`,
    `── 3 (overlapping) ─────────────────────────────────────────`,
    `"⟦1⟧Bold, ⟦2⟧both,⟦/1⟧ "     │ "⟦1⟧Gras, ⟦2⟧les deux,⟦/1⟧ "`,
    `"italic⟦/2⟧"                 │ "italique⟦/2⟧"`,
    `── 4 ───────────────────────────────────────────────────────`,
    `"  Files left:  ⟦1/⟧⟦\n⟧"    │ "  Fichiers restants :  "`,
    `"Keep going? "               │ "⟦1/⟧⟦\n⟧"`,
    `                             │ "Continuer ? "`,
    "",
  ].join("\n")

  with_tool(() => {
    expect run_command("show editor.tmx EN fr -w 60") == CommandResult { stdout }
    expect run_command("show editor.tmx en fr") == run_command("show editor.tmx en fr -w 100")
    expect run_command("show editor.tmx en fr -w 19").exit_code == 2
  })
}

test "show goes on past an error, and reports one in any language" with scenarios {
  input = memory(
    "<tu>{variant("ja", "日本語の文")}{variant("de", "<ept i='1'/>")}</tu>"
      + "<tu>{variant("en", "")}</tu>"
  )

  with_tool(() => {
    expect run_command("show - ja en -w 23", input) == CommandResult {
      exit_code: 1,
      stdout: [
        `ja         │ en`,
        `── 1 ──────────────────`,
        `"日本語の" │ ⟦missing⟧`,
        `"文"       │`,
        `── 2 ──────────────────`,
        `⟦missing⟧  │ ""`,
        "",
      ].join("\n"),
      stderr: "-:2:70: error: unit 1: <ept i=\"1\"> has no open <bpt> before it in its segment\n",
    }
  })
}

test "a language that no unit has is pointed out" with scenarios {
  with_tool(() => {
    result = run_command("show editor.tmx en-US fr")
    expect result.exit_code == 2
    expect result.stderr == "tmx: no unit has en-us; the file's languages are en, fr, ja\n"
    expect run_command("show - en fr", memory("")).exit_code == 0
  })
}

test "a missing language hides neither a problem nor an error's exit code" with scenarios {
  with_tool(() => {
    broken = run_command("show - en fr", memory("<tu>{variant("en", "<ept i='1'/>")}</tu>"))
    expect broken.exit_code == 1 and broken.stderr.lines().size == 2

    subflow = memory("<tu>{variant("en", "<ph><sub/></ph>")}</tu>")
    expect run_command("show - en en", subflow).exit_code == 3
    partial = run_command("show - en fr", subflow)
    expect partial.exit_code == 2 and partial.stderr.contains("unsupported: unit 1: the subflow")
  })
}

test "nothing in a file reaches the terminal as a control character" with scenarios {
  attack = "\u{9b}2J\u{1b}[2J\u{202e}"
  content = "{attack}<ph x='{attack}'/><bpt i='{attack}'/><ph>{attack}</ph>"
  input = memory("<tu tuid='{attack}'>{variant("en", content)}{variant(attack, "")}</tu>")
  with_tool(() => {
    result = run_command(each("check -", "show - en fr", "show - en fr --codes"), input)
    printed = result.stdout + result.stderr
    expect printed.char_list().all(char => char == '\n' or not char.is_unsafe_to_print())
  })
}

test "an attribute can't add a row, a field or a message" with scenarios {
  input = memory("<tu tuid='a&#9;b&#10;2'>{variant("e&#10;n", "<ph x='1&#10;2'/>")}</tu>")
  with_tool(() => {
    expect run_command("show - en en --tsv", input) == CommandResult {
      exit_code: 2,
      stdout: "unit\ttuid\ten\ten\n1\ta⟦\\t⟧b⟦\\n⟧2\t⟦missing⟧\t⟦missing⟧\n",
      stderr: "-:2:54: warning: unit 1: x=\"1⟦\\n⟧2\" should be a number\n"
        + "tmx: no unit has en; the file's languages are e⟦\\n⟧n\n",
    }
  })
}

test "--tsv prints each unit on one line" with scenarios {
  stdout = "unit\ttuid\tja\ten\n"
    + "1\treordered\t⟦1⟧赤い⟦/1⟧⟦2⟧フォルダー⟦/2⟧を開いてください。\t"
    + "Open the ⟦1⟧red⟦/1⟧ ⟦2⟧folder⟦/2⟧.\n"
    + "2\tuntranslated\t保存して閉じる\tSave & close\n"
    + "3\toverlapping\t⟦missing⟧\t⟦1⟧Bold, ⟦2⟧both,⟦/1⟧ italic⟦/2⟧\n"
    + "4\t\t⟦missing⟧\t  Files left:  ⟦1/⟧⟦\\n⟧Keep going? \n"

  with_tool(() => {
    expect run_command("show editor.tmx ja en --tsv") == CommandResult { stdout }
    expect run_command("show editor.tmx ja en --tsv -w 80").exit_code == 2
  })
}

test "--tsv spells out a quote that would begin a field, and no other" with scenarios {
  input = memory(
    en_fr(`"Hello, he said`, "« Bonjour, dit-il")
      + en_fr(`<ph x="1">{0}</ph>"two"`, `"deux" "`)
      + en_fr(`and left."`, ` "et il partit`, "&quot;end&quot;")
  )

  stdout = "unit\ttuid\ten\tfr\n"
    + "1\t\t⟦\\u0022⟧Hello, he said\t« Bonjour, dit-il\n"
    + "2\t\t⟦1/⟧\"two\"\t⟦\\u0022⟧deux\" \"\n"
    + "3\t⟦\\u0022⟧end\"\tand left.\"\t \"et il partit\n"

  with_tool(() => {
    expect run_command("show - en fr --tsv", input) == CommandResult { stdout }
    expect not run_command("show - en fr", input).stdout.contains("u0022")
  })
}

test "a language isn't said to be absent from a file that wasn't read to its end" with scenarios {
  input = memory("<tu>{variant("en", "a")}</tu>\n<tu></tuv>\n<tu>{variant("fr", "b")}</tu>")
  stop = "-:3:5: error: expected </tu>, but found </tuv> (reading stopped here)\n"
  with_tool(() => {
    expect run_command("show - en fr", input).stderr
      == stop + "tmx: no unit that was read has fr; their languages are en\n"
    expect run_command("check -", input).stdout
      == "en: 1 unit\n1 unit before reading stopped, 1 error, 0 unsupported, 0 warnings\n"
  })
}

test "a download that's cut inside a character prints the units before the cut" with scenarios {
  start = memory(en_fr("one", "un") + en_fr("two", "deux")).trim_suffix("</body></tmx>")
    + "<tu><tuv xml:lang='fr'><seg>caf"
  (input, encoding) =
    each((concat([start, [0xc3]]), "UTF-8"), (concat([utf16(start), [0xe9]]), "UTF-16"))

  stderr = "-:4:32: error: the bytes here aren't valid {encoding} (reading stopped here)\n"
  with_tool(() => {
    expect run_command("show - en fr --tsv", input) == CommandResult {
      exit_code: 1,
      stdout: "unit\ttuid\ten\tfr\n1\t\tone\tun\n2\t\ttwo\tdeux\n",
      stderr,
    }

    expect run_command("check -", input) == CommandResult {
      exit_code: 1,
      stdout: "en: 2 units\nfr: 2 units\n"
        + "2 units before reading stopped, 1 error, 0 unsupported, 0 warnings\n",
      stderr,
    }
  })
}

test "a stray byte after </tmx> hides no unit, and doesn't pass" with scenarios {
  input = concat([memory(en_fr("one", "un")), [0xff]])
  with_tool(() => {
    expect run_command("check -", input) == CommandResult {
      exit_code: 1,
      stdout: "en: 1 unit\nfr: 1 unit\n"
        + "1 unit before reading stopped, 1 error, 0 unsupported, 0 warnings\n",
      stderr: "-:3:14: error: the bytes here aren't valid UTF-8 (reading stopped here)\n",
    }
  })
}

test "a warning's marker is the only part of it that isn't escaped" with scenarios {
  language = "⟦1⟧\u{202e}"
  input = memory("<tu>{variant(language, "a")}{variant("en", "\n<ph x='⟧\u{9b}'/>")}</tu>")
  with_tool(() => {
    expect run_command("show - en {language} --only mismatched", input).stderr.lines() == [
      `-:3:1: warning: unit 1: x="⟦\u27E7⟧⟦\u009B⟧" should be a number`,
      `-:3:1: warning: unit 1: ⟦%E2%9F%A7%C2%9B/⟧ has no match in ⟦\u27E6⟧1⟦\u27E7⟧⟦\u202E⟧`,
      "tmx: 1 of 1 units shown",
    ]
  })
}

// A standalone marker.
fn ph(x: Int, code: Str) -> Text { "<ph x='{x}'>{code}</ph>" }

// A pair whose codes are an HTML element's tags.
fn tagged(name: Str, content: Str, x: Int = 1, i: Int = 1) -> Text {
  "<bpt i='{i}' x='{x}'>&lt;{name}&gt;</bpt>{content}<ept i='{i}'>&lt;/{name}&gt;</ept>"
}

test "--codes prints each code in its own marker, on its own side" with scenarios {
  (count, line_break) = (ph(3, `{0}`), ph(1, "&lt;br/&gt;"))
  input = memory(
    en_fr(
      "Open the {bold("red")} {tagged("i", "folder", x: 2, i: 2)} {count}",
      "Ouvrez le {tagged("em", "dossier", x: 2)} {count} {tagged("strong", "rouge", i: 2)}",
    ) + "<tu>{variant("en", "One{line_break}Two")}</tu>"
  )

  with_tool(() => {
    expect run_command("show - en fr --tsv --codes", input) == CommandResult {
      stdout: "unit\ttuid\ten\tfr\n"
        + "1\t\tOpen the ⟦1=<b>⟧red⟦/1=</b>⟧ ⟦2=<i>⟧folder⟦/2=</i>⟧ ⟦3/=\{0}⟧\t"
        + "Ouvrez le ⟦2=<em>⟧dossier⟦/2=</em>⟧ ⟦3/=\{0}⟧ ⟦1=<strong>⟧rouge⟦/1=</strong>⟧\n"
        + "2\t\tOne⟦1/=<br/>⟧Two\t⟦missing⟧\n",
    }
  })
}

test "every form takes its code in the same place, unless it has none" with scenarios {
  input = memory(
    en_fr(
      `<it pos="begin" x="3">&lt;i&gt;</it>Hello <ph>%s</ph>`,
      `Bonjour <ut>%s</ut><it pos="end" x="4">&lt;/i&gt;</it>`,
    )
      + en_fr(
        `<hi x="1">Save <ph x="2">{n}</ph></hi><ph x="3"/>`,
        `<bpt i="1" x="1">{\b </bpt>Garder<ept i="1"></ept>`
          + ph(3, `<![CDATA[<a href="a&amp;b">]]>`),
      )
  )

  with_tool(() => {
    expect run_command("show - en fr --codes --tsv", input) == CommandResult {
      stdout: "unit\ttuid\ten\tfr\n"
        + "1\t\t⟦3…=<i>⟧Hello ⟦L#1/=%s⟧\tBonjour ⟦R#1/=%s⟧⟦…/4=</i>⟧\n"
        + "2\t\t⟦1⟧Save ⟦2/=\{n}⟧⟦/1⟧⟦3/⟧\t⟦1=\{\\b ⟧Garder⟦/1⟧⟦3/=<a href=\"a&amp;b\">⟧\n",
    }
  })
}

test "a marker without its partner shows its code, and keeps its error" with scenarios {
  input = memory(en_fr(`<bpt i="1" x="1">&lt;b&gt;</bpt>Bold`, `Gras<ept i="1">&lt;/b&gt;</ept>`))
  with_tool(() => {
    expect run_command("show - en fr --tsv --codes", input) == CommandResult {
      exit_code: 1,
      stdout: "unit\ttuid\ten\tfr\n1\t\t⟦1 unclosed=<b>⟧Bold\tGras⟦/? unopened=</b>⟧\n",
      stderr: "-:2:29: error: unit 1: <bpt i=\"1\"> has no <ept> after it in its segment\n"
        + "-:2:105: error: unit 1: <ept i=\"1\"> has no open <bpt> before it in its segment\n",
    }
  })
}

test "a code is joined around its subflow" with scenarios {
  image = ph(1, `&lt;img alt="<sub>A cat</sub>"/&gt;`)
  input = memory(en_fr("See {image}", "Voir {ph(1, "<sub>Un chat</sub>")}"))
  with_tool(() => {
    expect run_command("show - en fr --tsv --codes", input) == CommandResult {
      exit_code: 3,
      stdout: "unit\ttuid\ten\tfr\n"
        + "1\t\tSee ⟦1/=<img alt=\"\"/>⟧⟦subflow omitted⟧\tVoir ⟦1/⟧⟦subflow omitted⟧\n",
      stderr: "-:2:56: unsupported: unit 1: the subflow in <sub> is neither checked nor printed\n"
        + "-:2:134: unsupported: unit 1: the subflow in <sub> is neither checked nor printed\n",
    }
  })
}

test "a marker with its code wraps as any marker does" with scenarios {
  input = memory(en_fr("Please press {bold("OK")}", "{bold("OK")} ici"))
  stdout = [
    `en                           │ fr`,
    `── 1 ───────────────────────────────────────────────────────`,
    `"Please press "              │ "⟦1=<b>⟧OK⟦/1=</b>⟧ ici"`,
    `"⟦1=<b>⟧OK⟦/1=</b>⟧"         │`,
    "",
  ].join("\n")

  with_tool(() => {
    expect run_command("show - en fr -w 60 --codes", input) == CommandResult { stdout }
  })
}

test "a vowel sign neither splits the marker before it nor joins a line break" with scenarios {
  name = ph(1, `{file_name}`)
  input = memory(
    "<tu>{variant("en", "{name}'s size")}{variant("bn", "{name}\u{9c7}র আকার")}</tu>"
      + "<tu>{variant("en", `"Quoted"`)}{variant("bn", "ক\n\u{9c7}র")}</tu>"
  )

  stdout = [
    `en                 │ bn`,
    `── 1 ───────────────────────────────────`,
    `"⟦1/={file_name}⟧" │ "⟦1/={file_name}⟧"`,
    "\"'s size\"          │ \"\u{9c7}র আকার\"",
    `── 2 ───────────────────────────────────`,
    `""Quoted""         │ "ক⟦\n⟧"`,
    "                   │ \"\u{9c7}র\"",
    "",
  ].join("\n")

  with_tool(() => {
    expect run_command("show - en bn --codes -w 40", input) == CommandResult { stdout }
    expect run_command("show - en bn -w 20", input.replace(" x='1'", "")).stdout.lines()[2]
      == `"⟦L#1/⟧" │ "⟦R#1/⟧"`
  })
}

test "codes play no part in a state, and a warning doesn't give them" with scenarios {
  (first, second) = (ph(1, `{0}`), ph(2, `{1}`))
  input = memory(
    en_fr(bold("Stop"), tagged("strong", "Arrêt")) + en_fr("{first} of {second}", "{first} sur")
  )

  with_tool(() => {
    expect run_command("show - en fr --tsv --codes --only mismatched", input) == CommandResult {
      stdout: "unit\ttuid\ten\tfr\n2\t\t⟦1/=\{0}⟧ of ⟦2/=\{1}⟧\t⟦1/=\{0}⟧ sur\n",
      stderr: "-:3:51: warning: unit 2: ⟦2/⟧ has no match in fr\ntmx: 1 of 2 units shown\n",
    }
  })
}

test "codes aren't searched, even when they're shown" with scenarios {
  (name, first) = (ph(1, `{name}`), ph(1, `{0}`))
  input = memory(en_fr("Hello {name}", "Bonjour {name}") + en_fr("Name: {first}", "Nom : {first}"))
  with_tool(() => {
    expect run_command("show - en fr --tsv --codes --find name", input) == CommandResult {
      stdout: "unit\ttuid\ten\tfr\n2\t\tName: ⟦1/=\{0}⟧\tNom : ⟦1/=\{0}⟧\n",
      stderr: "tmx: 1 of 2 units shown\n",
    }
  })
}
