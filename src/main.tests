// These tests run the real main on a simulated machine.
import server/scenarios { CommandResult, run_command }
import ./samples { en_fr, example, memory, utf16, variant }

pub fn with_tool(scene: fn()) {
  scenarios.run(main, autostart: false, files: [("editor.tmx", example)], scene)
}

test "check lists a valid file's languages" with scenarios {
  stdout = "en: 4 units\nfr: 3 units\nja: 2 units\n"
    + "4 units in all, 0 errors, 0 unsupported, 0 warnings\n"
  with_tool(() => {
    expect run_command("check editor.tmx") == CommandResult { stdout }
    expect run_command("check -", input: example) == CommandResult { stdout }
  })
}

test "check exits with 1 for an error, and says where it is" with scenarios {
  input = memory("<tu>{variant("en", "a<bpt i='1'/>b")}</tu>")
  with_tool(() => {
    expect run_command("check -", input) == CommandResult {
      exit_code: 1,
      stdout: "en: 1 unit\n1 unit in all, 1 error, 0 unsupported, 0 warnings\n",
      stderr: "-:2:30: error: unit 1: <bpt i=\"1\"> has no <ept> after it in its segment\n",
    }
  })
}

test "check exits with 3 if it left something out, and with 0 for a DOCTYPE" with scenarios {
  with_tool(() => {
    subflow = memory("<tu>{variant("en", "<ph><sub>a</sub></ph>")}</tu>")
    expect run_command("check -", subflow).exit_code == 3
    expect run_command("check -", "<!DOCTYPE tmx SYSTEM 'tmx14.dtd'>{memory("")}")
      == CommandResult {
        stdout: "0 units in all, 0 errors, 0 unsupported, 1 warning\n",
        stderr: "-:1:1: warning: DTD validation is unsupported, so the DOCTYPE is ignored\n",
      }
  })
}

test "show goes on past an error, and reports one in any language" with scenarios {
  input = memory(
    "<tu>{variant("ja", "日本語の文")}{variant("de", "<ept i='1'/>")}</tu>"
      + "<tu>{variant("en", "")}</tu>"
  )

  with_tool(() => {
    expect run_command("show - ja en -w 23", input) == CommandResult {
      exit_code: 1,
      stdout: [
        `ja         │ en`,
        `── 1 ──────────────────`,
        `"日本語の" │ ⟦missing⟧`,
        `"文"       │`,
        `── 2 ──────────────────`,
        `⟦missing⟧  │ ""`,
        "",
      ].join("\n"),
      stderr: "-:2:70: error: unit 1: <ept i=\"1\"> has no open <bpt> before it in its segment\n",
    }
  })
}

test "a language that no unit has is pointed out" with scenarios {
  with_tool(() => {
    result = run_command("show editor.tmx en-US fr")
    expect result.exit_code == 2
    expect result.stderr == "tmx: no unit has en-us; the file's languages are en, fr, ja\n"
    expect run_command("show - en fr", memory("")).exit_code == 0
  })
}

test "a missing language hides neither a problem nor an error's exit code" with scenarios {
  with_tool(() => {
    broken = run_command("show - en fr", memory("<tu>{variant("en", "<ept i='1'/>")}</tu>"))
    expect broken.exit_code == 1 and broken.stderr.lines().size == 2

    subflow = memory("<tu>{variant("en", "<ph><sub/></ph>")}</tu>")
    expect run_command("show - en en", subflow).exit_code == 3
    partial = run_command("show - en fr", subflow)
    expect partial.exit_code == 2 and partial.stderr.contains("unsupported: unit 1: the subflow")
  })
}

test "nothing in a file reaches the terminal as a control character" with scenarios {
  attack = "\u{9b}2J\u{1b}[2J\u{202e}"
  content = "{attack}<ph x='{attack}'/><bpt i='{attack}'/><ph>{attack}</ph>"
  input = memory("<tu tuid='{attack}'>{variant("en", content)}{variant(attack, "")}</tu>")
  with_tool(() => {
    result = run_command(each("check -", "show - en fr", "show - en fr --codes"), input)
    printed = result.stdout + result.stderr
    expect printed.char_list().all(char => char == '\n' or not char.is_unsafe_to_print())
  })
}

test "an attribute can't add a row, a field or a message" with scenarios {
  input = memory("<tu tuid='a&#9;b&#10;2'>{variant("e&#10;n", "<ph x='1&#10;2'/>")}</tu>")
  with_tool(() => {
    expect run_command("show - en en --tsv", input) == CommandResult {
      exit_code: 2,
      stdout: "unit\ttuid\ten\ten\n1\ta⟦\\t⟧b⟦\\n⟧2\t⟦missing⟧\t⟦missing⟧\n",
      stderr: "-:2:54: warning: unit 1: x=\"1⟦\\n⟧2\" should be a number\n"
        + "tmx: no unit has en; the file's languages are e⟦\\n⟧n\n",
    }
  })
}

test "a language isn't said to be absent from a file that wasn't read to its end" with scenarios {
  input = memory("<tu>{variant("en", "a")}</tu>\n<tu></tuv>\n<tu>{variant("fr", "b")}</tu>")
  stop = "-:3:5: error: expected </tu>, but found </tuv> (reading stopped here)\n"
  with_tool(() => {
    expect run_command("show - en fr", input).stderr
      == stop + "tmx: no unit that was read has fr; their languages are en\n"
    expect run_command("check -", input).stdout
      == "en: 1 unit\n1 unit before reading stopped, 1 error, 0 unsupported, 0 warnings\n"
  })
}

test "a download that's cut inside a character prints the units before the cut" with scenarios {
  start = memory(en_fr("one", "un") + en_fr("two", "deux")).trim_suffix("</body></tmx>")
    + "<tu><tuv xml:lang='fr'><seg>caf"
  (input, encoding) =
    each((concat([start, [0xc3]]), "UTF-8"), (concat([utf16(start), [0xe9]]), "UTF-16"))

  stderr = "-:4:32: error: the bytes here aren't valid {encoding} (reading stopped here)\n"
  with_tool(() => {
    expect run_command("show - en fr --tsv", input) == CommandResult {
      exit_code: 1,
      stdout: "unit\ttuid\ten\tfr\n1\t\tone\tun\n2\t\ttwo\tdeux\n",
      stderr,
    }

    expect run_command("check -", input) == CommandResult {
      exit_code: 1,
      stdout: "en: 2 units\nfr: 2 units\n"
        + "2 units before reading stopped, 1 error, 0 unsupported, 0 warnings\n",
      stderr,
    }
  })
}

test "a stray byte after </tmx> hides no unit, and doesn't pass" with scenarios {
  input = concat([memory(en_fr("one", "un")), [0xff]])
  with_tool(() => {
    expect run_command("check -", input) == CommandResult {
      exit_code: 1,
      stdout: "en: 1 unit\nfr: 1 unit\n"
        + "1 unit before reading stopped, 1 error, 0 unsupported, 0 warnings\n",
      stderr: "-:3:14: error: the bytes here aren't valid UTF-8 (reading stopped here)\n",
    }
  })
}

test "a warning's marker is the only part of it that isn't escaped" with scenarios {
  language = "⟦1⟧\u{202e}"
  input = memory("<tu>{variant(language, "a")}{variant("en", "\n<ph x='⟧\u{9b}'/>")}</tu>")
  with_tool(() => {
    expect run_command("show - en {language} --only mismatched", input).stderr.lines() == [
      `-:3:1: warning: unit 1: x="⟦\u27E7⟧⟦\u009B⟧" should be a number`,
      `-:3:1: warning: unit 1: ⟦%E2%9F%A7%C2%9B/⟧ has no match in ⟦\u27E6⟧1⟦\u27E7⟧⟦\u202E⟧`,
      "tmx: 1 of 1 units shown",
    ]
  })
}
