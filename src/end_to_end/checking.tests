// What both commands report about a file, and the exit codes that follow from it.
import server/scenarios { CommandResult, run_command }
import ../main { with_tool }
import ../samples { example, memory, variant }

test "check lists a valid file's languages" with scenarios {
  stdout = "en: 4 units\nfr: 3 units\nja: 2 units\n"
    + "4 units in all, 0 errors, 0 unsupported, 0 warnings\n"
  with_tool(() => {
    expect run_command("check editor.tmx") == CommandResult { stdout }
    expect run_command("check -", input: example) == CommandResult { stdout }
  })
}

test "check exits with 1 for an error, and says where it is" with scenarios {
  input = memory("<tu>{variant("en", "a<bpt i='1'/>b")}</tu>")
  with_tool(() => {
    expect run_command("check -", input) == CommandResult {
      exit_code: 1,
      stdout: "en: 1 unit\n1 unit in all, 1 error, 0 unsupported, 0 warnings\n",
      stderr: "-:2:30: error: unit 1: <bpt i=\"1\"> has no <ept> after it in its segment\n",
    }
  })
}

test "check exits with 3 if it left something out, and with 0 for a DOCTYPE" with scenarios {
  with_tool(() => {
    subflow = memory("<tu>{variant("en", "<ph><sub>a</sub></ph>")}</tu>")
    expect run_command("check -", subflow).exit_code == 3
    expect run_command("check -", "<!DOCTYPE tmx SYSTEM 'tmx14.dtd'>{memory("")}")
      == CommandResult {
        stdout: "0 units in all, 0 errors, 0 unsupported, 1 warning\n",
        stderr: "-:1:1: warning: DTD validation is unsupported, so the DOCTYPE is ignored\n",
      }
  })
}

test "show goes on past an error, and reports one in any language" with scenarios {
  input = memory(
    "<tu>{variant("ja", "日本語の文")}{variant("de", "<ept i='1'/>")}</tu>"
      + "<tu>{variant("en", "")}</tu>"
  )

  with_tool(() => {
    expect run_command("show - ja en -w 23", input) == CommandResult {
      exit_code: 1,
      stdout: [
        `ja         │ en`,
        `── 1 ──────────────────`,
        `"日本語の" │ ⟦missing⟧`,
        `"文"       │`,
        `── 2 ──────────────────`,
        `⟦missing⟧  │ ""`,
        "",
      ].join("\n"),
      stderr: "-:2:70: error: unit 1: <ept i=\"1\"> has no open <bpt> before it in its segment\n",
    }
  })
}

test "a language that no unit has is pointed out" with scenarios {
  with_tool(() => {
    result = run_command("show editor.tmx en-US fr")
    expect result.exit_code == 2
    expect result.stderr == "tmx: no unit has en-us; the file's languages are en, fr, ja\n"
    expect run_command("show - en fr", memory("")).exit_code == 0
  })
}

test "a missing language hides neither a problem nor an error's exit code" with scenarios {
  with_tool(() => {
    broken = run_command("show - en fr", memory("<tu>{variant("en", "<ept i='1'/>")}</tu>"))
    expect broken.exit_code == 1 and broken.stderr.lines().size == 2

    subflow = memory("<tu>{variant("en", "<ph><sub/></ph>")}</tu>")
    expect run_command("show - en en", subflow).exit_code == 3
    partial = run_command("show - en fr", subflow)
    expect partial.exit_code == 2 and partial.stderr.contains("unsupported: unit 1: the subflow")
  })
}

test "check lists tags that differ in case as one, and fr-FR apart from fr" with scenarios {
  input = `<!DOCTYPE tmx SYSTEM "tmx14.dtd">` + memory(
    "<tu>{variant("EN", "one")}{variant("fr", "un")}</tu>"
      + "<tu>{variant("en", "two")}{variant("fr-FR", "deux")}</tu>"
  )

  with_tool(() => {
    expect run_command("check -", input) == CommandResult {
      stdout: "en: 2 units\nfr: 1 unit\nfr-fr: 1 unit\n"
        + "2 units in all, 0 errors, 0 unsupported, 1 warning\n",
      stderr: "-:1:1: warning: DTD validation is unsupported, so the DOCTYPE is ignored\n",
    }
  })
}

test "en doesn't choose en-US" with scenarios {
  input = memory("<tu>{variant("en-US", "Save")}{variant("fr", "Garder")}</tu>")
  with_tool(() => {
    expect run_command("show - en fr --tsv", input) == CommandResult {
      exit_code: 2,
      stdout: "unit\ttuid\ten\tfr\n1\t\t⟦missing⟧\tGarder\n",
      stderr: "tmx: no unit has en; the file's languages are en-us, fr\n",
    }
  })
}
