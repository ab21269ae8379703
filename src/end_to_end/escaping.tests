// A file can't send commands to the terminal, or imitate the program's own output.
import server/scenarios { CommandResult, run_command }
import ../main { with_tool }
import ../samples { en_fr, memory, variant }

test "nothing in a file reaches the terminal as a control character" with scenarios {
  attack = "\u{9b}2J\u{1b}[2J\u{202e}"
  content = "{attack}<ph x='{attack}'/><bpt i='{attack}'/><ph>{attack}</ph>"
  input = memory("<tu tuid='{attack}'>{variant("en", content)}{variant(attack, "")}</tu>")
  with_tool(() => {
    result = run_command(each("check -", "show - en fr", "show - en fr --codes"), input)
    printed = result.stdout + result.stderr
    expect printed.char_list().all(char => char == '\n' or not char.is_unsafe_to_print())
  })
}

test "an attribute can't add a row, a field or a message" with scenarios {
  input = memory("<tu tuid='a&#9;b&#10;2'>{variant("e&#10;n", "<ph x='1&#10;2'/>")}</tu>")
  with_tool(() => {
    expect run_command("show - en en --tsv", input) == CommandResult {
      exit_code: 2,
      stdout: "unit\ttuid\ten\ten\n1\ta⟦\\t⟧b⟦\\n⟧2\t⟦missing⟧\t⟦missing⟧\n",
      stderr: "-:2:54: warning: unit 1: x=\"1⟦\\n⟧2\" should be a number\n"
        + "tmx: no unit has en; the file's languages are e⟦\\n⟧n\n",
    }
  })
}

test "a warning's marker is the only part of it that isn't escaped" with scenarios {
  language = "⟦1⟧\u{202e}"
  input = memory("<tu>{variant(language, "a")}{variant("en", "\n<ph x='⟧\u{9b}'/>")}</tu>")
  with_tool(() => {
    expect run_command("show - en {language} --only mismatched", input).stderr.lines() == [
      `-:3:1: warning: unit 1: x="⟦\u27E7⟧⟦\u009B⟧" should be a number`,
      `-:3:1: warning: unit 1: ⟦%E2%9F%A7%C2%9B/⟧ has no match in ⟦\u27E6⟧1⟦\u27E7⟧⟦\u202E⟧`,
      "tmx: 1 of 1 units shown",
    ]
  })
}

test "controls, direction marks and brackets are spelled out in text and in codes" with scenarios {
  input = memory(en_fr(" a\r\nb&#13;\t⟦1⟧ ", "<ph x='1'>⟧\n</ph>&#x202E;c"))
  (english, french) = (` a⟦\n⟧b⟦\r⟧⟦\t⟧⟦\u27E6⟧1⟦\u27E7⟧ `, `⟦1/=⟦\u27E7⟧⟦\n⟧⟧⟦\u202E⟧c`)
  with_tool(() => {
    expect run_command("show - en fr --tsv --codes", input)
      == CommandResult { stdout: "unit\ttuid\ten\tfr\n1\t\t{english}\t{french}\n" }
  })
}
