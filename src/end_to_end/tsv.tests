// How `show` lays passages out with --tsv.
import server/scenarios { CommandResult, run_command }
import ../main { with_tool }
import ../samples { en_fr, memory, variant }

test "--tsv prints each unit on one line" with scenarios {
  stdout = "unit\ttuid\tja\ten\n"
    + "1\treordered\t⟦1⟧赤い⟦/1⟧⟦2⟧フォルダー⟦/2⟧を開いてください。\t"
    + "Open the ⟦1⟧red⟦/1⟧ ⟦2⟧folder⟦/2⟧.\n"
    + "2\tuntranslated\t保存して閉じる\tSave & close\n"
    + "3\toverlapping\t⟦missing⟧\t⟦1⟧Bold, ⟦2⟧both,⟦/1⟧ italic⟦/2⟧\n"
    + "4\t\t⟦missing⟧\t  Files left:  ⟦1/⟧⟦\\n⟧Keep going? \n"

  with_tool(() => {
    expect run_command("show editor.tmx ja en --tsv") == CommandResult { stdout }
    expect run_command("show editor.tmx ja en --tsv -w 80").exit_code == 2
  })
}

test "--tsv spells out a quote that would begin a field, and no other" with scenarios {
  input = memory(
    en_fr(`"Hello, he said`, "« Bonjour, dit-il")
      + en_fr(`<ph x="1">{0}</ph>"two"`, `"deux" "`)
      + en_fr(`and left."`, ` "et il partit`, "&quot;end&quot;")
  )

  stdout = "unit\ttuid\ten\tfr\n"
    + "1\t\t⟦\\u0022⟧Hello, he said\t« Bonjour, dit-il\n"
    + "2\t\t⟦1/⟧\"two\"\t⟦\\u0022⟧deux\" \"\n"
    + "3\t⟦\\u0022⟧end\"\tand left.\"\t \"et il partit\n"

  with_tool(() => {
    expect run_command("show - en fr --tsv", input) == CommandResult { stdout }
    expect not run_command("show - en fr", input).stdout.contains("u0022")
  })
}

test "rows stay aligned past reordered, absent and repeated variants" with scenarios {
  french = `<bpt i="1" x="02"/>c<bpt i="2" x="1"/>b<ept i="01"/>a<ept i="2"/>`
  english = `<bpt i="1" x="1"/>a<bpt i="2" x="2"/>b<ept i="1"/>c<ept i="2"/>`
  input = memory(
    "<tu>{variant("fr", french)}{variant("en", english)}</tu>\n"
      + "<tu>{variant("de", "nur")}</tu>\n"
      + "<tu>{variant("en", "car")}{variant("fr", "auto")}\n{variant("FR", "voiture")}</tu>"
  )

  with_tool(() => {
    expect run_command("show - en fr --tsv", input) == CommandResult {
      stdout: "unit\ttuid\ten\tfr\n"
        + "1\t\t⟦1⟧a⟦2⟧b⟦/1⟧c⟦/2⟧\t⟦2⟧c⟦1⟧b⟦/2⟧a⟦/1⟧\n"
        + "2\t\t⟦missing⟧\t⟦missing⟧\n"
        + "3\t\tcar\tauto\n",
      stderr: "-:5:1: warning: unit 3: only the unit's first fr variant is printed\n",
    }
  })
}
