// How `show` lays passages out side by side.
import server/scenarios { CommandResult, run_command }
import ../main { with_tool }
import ../samples { bold, en_fr, memory, ph, variant }

test "show prints each unit's passages side by side" with scenarios {
  stdout = [
    `en                           │ fr`,
    `── 1 (reordered) ───────────────────────────────────────────`,
    `"Open the ⟦1⟧red⟦/1⟧ "       │ "Ouvrez le ⟦2⟧dossier⟦/2⟧ "`,
    `"⟦2⟧folder⟦/2⟧."             │ "⟦1⟧rouge⟦/1⟧."`,
    `── 2 (untranslated) ────────────────────────────────────────`,
    `"Save & close"               │ ⟦missing⟧`,
    `── 3 (overlapping) ─────────────────────────────────────────`,
    `"⟦1⟧Bold, ⟦2⟧both,⟦/1⟧ "     │ "⟦1⟧Gras, ⟦2⟧les deux,⟦/1⟧ "`,
    `"italic⟦/2⟧"                 │ "italique⟦/2⟧"`,
    `── 4 ───────────────────────────────────────────────────────`,
    `"  Files left:  ⟦1/⟧⟦\n⟧"    │ "  Fichiers restants :  "`,
    `"Keep going? "               │ "⟦1/⟧⟦\n⟧"`,
    `                             │ "Continuer ? "`,
    "",
  ].join("\n")

  with_tool(() => {
    expect run_command("show editor.tmx EN fr -w 60") == CommandResult { stdout }
    expect run_command("show editor.tmx en fr") == run_command("show editor.tmx en fr -w 100")
    expect run_command("show editor.tmx en fr -w 19").exit_code == 2
  })
}

test "a marker with its code wraps as any marker does" with scenarios {
  input = memory(en_fr("Please press {bold("OK")}", "{bold("OK")} ici"))
  stdout = [
    `en                           │ fr`,
    `── 1 ───────────────────────────────────────────────────────`,
    `"Please press "              │ "⟦1=<b>⟧OK⟦/1=</b>⟧ ici"`,
    `"⟦1=<b>⟧OK⟦/1=</b>⟧"         │`,
    "",
  ].join("\n")

  with_tool(() => {
    expect run_command("show - en fr -w 60 --codes", input) == CommandResult { stdout }
  })
}

test "a vowel sign neither splits the marker before it nor joins a line break" with scenarios {
  name = ph(1, `{file_name}`)
  input = memory(
    "<tu>{variant("en", "{name}'s size")}{variant("bn", "{name}\u{9c7}র আকার")}</tu>"
      + "<tu>{variant("en", `"Quoted"`)}{variant("bn", "ক\n\u{9c7}র")}</tu>"
  )

  stdout = [
    `en                 │ bn`,
    `── 1 ───────────────────────────────────`,
    `"⟦1/={file_name}⟧" │ "⟦1/={file_name}⟧"`,
    "\"'s size\"          │ \"\u{9c7}র আকার\"",
    `── 2 ───────────────────────────────────`,
    `""Quoted""         │ "ক⟦\n⟧"`,
    "                   │ \"\u{9c7}র\"",
    "",
  ].join("\n")

  with_tool(() => {
    expect run_command("show - en bn --codes -w 40", input) == CommandResult { stdout }
    expect run_command("show - en bn -w 20", input.replace(" x='1'", "")).stdout.lines()[2]
      == `"⟦L#1/⟧" │ "⟦R#1/⟧"`
  })
}

test "the last width counts, and a marker that's wider may be split in an escape" with scenarios {
  input = memory("<tu>{variant("en", ph(1, "abc\tde") + "f")}{variant("ja", "日本語の文")}</tu>")
  stdout = [
    `en         │ ja`,
    `── 1 ──────────────────`,
    `"⟦1/=abc⟦" │ "日本語の"`,
    `"\t⟧de⟧f"  │ "文"`,
    "",
  ].join("\n")

  with_tool(() => {
    expect run_command("show - en ja --codes -w 100 -w 23", input) == CommandResult { stdout }
  })
}
