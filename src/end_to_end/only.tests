// Choosing units by their state with --only, and the warnings that it gives.
import server/scenarios { CommandResult, run_command }
import ../main { with_tool }
import ../samples { bold, en_fr, memory, variant }

fn units_in_each_state() -> Text {
  red_folder = "{bold("red")} {bold("folder", x: 2, i: 2)}"
  ok = "<bpt i='5'>&lt;b&gt;</bpt>OK<ept i='5'>&lt;/b&gt;</ept>"
  memory(
    en_fr(red_folder, "{bold("dossier", x: 2)} <hi x='01'>rouge</hi>", "reordered")
      + en_fr(bold("Stop"), "<ph x='1'/>Arrêter", "form")
      + en_fr("<ph x='1'>%s</ph> of <ph x='2'>%s</ph>", "<ph x='1'>%s</ph> sur", "dropped")
      + en_fr("Press {ok.replace("5", "1")}<ph/>", "<ut/>Appuyez sur {ok}", "no-x")
      + en_fr("One<ph/>", "Un<ph/><ph/>", "added")
      + en_fr("<ph x='1'/>Help", "", "empty")
      + en_fr("<it pos='begin' x='1'/>Go", "<it pos='end' x='1'/>Aller", "ends")
      + en_fr("<ph x='1'/>", "<ph x='1'/>", "only-markers")
  )
}

test "--only matched keeps the units whose markers match, in whatever order" with scenarios {
  with_tool(() => {
    expect run_command("show - en fr --tsv --only matched", units_in_each_state())
      == CommandResult {
        stdout: "unit\ttuid\ten\tfr\n"
          + "1\treordered\t⟦1⟧red⟦/1⟧ ⟦2⟧folder⟦/2⟧\t⟦2⟧dossier⟦/2⟧ ⟦1⟧rouge⟦/1⟧\n"
          + "4\tno-x\tPress ⟦L#1⟧OK⟦/L#1⟧⟦L#2/⟧\t⟦R#1/⟧Appuyez sur ⟦R#2⟧OK⟦/R#2⟧\n"
          + "8\tonly-markers\t⟦1/⟧\t⟦1/⟧\n",
        stderr: "tmx: 3 of 8 units shown\n",
      }
  })
}

test "--only mismatched keeps the units with a marker left over, and warns of each" with scenarios {
  with_tool(() => {
    expect run_command("show - en fr --tsv --only mismatched", units_in_each_state())
      == CommandResult {
        stdout: "unit\ttuid\ten\tfr\n"
          + "2\tform\t⟦1⟧Stop⟦/1⟧\t⟦1/⟧Arrêter\n"
          + "3\tdropped\t⟦1/⟧ of ⟦2/⟧\t⟦1/⟧ sur\n"
          + "5\tadded\tOne⟦L#1/⟧\tUn⟦R#1/⟧⟦R#2/⟧\n"
          + "7\tends\t⟦1…⟧Go\t⟦…/1⟧Aller\n",
        stderr: "-:3:41: warning: unit 2: ⟦1⟧ has no match in fr\n"
          + "-:3:140: warning: unit 2: ⟦1/⟧ has no match in en\n"
          + "-:4:65: warning: unit 3: ⟦2/⟧ has no match in fr\n"
          + "-:6:93: warning: unit 5: ⟦R#2/⟧ has no match in en\n"
          + "-:8:41: warning: unit 7: ⟦1…⟧ has no match in fr\n"
          + "-:8:102: warning: unit 7: ⟦…/1⟧ has no match in en\n"
          + "tmx: 4 of 8 units shown\n",
      }
  })
}

test "a unit must meet both options, and a hidden unit's problem is reported" with scenarios {
  input = memory(
    "<tu>{variant("en", "Save the file")}</tu>\n"
      + en_fr("Save all", "Tout <bpt i='1' x='1'/>enregistrer")
      + en_fr("Save as", " &#160;")
      + "<tu>{variant("en", "Print")}</tu>\n"
      + en_fr("Save", "Enregistrer")
  )

  with_tool(() => {
    expect run_command("show - en fr --tsv --only untranslated --find save", input)
      == CommandResult {
        exit_code: 1,
        stdout: "unit\ttuid\ten\tfr\n1\t\tSave the file\t⟦missing⟧\n3\t\tSave as\t \u{a0}\n",
        stderr: "-:3:78: error: unit 2: <bpt i=\"1\"> has no <ept> after it in its segment\n"
          + "tmx: 2 of 5 units shown\n",
      }
  })
}

test "the warnings are among the other problems, and only for printed units" with scenarios {
  input = memory(
    en_fr("a\n<ph x='1'/>\n<bpt i='1' x='2'/>", "\n<ph x='3'><sub/></ph>")
      + en_fr("b<ph/>", "b")
      + en_fr("a\n<ph x='q'/>", "a")
  )

  with_tool(() => {
    result = run_command("show - fr en --only mismatched --find a", input)
    expect result.exit_code == 1
    expect result.stderr.lines() == [
      "-:3:1: warning: unit 1: ⟦1/⟧ has no match in fr",
      `-:4:1: error: unit 1: <bpt i="1"> has no <ept> after it in its segment`,
      "-:5:1: warning: unit 1: ⟦3/⟧ has no match in en",
      "-:5:11: unsupported: unit 1: the subflow in <sub> is neither checked nor printed",
      `-:8:1: warning: unit 3: x="q" should be a number`,
      "-:8:1: warning: unit 3: ⟦q/⟧ has no match in fr",
      "tmx: 2 of 3 units shown",
    ]

    expect not run_command("show - fr en --find a", input).stderr.contains("no match")
  })
}
