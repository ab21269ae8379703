// Searching with --find and --in.
import server/scenarios { CommandResult, run_command }
import ../main { with_tool }
import ../samples { bold, en_fr, memory, variant }

test "--find looks past markers, in either passage but not across the two" with scenarios {
  input = memory(
    en_fr("Close the window.", "Fermez la fenêtre.", "a")
      + en_fr("Open the {bold("red")} folder.", "Ouvrez le dossier {bold("rouge")}.", "b")
      + "<tu tuid='c'>{variant("en", "Colored <ph x='1'>\{0}</ph> Folders")}</tu>"
      + en_fr("It is red", "Folder rouge", "d")
      + en_fr("R<hi x='1'>ed</hi>\nfolder", "<hi x='1'>Dossier</hi> rouge", "e")
  )

  with_tool(() => {
    expect run_command("show - en fr --tsv --find 'red folder'", input) == CommandResult {
      stdout: "unit\ttuid\ten\tfr\n"
        + "2\tb\tOpen the ⟦1⟧red⟦/1⟧ folder.\tOuvrez le dossier ⟦1⟧rouge⟦/1⟧.\n"
        + "3\tc\tColored ⟦1/⟧ Folders\t⟦missing⟧\n"
        + "5\te\tR⟦1⟧ed⟦/1⟧⟦\\n⟧folder\t⟦1⟧Dossier⟦/1⟧ rouge\n",
      stderr: "tmx: 3 of 5 units shown\n",
    }
  })
}

test "--in searches one passage" with scenarios {
  input = memory(
    en_fr("Note : see below", "Remarque&#160;: voir plus bas")
      + en_fr("Note: saved", "Note&#160;: enregistré", "nbsp")
      + en_fr("Note: sent", "Note: envoyé")
      + en_fr("A note", "Une {bold("note")}&#8239;: ici")
  )

  with_tool(() => {
    expect run_command("show - en fr -w 60 --find 'note :' --in FR", input) == CommandResult {
      stdout: "en                           │ fr\n"
        + "── 2 (nbsp) ────────────────────────────────────────────────\n"
        + "\"Note: saved\"                │ \"Note\u{a0}: enregistré\"\n"
        + "── 4 ───────────────────────────────────────────────────────\n"
        + "\"A note\"                     │ \"Une ⟦1⟧note⟦/1⟧\u{202f}: ici\"\n",
      stderr: "tmx: 2 of 4 units shown\n",
    }

    expect run_command("show - EN fr --tsv --find 'note :' --in en", input).stdout
      == "unit\ttuid\ten\tfr\n1\t\tNote : see below\tRemarque\u{a0}: voir plus bas\n"
  })
}

test "--find searches nothing but the two passages' own text" with scenarios {
  code = "<ph x='1'>\{missing}</ph>"
  input = memory(
    "<tu tuid='missing'>{variant("en", "Save")}</tu>"
      + en_fr("Open {code}", "Ouvrir {code}")
      + "<tu><note>missing</note>{variant("en", "Lost")}{variant("fr", "Perdu")}"
      + "{variant("en-GB", "Gone missing")}</tu>"
  )

  with_tool(() => {
    expect run_command("show - en fr --tsv --find {each("missing", "⟦1/⟧")}", input)
      == CommandResult { stdout: "unit\ttuid\ten\tfr\n", stderr: "tmx: 0 of 3 units shown\n" }
  })
}

test "--find ignores case but not accents, and prints the text as it's written" with scenarios {
  units = ["Caféstraße", "Cafestrasse", "Cafe&#x301;strasse 5", "Cafèstraße"].map(
    german => "<tu>{variant("en", "Cafe Street")}{variant("de", german)}</tu>"
  )
  with_tool(() => {
    expect run_command("show - en de --tsv --find CAFÉSTRASSE", memory(units.join("")))
      == CommandResult {
        stdout: "unit\ttuid\ten\tde\n"
          + "1\t\tCafe Street\tCaféstraße\n"
          + "3\t\tCafe Street\tCafe\u{301}strasse 5\n",
        stderr: "tmx: 2 of 4 units shown\n",
      }
  })
}

test "--find takes a curly apostrophe for a straight one" with scenarios {
  input = memory(
    en_fr("water", "L’eau")
      + en_fr("cold water", "l'eau froide")
      + en_fr("hot water", "lʼ<hi x='1'>eau</hi> chaude")
      + en_fr("no water", "leau l\"eau l`eau")
  )

  with_tool(() => {
    expect run_command(`show - en fr --tsv --find "l'eau"`, input) == CommandResult {
      stdout: "unit\ttuid\ten\tfr\n"
        + "1\t\twater\tL’eau\n"
        + "2\t\tcold water\tl'eau froide\n"
        + "3\t\thot water\tlʼ⟦1⟧eau⟦/1⟧ chaude\n",
      stderr: "tmx: 3 of 4 units shown\n",
    }
  })
}

test "--find takes any hyphen for another, and looks past soft ones" with scenarios {
  input = memory(
    en_fr("E\u{2011}mail ad\u{ad}dress", "un")
      + en_fr("e-mail \u{ad} address", "deux")
      + en_fr("e\u{2013}mail address", "trois")
      + en_fr("e\u{ad}mail address", "quatre")
  )

  with_tool(() => {
    expect run_command("show - en fr --tsv --find 'e\u{2010}mail addr\u{ad}ess'", input)
      == CommandResult {
        stdout: "unit\ttuid\ten\tfr\n"
          + "1\t\tE\u{2011}mail ad\u{ad}dress\tun\n"
          + "2\t\te-mail \u{ad} address\tdeux\n",
        stderr: "tmx: 2 of 4 units shown\n",
      }
  })
}

test "a soft hyphen isn't a phrase, but it's still a translation" with scenarios {
  input = memory(en_fr("a", "\u{ad}"))
  with_tool(() => {
    result = run_command("show - en fr --find '{each("\u{ad}", " \u{ad}\u{a0}\u{ad}")}'", input)
    expect result.exit_code == 2 and result.stdout == ""
    expect result.stderr.contains("--find needs a phrase that isn't blank")
    expect run_command("show - en fr --only matched", input).stderr == "tmx: 1 of 1 units shown\n"
  })
}

test "the count comes last, and says if reading stopped early" with scenarios {
  with_tool(() => {
    absent = run_command("show editor.tmx en de --find save")
    expect absent.exit_code == 2
    expect absent.stderr
      == "tmx: no unit has de; the file's languages are en, fr, ja\ntmx: 1 of 4 units shown\n"

    broken = memory(en_fr("a", "b") + en_fr("c", "d") + "<tu></tuv>" + en_fr("a", "b"))
    expect run_command("show - en fr --tsv --find a", broken) == CommandResult {
      exit_code: 1,
      stdout: "unit\ttuid\ten\tfr\n1\t\ta\tb\n",
      stderr: "-:4:5: error: expected </tu>, but found </tuv> (reading stopped here)\n"
        + "tmx: 1 of 2 units shown; reading stopped early, so this covers only what was read\n",
    }
  })
}
