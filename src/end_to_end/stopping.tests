// What's printed when reading stops early, at broken XML or at bytes that can't be decoded.
import server/scenarios { CommandResult, run_command }
import ../main { with_tool }
import ../samples { en_fr, memory, variant }
import ../source { utf16_bytes }

test "a language isn't said to be absent from a file that wasn't read to its end" with scenarios {
  input = memory("<tu>{variant("en", "a")}</tu>\n<tu></tuv>\n<tu>{variant("fr", "b")}</tu>")
  stop = "-:3:5: error: expected </tu>, but found </tuv> (reading stopped here)\n"
  with_tool(() => {
    expect run_command("show - en fr", input).stderr
      == stop + "tmx: no unit that was read has fr; their languages are en\n"
    expect run_command("check -", input).stdout
      == "en: 1 unit\n1 unit before reading stopped, 1 error, 0 unsupported, 0 warnings\n"
  })
}

test "a download that's cut inside a character prints the units before the cut" with scenarios {
  start = memory(en_fr("one", "un") + en_fr("two", "deux")).trim_suffix("</body></tmx>")
    + "<tu><tuv xml:lang='fr'><seg>caf"
  (input, encoding) =
    each((concat([start, [0xc3]]), "UTF-8"), (concat([utf16_bytes(start), [0xe9]]), "UTF-16"))

  stderr = "-:4:32: error: the bytes here aren't valid {encoding} (reading stopped here)\n"
  with_tool(() => {
    expect run_command("show - en fr --tsv", input) == CommandResult {
      exit_code: 1,
      stdout: "unit\ttuid\ten\tfr\n1\t\tone\tun\n2\t\ttwo\tdeux\n",
      stderr,
    }

    expect run_command("check -", input) == CommandResult {
      exit_code: 1,
      stdout: "en: 2 units\nfr: 2 units\n"
        + "2 units before reading stopped, 1 error, 0 unsupported, 0 warnings\n",
      stderr,
    }
  })
}

test "a stray byte after </tmx> hides no unit, and doesn't pass" with scenarios {
  whole = memory(en_fr("one", "un"))
  (input, encoding) =
    each((concat([whole, [0xff]]), "UTF-8"), (concat([utf16_bytes(whole), ['x']]), "UTF-16"))

  with_tool(() => {
    expect run_command("check -", input) == CommandResult {
      exit_code: 1,
      stdout: "en: 1 unit\nfr: 1 unit\n"
        + "1 unit before reading stopped, 1 error, 0 unsupported, 0 warnings\n",
      stderr: "-:3:14: error: the bytes here aren't valid {encoding} (reading stopped here)\n",
    }
  })
}

test "a search keeps what it found before a stop, and finds nothing after it" with scenarios {
  input = memory(
    en_fr("one", "un") + en_fr("two", "deux") + en_fr("1 < 2", "x") + en_fr("one more", "encore")
  )

  with_tool(() => {
    expect run_command("show - en fr --tsv --find one", input) == CommandResult {
      exit_code: 1,
      stdout: "unit\ttuid\ten\tfr\n1\t\tone\tun\n",
      stderr: "-:4:32: error: expected a name after < (write &lt; for the character)"
        + " (reading stopped here)\n"
        + "tmx: 1 of 2 units shown; reading stopped early, so this covers only what was read\n",
    }
  })
}

test "a file that declares ISO-8859-1 is refused, even once its bytes are UTF-8" with scenarios {
  input = `<?xml version="1.0" encoding="ISO-8859-1"?>` + memory(en_fr("coffee", "café"))
  with_tool(() => {
    expect run_command("check -", input) == CommandResult {
      exit_code: 3,
      stdout: "0 units before reading stopped, 0 errors, 1 unsupported, 0 warnings\n",
      stderr: "-:1:1: unsupported: the encoding ISO-8859-1 can't be read; "
        + "convert the file to UTF-8 (reading stopped here)\n",
    }
  })
}
