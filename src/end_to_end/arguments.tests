// Which command lines are accepted, and which are refused.
import server/scenarios { CommandResult, run_command }
import ../main { with_tool }
import ../samples { en_fr, memory }

test "a file that can't be read, or a wrong command line, exits with 2" with scenarios {
  with_tool(() => {
    expect run_command("check x")
      == CommandResult { exit_code: 2, stderr: "tmx: \"x\": no such file or folder\n" }
    expect run_command("check").exit_code == 2
    expect run_command("--help").stdout.contains("usage")
  })
}

test "check doesn't take --codes" with scenarios {
  with_tool(() => {
    result = run_command("check editor.tmx --codes")
    expect result.exit_code == 2 and result.stdout == ""
  })
}

test "a wrong choice of units exits with 2, and prints no titles" with scenarios {
  (options, message) = each(
    ("--find ''", "--find needs a phrase that isn't blank"),
    ("--find ' \t\u{a0}'", "--find needs a phrase that isn't blank"),
    ("--in en", "--in needs --find"),
    ("--in en --only matched", "--in needs --find"),
    ("--only translated", "--only has to be one of untranslated, mismatched, matched"),
    ("--find save --in ja", "--in must be LEFT or RIGHT"),
    ("--find save --in ''", "--in must be LEFT or RIGHT"),
  )

  with_tool(() => {
    result = run_command("show editor.tmx en fr {options}")
    expect result.exit_code == 2 and result.stdout == "" and result.stderr.contains(message)
  })
}

test "a phrase may start with a dash" with scenarios {
  input = memory(en_fr("Use --force", "Forcez") + en_fr("Use force", "Forcez"))
  with_tool(() => {
    expect run_command("show - en fr --find --force --tsv", input).stdout
      == "unit\ttuid\ten\tfr\n1\t\tUse --force\tForcez\n"
  })
}

test "--find --find is one search" with scenarios {
  input = memory(en_fr("Use --find", "Cherchez") + en_fr("Use find", "Cherchez"))
  with_tool(() => {
    expect run_command("show - en fr --find --find --tsv", input) == CommandResult {
      stdout: "unit\ttuid\ten\tfr\n1\t\tUse --find\tCherchez\n",
      stderr: "tmx: 1 of 2 units shown\n",
    }
  })
}

test "what follows -- is no option, unless that's the phrase" with scenarios {
  with_tool(() => {
    expect run_command("show --only matched -- - --only --only", memory("")).exit_code == 0
    expect run_command("show - en fr --find -- --find a", memory("")).exit_code == 2
  })
}

test "a second --find, --in or --only is refused" with scenarios {
  (options, name) = each(
    ("--tsv --only untranslated --only mismatched", "--only"),
    ("--find red --find save", "--find"),
    ("--find red --tsv --find=red", "--find"),
    ("--find red --in en --in fr", "--in"),
  )

  with_tool(() => {
    expect run_command("show editor.tmx en fr {options}")
      == CommandResult { exit_code: 2, stderr: "tmx: {name} can only be given once (see --help)\n" }
  })
}

// `name` is empty for an option that picks no units.
table Argument | typed: Str            | name: Str {
  red          | "--find red"          | "--find"
  save         | "--find=save"         | "--find"
  dashed       | "--find --only"       | "--find"
  english      | "--in en"             | "--in"
  french       | "--in=fr"             | "--in"
  untranslated | "--only untranslated" | "--only"
  matched      | "--only=matched"      | "--only"
  codes        | "--codes"             | ""
  narrow       | "-w 30"               | ""
  wide         | "--width=60"          | ""
}

test "no choice of units is ever dropped, and other options may be repeated" (given: List<Argument>)
    with scenarios {
  names = given.map(argument => argument.name).filter(name => not name.is_empty())
  repeated = names.filter(name => names.count(other => other == name) > 1)
  with_tool(() => {
    result = run_command("show editor.tmx en fr {given.map(argument => argument.typed).join(" ")}")
    if repeated.is_empty() {
      expect result.exit_code == if names.has("--in") and not names.has("--find") { 2 } else { 0 }
    } else {
      expect result.exit_code == 2 and result.stdout == ""
      expect repeated.any(name => result.stderr.starts_with("tmx: {name} can only be given once"))
    }
  })
}
