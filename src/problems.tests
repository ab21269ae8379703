test "problems are listed in the order of the file, with columns in characters" {
  found = [error(9, "last"), warning(0, "first"), unsupported(8, "after two letters")]
  expect describe(found, "ab\né日x").map(line => line.text)
    == ["1:1: warning: first", "2:3: unsupported: after two letters", "2:4: error: last"]
}

test "an error outranks what's unsupported, and a warning passes" {
  expect exit_code([]) == 0
  expect exit_code([warning(0, "")]) == 0
  expect exit_code([warning(0, ""), unsupported(0, "")]) == 3
  expect exit_code([unsupported(0, ""), error(0, "")]) == 1
}
