// These tests run the real main on a simulated machine.
import server/scenarios { CommandResult, run_command }
import ./samples { memory, variant }

const example: [u8] = embed "../examples/editor.tmx"

fn with_tool(scene: fn()) {
  scenarios.run(main, autostart: false, files: [("editor.tmx", example)], scene)
}

test "check lists a valid file's languages" with scenarios {
  stdout = "en: 4 units\nfr: 3 units\nja: 2 units\n"
    + "4 units in all, 0 errors, 0 unsupported, 0 warnings\n"
  with_tool(() => {
    expect run_command("check editor.tmx") == CommandResult { stdout }
    expect run_command("check -", input: example) == CommandResult { stdout }
  })
}

test "check exits with 1 for an error, and says where it is" with scenarios {
  input = memory("<tu>{variant("en", "a<bpt i='1'/>b")}</tu>")
  with_tool(() => {
    expect run_command("check -", input) == CommandResult {
      exit_code: 1,
      stdout: "en: 1 unit\n1 unit in all, 1 error, 0 unsupported, 0 warnings\n",
      stderr: "-:2:30: error: unit 1: <bpt i=\"1\"> has no <ept> after it in its segment\n",
    }
  })
}

test "check exits with 3 if it left something out, and with 0 for a DOCTYPE" with scenarios {
  with_tool(() => {
    subflow = memory("<tu>{variant("en", "<ph><sub>a</sub></ph>")}</tu>")
    expect run_command("check -", subflow).exit_code == 3
    expect run_command("check -", "<!DOCTYPE tmx SYSTEM 'tmx14.dtd'>{memory("")}")
      == CommandResult {
        stdout: "0 units in all, 0 errors, 0 unsupported, 1 warning\n",
        stderr: "-:1:1: warning: DTD validation is unsupported, so the DOCTYPE is ignored\n",
      }
  })
}

test "a file that can't be read, or a wrong command line, exits with 2" with scenarios {
  with_tool(() => {
    expect run_command("check x")
      == CommandResult { exit_code: 2, stderr: "tmx: \"x\": no such file or folder\n" }
    expect run_command("check").exit_code == 2
    expect run_command("--help").stdout.contains("usage")
  })
}

test "a file that's cut off anywhere never passes" {
  for size in 0..example.trim_end().size {
    summary = tmx.read(source.decode(example[..size]), _ => {})
    expect problems.exit_code(summary.problems) == 1
  }
}
