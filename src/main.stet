// The command line, and all of the program's input and output.
import cli
import io
import ./notation { escape }
import ./problems { Problem }
import ./source { Source }
import ./tmx

// Checks a TMX 1.4b translation memory.
type Command =
  | check(file: cli.FileOrDash)  // report the file's problems, and list its languages

Command is cli.Cli

fn main() -> u8 {
  command = cli.read<Command>("tmx") catch e { return cli.report(e) }
  run(command) catch e { io.report(2, "tmx: {e}") }
}

fn run(command: Command) -> u8 {
  match command {
    :check(input) => check(input.text(), load(input.path()))
  }
}

fn load(path: Path?) -> Source { source.decode(io.reader_or_stdin(path).read_all()) }

fn check(name: Str, file: Source) -> u8 {
  summary = tmx.read(file, _ => {})
  code = report(name, file, summary.problems)
  io.with_stdout(add => {
    for language, count in summary.units_by_language {
      add("{escape(language)}: {count.with_noun("unit")}\n")
    }

    add("{summary.unit_count.with_noun("unit")} in all, {problems.tally(summary.problems)}\n")
  })

  code
}

// Prints the problems on standard error, and returns the exit code that they call for.
fn report(name: Str, file: Source, found: [Problem]) -> u8 {
  for line in problems.describe(found, file.text) { io.print_error(escape("{name}:{line}")) }
  problems.exit_code(found)
}
