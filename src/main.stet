// The command line, and all of the program's input and output.
import cli
import io
import ./layout { Languages, Layout, Width }
import ./notation { escape }
import ./problems { Problem, are_warnings, description }
import ./reading { plain, reads_as }
import ./safety { is_inert, is_safe }
import ./source { Source }
import ./tmx

// Checks a TMX 1.4b translation memory, and prints its passages side by side.
type Command =
  | check(file: cli.FileOrDash)  // report the file's problems, and list its languages
  // check it, and print two languages
  | show(file: cli.FileOrDash, left: Text, right: Text, ShowOptions)

data ShowOptions {
  width: Width?,  // the width of a line (default: the terminal's, or 100)
  tsv: Bool,      // print each unit as one line of tab-separated fields
} where not tsv or width is none, "--width doesn't apply to --tsv"

Command is cli.Cli
ShowOptions is cli.Cli { width as "-w --width COLUMNS" }

const fallback_width = 100

// Nothing in a file can send a command to the terminal, or add a line to the messages.
claim before Stdout.write(data) { is_safe(data) }
claim before io.print_error(message) { is_inert(message) }

// There's no other way to print, but for std's reports of a wrong command line or an io.Error.
claim never uses Stdout except [io.with_stdout, cli.read, cli.report]
claim never uses Log except [io.print_error, io.report, cli.report]

// Standard error has had this line, after the file's name.
spec fn is_shown(line: [u8], name: Str) -> Bool {
  any io.print_error(message) returned _ { reads_as(message, plain(name.bytes + ":" + line)) }
}

// The file was read, all of its problems were shown, and the exit code agrees with them.
spec fn is_checked(name: Str, file: Source, code: u8) -> Bool {
  any tmx.read(read_file, _) returned summary {
    read_file == file
      and (every problem in summary.problems { is_shown(description(problem, file.text), name) })
      and (code != 0 or are_warnings(summary.problems))
      and (code == 1) == summary.problems.any(problem => problem.severity == :error)
  }
}

fn main() -> u8 {
  claim cli.read failed _ or run called
  claim every run returned code { result == code }
  claim if run failed _ { result == 2 }

  command = cli.read<Command>("tmx") catch e { return cli.report(e) }
  run(command) catch e { io.report(2, "tmx: {e}") }
}

fn run(command: Command) -> u8 {
  claim if succeeds {
    any load returned file { is_checked(command.input().text(), file, result) }
  }

  match command {
    :check(input) => check(input.text(), load(input.path()))
    :show(input, left, right, options) => {
      languages = Languages { left: tmx.language_key(left), right: tmx.language_key(right) }
      show(input.text(), load(input.path()), languages, choose_layout(options))
    }
  }
}

spec fn Command.input(self) -> cli.FileOrDash {
  match self {
    :check(input) | :show(input, _, _, _) => input
  }
}

fn load(path: Path?) -> Source { source.decode(io.reader_or_stdin(path).read_all()) }

fn check(name: Str, file: Source) -> u8 {
  claim if succeeds { is_checked(name, file, result) }

  summary = tmx.read(file, _ => {})
  code = report(name, file, summary.problems)
  io.with_stdout(add => add(layout.summary_lines(summary)))
  code
}

fn show(name: Str, file: Source, languages: Languages, style: Layout) -> u8 {
  claim if succeeds { is_checked(name, file, result) }

  // After the titles, it prints the row of each unit that's read, once, and nothing else.
  claim before Stdout.write(_) { Stdout.write.calls.size == tmx.read_unit.calls.size }
  claim before Stdout.write(data) {
    if tmx.read_unit never called {
      data == style.titles(languages)
    } else {
      last tmx.read_unit returned unit and data == style.lines(layout.row_of(unit, languages))
    }
  }

  claim if succeeds {
    after tmx.read_unit returned _ { Stdout.write called }
  }

  var summary = tmx.Summary {}
  io.with_stdout(add => {
    add(style.titles(languages))
    summary = tmx.read(file, unit => add(style.lines(layout.row_of(unit, languages))))
  })

  code = report(name, file, summary.problems)
  complaint = absent_languages(summary, languages) else return code
  io.print_error(escape("tmx: {complaint}"))
  if code == 1 { 1 } else { 2 }  // An error in the file may be why a language wasn't found.
}

fn choose_layout(options: ShowOptions) -> Layout {
  if options.tsv { return :tab_separated }
  :columns(options.width else terminal_width() else fallback_width)
}

fn terminal_width() -> Width? {
  :ok(columns, _) = Terminal.size(:output) else return none
  Width.of(columns)
}

// A language that no unit has is probably a slip, such as en for en-US.
fn absent_languages(summary: tmx.Summary, languages: Languages) -> Text? {
  known = summary.units_by_language
  absent = Set.of([languages.left, languages.right]).keys().filter(key => not known.has(key))
  if absent.is_empty() or known.is_empty() { return none }
  (wanted, found) = (absent.join(" or "), known.keys().join(", "))
  if summary.stopped_early {
    "no unit that was read has {wanted}; their languages are {found}"
  } else {
    "no unit has {wanted}; the file's languages are {found}"
  }
}

// Prints the problems on standard error, and returns the exit code that they call for.
fn report(name: Str, file: Source, found: [Problem]) -> u8 {
  claim every problem in found { is_shown(description(problem, file.text), name) }
  claim io.print_error.calls.size == found.size
  claim result == problems.exit_code(found)

  lines = problems.describe(found, file.text)
  for at, line in lines {
    invariant every done in 0..at { is_shown(lines[done], name) }

    io.print_error(escape("{name}:{line}"))
  }

  problems.exit_code(found)
}
