// The command line, and all of the program's input and output.
import cli
import io
import unicode
import ./layout { Languages, Layout, Width }
import ./notation { Ending, escape, items_in }
import ./problems { Problem, are_warnings, description }
import ./reading { plain, reads_as }
import ./safety { is_inert, is_safe }
import ./search { Phrase }
import ./selection { Search, Selection }
import ./source { Source }
import ./states { State }
import ./tmx

// Checks a TMX 1.4b translation memory, and prints its passages side by side.
type Command =
  | check(file: cli.FileOrDash)  // report the file's problems, and list its languages
  // check it, and print two languages
  | show(file: cli.FileOrDash, ShowOptions)

data ShowOptions {
  left: Text,
  right: Text,
  width: Width?,       // the width of a line (default: the terminal's, or 100)
  tsv: Bool,           // print each unit as one line of tab-separated fields
  find: cli.AnyText?,  // keep only the units whose text has this phrase
  language: Text?,     // search only this passage, which is LEFT or RIGHT
  only: State?,        // keep only the units in this state
}
  where not tsv or width is none, "--width doesn't apply to --tsv",
    not (find is some(phrase) and unicode.trim(phrase.text()).is_empty()),
    "--find needs a phrase that isn't blank",
    language is none or find is not none, "--in needs --find",
    language is none or is_same_language(language, left) or is_same_language(language, right),
    "--in must be LEFT or RIGHT"

fn is_same_language(given: Text?, chosen: Str) -> Bool {
  given is some(tag) and tmx.language_key(tag) == tmx.language_key(chosen)
}

Command is cli.Cli

ShowOptions is cli.Cli {
  left as "LEFT",
  right as "RIGHT",
  width as "-w --width COLUMNS",
  find as "--find PHRASE",
  language as "--in LANGUAGE",
  only as "--only STATE"
}

const fallback_width = 100

// Nothing in a file can send a command to the terminal, or add a line to the messages.
claim before Stdout.write(data) { is_safe(data) }
claim before io.print_error(message) { is_inert(message) }

// There's no other way to print, but for std's reports of a wrong command line or an io.Error.
claim never uses Stdout except [io.with_stdout, cli.read, cli.report]
claim never uses Log except [io.print_error, io.report, cli.report]

// Standard error has had this line and its ending, after the file's name.
spec fn is_shown(line: [u8], ending: Ending?, name: Str) -> Bool {
  any io.print_error(message) returned _ {
    reads_as(message, plain(name.bytes + ":" + line) + items_in(ending))
  }
}

// The file was read, all of its problems were shown, and the exit code agrees with them.
spec fn is_checked(name: Str, file: Source, code: u8) -> Bool {
  any tmx.read(read_file, _) returned summary {
    read_file == file
      and (every problem in summary.problems {
        is_shown(description(problem, file.text), problem.ending, name)
      })
      and (code != 0 or are_warnings(summary.problems))
      and (code == 1) == summary.problems.any(problem => problem.severity == :error)
  }
}

fn main() -> u8 {
  claim cli.read failed _ or run called
  claim every run returned code { result == code }
  claim if run failed _ { result == 2 }

  command = cli.read<Command>("tmx") catch e { return cli.report(e) }
  run(command) catch e { io.report(2, "tmx: {e}") }
}

fn run(command: Command) -> u8 {
  claim if succeeds {
    any load returned file { is_checked(command.input().text(), file, result) }
  }

  match command {
    :check(input) => check(input.text(), load(input.path()))
    :show(input, options) => {
      languages = Languages {
        left: tmx.language_key(options.left),
        right: tmx.language_key(options.right),
      }

      show(
        input.text(),
        load(input.path()),
        languages,
        choose_layout(options),
        choose_units(options),
      )
    }
  }
}

spec fn Command.input(self) -> cli.FileOrDash {
  match self {
    :check(input) | :show(input, _) => input
  }
}

fn load(path: Path?) -> Source { source.decode(io.reader_or_stdin(path).read_all()) }

fn check(name: Str, file: Source) -> u8 {
  claim if succeeds { is_checked(name, file, result) }

  summary = tmx.read(file, _ => {})
  code = report(name, file, summary.problems)
  io.with_stdout(add => add(layout.summary_lines(summary)))
  code
}

fn show(name: Str, file: Source, languages: Languages, style: Layout, wanted: Selection) -> u8 {
  claim if succeeds { is_checked(name, file, result) }

  // After the titles, it prints the row of each unit that's read and kept, once, and nothing else.
  claim before Stdout.write(_) { Stdout.write.calls.size == kept_count(wanted, languages) }
  claim before Stdout.write(data) {
    if tmx.read_unit never called {
      data == style.titles(languages)
    } else {
      last tmx.read_unit returned unit
        and wanted.keeps(unit, languages)
        and data == style.lines(layout.row_of(unit, languages))
    }
  }

  claim if succeeds { Stdout.write.calls.size == 1 + kept_count(wanted, languages) }

  var summary = tmx.Summary {}, shown_count = 0, unmatched = List<Problem>()
  io.with_stdout(add => {
    add(style.titles(languages))
    summary = tmx.read(file, unit => if wanted.keeps(unit, languages) {
      add(style.lines(layout.row_of(unit, languages)))
      shown_count += 1
      unmatched.append(wanted.warnings(unit, languages))
    })
  })

  code = report(name, file, summary.problems + unmatched)
  complaint = absent_languages(summary, languages)
  if complaint is some(text) { io.print_error(escape("tmx: {text}")) }
  if wanted.has_conditions() {
    io.print_error(escape("tmx: {count_line(shown_count, summary)}"))
  }

  // An error in the file may be why a language wasn't found.
  if complaint is none or code == 1 { code } else { 2 }
}

spec fn kept_count(wanted: Selection, languages: Languages) -> Int {
  tmx.read_unit.calls.count(call => call.result is some(unit) and wanted.keeps(unit, languages))
}

fn choose_units(options: ShowOptions) -> Selection {
  language = options.language.map(tag => tmx.language_key(tag))
  Selection {
    search: options.find.map(typed => Search { phrase: Phrase(typed.text()), language }),
    state: options.only,
  }
}

fn count_line(shown_count: Int, summary: tmx.Summary) -> Text {
  count = "{shown_count} of {summary.unit_count} units shown"
  if summary.stopped_early {
    "{count}; reading stopped early, so this covers only what was read"
  } else {
    count
  }
}

fn choose_layout(options: ShowOptions) -> Layout {
  if options.tsv { return :tab_separated }
  :columns(options.width else terminal_width() else fallback_width)
}

fn terminal_width() -> Width? {
  :ok(columns, _) = Terminal.size(:output) else return none
  Width.of(columns)
}

// A language that no unit has is probably a slip, such as en for en-US.
fn absent_languages(summary: tmx.Summary, languages: Languages) -> Text? {
  known = summary.units_by_language
  absent = Set.of([languages.left, languages.right]).keys().filter(key => not known.has(key))
  if absent.is_empty() or known.is_empty() { return none }
  (wanted, found) = (absent.join(" or "), known.keys().join(", "))
  if summary.stopped_early {
    "no unit that was read has {wanted}; their languages are {found}"
  } else {
    "no unit has {wanted}; the file's languages are {found}"
  }
}

// Prints the problems on standard error, and returns the exit code that they call for.
fn report(name: Str, file: Source, found: [Problem]) -> u8 {
  claim every problem in found {
    is_shown(description(problem, file.text), problem.ending, name)
  }

  claim io.print_error.calls.size == found.size
  claim result == problems.exit_code(found)

  lines = problems.describe(found, file.text)
  for at, line in lines {
    invariant every done in 0..at { is_shown(lines[done].text, lines[done].ending, name) }

    io.print_error(notation.message("{name}:{line.text}", line.ending))
  }

  problems.exit_code(found)
}
