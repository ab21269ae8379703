// The command line, and all of the program's input and output.
import cli
import io
import ./command_line { Command, read_command }
import ./layout { Languages, Layout }
import ./notation { Ending, escape, items_in }
import ./problems { Problem, are_warnings, description }
import ./reading { plain, reads_as }
import ./safety { is_inert, is_safe }
import ./selection { Selection }
import ./source { Source }
import ./tmx

// Nothing in a file can send a command to the terminal, or add a line to the messages.
claim before Stdout.write(data) { is_safe(data) }
claim before io.print_error(message) { is_inert(message) }

// There's no other way to print, but for std's reports of a wrong command line or an io.Error.
claim never uses Stdout except [io.with_stdout, cli.read, cli.report]
claim never uses Log except [io.print_error, io.report, cli.report]

// Standard error has had this line and its ending, after the file's name.
spec fn is_shown(line: [u8], ending: Ending?, name: Str) -> Bool {
  any io.print_error(message) returned _ {
    reads_as(message, plain(name.bytes + ":" + line) + items_in(ending))
  }
}

// The file was read, all of its problems were shown, and the exit code agrees with them.
spec fn is_checked(name: Str, file: Source, code: u8) -> Bool {
  any tmx.read(read_file, _) returned summary {
    read_file == file
      and (every problem in summary.problems {
        is_shown(description(problem, file.text), problem.ending, name)
      })
      and (code != 0 or are_warnings(summary.problems))
      and (code == 1) == summary.problems.any(problem => problem.severity == :error)
  }
}

fn main() -> u8 {
  claim read_command failed _ or run called
  claim every run returned code { result == code }
  claim if run failed _ { result == 2 }

  command = read_command() catch e { return cli.report(e) }
  run(command) catch e { io.report(2, "tmx: {e}") }
}

fn run(command: Command) -> u8 {
  claim if succeeds {
    any load returned file { is_checked(command.input().text(), file, result) }
  }

  match command {
    :check(input) => check(input.text(), load(input.path()))
    :show(input, options) => show(
      input.text(),
      load(input.path()),
      options.languages(),
      options.layout(),
      options.codes,
      options.selection(),
    )
  }
}

fn load(path: Path?) -> Source { source.decode(io.reader_or_stdin(path).read_all()) }

fn check(name: Str, file: Source) -> u8 {
  claim if succeeds { is_checked(name, file, result) }

  summary = tmx.read(file, _ => {})
  code = report(name, file, summary.problems)
  io.with_stdout(add => add(layout.summary_lines(summary)))
  code
}

fn show(
  name: Str,
  file: Source,
  languages: Languages,
  style: Layout,
  with_codes: Bool,
  wanted: Selection,
) -> u8 {
  claim if succeeds { is_checked(name, file, result) }

  // After the titles, it writes once for each unit that's read: its row if it's kept, or nothing.
  claim before Stdout.write(_) { Stdout.write.calls.size == tmx.read_unit.calls.size }
  claim before Stdout.write(data) {
    if tmx.read_unit never called {
      data == style.titles(languages)
    } else {
      last tmx.read_unit returned unit
        and if wanted.keeps(unit, languages) {
          data == style.lines(layout.row_of(unit, languages, with_codes))
        } else {
          data == ""
        }
    }
  }

  claim if succeeds {
    after tmx.read_unit returned _ { Stdout.write called }
  }

  var summary = tmx.Summary {}, shown = Tally {}
  io.with_stdout(add => {
    add(style.titles(languages))
    summary = tmx.read(file, unit => {
      is_kept = wanted.keeps(unit, languages)
      if is_kept { shown.add_unit(wanted.warnings(unit, languages)) }
      add(if is_kept { style.lines(layout.row_of(unit, languages, with_codes)) } else { "" })
    })
  })

  code = report_all(name, file, summary, languages, shown.warnings)
  if wanted.has_conditions() { report_count(shown.unit_count, summary) }
  code
}

// The units that have been printed.
type Tally { unit_count: Int = 0, warnings: List<Problem> = [] }
  claim are_warnings(@warnings)

fn Tally.add_unit(edit self, take warnings: List<Problem>) {
  proved require are_warnings(warnings)

  @unit_count += 1
  @warnings.append(warnings)
}

// A language that no unit has is probably a slip, such as en for en-US.
fn absent_languages(summary: tmx.Summary, languages: Languages) -> Text? {
  known = summary.units_by_language
  absent = Set.of([languages.left, languages.right]).keys().filter(key => not known.has(key))
  if absent.is_empty() or known.is_empty() { return none }
  (wanted, found) = (absent.join(" or "), known.keys().join(", "))
  if summary.stopped_early {
    "no unit that was read has {wanted}; their languages are {found}"
  } else {
    "no unit has {wanted}; the file's languages are {found}"
  }
}

// Prints the problems on standard error, and returns the exit code that they call for.
fn report(name: Str, file: Source, found: [Problem]) -> u8 {
  claim every problem in found {
    is_shown(description(problem, file.text), problem.ending, name)
  }

  claim io.print_error.calls.size == found.size
  claim result == problems.exit_code(found)

  lines = problems.describe(found, file.text)
  for at, line in lines {
    invariant every done in 0..at { is_shown(lines[done].text, lines[done].ending, name) }

    io.print_error(notation.message("{name}:{line.text}", line.ending))
  }

  problems.exit_code(found)
}

// Reports what `show` found, and returns its exit code.
fn report_all(
  name: Str,
  file: Source,
  summary: tmx.Summary,
  languages: Languages,
  warnings: [Problem],
) -> u8 {
  proved require are_warnings(warnings)
  claim every problem in summary.problems {
    is_shown(description(problem, file.text), problem.ending, name)
  }

  claim every problem in warnings {
    is_shown(description(problem, file.text), problem.ending, name)
  }

  // The options' warnings make no difference to the exit code.
  spec own_code = problems.exit_code(summary.problems)
  claim result
    == if own_code == 1 or absent_languages(summary, languages) is none { own_code } else { 2 }

  code = report(name, file, summary.problems + warnings)
  complaint = absent_languages(summary, languages) else return code
  io.print_error(escape("tmx: {complaint}"))
  if code == 1 { 1 } else { 2 }  // An error in the file may be why a language wasn't found.
}

fn report_count(shown_count: Int, summary: tmx.Summary) {
  caveat = if summary.stopped_early {
    "; reading stopped early, so this covers only what was read"
  } else {
    ""
  }

  io.print_error(escape("tmx: {shown_count} of {summary.unit_count} units shown{caveat}"))
}
