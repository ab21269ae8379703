// The two commands. Each prints its answer and the file's problems, and returns its exit code.
import io
import ./layout { Languages, Layout }
import ./messages { absence_remark, count_remark, is_shown, print_problems, print_remark }
import ./problems { Problem, are_warnings, description }
import ./selection { Selection }
import ./source { Source }
import ./tmx

// The file was read, all of its problems were shown, and the exit code agrees with them.
pub spec fn is_checked(name: Str, file: Source, code: u8) -> Bool {
  any tmx.read(read_file, _) returned summary {
    read_file == file
      and (every problem in summary.problems {
        is_shown(description(problem, file.text), problem.ending, name)
      })
      and (code != 0 or are_warnings(summary.problems))
      and (code == 1) == summary.problems.any(problem => problem.severity == :error)
  }
}

pub fn check(name: Str, file: Source) -> u8 {
  claim if succeeds { is_checked(name, file, result) }
  claim if succeeds {
    any tmx.read returned found { result == problems.exit_code(found.problems) }
  }

  summary = tmx.read(file, _ => {})
  print_problems(name, file, summary.problems)
  io.with_stdout(add => add(layout.summary_lines(summary)))
  problems.exit_code(summary.problems)
}

pub fn show(
  name: Str,
  file: Source,
  languages: Languages,
  style: Layout,
  with_codes: Bool,
  wanted: Selection,
) -> u8 {
  claim if succeeds { is_checked(name, file, result) }

  // After the titles, it writes once for each unit that's read: its row if it's kept, or nothing.
  claim before Stdout.write(_) { Stdout.write.calls.size == tmx.read_unit.calls.size }
  claim before Stdout.write(data) {
    if tmx.read_unit never called {
      data == style.titles(languages)
    } else {
      last tmx.read_unit returned unit
        and if wanted.keeps(unit, languages) {
          data == style.lines(layout.row_of(unit, languages, with_codes))
        } else {
          data == ""
        }
    }
  }

  claim if succeeds {
    after tmx.read_unit returned _ { Stdout.write called }
  }

  var summary = tmx.Summary {}, shown = ShownUnits {}
  io.with_stdout(add => {
    add(style.titles(languages))
    summary = tmx.read(file, unit => {
      is_kept = wanted.keeps(unit, languages)
      if is_kept { shown.add(wanted.warnings(unit, languages)) }
      add(if is_kept { style.lines(layout.row_of(unit, languages, with_codes)) } else { "" })
    })
  })

  print_show_problems(name, file, summary, languages, shown.warnings)
  if wanted.has_conditions() { print_remark(count_remark(shown.count, summary)) }
  show_exit_code(summary, languages)
}

// How many units have been printed, and the warnings that the options gave them.
type ShownUnits { count: Int = 0, warnings: List<Problem> = [] }
  claim are_warnings(@warnings)

fn ShownUnits.add(edit self, take warnings: List<Problem>) {
  proved require are_warnings(warnings)

  @count += 1
  @warnings.append(warnings)
}

fn print_show_problems(
  name: Str,
  file: Source,
  summary: tmx.Summary,
  languages: Languages,
  warnings: [Problem],
) {
  proved require are_warnings(warnings)
  claim every problem in summary.problems {
    is_shown(description(problem, file.text), problem.ending, name)
  }

  claim every problem in warnings {
    is_shown(description(problem, file.text), problem.ending, name)
  }

  print_problems(name, file, summary.problems + warnings)
  absent = absent_languages(summary, languages)
  if not absent.is_empty() { print_remark(absence_remark(absent, summary)) }
}

// The options' warnings make no difference to the exit code, so they aren't passed in.
fn show_exit_code(summary: tmx.Summary, languages: Languages) -> u8 {
  spec own_code = problems.exit_code(summary.problems)
  claim result
    == if own_code == 1 or absent_languages(summary, languages).is_empty() { own_code } else { 2 }

  code = problems.exit_code(summary.problems)
  if absent_languages(summary, languages).is_empty() { return code }
  if code == 1 { 1 } else { 2 }  // An error in the file may be why a language wasn't found.
}

// A chosen language that no unit has is probably a slip, such as en for en-US, unless the file has
// no languages at all.
fn absent_languages(summary: tmx.Summary, languages: Languages) -> List<Text> {
  known = summary.units_by_language
  if known.is_empty() { return [] }
  Set.of([languages.left, languages.right]).keys().filter(key => not known.has(key))
}
