// What can be wrong with a file, where it is, and what that means for the exit code.
import ./safety { is_safe }

// A warning never changes the exit code. `unsupported` means that a part of the file was left out.
pub type Severity = warning | unsupported | error

// `offset` counts bytes of the decoded text.
pub data Problem { severity: Severity, offset: Size, message: Text }

pub fn warning(offset: Size, message: Str) -> Problem {
  Problem { severity: :warning, offset, message }
}

pub fn unsupported(offset: Size, message: Str) -> Problem {
  Problem { severity: :unsupported, offset, message }
}

pub fn error(offset: Size, message: Str) -> Problem {
  Problem { severity: :error, offset, message }
}

// Returns a line for each problem, such as "3:14: error: …", in the order of the file. Lines and
// columns count from 1, and a column is a character.
//
// This reads the text once, since a memory may be a single long line with many problems.
pub fn describe(problems: [Problem], text: Str) -> List<Text> {
  var lines = List<Text>(), line = 1, column = 1, counted = 0
  for problem in problems.sorted_by(each => each.offset) {
    for char in text[counted..problem.offset].chars {
      if char == '\n' {
        line += 1
        column = 1
      } else {
        column += 1
      }
    }

    counted = problem.offset
    lines.push("{line}:{column}: {problem.severity.name}: {problem.message}")
  }

  lines
}

// Returns a text such as "1 error, 0 unsupported, 2 warnings".
pub fn tally(problems: [Problem]) -> Text {
  claim is_safe(result)

  errors = problems.count(problem => problem.severity == :error).with_noun("error")
  left_out = problems.count(problem => problem.severity == :unsupported).with_commas()
  warnings = problems.count(problem => problem.severity == :warning).with_noun("warning")
  prove is_safe(errors),
    is_safe(left_out),
    is_safe(warnings),
    is_safe(", "),
    is_safe(" unsupported, ")
  "{errors}, {left_out} unsupported, {warnings}"
}

pub fn exit_code(problems: [Problem]) -> u8 {
  // A file passes exactly when it has nothing worse than warnings.
  claim (result == 0) == every problem in problems { problem.severity == :warning }
  claim (result == 1) == problems.any(problem => problem.severity == :error)

  if problems.any(problem => problem.severity == :error) { return 1 }
  if problems.any(problem => problem.severity == :unsupported) { return 3 }
  0
}
