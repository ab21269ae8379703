// What can be wrong with a file, where it is, and what that means for the exit code.
import ./notation { Ending }
import ./safety { is_safe }

// A warning never changes the exit code. `unsupported` means that a part of the file was left out.
pub type Severity = warning | unsupported | error

// `offset` counts bytes of the decoded text. The message will be escaped, so a marker that's to be
// shown as it is in its passage has to go in the `ending`, which follows it.
pub data Problem { severity: Severity, offset: Size, message: Text, ending: Ending? = none }

pub fn warning(offset: Size, message: Str) -> Problem {
  Problem { severity: :warning, offset, message }
}

pub fn unsupported(offset: Size, message: Str) -> Problem {
  Problem { severity: :unsupported, offset, message }
}

pub fn error(offset: Size, message: Str) -> Problem {
  Problem { severity: :error, offset, message }
}

// A problem that ends the reading. The rest of the file goes unchecked, so it can't be a warning.
pub type Stop {
  pub readonly problem: Problem,
  // Reading reached the end of the text, and more might have helped.
  pub readonly is_cut_off: Bool,
}
  claim @problem.severity != :warning

pub fn Stop.new(take problem: Problem, is_cut_off: Bool = false) -> Stop {
  proved require problem.severity != :warning

  Stop { problem, is_cut_off }
}

pub spec fn has_error_at(problems: [Problem], offset: Int) -> Bool {
  any problem in problems { problem.severity == :error and problem.offset == offset }
}

// No problem has been dropped, moved or made milder, though its message may have changed.
pub spec fn keeps(before: [Problem], after: [Problem]) -> Bool {
  before.size <= after.size and every at in 0..before.size {
    after[at].severity == before[at].severity and after[at].offset == before[at].offset
  }
}

// Lines and columns count from 1, and a column is a character.
spec fn line_after(chars: [Int]) -> Int { 1 + chars.count(char => char == '\n') }

spec fn column_after(chars: [Int]) -> Int {
  last = chars.last() else return 1
  if last == '\n' { 1 } else { column_after(chars[..chars.size - 1]) + 1 }
}

// A line such as "3:14: error: …".
pub spec fn description(problem: Problem, text: [u8]) -> [u8] {
  opaque
  before = utf8_chars(text[..min(problem.offset, text.size)])
  "{line_after(before)}:{column_after(before)}: {problem.severity.name}: {problem.message}"
}

pub data Line { text: Text, ending: Ending? }

pub spec fn Line.is_for(self, problem: Problem, text: [u8]) -> Bool {
  @text == description(problem, text) and @ending == problem.ending
}

// Returns a line for each problem, in the order of the file.
//
// This reads the text once, since a memory may be a single long line with many problems.
pub fn describe(problems: [Problem], text: Str) -> List<Line> {
  claim result.size == problems.size
  claim every problem in problems {
    any line in result { line.is_for(problem, text) }
  }

  var lines = List<Line>(), place = Place {}
  sorted = problems.sorted_by(each => each.offset)
  for at, problem in sorted {
    invariant place.is_in(text) and lines.size == at
    invariant every done in 0..at { lines[done].is_for(sorted[done], text) }

    place.advance(text, problem.offset)
    lines.push(Line {
      text: "{place.line}:{place.column}: {problem.severity.name}: {problem.message}",
      ending: problem.ending,
    })
  }

  lines
}

data Place { offset: Size = 0, line: Int = 1, column: Int = 1 }

spec fn Place.is_in(self, text: Str) -> Bool {
  text.is_boundary(@offset)
    and @line == line_after(utf8_chars(text[..@offset]))
    and @column == column_after(utf8_chars(text[..@offset]))
}

fn Place.advance(edit self, text: Str, offset: Size) {
  proved require @is_in(text)
  claim @is_in(text) and @offset == offset

  skipped = text[@offset..offset]
  spec var passed = utf8_chars(text[..@offset])
  prove passed + utf8_chars(skipped) == utf8_chars(text[..offset]) by {
    utf8_chars_join(text[..@offset], skipped)
  }

  for char in skipped.chars {
    invariant @line == line_after(passed) and @column == column_after(passed)
    invariant passed + utf8_chars(_rest) == utf8_chars(text[..offset])

    if char == '\n' {
      @line += 1
      @column = 1
    } else {
      @column += 1
    }

    spec passed = passed + [Int(char)]
  }

  @offset = offset
}

// Returns a text such as "1 error, 0 unsupported, 2 warnings".
pub fn tally(problems: [Problem]) -> Text {
  claim is_safe(result)

  errors = problems.count(problem => problem.severity == :error).with_noun("error")
  left_out = problems.count(problem => problem.severity == :unsupported).with_commas()
  warnings = problems.count(problem => problem.severity == :warning).with_noun("warning")
  prove is_safe(errors),
    is_safe(left_out),
    is_safe(warnings),
    is_safe(", "),
    is_safe(" unsupported, ")
  "{errors}, {left_out} unsupported, {warnings}"
}

pub spec fn are_warnings(problems: [Problem]) -> Bool {
  every problem in problems { problem.severity == :warning }
}

pub fn exit_code(problems: [Problem]) -> u8 {
  // A file passes exactly when it has nothing worse than warnings.
  claim (result == 0) == are_warnings(problems)
  claim (result == 1) == problems.any(problem => problem.severity == :error)
  claim result is 0 | 1 | 3

  if problems.any(problem => problem.severity == :error) { return 1 }
  if problems.any(problem => problem.severity == :unsupported) { return 3 }
  0
}
