// Words what the commands say on standard error, and prints it.
import io
import ./notation { Ending, escape, items_in }
import ./problems { Problem, description }
import ./reading { plain, reads_as }
import ./source { Source }
import ./tmx { Summary }

// Standard error has had this line and its ending, after the file's name.
pub spec fn is_shown(line: [u8], ending: Ending?, name: Str) -> Bool {
  any io.print_error(message) returned _ {
    reads_as(message, plain(name.bytes + ":" + line) + items_in(ending))
  }
}

pub fn print_problems(name: Str, file: Source, found: [Problem]) {
  claim every problem in found {
    is_shown(description(problem, file.text), problem.ending, name)
  }

  claim io.print_error.calls.size == found.size

  lines = problems.describe(found, file.text)
  for at, line in lines {
    invariant every done in 0..at { is_shown(lines[done].text, lines[done].ending, name) }

    io.print_error(notation.message("{name}:{line.text}", line.ending))
  }
}

// A remark is about the whole run, so it has no place in the file.
pub fn print_remark(remark: Str) { io.print_error(escape("tmx: {remark}")) }

pub fn absence_remark(absent: [Text], summary: Summary) -> Text {
  (wanted, found) = (absent.join(" or "), summary.units_by_language.keys().join(", "))
  if summary.stopped_early {
    "no unit that was read has {wanted}; their languages are {found}"
  } else {
    "no unit has {wanted}; the file's languages are {found}"
  }
}

pub fn count_remark(shown_count: Int, summary: Summary) -> Text {
  caveat = if summary.stopped_early {
    "; reading stopped early, so this covers only what was read"
  } else {
    ""
  }

  "{shown_count} of {summary.unit_count} units shown{caveat}"
}
