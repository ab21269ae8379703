// Loads the file and runs the command. The claims at the top cover all that the program prints.
import cli
import io
import ./command_line { Command, read_command }
import ./commands { check, is_checked, show }
import ./safety { is_inert, is_safe }
import ./source { Source }

// Nothing in a file can send a command to the terminal, or add a line to the messages.
claim before Stdout.write(data) { is_safe(data) }
claim before io.print_error(message) { is_inert(message) }

// There's no other way to print, but for std's reports of a wrong command line or an io.Error.
claim never uses Stdout except [io.with_stdout, cli.read, cli.report]
claim never uses Log except [io.print_error, io.report, cli.report]

fn main() -> u8 {
  claim read_command failed _ or run called
  claim every run returned code { result == code }
  claim if run failed _ { result == 2 }

  command = read_command() catch e { return cli.report(e) }
  run(command) catch e { io.report(2, "tmx: {e}") }
}

fn run(command: Command) -> u8 {
  claim if succeeds {
    any load returned file { is_checked(command.input().text(), file, result) }
  }

  match command {
    :check(input) => check(input.text(), load(input.path()))
    :show(input, options) => show(
      input.text(),
      load(input.path()),
      options.languages(),
      options.layout(),
      options.codes,
      options.selection(),
    )
  }
}

fn load(path: Path?) -> Source { source.decode(io.reader_or_stdin(path).read_all()) }
