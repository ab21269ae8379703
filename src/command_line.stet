// Reads the command line, and turns the options of `show` into what they ask for.
import cli
import ./layout { Languages, Layout, Width }
import ./search { Phrase }
import ./selection { Search, Selection }
import ./states { State }
import ./tmx

// Checks a TMX 1.4b translation memory, and prints its passages side by side.
pub type Command =
  | check(file: cli.FileOrDash)  // report the file's problems, and list its languages
  // check it, and print two languages
  | show(file: cli.FileOrDash, ShowOptions)

pub data ShowOptions {
  left: Text,
  right: Text,
  width: Width?,       // the width of a line (default: the terminal's, or 100)
  tsv: Bool,           // print each unit as one line of tab-separated fields
  codes: Bool,         // print each marker's native code in it
  find: cli.AnyText?,  // keep only the units whose text has this phrase
  find_in: Text?,      // search only this passage, which is LEFT or RIGHT
  only: State?,        // keep only the units in this state
}
  where not tsv or width is none, "--width doesn't apply to --tsv",
    not (find is some(phrase) and search.is_blank(phrase.text())),
    "--find needs a phrase that isn't blank",
    find_in is none or find is not none, "--in needs --find",
    find_in is none or is_same_language(find_in, left) or is_same_language(find_in, right),
    "--in must be LEFT or RIGHT"

fn is_same_language(given: Text?, chosen: Str) -> Bool {
  given is some(tag) and tmx.language_key(tag) == tmx.language_key(chosen)
}

Command is cli.Cli

ShowOptions is cli.Cli {
  left as "LEFT",
  right as "RIGHT",
  width as "-w --width COLUMNS",
  find as "--find PHRASE",
  find_in as "--in LANGUAGE",
  only as "--only STATE"
}

pub spec fn Command.input(self) -> cli.FileOrDash {
  match self {
    :check(input) | :show(input, _) => input
  }
}

pub fn read_command() -> Command {
  claim if succeeds { cli.read returned _ and refuse_repeats returned _ }
  claim if fails { cli.read failed _ or refuse_repeats failed _ }

  command = cli.read<Command>("tmx") catch e {
    // The rules of ShowOptions only see an option's last use, so a repeat is the better complaint.
    if e.reason == :invalid { refuse_repeats() }
    fail e
  }

  refuse_repeats()
  command
}

const once_only_options: List<Literal> = ["--find", "--in", "--only"]

// std/cli can only refuse a repeat of every option or of none, and its help says that a List can be
// repeated. So these options are counted here.
fn refuse_repeats() {
  names = argument_names()
  for option in once_only_options {
    if names.count(name => name == option) > 1 {
      fail cli.invalid("tmx", "{option} can only be given once")
    }
  }
}

// Returns each argument that could be an option, without any `=value`. In what std/cli accepts,
// whatever looks like an option is one, unless it's a phrase or comes after `--`.
fn argument_names() -> List<Text> {
  var names = List<Text>(), is_phrase = false
  for argument in Env.args() {
    if is_phrase {
      is_phrase = false
      continue
    }

    if argument == "--" { break }
    names.push(argument.cut('=').0)
    is_phrase = argument == "--find"
  }

  names
}

pub fn ShowOptions.languages(self) -> Languages {
  Languages { left: tmx.language_key(@left), right: tmx.language_key(@right) }
}

pub fn ShowOptions.selection(self) -> Selection {
  language = @find_in.map(tag => tmx.language_key(tag))
  Selection {
    search: @find.map(typed => Search { phrase: Phrase(typed.text()), language }),
    state: @only,
  }
}

const fallback_width = 100

pub fn ShowOptions.layout(self) -> Layout {
  if @tsv { return :tab_separated }
  :columns(@width else terminal_width() else fallback_width)
}

fn terminal_width() -> Width? {
  :ok(columns, _) = Terminal.size(:output) else return none
  Width.of(columns)
}
