// Reads XML one tag or run of text at a time, and checks that it's well formed.
//
// A mistake in a character or a reference is noted in `problems`, and the text is kept as it was
// written. A mistake in the markup fails with a Stop, since what follows could belong anywhere.
// Bytes that couldn't be decoded are read as the end of the file, and then reported in its place.
import scan
import ./problems { Problem, Stop, are_warnings, error, keeps, unsupported, warning }
import ./source { Source }
import ./tree { Tree }
import ./xml_chars { spaces }
import ./xml_cursor { Cursor }

part xml_prolog

pub data Tag { name: Str, attributes: Map<Str, Text>, offset: Size }

// `offset` is where the text first has something other than a space.
pub type Content = element(Tag) | text(Text, offset: Size)

pub type Reader {
  pub readonly problems: List<Problem> = [],
  pub readonly file: read Source,
  input: Cursor,
  open_names: List<Str> = [],
  is_in_empty_tag: Bool = false,
  is_standalone: Bool = false,
  may_have_entities: Bool = false,  // The DOCTYPE could define some.
  pub readonly seen: ProofOnly<Tree> = proof_only(Tree {}),
}
  claim every method { keeps(old @problems, @problems) }

pub fn Reader.new(file: Source) -> Reader { Reader { file, input: Cursor(file.text) } }

pub fn Reader.report(edit self, take problem: Problem) { @problems.push(problem) }

pub fn Reader.report_all(edit self, take found: List<Problem>) { @problems.append(found) }

// Says which part of the file the problems from `first` on are in, as in "unit 3: …".
pub fn Reader.prefix_problems(edit self, first: Size, place: Str) {
  for edit problem in @problems[first..] { problem.message = "{place}: {problem.message}" }
}

pub fn Reader.into_problems(take self) -> List<Problem> { take @problems }

// Reads up to the root element's start tag, and returns that.
pub fn Reader.read_root(edit self) -> Tag {
  claim if succeeds { @seen.is_at_start_of(result) }

  @read_prolog()
  if @input.is_at_end() {
    fail Stop(error(@input.offset(), "the file has no root element"), is_cut_off: true)
  }

  if not @input.is_at("<") { fail @expected("a root element") }
  root = @read_start_tag()
  @seen = proof_only(@seen.after(:element(root)))
  root
}

// Returns the next part of the innermost open element, or none once it has read that one's end tag.
pub fn Reader.next(edit self) -> Content? {
  claim if succeeds { identical(@seen, (old @seen).after(result)) }

  content = @read_content()
  @seen = proof_only(@seen.after(content))
  content
}

fn Reader.read_content(edit self) -> Content? {
  if @is_in_empty_tag {
    @is_in_empty_tag = false
    return none
  }

  while @skip_comment() or @skip_instruction() {}
  if @input.is_at_end() or @input.is_at("</") {
    @read_end_tag()
    return none
  }

  start = @input.offset()
  if @input.eat("<![CDATA[") {
    return :text(@read_until("]]>", start, "CDATA section"), start)
  }

  if @input.is_at("<") { return :element(@read_start_tag()) }
  offset = @file.text.bytes.skip(start, spaces)
  :text(@read_text(), offset)
}

// Reads past the end tag of the innermost open element.
pub fn Reader.skip_element(edit self) {
  // Nothing is left out of a file that could still pass.
  proved require not are_warnings(@problems)
  proved require @seen.open is :inside(_, _)
  claim if succeeds { @seen.has_closed(old @seen) }

  var depth = 1
  while depth > 0 {
    invariant if depth > 0 {
      @seen.open.is_below(old @seen.open, depth - 1)
    } else {
      @seen.has_closed(old @seen)
    }

    match @next() {
      some(:element(_)) => depth += 1
      some(:text(_, _)) => {}
      none => depth -= 1
    }
  }
}

// Reports the element that was just opened as out of place, and skips it.
pub fn Reader.reject(edit self, tag: Tag, parent: Str) {
  proved require @seen.is_at_start_of(tag)
  claim if succeeds { @seen.has_closed(old @seen) }

  @problems.push(error(tag.offset, "<{tag.name}> isn't allowed in <{parent}>"))
  @skip_element()
}

// Checks what follows the root element.
pub fn Reader.finish(edit self) {
  claim if succeeds { @input.is_at_end() and old @file.is_whole }

  @skip_filler()
  if not @input.is_at_end() { fail @expected("nothing after the root element") }
  if not @file.is_whole { fail Stop(@invalid_bytes()) }
  @check_characters(@input.offset())
}

// Takes the place of `finish` once a call has failed with a Stop.
pub fn Reader.give_up(edit self, stop: Stop) {
  claim @problems.last() == some(@problem_for(stop))

  @check_characters(stop.problem.offset)
  @problems.push(@problem_for(stop))
}

// If reading stopped only because undecodable bytes cut the text off, they're what's reported.
fn Reader.problem_for(self, stop: Stop) -> Problem {
  // A stop is never made milder, and only undecodable bytes can move it.
  claim result.severity == :error or result.severity == stop.problem.severity
  claim if @file.is_whole {
    result.severity == stop.problem.severity and result.offset == stop.problem.offset
  }

  is_cut_off = stop.is_cut_off or @input.ends_in_token
  cause = if is_cut_off and not @file.is_whole { @invalid_bytes() } else { stop.problem }
  Problem { ..cause, message: "{cause.message} (reading stopped here)" }
}

fn Reader.invalid_bytes(self) -> Problem {
  error(@file.text.size, "the bytes here aren't valid {@file.encoding.title}")
}

// Reports each run of forbidden characters that starts no later than `last`. A run is one mistake,
// since an unfinished download may end in millions of zeros.
fn Reader.check_characters(edit self, last: Size) {
  var input = scan.new(@file.text)
  loop {
    _ = input.eat_chars_while(xml_chars.is_allowed)
    offset = input.offset()
    if offset > last { return }
    first = input.next() else return
    more_count = input.eat_chars_while(char => not xml_chars.is_allowed(char)).char_count()
    code = Int(first).hex(4).upper_ascii()
    others = if more_count == 0 { "" } else { ", or the {more_count.with_commas()} after it" }
    @problems.push(error(offset, "XML doesn't allow the character U+{code}{others}"))
  }
}

fn Reader.read_start_tag(edit self) -> Tag {
  offset = @input.offset()
  _ = @input.eat("<")
  name = @read_name("a name after < (write &lt; for the character)")
  attributes = @read_attributes()
  @is_in_empty_tag = @input.eat("/>")
  if not @is_in_empty_tag {
    @read_exactly(">")
    @open_names.push(name)
  }

  Tag { name, attributes, offset }
}

fn Reader.read_end_tag(edit self) {
  open_name = @open_names.pop() else panic("`next` is only called inside an element")
  offset = @input.offset()
  if not @input.eat("</") { fail @expected("</{open_name}>") }
  name = @read_name("a name after </")
  if name != open_name {
    // More text could turn `</se` into `</seg>`, but nothing could mend `</x`.
    is_cut_off = @input.is_at_end() and open_name.starts_with(name)
    fail Stop(error(offset, "expected </{open_name}>, but found </{name}>"), is_cut_off)
  }

  @input.skip_spaces()
  @read_exactly(">")
}

fn Reader.read_attributes(edit self) -> Map<Str, Text> {
  var attributes = Map<Str, Text>()
  while @input.eat_spaces() and @is_at_name() {
    offset = @input.offset()
    name = @read_name("an attribute")
    if attributes.has(name) {
      // More text could turn a second `creationtool` into `creationtoolversion`.
      is_cut_off = @input.is_at_end()
      fail Stop(error(offset, "the attribute {name} is given twice"), is_cut_off)
    }

    @input.skip_spaces()
    @read_exactly("=")
    @input.skip_spaces()
    attributes[name] = @read_value()
  }

  attributes
}

const value_stops = ascii_set("\"'<&\t\n")

// Returns the quote that will end the value.
fn Reader.read_quote(edit self) -> Str {
  quote = if @input.is_at("'") { "'" } else { "\"" }
  if not @input.eat(quote) { fail @expected("a value in quotes") }
  quote
}

fn Reader.read_value(edit self) -> Text {
  quote = @read_quote()
  var value = ""
  loop {
    value.add(@input.eat_until_one_of(value_stops))
    if @input.eat(quote) { return value }
    match @input.peek() {
      some('<') | none => fail @expected("a closing quote")
      some('&') => @read_reference(edit value)
      some(char) => {
        _ = @input.next()
        value.push_char(if char.is_space() { ' ' } else { char })
      }
    }
  }
}

const text_stops = ascii_set("<&]")

fn Reader.read_text(edit self) -> Text {
  var text = ""
  loop {
    text.add(@input.eat_until_one_of(text_stops))
    if @input.is_at("]]>") {
      @problems.push(error(@input.offset(), "]]> has to be written as ]]&gt;"))
    }

    if @input.eat("]") {
      text.add("]")
    } else if @input.is_at("&") {
      @read_reference(edit text)
    } else {
      return text
    }
  }
}

fn Reader.read_reference(edit self, edit text: Text) {
  offset = @input.offset()
  _ = @input.eat("&")
  starts_well = @is_at_name() or @input.is_at("#")
  name = @input.eat_while(char => char == '#' or xml_chars.can_continue_name(char))
  is_reference = starts_well and @input.eat(";")
  if is_reference and xml_chars.resolve(name) is some(char) { return text.push_char(char) }

  text.add(@input.text_since(offset))
  @problems.push(
    if not is_reference {
      error(offset, "& has to be written as &amp;")
    } else if name.has('#') {
      error(offset, "&{name}; isn't a character that XML allows")
    } else if @may_have_entities {
      unsupported(offset, "entities from a DTD aren't expanded, so &{name}; is kept as written")
    } else {
      error(offset, "the entity &{name}; isn't defined")
    }
  )
}

// Skips what may come before and after the root element.
fn Reader.skip_filler(edit self) {
  @input.skip_spaces()
  while @skip_comment() or @skip_instruction() { @input.skip_spaces() }
}

// Returns whether there was one.
fn Reader.skip_comment(edit self) -> Bool {
  start = @input.offset()
  if not @input.eat("<!--") { return false }
  comment = @read_until("-->", start, "comment")
  if comment.contains("--") or comment.ends_with("-") {
    @problems.push(error(start, "a comment can't contain --"))
  }

  true
}

// Skips a processing instruction, and returns whether there was one.
inline fn Reader.skip_instruction(edit self) -> Bool {
  start = @input.offset()
  if not @input.eat("<?") { return false }
  if @read_name("a name after <?").equals_no_case_ascii("xml") {
    @problems.push(error(start, "an XML declaration is <?xml, at the very start of the file"))
  }

  if not @input.is_at("?>") { @read_spaces() }
  _ = @read_until("?>", start, "processing instruction")
  true
}

inline fn Reader.is_at_name(self) -> Bool {
  @input.peek() is some(char) and xml_chars.can_start_name(char)
}

fn Reader.read_name(edit self, description: Str) -> Str {
  if not @is_at_name() { fail @expected(description) }
  @input.eat_while(xml_chars.can_continue_name)
}

fn Reader.read_spaces(edit self) {
  if not @input.eat_spaces() { fail @expected("a space") }
}

inline fn Reader.read_exactly(edit self, token: Str) {
  if not @input.eat(token) { fail @expected(token) }
}

// Reads past `end`, and returns what came before it.
fn Reader.read_until(edit self, end: Str, start: Size, construct: Str) -> Str {
  content = @input.eat_until_text(end)
  if not @input.eat(end) {
    fail Stop(error(start, "this {construct} has no closing {end}"), is_cut_off: true)
  }

  content
}

fn Reader.expected(self, description: Str) -> Stop {
  is_cut_off = @input.is_at_end()
  ending = if is_cut_off { ", but the file ends" } else { "" }
  Stop(error(@input.offset(), "expected {description}{ending}"), is_cut_off)
}
