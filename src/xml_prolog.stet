// What comes before the root element: the XML declaration and the DOCTYPE.
part of xml

fn Reader.read_prolog(edit self) {
  if @file.encoding == :utf32 { fail unreadable_encoding(@file.encoding.title) }

  if @file.text.strip_prefix("<?xml")?.get(0) is some(next) and spaces.has(next) {
    @read_declaration()
  }

  @skip_filler()
  if @input.is_at("<!DOCTYPE") { @skip_doctype() }
  @skip_filler()
}

const declaration_fields: List<Text> = ["version", "encoding", "standalone"]

fn Reader.read_declaration(edit self) {
  @read_exactly("<?xml")
  attributes = @read_attributes()
  @read_exactly("?>")
  if @input.text_since(0).has('&') {
    @problems.push(error(0, "an XML declaration can't contain a reference"))
  }

  if attributes.keys().map(key => copy key)
      != declaration_fields.filter(field => attributes.has(field)) {
    message = "an XML declaration only has {declaration_fields.join(", ")}, in that order"
    @problems.push(error(0, message))
  }

  match attributes.get("standalone") {
    some("yes") => @is_standalone = true
    some("no") | none => {}
    else => @problems.push(error(0, "standalone has to be yes or no"))
  }

  match attributes.get("version") {
    some("1.0") => {}
    some(version) if is_version(version) =>
      @problems.push(unsupported(0, "XML {version} is read as XML 1.0"))
    some(other) => @problems.push(error(0, "\"{other}\" isn't a version of XML"))
    none => @problems.push(error(0, "the XML declaration has no version"))
  }

  name = attributes.get("encoding") else return
  if not is_encoding_name(name) {
    fail Stop(error(0, "\"{name}\" isn't the name of an encoding"))
  }

  declared: source.Encoding = match name.lower_ascii() {
    "utf-8" | "utf8" | "us-ascii" | "ascii" => :utf8
    "utf-16" | "utf-16le" | "utf-16be" => :utf16
    else => fail unreadable_encoding(name)
  }

  // Converting a file often leaves its old declaration behind, so the bytes decide.
  is_beyond_ascii = name.lower_ascii().ends_with("ascii") and not @file.text.bytes.is_ascii()
  if declared != @file.encoding or is_beyond_ascii {
    @problems.push(warning(0, "the file says that it's {name}, but it's {@file.encoding.title}"))
  }
}

fn is_version(text: Str) -> Bool {
  (major, some(minor)) = text.cut('.') else return false
  [major, minor].all(part => not part.is_empty() and part.bytes.all(byte => byte.is_digit()))
}

fn is_encoding_name(text: Str) -> Bool {
  first = text.get(0) else return false
  first.is_letter()
    and text.bytes.all(byte => byte.is_letter() or byte.is_digit() or byte is '.' | '_' | '-')
}

fn unreadable_encoding(name: Str) -> Stop {
  Stop(unsupported(0, "the encoding {name} can't be read; convert the file to UTF-8"))
}

// Only checks the DOCTYPE's form. Nothing that it names is ever opened.
fn Reader.skip_doctype(edit self) {
  start = @input.offset()
  @read_exactly("<!DOCTYPE")
  @read_spaces()
  _ = @read_name("the root element's name")
  @input.skip_spaces()
  @skip_external_id()
  @input.skip_spaces()
  if @input.eat("[") { @skip_subset(start) }
  @input.skip_spaces()
  @read_exactly(">")

  @problems.push(warning(start, "DTD validation is unsupported, so the DOCTYPE is ignored"))
}

fn Reader.skip_external_id(edit self) {
  if @input.eat("PUBLIC") {
    @read_spaces()
    offset = @input.offset()
    if not @read_literal().bytes.all(xml_chars.can_be_in_public_id) {
      @problems.push(error(offset, "this public identifier has a character that it can't have"))
    }
  } else if not @input.eat("SYSTEM") {
    return
  }

  @read_spaces()
  _ = @read_literal()

  // A standalone file may only use the entities that it defines itself.
  @may_have_entities = not @is_standalone
}

// Skips from after the DOCTYPE's [ to past its ]. A declaration there may be broken, or may give a
// marker a default x, so a file that has one can't pass.
fn Reader.skip_subset(edit self, doctype_start: Size) {
  @skip_filler()
  if @input.eat("]") { return }
  @may_have_entities = true
  first = @input.offset()
  while not @input.eat("]") {
    if @input.peek() is some('"' | '\'') {
      _ = @read_literal()
    } else if @input.next() is none {
      fail Stop(error(doctype_start, "this DOCTYPE has no closing >"), is_cut_off: true)
    }

    @skip_filler()
  }

  @problems.push(
    unsupported(first, "the declarations in a DOCTYPE are neither checked nor applied")
  )
}

// Reads a value in quotes, in which & means nothing.
fn Reader.read_literal(edit self) -> Str {
  start = @input.offset()
  @read_until(@read_quote(), start, "value")
}
