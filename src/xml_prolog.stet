// What comes before the root element: the XML declaration and the DOCTYPE.
part of xml

fn Reader.read_prolog(edit self) {
  if @file.encoding == :utf32 { fail unreadable_encoding(@file.encoding.title) }

  // The declaration comes first, since it may explain why some bytes couldn't be decoded.
  if @input.rest.strip_prefix("<?xml")?.get(0) is some(next) and spaces.has(next) {
    @read_declaration()
  }

  if not @file.is_whole {
    fail Stop(error(@file.text.size, "the bytes here aren't valid {@file.encoding.title}"))
  }

  @skip_filler()
  if @input.rest.starts_with("<!DOCTYPE") { @skip_doctype() }
  @skip_filler()
}

const declaration_fields: List<Text> = ["version", "encoding", "standalone"]

fn Reader.read_declaration(edit self) {
  @read_exactly("<?xml")
  attributes = @read_attributes()
  @read_exactly("?>")
  if attributes.keys().map(key => copy key)
      != declaration_fields.filter(field => attributes.has(field)) {
    message = "an XML declaration only has {declaration_fields.join(", ")}, in that order"
    @problems.push(error(0, message))
  }

  if attributes.get("standalone") is some(value) and value is not "yes" | "no" {
    @problems.push(error(0, "standalone has to be yes or no"))
  }

  match attributes.get("version") {
    some("1.0") => {}
    some(version) => @problems.push(unsupported(0, "XML {version} is read as XML 1.0"))
    none => @problems.push(error(0, "the XML declaration has no version"))
  }

  name = attributes.get("encoding") else return
  declared: source.Encoding = match name.lower_ascii() {
    "utf-8" | "utf8" | "us-ascii" | "ascii" => :utf8
    "utf-16" | "utf-16le" | "utf-16be" => :utf16
    else => fail unreadable_encoding(name)
  }

  // Converting a file often leaves its old declaration behind, so the bytes decide.
  if declared != @file.encoding {
    @problems.push(warning(0, "the file says that it's {name}, but it's {@file.encoding.title}"))
  }
}

fn unreadable_encoding(name: Str) -> Stop {
  Stop(unsupported(0, "the encoding {name} can't be read; convert the file to UTF-8"))
}

// Only looks for the DOCTYPE's end. Nothing that it names is ever opened.
fn Reader.skip_doctype(edit self) {
  start = @input.offset()
  @read_exactly("<!DOCTYPE")
  @read_spaces()
  var is_in_subset = false
  loop {
    if is_in_subset and (@skip_comment() or @skip_instruction()) { continue }
    offset = @input.offset()
    match @input.next() else fail Stop(error(start, "this DOCTYPE has no closing >")) {
      '"' => _ = @read_until("\"", offset, "value")
      '\'' => _ = @read_until("'", offset, "value")
      '[' => is_in_subset = true
      ']' => is_in_subset = false
      '>' if not is_in_subset => break
      else => {}
    }
  }

  @has_doctype = true
  @problems.push(warning(start, "DTD validation is unsupported, so the DOCTYPE is ignored"))
}
