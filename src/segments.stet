// Reads a <seg>: its text, and the inline markers in it.
import ./markers { Marker, Number, PairId, Role }
import ./problems { error, keeps, unsupported, warning }
import ./xml { Tag }

// `text` is the whole passage, without its markers or the native codes inside them.
pub type Segment { pub readonly text: Text = "", pub readonly markers: List<Marker> = [] }
  // The markers are in the order of the text, and none is inside a character.
  claim every marker in @markers { @text.is_boundary(marker.position) }
  claim every at in 1..@markers.size { @markers[at - 1].position <= @markers[at].position }

// An open element whose content is part of the passage.
type Wrapper = highlight(offset: Size) | unknown

// Reads from after the <seg> to past its end tag, and adds what's wrong to the reader's problems.
pub fn read_segment(edit reader: xml.Reader) -> Segment {
  claim keeps(old reader.problems, reader.problems)
  claim if succeeds {
    markers.are_unpaired_reported(result.markers, reader.problems)
  }

  var segment = Segment {}, wrappers = List<Wrapper>()
  loop {
    match reader.next() {
      some(:text(text, _)) => segment.add_text(text)
      some(:element(tag)) => if read_inline(edit reader, tag, edit segment) is some(wrapper) {
        wrappers.push(wrapper)
      }
      none => match wrappers.pop() {
        some(:highlight(offset)) =>
          segment.add_marker(Marker { role: :closer, pair: :element(offset), offset })
        some(:unknown) => {}
        none => break
      }
    }
  }

  reader.report_all(markers.report_unpaired(segment.markers))
  reader.report_all(markers.report_repeats(segment.markers))
  segment
}

fn Segment.add_text(edit self, text: Str) { @text.add(text) }

fn Segment.add_marker(edit self, take marker: Marker) {
  @markers.push(Marker { ..marker, position: @text.size })
}

// Reads an element that holds a native code to its end. Leaves any other open, and returns it.
fn read_inline(edit reader: xml.Reader, tag: Tag, edit segment: Segment) -> Wrapper? {
  role = role_of(edit reader, tag) else {
    message = "<{tag.name}> isn't allowed in <seg>, so only its text is kept"
    reader.report(error(tag.offset, message))
    return :unknown
  }

  i = if tag.name is "bpt" | "ept" { read_number(edit reader, tag, "i") } else { none }
  x = if role == :closer { none } else { read_number(edit reader, tag, "x") }
  pair: PairId = if i is some(number) { :i(number) } else { :element(tag.offset) }
  is_highlight = tag.name == "hi"
  has_subflow = not is_highlight and skip_native_code(edit reader, tag)
  segment.add_marker(Marker { role, pair, x, offset: tag.offset, has_subflow })
  if is_highlight { :highlight(tag.offset) } else { none }
}

fn role_of(edit reader: xml.Reader, tag: Tag) -> Role? {
  match tag.name {
    "bpt" | "hi" => :opener
    "ept" => :closer
    "ph" | "ut" => :standalone
    "it" => match tag.attributes.get("pos") {
      some("begin") => :isolated_opener
      some("end") => :isolated_closer
      else => {
        reader.report(error(tag.offset, `<it> needs pos="begin" or pos="end"`))
        :standalone
      }
    }
    else => none
  }
}

// Returns the one spelling of an i or an x, so that 7 and 007 are the same. They're only ever
// compared, so they stay as text and can be of any size. A blank one counts as missing.
fn read_number(edit reader: xml.Reader, tag: Tag, name: Str) -> Number? {
  value = (try tag.attributes.get(name)).trim()
  if value.is_empty() or not value.bytes.all(byte => byte.is_digit()) {
    reader.report(warning(tag.offset, "{name}=\"{value}\" should be a number"))
    return if value.is_empty() { none } else { value }
  }

  significant = value.trim_start_chars("0")
  if significant.is_empty() { "0" } else { significant }
}

// Returns whether the code held a subflow.
fn skip_native_code(edit reader: xml.Reader, marker: Tag) -> Bool {
  var has_subflow = false
  while reader.next() is some(content) {
    :element(tag) = content else continue
    if tag.name == "sub" {
      has_subflow = true
      message = "the subflow in <sub> is neither checked nor printed"
      reader.report(unsupported(tag.offset, message))
      reader.skip_element()
    } else {
      reader.reject(tag, marker.name)
    }
  }

  has_subflow
}
