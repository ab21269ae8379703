// Reads a <seg>: its text, and the inline markers in it.
import ./markers { Marker, Number, PairId, Role }
import ./meaning { Inline, Piece, code_in, is_named, number_in, pieces_in, pieces_of }
import ./problems { error, keeps, unsupported, warning }
import ./tree { Element, Node, Open }
import ./xml { Tag }

part proofs/segments

// `text` is the whole passage, without its markers or the native codes inside them.
pub type Segment {
  pub readonly text: Text = "",
  pub readonly markers: List<Marker> = [],
  pub readonly pieces: ProofOnly<List<Piece>> = proof_only([]),
}
  claim are_made_of(@text, @markers, @pieces)

  // The markers are in the order of the text, and none is inside a character.
  claim every marker in @markers { @text.is_boundary(marker.position) }
  claim every at in 1..@markers.size { @markers[at - 1].position <= @markers[at].position }

// The text and the markers are just these pieces, in this order.
spec fn are_made_of(text: [u8], placed: [Marker], pieces: [Piece]) -> Bool {
  opaque
  text == meaning.text_of(pieces)
    and placed.map(marker => (inline_of(marker), Int(marker.position)))
      == meaning.markers_of(pieces)
    and every marker in placed {
      if marker.pair is :element(offset) { offset == marker.offset }
    }
}

spec fn inline_of(marker: Marker) -> Inline {
  Inline {
    role: marker.role,
    offset: marker.offset,
    i: if marker.pair is :i(i) { some(i.bytes) } else { none },
    x: if marker.x is some(x) { some(x.bytes) } else { none },
    code: marker.code.bytes,
    has_subflow: marker.has_subflow,
  }
}

// An open element whose content is part of the passage.
type Wrapper = highlight(offset: Size) | unknown

// Reads from after the <seg> to past its end tag, and adds what's wrong to the reader's problems.
pub fn read_segment(edit reader: xml.Reader) -> Segment {
  proved require reader.seen.open is :inside(_, _) and reader.seen.children().size == 0
  claim keeps(old reader.problems, reader.problems)
  claim if succeeds {
    markers.are_unpaired_reported(result.markers, reader.problems)
  }

  // It reads this <seg> and no further, and keeps all of its text and markers.
  claim if succeeds {
    reader.seen.has_closed(old reader.seen)
      and reader.seen.closed is some(seg)
      and result.pieces == pieces_in(seg)
  }

  var segment = Segment {}, wrappers = List<Wrapper>()
  loop {
    // The wrappers follow the open elements, so the loop ends at the end tag of this <seg>.
    invariant is_inside(reader.seen.open, wrappers, old reader.seen.open)
    invariant segment.pieces == pieces_so_far(reader.seen.open, wrappers.size)

    spec open = reader.seen.open
    match reader.next() {
      some(:text(text, _)) => {
        segment.add_text(text)
        proof add_node(open, wrappers, old reader.seen.open, :text(text.bytes))
      }
      some(:element(tag)) => if read_inline(edit reader, tag, edit segment) is some(wrapper) {
        wrappers.push(wrapper)
      } else {
        proof if reader.seen.closed is some(element) {
          add_node(open, wrappers, old reader.seen.open, :element(element))
        }
      }
      none => {
        proof if wrappers.size > 0 { close_wrapper(open, wrappers, old reader.seen.open) }
        match wrappers.pop() {
          some(:highlight(offset)) =>
            segment.add_marker(Marker { role: :closer, pair: :element(offset), offset })
          some(:unknown) => {}
          none => break
        }
      }
    }
  }

  reader.report_all(markers.report_unpaired(segment.markers))
  reader.report_all(markers.report_repeats(segment.markers))
  segment
}

fn Segment.add_text(edit self, text: Str) {
  claim @pieces == old @pieces + [Piece.text(text.bytes)]

  @text.add(text)
  @pieces = proof_only(@pieces + [Piece.text(text.bytes)])
}

fn Segment.add_marker(edit self, take marker: Marker) {
  proved require if marker.pair is :element(offset) { offset == marker.offset }
  claim @pieces == old @pieces + [Piece.marker(inline_of(marker))]

  @pieces = proof_only(@pieces + [Piece.marker(inline_of(marker))])
  @markers.push(Marker { ..marker, position: @text.size })
}

// Reads an element that holds a native code to its end. Leaves any other open, and returns it.
fn read_inline(edit reader: xml.Reader, tag: Tag, edit segment: Segment) -> Wrapper? {
  proved require reader.seen.is_at_start_of(tag)
  claim keeps(old reader.problems, reader.problems)
  claim if succeeds {
    match result {
      some(wrapper) => is_wrapper(wrapper, tag)
        and identical(reader.seen, old reader.seen)
        and segment.pieces == old segment.pieces + meaning.opening(tag)
      none => reader.seen.has_closed(old reader.seen)
        and reader.seen.closed is some(element)
        and segment.pieces == old segment.pieces + pieces_of(:element(element))
    }
  }

  role = role_of(edit reader, tag) else {
    message = "<{tag.name}> isn't allowed in <seg>, so only its text is kept"
    reader.report(error(tag.offset, message))
    return :unknown
  }

  i = if tag.name is "bpt" | "ept" { read_number(edit reader, tag, "i") } else { none }
  x = if role == :closer { none } else { read_number(edit reader, tag, "x") }
  pair: PairId = if i is some(number) { :i(number) } else { :element(tag.offset) }
  if tag.name == "hi" {
    segment.add_marker(Marker { role, pair, x, offset: tag.offset })
    return :highlight(tag.offset)
  }

  (code, has_subflow) = read_native_code(edit reader, tag)
  segment.add_marker(Marker { role, pair, x, offset: tag.offset, code, has_subflow })
  none
}

fn role_of(edit reader: xml.Reader, tag: Tag) -> Role? {
  match tag.name {
    "bpt" | "hi" => :opener
    "ept" => :closer
    "ph" | "ut" => :standalone
    "it" => match tag.attributes.get("pos") {
      some("begin") => :isolated_opener
      some("end") => :isolated_closer
      else => {
        reader.report(error(tag.offset, `<it> needs pos="begin" or pos="end"`))
        :standalone
      }
    }
    else => none
  }
}

// Returns the one spelling of an i or an x, so that 7 and 007 are the same. They're only ever
// compared, so they stay as text and can be of any size. A blank one counts as missing.
fn read_number(edit reader: xml.Reader, tag: Tag, name: Str) -> Number? {
  claim keeps(old reader.problems, reader.problems), identical(reader.seen, old reader.seen)
  claim match result {
    some(number) => number_in(tag, name) == some(number.bytes)
    none => number_in(tag, name) is none
  }

  value = (try tag.attributes.get(name)).trim()
  if value.is_empty() or not value.bytes.all(byte => byte.is_digit()) {
    reader.report(warning(tag.offset, "{name}=\"{value}\" should be a number"))
    return if value.is_empty() { none } else { value }
  }

  significant = value.trim_start_chars("0")
  proof zeros_add_nothing(value, significant)
  if significant.is_empty() { "0" } else { significant }
}

// Returns the code, and whether it held a subflow.
fn read_native_code(edit reader: xml.Reader, marker: Tag) -> (Text, Bool) {
  proved require reader.seen.is_at_start_of(marker)
  claim keeps(old reader.problems, reader.problems)
  claim if succeeds {
    reader.seen.has_closed(old reader.seen)
      and reader.seen.closed is some(element)
      and result.0 == code_in(element.children)
      and result.1 == element.children.any(child => is_named(child, "sub"))
  }

  var code = "", has_subflow = false
  loop {
    invariant reader.seen.open.is_level_with(old reader.seen.open)
    invariant code == code_in(reader.seen.children())
    invariant has_subflow == reader.seen.children().any(child => is_named(child, "sub"))

    match take reader.next() {
      // Most codes are one run of text, which is kept without being copied.
      some(:text(text, _)) => if code.is_empty() { code = text } else { code.add(text) }
      some(:element(tag)) => if tag.name == "sub" {
        has_subflow = true
        message = "the subflow in <sub> is neither checked nor printed"
        reader.report(unsupported(tag.offset, message))
        reader.skip_element()
      } else {
        reader.reject(tag, marker.name)
      }
      none => return (code, has_subflow)
    }
  }
}
