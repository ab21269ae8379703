// What a TMX element means, in terms of its tree. This is what the claims about the readers are
// measured against, so it shares no code with them, and isn't in the built program.
import ./markers { Role }
import ./tree { Element, Node }
import ./xml { Tag }

// A segment is a series of these.
pub spec type Piece = text(List<u8>) | marker(Inline)

pub spec data Inline {
  role: Role,
  offset: Int,
  i: List<u8>? = none,
  x: List<u8>? = none,
  code: List<u8> = [],
  has_subflow: Bool = false,
}

pub spec fn pieces_in(parent: Element) -> [Piece] {
  parent.children.flat_map(child => pieces_of(child))
}

// A native code is just a marker. Any other element's content is part of the passage.
pub spec fn pieces_of(node: Node) -> [Piece] {
  match node {
    :text(text) => [Piece.text(text)]
    :element(element) => if holds_native_code(element.tag) {
      [Piece.marker(native_marker(element))]
    } else {
      opening(element.tag)
        + element.children.flat_map(child => pieces_of(child))
        + closing(element.tag)
    }
  }
}

pub spec fn holds_native_code(tag: Tag) -> Bool { tag.name is "bpt" | "ept" | "it" | "ph" | "ut" }

spec fn native_marker(element: Element) -> Inline {
  tag = element.tag
  (offset, i, x) = (tag.offset, number_in(tag, "i"), number_in(tag, "x"))
  code = code_in(element.children)
  has_subflow = element.children.any(child => is_named(child, "sub"))
  match (tag.name, tag.attributes.get("pos")) {
    ("bpt", _) => Inline { role: :opener, offset, i, x, code, has_subflow }
    ("ept", _) => Inline { role: :closer, offset, i, code, has_subflow }
    ("it", some("begin")) => Inline { role: :isolated_opener, offset, x, code, has_subflow }
    ("it", some("end")) => Inline { role: :isolated_closer, offset, x, code, has_subflow }
    else => Inline { role: :standalone, offset, x, code, has_subflow }
  }
}

// A code is the element's own text. That of a <sub>, or of any other child, is left out.
pub spec fn code_in(children: [Node]) -> [u8] {
  children.flat_map(child => if child is :text(text) { text } else { [] })
}

pub spec fn opening(tag: Tag) -> [Piece] {
  if tag.name != "hi" { return [] }
  [Piece.marker(Inline { role: :opener, offset: tag.offset, x: number_in(tag, "x") })]
}

pub spec fn closing(tag: Tag) -> [Piece] {
  if tag.name != "hi" { return [] }
  [Piece.marker(Inline { role: :closer, offset: tag.offset })]
}

// Digits stand for their value, and anything else that isn't blank stands for itself.
pub spec fn number_in(tag: Tag, name: Str) -> List<u8>? {
  opaque
  value = (try tag.attributes.get(name)).bytes.trim()
  if value.size == 0 { return none }
  if value.all(byte => '0' <= byte <= '9') {
    signed_decimal(value_of_digits(value, 10))
  } else {
    value
  }
}

pub spec fn is_named(node: Node, name: Str) -> Bool {
  node is :element(element) and element.tag.name == name
}

pub spec fn text_of(pieces: [Piece]) -> [u8] {
  pieces.flat_map(piece => if piece is :text(text) { text } else { [] })
}

// Each marker, with the size of the text before it.
pub spec fn markers_of(pieces: [Piece]) -> [(Inline, Int)] {
  last = pieces.last() else return []
  before = pieces[..pieces.size - 1]
  markers_of(before) + if last is :marker(marker) { [(marker, text_of(before).size)] } else { [] }
}

pub spec fn elements_named(nodes: [Node], name: Str) -> [Element] {
  last = nodes.last() else return []
  before = elements_named(nodes[..nodes.size - 1], name)
  if last is :element(element) and element.tag.name == name { before + [element] } else { before }
}

// The first <seg> of the first of these <tuv>s that has this language and any <seg>.
pub spec fn seg_for(variants: [Element], language: [u8]) -> Element? {
  last = variants.last() else return none
  if seg_for(variants[..variants.size - 1], language) is some(seg) { return seg }
  if language_in(last.tag) != some(language) { return none }
  elements_named(last.children, "seg").first()
}

pub spec fn language_in(tuv: Tag) -> [u8]? {
  opaque
  tag = filled(tuv, "xml:lang") else try filled(tuv, "lang")
  some(tag.trim().lower_ascii())
}

spec fn filled(tag: Tag, name: Str) -> Text? {
  value = try tag.attributes.get(name)
  if value.is_blank() { none } else { value }
}
