// The XML that a Reader has returned so far, as a tree. The program never builds it: it's what the
// claims about segments and units mean by "the file".
import ./xml { Content, Tag }

pub spec type Node = text(List<u8>) | element(Element)
pub spec data Element { tag: Tag, children: List<Node> }

// The elements that haven't ended, from the innermost out, each with its children so far.
pub spec type Open = document | inside(Element, parent: Open)

// `closed` is the element that ended last.
pub spec data Tree { open: Open = :document, closed: Element? = none }

pub spec fn Open.adding(self, node: Node) -> Open {
  :inside(element, parent) = self else return self
  :inside(Element { ..element, children: element.children + [node] }, parent)
}

// What each answer of `Reader.next` does to the tree.
pub spec fn Tree.after(self, content: Content?) -> Tree {
  match content {
    some(:element(tag)) => Tree { ..self, open: :inside(Element { tag, children: [] }, @open) }
    some(:text(text, _)) => Tree { ..self, open: @open.adding(:text(text.bytes)) }
    none => match @open {
      :inside(element, parent) => Tree { open: parent.adding(:element(element)), closed: element }
      :document => self
    }
  }
}

// The children that the innermost open element has so far.
pub spec fn Tree.children(self) -> [Node] {
  if @open is :inside(element, _) { element.children } else { [] }
}

// The same, of its parent.
pub spec fn Tree.parent_children(self) -> [Node] {
  if @open is :inside(_, :inside(parent, _)) { parent.children } else { [] }
}

// This start tag has just been read.
pub spec fn Tree.is_at_start_of(self, tag: Tag) -> Bool {
  @open is :inside(element, _) and identical(element.tag, tag) and element.children.size == 0
}

// The innermost open element is the same one as in `before`, though it may have more children.
pub spec fn Open.is_level_with(self, before: Open) -> Bool {
  self is :inside(element, parent)
    and before is :inside(earlier, earlier_parent)
    and identical(element.tag, earlier.tag)
    and identical(parent, earlier_parent)
}

// The element that was innermost in `before` has just ended, so nothing after it has been read.
pub spec fn Tree.has_closed(self, before: Tree) -> Bool {
  @closed is some(element)
    and before.open is :inside(earlier, parent)
    and identical(element.tag, earlier.tag)
    and identical(@open, parent.adding(:element(element)))
}

// `count` elements are open inside the one that's innermost in `before`.
pub spec fn Open.is_below(self, before: Open, count: Int) -> Bool {
  if count <= 0 { return @is_level_with(before) }
  self is :inside(_, parent) and parent.is_below(before, count - 1)
}
