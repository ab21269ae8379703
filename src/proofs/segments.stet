// How `read_segment`'s list of wrappers follows the elements that are open.
part of segments

spec fn is_wrapper(wrapper: Wrapper, tag: Tag) -> Bool {
  not meaning.holds_native_code(tag)
    and wrapper == if tag.name == "hi" { :highlight(tag.offset) } else { :unknown }
}

// The wrappers are the elements that are open inside `seg`.
spec fn is_inside(open: Open, wrappers: [Wrapper], seg: Open) -> Bool {
  last = wrappers.last() else return open.is_level_with(seg)
  open is :inside(element, parent)
    and is_wrapper(last, element.tag)
    and is_inside(parent, wrappers[..wrappers.size - 1], seg)
}

// What's been read of a segment that has `depth` open wrappers.
spec fn pieces_so_far(open: Open, depth: Int) -> [Piece] {
  :inside(element, parent) = open else return []
  if depth <= 0 { return pieces_in(element) }
  pieces_so_far(parent, depth - 1) + meaning.opening(element.tag) + pieces_in(element)
}

proof fn add_node(open: Open, wrappers: [Wrapper], seg: Open, node: Node) {
  require is_inside(open, wrappers, seg)
  claim is_inside(open.adding(node), wrappers, seg)
  claim pieces_so_far(open.adding(node), wrappers.size)
    == pieces_so_far(open, wrappers.size) + pieces_of(node)
}

proof fn close_wrapper(open: Open, wrappers: [Wrapper], seg: Open) {
  require is_inside(open, wrappers, seg), wrappers.size > 0

  spec outer = wrappers[..wrappers.size - 1]
  claim open is :inside(element, parent)
    and is_inside(parent.adding(:element(element)), outer, seg)
    and pieces_so_far(parent.adding(:element(element)), outer.size)
      == pieces_so_far(open, wrappers.size) + meaning.closing(element.tag)
}

proof fn zeros_add_nothing(digits: [u8], significant: [u8]) {
  require every digit in digits { '0' <= digit <= '9' }
  require significant.size <= digits.size, significant == digits[digits.size - significant.size..]
  require every at in 0..digits.size - significant.size { digits[at] == '0' }
  require significant.size == 0 or significant[0] != '0'
  claim signed_decimal(value_of_digits(digits, 10))
    == if significant.size == 0 { "0".bytes } else { significant }

  spec zeros = digits.size - significant.size
  prove every size in 0..=zeros { value_of_digits(digits[..size], 10) == 0 }
  prove every size in 0..=significant.size {
    value_of_digits(digits[..zeros + size], 10) == value_of_digits(significant[..size], 10)
  }

  one_decimal(significant)
}
