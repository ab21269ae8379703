import ./segments { segment_of }

fn state(left: Str, right: Str) -> State {
  (a, b) = (segment_of(left), segment_of(right))
  forward = state_of(a, b)
  expect state_of(b, a) == forward
  forward
}

test "a unit is untranslated if a passage is missing, whatever the other has" {
  other = segment_of(each("a", "<ph/>", "<bpt i='1'/>"))
  expect state_of(none, other) == :untranslated and state_of(other, none) == :untranslated
  expect state_of(none, none) == :untranslated
}

test state {
  "a", "b"                                   => :matched
  "a", ""                                    => :untranslated
  "<ept i='1'/>", " \n&#160;&#x3000;"        => :untranslated
  "a", "&#x200B;"                            => :matched
  "<ph/>", " <ut/>"                          => :matched
  "<ph/>", "a"                               => :mismatched
  "<ph x='1'/>", "<ph/>"                     => :mismatched
  "<ph x='1'/>", "<ph x='2'/>"               => :mismatched
  "<ph x='1'/>", "<ph x='1'/><ph x='1'/>"    => :mismatched
  "<ph x='1'/>", "<hi x='1'/>"               => :mismatched
  "<ph/>", "<it pos='begin'/>"               => :mismatched
  "<ph/>", "<it/>"                           => :matched
  "<it pos='end'/>", "<it pos='begin'/>"     => :mismatched
  "<it pos='end' x='1'/>", "<it pos='end' x='01'/>" => :matched
  "<hi/>", "<bpt i='7'/><ept i='7'/>"        => :matched
  "<hi><hi/></hi>", "<bpt i='1'/><bpt i='2'/><ept i='1'/><ept i='2'/>" => :matched
  "<bpt i='1' x='1'/>", "<bpt i='1' x='1'/>" => :mismatched
  "<ept i='1'/>", "<ept i='1'/>"             => :mismatched
}

fn unmatched(own: Str, other: Str) -> List<Size> {
  find_unmatched(segment_of(own).markers, segment_of(other).markers)
}

test unmatched {
  "<ph/><ph/><ph/>", "<ph/>"                     => [1, 2]
  "<ph/>", "<ph/><ph/>"                          => []
  "<ph x='2'/><ph x='1'/>", "<ph x='1'/>"        => [0]
  "<hi x='1'/><hi x='1'/>", "<hi x='1'/>"        => [2]
  "<bpt i='1' x='1'/><hi x='1'/>", "<hi x='1'/>" => []
  "<hi x='1'/>", "<bpt i='1' x='1'/>"            => [0]
}
