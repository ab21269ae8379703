import ./source

// Reads a segment whose content begins on line 2, and describes its problems.
fn parse(content: Str) -> (Segment, List<Text>) {
  file = source.decode("<seg\n>{content}</seg>".bytes)
  var reader = xml.Reader(file)
  _ = reader.read_root()
  segment = read_segment(edit reader)
  reader.finish()
  (segment, problems.describe(reader.problems, file.text).map(line => line.text))
}

pub fn segment_of(content: Str) -> Segment { parse(content).0 }

test "text keeps its spaces, and native codes aren't part of it" {
  (segment, found) = parse(` a  <bpt i="1" x="2">&lt;b></bpt>é<!-- c --> <ept i="1">&lt;/b></ept> `)
  expect found == []
  expect segment.text == " a  é  "
  expect segment.markers == [
    Marker { role: :opener, pair: :i("1"), x: "2", position: 4, offset: 10, code: "<b>" },
    Marker { role: :closer, pair: :i("1"), position: 7, offset: 52, code: "</b>" },
  ]
}

test "each inline element has its role, and <hi> nests" {
  (segment, found) =
    parse(`<it pos="end"/><hi>a<hi x="1">b<ph>%s</ph></hi></hi><ut>u</ut><it pos="begin"/>`)
  expect found == [] and segment.text == "ab"
  expect segment.markers.map(marker => marker.role.name).join(" ")
    == "isolated_closer opener opener standalone closer closer standalone isolated_opener"
  expect markers.find_partners(segment.markers) == [none, 5, 4, none, 2, 1, none, none]
}

test "a <hi> and an unknown element each end at their own end tag" {
  (segment, found) = parse(`<hi x="1">a<b>c<hi>d</hi></b>e<ph><b>f</b></ph></hi>g`)
  expect found.size == 2 and segment.text == "acdeg"
  expect segment.markers.map(marker => "{marker.role.name} {marker.position}").join(", ")
    == "opener 0, opener 2, closer 3, standalone 4, closer 4"
}

test "numbers are compared by their value" {
  (segment, found) = parse(`<bpt i="01" x=" 007 "/><ept i="1"/><ph x="00"/>`)
  expect found == []
  expect segment.markers.map(marker => marker.x) == ["7", none, "0"]
}

test "a subflow is left out, and its markers don't pair with the segment's" {
  (segment, found) =
    parse(`<bpt i="1">&lt;a title="<sub>tip<ept i="1"/></sub>"></bpt>b<ept i="1"/>`)
  expect found == ["2:26: unsupported: the subflow in <sub> is neither checked nor printed"]
  expect segment.text == "b"
  expect segment.markers.map(marker => marker.has_subflow) == [true, false]
}

test "an unknown element loses none of its text" {
  (segment, found) = parse("a<b>c</b>d")
  expect found == ["2:3: error: <b> isn't allowed in <seg>, so only its text is kept"]
  expect segment.text == "acd"
}

fn problems_in(content: Str) -> Text { parse(content).1.join("; ") }

test problems_in {
  `<bpt i="1"/><bpt i="2"/><ept i="1"/><ept i="2"/>` => ""
  `<hi><bpt i="1"/></hi><ept i="1"/>` => ""
  `a<bpt i="1"/>`                     => `2:3: error: <bpt i="1"> has no <ept> after it in its segment`
  `a<ept i="1"/>`                     => `2:3: error: <ept i="1"> has no open <bpt> before it in its segment`
  "<bpt/>"                            => "2:2: error: <bpt> has no i attribute, so nothing can close it"
  "<hi><ept/></hi>"                   => "2:6: error: <ept> has no i attribute, so it closes nothing"
  "<it/>"                             => `2:2: error: <it> needs pos="begin" or pos="end"`
  `<ph x="a"/>`                       => `2:2: warning: x="a" should be a number`
  `<ph x=""/>`                        => `2:2: warning: x="" should be a number`
  "<ph><hi/></ph>"                    => "2:6: error: <hi> isn't allowed in <ph>"
}

fn codes_in(content: Str) -> List<Text> {
  segment_of(content).markers.map(marker => copy marker.code)
}

test codes_in {
  "<ph>a</ph><ut>b</ut><it pos='end'>c</it><it>d</it>" => ["a", "b", "c", "d"]
  "<ph/><ph></ph><ph> </ph>"                           => ["", "", " "]
  "<hi>a<ph>b</ph>c</hi>"                              => ["", "b", ""]
  "<ph> &lt;a&#9;&amp;amp;\r\n</ph>"                   => [" <a\t&amp;\n"]
  "<ph>a<!-- b --><![CDATA[<&c;>]]><?d?>e</ph>"        => ["a<&c;>e"]
  "<ph>&nbsp;</ph>"                                    => ["&nbsp;"]
  "<ph>a<sub>b<ph>c</ph></sub>d<sub/>e</ph>"           => ["ade"]
  "<ph>a<b>c</b>d</ph>"                                => ["ad"]
}
