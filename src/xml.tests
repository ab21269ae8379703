// Returns the document with each element as `name[attributes](content)`, and then its problems.
fn outline(document: [u8]) -> List<Text> {
  file = source.decode(document)
  var reader = Reader(file), tree = ""
  {
    add_element(edit reader, reader.read_root(), edit tree)
    reader.finish()
  } catch stop {
    reader.give_up(stop)
  }

  lines = problems.describe(reader.problems, file.text)
  [tree] + lines.map(line => copy line.text.trim_suffix(" (reading stopped here)"))
}

fn add_element(edit reader: Reader, tag: Tag, edit tree: Text) {
  tree.add(tag.name)
  for name, value in tag.attributes { tree.add("[{name}={value}]") }
  tree.add("(")
  while reader.next() is some(content) {
    match content {
      :element(child) => add_element(edit reader, child, edit tree)
      :text(text, _) => tree.add(text)
    }
  }

  tree.add(")")
}

test "well-formed XML keeps its text, and has no problems" {
  expect outline("<a>  x <b/>\n<é-1 >y</é-1 > </a>\n") == ["a(  x b()\né-1(y) )"]
  expect outline("<a>&lt;&amp;amp;&#233;&#x1F600;&#13; ] ]] ></a>") == ["a(<&amp;é😀\r ] ]] >)"]
  expect outline("<a>x<![CDATA[ <b>&amp; ]]]>y</a>") == ["a(x <b>&amp; ]y)"]
  expect outline("<!-- c --><?p q?> <a>x<!-- <b> -->y<?p?>z</a><!---->") == ["a(xyz)"]
  expect outline(`<a p = '">' q="'&quot;" r=""/>`) == [`a[p=">][q='"][r=]()`]
  expect outline("<a p='1\n\t2&#10;'/>") == ["a[p=1  2\n]()"]
}

test "a bad character or reference is reported, and kept as it was written" {
  expect outline("<a>R&D &nbsp; &#1; \u{1b} ]]> &;</a>") == [
    "a(R&D &nbsp; &#1; \u{1b} ]]> &;)",
    "1:5: error: & has to be written as &amp;",
    "1:8: error: the entity &nbsp; isn't defined",
    "1:15: error: &#1; isn't a character that XML allows",
    "1:20: error: XML doesn't allow the character U+001B",
    "1:22: error: ]]> has to be written as ]]&gt;",
    "1:26: error: & has to be written as &amp;",
  ]
}

fn problems_in(document: [u8]) -> Text { outline(document)[1..].join("; ") }

test problems_in {
  ""                   => "1:1: error: the file has no root element"
  "text"               => "1:1: error: expected a root element"
  "<a><b></a>"         => "1:7: error: expected </b>, but found </a>"
  "<a>\n<b>x"          => "2:5: error: expected </b>, but the file ends"
  "<a>1 < 2</a>"       => "1:7: error: expected a name after < (write &lt; for the character)"
  "<a/><a/>"           => "1:5: error: expected nothing after the root element"
  "<a p=1/>"           => "1:6: error: expected a value in quotes"
  "<a p/>"             => "1:5: error: expected ="
  "<a p='1'q='2'/>"    => "1:9: error: expected >"
  "<a p='1' p='2'/>"   => "1:10: error: the attribute p is given twice"
  "<a p='1></a>"       => "1:9: error: expected a closing quote"
  "<a><!-- x</a>"      => "1:4: error: this comment has no closing -->"
  "<a><!-- -- --></a>" => "1:4: error: a comment can't contain --"
  "<a><![CDATA[x</a>"  => "1:4: error: this CDATA section has no closing ]]>"
  "<a><?p=?></a>"      => "1:7: error: expected a space"
  " <?xml ?><a/>"      => "1:2: error: an XML declaration is <?xml, at the very start of the file"
}

test "an element is skipped whole, however deep it is" {
  document = "<a><b>" + "<c>".repeat(50_000) + "<d/>" + "</c>".repeat(50_000) + "</b>x</a>"
  file = source.decode(document.bytes)
  var reader = Reader(file)
  _ = reader.read_root()
  _ = reader.next()
  reader.skip_element()
  expect reader.next() is some(:text("x", _))
}

test "a declaration is checked" {
  expect outline(`<?xml version="1.0" encoding='utf-8' standalone="no" ?><a/>`) == ["a()"]
  expect outline(`<?xml version="1.0" encoding="US-ASCII"?><a/>`) == ["a()"]
  expect outline(`<?xml-stylesheet href="a"?><a/>`) == ["a()"]
  expect problems_in("<?xml ?><a/>") == "1:1: error: the XML declaration has no version"
  expect problems_in("<?xml version='1.1'?><a/>") == "1:1: unsupported: XML 1.1 is read as XML 1.0"
  expect problems_in("<?xml version='1.0' encoding='UTF-16'?><a/>")
    == "1:1: warning: the file says that it's UTF-16, but it's UTF-8"
  expect problems_in("<?xml version='1.0' encoding='US-ASCII'?><a>é</a>")
    == "1:1: warning: the file says that it's US-ASCII, but it's UTF-8"
}

test "a misspelled declaration doesn't pass" {
  fields = each("version='1.0' encoing='UTF-8'", "encoding='UTF-8' version='1.0'")
  expect problems_in("<?xml {fields}?><a/>")
    == "1:1: error: an XML declaration only has version, encoding, standalone, in that order"
  expect problems_in("<?xml version='1.0' standalone='true'?><a/>")
    == "1:1: error: standalone has to be yes or no"
  expect problems_in("<?xml version='1&#46;0'?><a/>")
    == "1:1: error: an XML declaration can't contain a reference"
}

test "text in the wrong encoding is never guessed at" {
  expect outline(concat(["<a>\ncaf", [0xe9], "</a>"]))
    == ["a(\ncaf", "2:4: error: the bytes here aren't valid UTF-8"]
  expect outline(concat(["<?xml version='1.0' encoding='ISO-8859-1'?><a>", [0xe9], "</a>"]))
    == ["", "1:1: unsupported: the encoding ISO-8859-1 can't be read; convert the file to UTF-8"]
  expect problems_in(['<', 0, 0, 0])
    == "1:1: unsupported: the encoding UTF-32 can't be read; convert the file to UTF-8"
}

test "a DOCTYPE is skipped, and its entities aren't expanded" {
  skipped = "1:1: warning: DTD validation is unsupported, so the DOCTYPE is ignored"
  expect outline(`<!DOCTYPE a SYSTEM "a>b.dtd"><!-- c --><a/>`) == ["a()", skipped]
  expect outline("<!DOCTYPE a [<!-- ]> ' --><?p ]>?><!ENTITY e ']>'>] >\n<a>&e;</a>") == [
    "a(&e;)",
    skipped,
    "1:35: unsupported: the declarations in a DOCTYPE are neither checked nor applied",
    "2:4: unsupported: entities from a DTD aren't expanded, so &e; is kept as written",
  ]
  expect problems_in("<!DOCTYPE a [<a/>") == "1:1: error: this DOCTYPE has no closing >"
}

fn exit_code_with(doctype: Str) -> Int {
  file = source.decode("<!DOCTYPE{doctype}><a/>".bytes)
  var reader = Reader(file)
  _ = reader.read_root() catch stop { return problems.exit_code([stop.problem]) }
  problems.exit_code(reader.problems)
}

test exit_code_with {
  " a"                                 => 0
  ` a PUBLIC "-//LISA//EN" 'a&b.dtd' ` => 0
  " a SYSTEM 'a.dtd'[ <!-- ] --> ] "   => 0
  ` a [<!ATTLIST ph x CDATA "1">]`     => 3
  " a [ junk ]"                        => 3
  " "                                  => 1
  " a junk"                            => 1
  " a ]]"                              => 1
  " a SYSTEM"                          => 1
  " a SYSTEM'a.dtd'"                   => 1
  " a PUBLIC 'id'"                     => 1
  " a PUBLIC '<' 'a.dtd'"              => 1
}

test "a bad byte in the declaration isn't taken for the end of the file" {
  expect problems_in(concat(["<?xml version=", [0x94], "1.0", [0x94], "?><a/>"]))
    == "1:15: error: the bytes here aren't valid UTF-8"
}

fn last_problem_in(document: Str) -> Text { outline(document.bytes).last() else "" }

test "an entity that no DTD could define is an error" {
  standalone = "<?xml version='1.0' standalone='yes'?><!DOCTYPE a SYSTEM 'a.dtd'>"
  expect last_problem_in("{each("<!DOCTYPE a>", "<!DOCTYPE a []>", standalone)}\n<a>&nbsp;</a>")
    == "2:4: error: the entity &nbsp; isn't defined"

  // This is &#233; without its #.
  expect last_problem_in("<!DOCTYPE a SYSTEM 'a.dtd'>\n<a>&233;</a>")
    == "2:4: error: & has to be written as &amp;"
}

test "a malformed version or encoding is an error" {
  version = each("", "1,0", " 1.0", "1.")
  expect problems_in("<?xml version='{version}'?><a/>")
    == "1:1: error: \"{version}\" isn't a version of XML"

  encoding = each("", "UTF 8", "8859-1")
  expect problems_in("<?xml version='1.0' encoding='{encoding}'?><a/>")
    == "1:1: error: \"{encoding}\" isn't the name of an encoding"
}
