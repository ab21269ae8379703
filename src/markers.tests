// Reads "+a" as an opener whose i is a, and "-a" as its closer. A marker's offset is its index.
fn sketch(words: Str) -> List<Marker> {
  var markers = List<Marker>()
  for word in words.words() {
    role: Role = if word.starts_with("+") { :opener } else { :closer }
    markers.push(Marker { role, pair: :i(word[1..]), offset: markers.size })
  }

  markers
}

fn unpaired_in(words: Str) -> List<Int> {
  report_unpaired(sketch(words)).map(problem => Int(problem.offset))
}

test unpaired_in {
  ""            => []
  "+a +b -b -a" => []
  "+a +b -a -b" => []
  "+a -a +a -a" => []
  "+a"          => [0]
  "-a"          => [0]
  "-a +a"       => [0, 1]
  "+a -b"       => [0, 1]
  "+a -a -a"    => [2]
  "+a +a -a"    => [0]
}

test "overlapping pairs find their own partners" {
  expect find_partners(sketch("+a +b -a +c -b")) == [2, 4, 0, none, 1]
}

test "an isolated marker needs no partner" {
  role = each(Role.standalone, Role.isolated_opener, Role.isolated_closer)
  expect report_unpaired([Marker { role, pair: :element(0) }]) == []
}

test "a repeated i is an error, and a repeated x is a warning" {
  expect report_repeats(sketch("+a -a +b -b")) == []
  expect report_repeats(sketch("+a -a +a -a"))
    == [error(2, `an earlier <bpt> in this segment has i="a" too`)]

  linked = Marker { role: :standalone, pair: :element(0), x: "1" }
  expect report_repeats([linked, Marker { ..linked, offset: 7 }])
    == [warning(7, `an earlier marker in this segment has x="1" too`)]
}
