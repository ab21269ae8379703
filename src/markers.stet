// The inline markers of one segment, and which of them form pairs.
import ./problems { Problem, error, has_error_at, warning }

pub type Role =
  | opener           // <bpt>, or the start of <hi>
  | closer           // <ept>, or the end of <hi>
  | standalone       // <ph> or <ut>
  | isolated_opener  // <it pos="begin">, whose partner is in another segment
  | isolated_closer  // <it pos="end">

// The value of an i or an x.
pub type Number = Text where not it.is_empty()

// What an opener shares with its closer. Without an i attribute, that's the element itself, so the
// two ends of a <hi> pair up and nothing else does.
pub type PairId = i(Text) | element(offset: Size)

pub data Marker {
  role: Role,
  pair: PairId,
  x: Number? = none,   // A closer has none, and goes by its opener's.
  position: Size = 0,  // How many bytes of the segment's text come before it.
  offset: Size = 0,    // Where its element is in the file.
  code: Text = "",     // Its native code, without any subflow. A <hi> has none.
  has_subflow: Bool = false,
}

// A closer belongs to the opener before it that has the same i. Other markers in between don't
// matter, which is what lets pairs overlap.
pub spec fn is_pair(markers: [Marker], opener: Int, closer: Int) -> Bool {
  0 <= opener < closer < markers.size
    and markers[opener].role == :opener
    and markers[closer].role == :closer
    and markers[opener].pair == markers[closer].pair
    and every between in opener + 1..closer { markers[between].pair != markers[opener].pair }
}

pub spec fn are_partners(markers: [Marker], a: Int, b: Int) -> Bool {
  is_pair(markers, a, b) or is_pair(markers, b, a)
}

// Returns the index of each marker's partner.
pub fn find_partners(markers: [Marker]) -> List<Size?> {
  claim result.size == markers.size
  claim every a in 0..markers.size {
    if result[a] is some(b) { are_partners(markers, a, b) }
  }

  claim every a in 0..markers.size {
    every b in 0..markers.size {
      if is_pair(markers, a, b) { result[a] == b and result[b] == a }
    }
  }

  var partners: List<Size?> = List.filled(markers.size, none), latest = Map<PairId, Size>()
  for at, marker in markers {
    invariant every pair, last in latest { last < at and markers[last].pair == pair }
    invariant every done in 0..at {
      latest.get(markers[done].pair) is some(last) and last >= done
    }

    // Each pair that has closed has been found.
    invariant every a in 0..at {
      every b in 0..at {
        if is_pair(markers, a, b) { partners[a] == b and partners[b] == a }
      }
    }

    if marker.role == :closer and latest.get(marker.pair) is some(last) {
      if markers[last].role == :opener {
        partners[last] = at
        partners[at] = last
      }
    }

    latest[marker.pair] = at
  }

  partners
}

pub spec fn lacks_partner(markers: [Marker], at: Int) -> Bool {
  markers[at].role is :opener | :closer
    and every other in 0..markers.size { not are_partners(markers, at, other) }
}

// `partner` is this marker's entry in the answer of `find_partners`.
pub fn Marker.is_unpaired(self, partner: Size?) -> Bool {
  @role is :opener | :closer and partner is none
}

pub fn has_unpaired(markers: [Marker]) -> Bool {
  claim result == any at in 0..markers.size { lacks_partner(markers, at) }

  partners = find_partners(markers)
  for at, marker in markers {
    if marker.is_unpaired(partners[at]) { return true }
  }

  false
}

// Each opener or closer without a partner has an error at its own location.
pub spec fn are_unpaired_reported(markers: [Marker], found: [Problem]) -> Bool {
  every at in 0..markers.size {
    if lacks_partner(markers, at) { has_error_at(found, markers[at].offset) }
  }
}

pub fn report_unpaired(markers: [Marker]) -> List<Problem> {
  claim are_unpaired_reported(markers, result)

  // No other marker is reported.
  claim every problem in result {
    any at in 0..markers.size {
      lacks_partner(markers, at) and problem.offset == markers[at].offset
    }
  }

  partners = find_partners(markers)
  var found = List<Problem>()
  for at, marker in markers {
    if marker.is_unpaired(partners[at]) {
      found.push(error(marker.offset, unpaired_message(marker)))
    }
  }

  found
}

fn unpaired_message(marker: Marker) -> Text {
  match (marker.role, marker.pair) {
    (:opener, :i(i)) => "<bpt i=\"{i}\"> has no <ept> after it in its segment"
    (:opener, :element(_)) => "<bpt> has no i attribute, so nothing can close it"
    (_, :i(i)) => "<ept i=\"{i}\"> has no open <bpt> before it in its segment"
    (_, :element(_)) => "<ept> has no i attribute, so it closes nothing"
  }
}

// TMX requires each <bpt> of a segment to have its own i. It doesn't say that of x, and a
// translation may well split one bold phrase in two.
pub fn report_repeats(markers: [Marker]) -> List<Problem> {
  var found = List<Problem>(), seen_i = Set<Text>(), seen_x = Set<Text>()
  for marker in markers {
    if marker.role == :opener and marker.pair is :i(i) and not seen_i.add(i) {
      found.push(error(marker.offset, "an earlier <bpt> in this segment has i=\"{i}\" too"))
    }

    if marker.x is some(x) and not seen_x.add(x) {
      found.push(warning(marker.offset, "an earlier marker in this segment has x=\"{x}\" too"))
    }
  }

  found
}
