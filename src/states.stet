// Matches off the markers of two passages, and says from that what state their unit is in.
import unicode
import ./markers { Marker, Number, Role, find_partners, has_unpaired, lacks_partner }
import ./segments { Segment }

pub type State = untranslated | mismatched | matched

// Markers match if they're of the same kind. A pair goes by its opener, so its form is :opener.
data Kind { form: Role, x: Number? }

spec fn kind_at(placed: [Marker], at: Int) -> Kind? {
  require 0 <= at < placed.size

  if placed[at].role == :closer or lacks_partner(placed, at) { return none }
  Kind { form: placed[at].role, x: placed[at].x }
}

spec fn kinds_in(placed: [Marker]) -> [Kind?] {
  range_list(0, placed.size).map(at => kind_at(placed, at))
}

spec fn count_of(kinds: [Kind?], kind: Kind) -> Int { kinds.count(each => each == some(kind)) }

// The markers before this one have taken all that `other` has of its kind.
spec fn is_surplus(own: [Kind?], other: [Kind?], at: Int) -> Bool {
  0 <= at < own.size
    and own[at] is some(kind)
    and count_of(own[..at], kind) >= count_of(other, kind)
}

pub spec fn has_no_match(own: [Marker], other: [Marker], at: Int) -> Bool {
  is_surplus(kinds_in(own), kinds_in(other), at)
}

spec fn is_left_over(own: [Marker], other: [Marker], at: Int) -> Bool {
  require 0 <= at < own.size

  lacks_partner(own, at) or has_no_match(own, other, at)
}

spec fn is_translation(passage: Segment?) -> Bool {
  passage is some(segment) and (segment.markers.size > 0 or unicode.trim(segment.text).size > 0)
}

// A passage is none if the unit doesn't have its language.
pub fn state_of(left: read Segment?, right: read Segment?) -> State {
  claim (result == :untranslated) == not (is_translation(left) and is_translation(right))
  claim if result != :untranslated and left is some(a) and right is some(b) {
    (result == :mismatched)
      == ((any at in 0..a.markers.size { is_left_over(a.markers, b.markers, at) })
        or any at in 0..b.markers.size { is_left_over(b.markers, a.markers, at) })
  }

  (some(a), some(b)) = (left, right) else return :untranslated
  if is_blank(a) or is_blank(b) { return :untranslated }
  if has_left_over(a.markers, b.markers) or has_left_over(b.markers, a.markers) {
    return :mismatched
  }

  :matched
}

pub proof fn sides_can_be_swapped(left: Segment?, right: Segment?) {
  claim state_of(left, right) == state_of(right, left)
}

// No marker that was dropped or added goes unnoticed, and no change of order is taken for one.
pub proof fn only_counts_matter(a: Segment, b: Segment) {
  require state_of(a, b) != :untranslated
  claim (state_of(a, b) == :matched)
    == ((every at in 0..a.markers.size { not lacks_partner(a.markers, at) })
      and (every at in 0..b.markers.size { not lacks_partner(b.markers, at) })
      and every kind: Kind {
        count_of(kinds_in(a.markers), kind) == count_of(kinds_in(b.markers), kind)
      })

  surplus_by_counts(kinds_in(a.markers), kinds_in(b.markers), a.markers.size)
  surplus_by_counts(kinds_in(b.markers), kinds_in(a.markers), b.markers.size)
}

proof fn surplus_by_counts(own: [Kind?], other: [Kind?], end: Int) {
  require 0 <= end <= own.size
  claim (every at in 0..end { not is_surplus(own, other, at) })
    == every kind: Kind { count_of(own[..end], kind) <= count_of(other, kind) }

  if end > 0 { surplus_by_counts(own, other, end - 1) }
}

fn is_blank(segment: Segment) -> Bool {
  segment.markers.is_empty() and unicode.trim(segment.text).is_empty()
}

fn has_left_over(own: [Marker], other: [Marker]) -> Bool {
  claim result == any at in 0..own.size { is_left_over(own, other, at) }

  has_unpaired(own) or not find_unmatched(own, other).is_empty()
}

// Returns the indexes of the markers and pairs in `own` that find no free match in `other`. A
// marker without its partner takes no part in the matching.
pub fn find_unmatched(own: [Marker], other: [Marker]) -> List<Size> {
  claim result == range_list(0, own.size).filter(at => has_no_match(own, other, at))

  surplus(kinds_of(own), kinds_of(other))
}

fn kinds_of(placed: [Marker]) -> List<Kind?> {
  claim result == kinds_in(placed)

  partners = find_partners(placed)
  var kinds = List<Kind?>()
  for at, marker in placed {
    takes_no_part = marker.role == :closer or marker.is_unpaired(partners[at])
    kinds.push(if takes_no_part { none } else { Kind { form: marker.role, x: marker.x } })
  }

  kinds
}

// It makes no difference which marker of a kind is taken, so this only counts how many are free.
fn surplus(own: [Kind?], other: [Kind?]) -> List<Size> {
  claim result == range_list(0, own.size).filter(at => is_surplus(own, other, at))

  var free = Map<Kind, Int>(), unmatched = List<Size>()
  for at, each in other {
    invariant every kind: Kind { (free.get(kind) else 0) == count_of(other[..at], kind) }

    if each is some(kind) { free.increment(kind) }
  }

  for at, each in own {
    invariant every kind: Kind {
      (free.get(kind) else 0) == max(count_of(other, kind) - count_of(own[..at], kind), 0)
    }

    invariant unmatched == range_list(0, at).filter(done => is_surplus(own, other, done))

    kind = each else continue
    count = free.get(kind) else 0
    if count > 0 { free[kind] = count - 1 } else { unmatched.push(at) }
  }

  unmatched
}
