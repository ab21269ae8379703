// Matches off the markers of two passages, and says from that what state their unit is in.
import unicode
import ./markers { Marker, Number, Role, find_partners }
import ./segments { Segment }

pub type State = untranslated | mismatched | matched

// Markers match if they're of the same kind. A pair goes by its opener, so its form is :opener.
data Kind { form: Role, x: Number? }

// A passage is none if the unit doesn't have its language.
pub fn state_of(left: read Segment?, right: read Segment?) -> State {
  (some(a), some(b)) = (left, right) else return :untranslated
  if is_blank(a) or is_blank(b) { return :untranslated }
  if has_left_over(a.markers, b.markers) or has_left_over(b.markers, a.markers) {
    return :mismatched
  }

  :matched
}

fn is_blank(segment: Segment) -> Bool {
  segment.markers.is_empty() and unicode.trim(segment.text).is_empty()
}

fn has_left_over(own: [Marker], other: [Marker]) -> Bool {
  not markers.report_unpaired(own).is_empty() or not find_unmatched(own, other).is_empty()
}

// Returns the indexes of the markers and pairs in `own` that find no free match in `other`. A
// marker without its partner takes no part in the matching.
pub fn find_unmatched(own: [Marker], other: [Marker]) -> List<Size> {
  surplus(kinds_of(own), kinds_of(other))
}

fn kinds_of(placed: [Marker]) -> List<Kind?> {
  partners = find_partners(placed)
  var kinds = List<Kind?>()
  for at, marker in placed {
    takes_no_part = marker.role == :closer or (marker.role == :opener and partners[at] is none)
    kinds.push(if takes_no_part { none } else { Kind { form: marker.role, x: marker.x } })
  }

  kinds
}

// It makes no difference which marker of a kind is taken, so this only counts how many are free.
fn surplus(own: [Kind?], other: [Kind?]) -> List<Size> {
  var free = Map<Kind, Int>(), unmatched = List<Size>()
  for each in other {
    if each is some(kind) { free.increment(kind) }
  }

  for at, each in own {
    kind = each else continue
    count = free.get(kind) else 0
    if count > 0 { free[kind] = count - 1 } else { unmatched.push(at) }
  }

  unmatched
}
