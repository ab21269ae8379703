// Decides which units `show` prints, and what it warns of in them.
import ./labels { Side, label_markers }
import ./layout { Languages }
import ./markers { Marker }
import ./notation { Ending }
import ./problems { Problem }
import ./search { Phrase }
import ./states { State, find_unmatched, state_of }
import ./tmx { Unit }

// Without a `language`, both passages are searched.
pub data Search { phrase: Phrase, language: Text? = none }

// A unit has to meet every condition that's given.
pub data Selection { search: Search? = none, state: State? = none }

pub fn Selection.has_conditions(self) -> Bool { @search is not none or @state is not none }

pub fn Selection.keeps(self, unit: Unit, languages: Languages) -> Bool {
  if @state is some(state) and state_in(unit, languages) != state { return false }
  wanted = @search else return true
  wanted.finds(unit, languages.left) or wanted.finds(unit, languages.right)
}

fn state_in(unit: Unit, languages: Languages) -> State {
  state_of(unit.passages.get(languages.left), unit.passages.get(languages.right))
}

fn Search.finds(self, unit: Unit, language: Str) -> Bool {
  if @language is some(chosen) and chosen != language { return false }
  unit.passages.get(language) is some(segment) and @phrase.is_in(segment.text)
}

// Returns the warnings that go with a unit that's kept.
pub fn Selection.warnings(self, unit: Unit, languages: Languages) -> List<Problem> {
  if @state != :mismatched { return [] }
  left = unit.passages.get(languages.left) else return []
  right = unit.passages.get(languages.right) else return []
  report_unmatched(unit.number, left.markers, :left, right.markers, languages.right)
    + report_unmatched(unit.number, right.markers, :right, left.markers, languages.left)
}

fn report_unmatched(
  unit_number: Int,
  own: [Marker],
  side: Side,
  other: [Marker],
  other_language: Str,
) -> List<Problem> {
  own_labels = label_markers(own, side)
  find_unmatched(own, other).map(at => Problem {
    severity: :warning,
    offset: own[at].offset,
    message: "unit {unit_number}: ",
    ending: Ending {
      role: own[at].role,
      label: own_labels[at],
      text: " has no match in {other_language}",
    },
  })
}
