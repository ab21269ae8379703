// Decides which units `show` prints, and what it warns of in them.
import ./labels { Side, label_markers }
import ./layout { Languages }
import ./markers { Marker }
import ./notation { Ending }
import ./problems { Problem, are_warnings }
import ./search { Phrase }
import ./states { State, find_unmatched, has_no_match, state_of }
import ./tmx { Unit }

// Without a `language`, both passages are searched.
pub data Search { phrase: Phrase, language: Text? = none }

// A unit has to meet every condition that's given.
pub data Selection { search: Search? = none, state: State? = none }

pub fn Selection.has_conditions(self) -> Bool { @search is not none or @state is not none }

pub fn Selection.keeps(self, unit: Unit, languages: Languages) -> Bool {
  claim result
    == ((if @state is some(state) {
      state_of(unit.passages.get(languages.left), unit.passages.get(languages.right)) == state
    })
      and if @search is some(wanted) {
        any language in [languages.left, languages.right] {
          (wanted.language is none or wanted.language == language)
            and unit.passages.get(language) is some(segment)
            and wanted.phrase.is_in(segment.text)
        }
      })

  if @state is some(state) and state_in(unit, languages) != state { return false }
  wanted = @search else return true
  wanted.finds(unit, languages.left) or wanted.finds(unit, languages.right)
}

// Units with the same text are both found or both not, whatever markers they have.
pub proof fn markers_are_not_searched(wanted: Search, a: Unit, b: Unit, languages: Languages) {
  require has_same_text(a, b, languages.left), has_same_text(a, b, languages.right)

  spec by_phrase = Selection { search: wanted }
  claim by_phrase.keeps(a, languages) == by_phrase.keeps(b, languages)
}

spec fn has_same_text(a: Unit, b: Unit, language: Str) -> Bool {
  match (a.passages.get(language), b.passages.get(language)) {
    (some(one), some(other)) => one.text == other.text
    (none, none) => true
    else => false
  }
}

fn state_in(unit: Unit, languages: Languages) -> State {
  state_of(unit.passages.get(languages.left), unit.passages.get(languages.right))
}

fn Search.finds(self, unit: Unit, language: Str) -> Bool {
  if @language is some(chosen) and chosen != language { return false }
  unit.passages.get(language) is some(segment) and @phrase.is_in(segment.text)
}

// Returns the warnings that go with a unit that's kept.
pub fn Selection.warnings(self, unit: Unit, languages: Languages) -> List<Problem> {
  claim are_warnings(result)

  if @state != :mismatched { return [] }
  left = unit.passages.get(languages.left) else return []
  right = unit.passages.get(languages.right) else return []
  report_unmatched(unit.number, left.markers, :left, right.markers, languages.right)
    + report_unmatched(unit.number, right.markers, :right, left.markers, languages.left)
}

fn report_unmatched(
  unit_number: Int,
  own: [Marker],
  side: Side,
  other: [Marker],
  other_language: Str,
) -> List<Problem> {
  claim are_warnings(result)

  // Each marker that has no match gets one warning, at its own place and with its own label.
  spec unmatched = range_list(0, own.size).filter(at => has_no_match(own, other, at))
  claim result.size == unmatched.size
  claim every index, at in unmatched {
    result[index].offset == own[at].offset
      and result[index].ending is some(ending)
      and ending.role == own[at].role
      and ending.label == label_markers(own, side)[at]
  }

  own_labels = label_markers(own, side)
  find_unmatched(own, other).map(at => Problem {
    severity: :warning,
    offset: own[at].offset,
    message: "unit {unit_number}: ",
    ending: Ending {
      role: own[at].role,
      label: own_labels[at],
      text: " has no match in {other_language}",
    },
  })
}
