// Decides which units `show` prints.
import ./layout { Languages }
import ./search { Phrase }
import ./states { State, state_of }
import ./tmx { Unit }

// Without a `language`, both passages are searched.
pub data Search { phrase: Phrase, language: Text? = none }

// A unit has to meet every condition that's given.
pub data Selection { search: Search? = none, state: State? = none }

pub fn Selection.has_conditions(self) -> Bool { @search is not none or @state is not none }

pub fn Selection.keeps(self, unit: Unit, languages: Languages) -> Bool {
  if @state is some(state) and state_in(unit, languages) != state { return false }
  wanted = @search else return true
  wanted.finds(unit, languages.left) or wanted.finds(unit, languages.right)
}

fn state_in(unit: Unit, languages: Languages) -> State {
  state_of(unit.passages.get(languages.left), unit.passages.get(languages.right))
}

fn Search.finds(self, unit: Unit, language: Str) -> Bool {
  if @language is some(chosen) and chosen != language { return false }
  unit.passages.get(language) is some(segment) and @phrase.is_in(segment.text)
}
