// Calling positions, such as H or :6, which say where a call leaves the observation bell.
import ./changes { Change, Place }

// A place is named by the first of these that fits it.
pub table Named | letter: Char {
  home          | 'H'
  wrong         | 'W'
  before        | 'B'
  run_in        | 'I'
  thirds        | 'T'
  fourths       | 'F'
  middle        | 'M'
  fifths        | 'V'
}

pub type Position = named(Named) | numbered(Size)

// A call with no letter is this one.
const bob: Char = 'b'

// Returns the place, counted from 1, at the end of a lead with this last change. There may be no
// such place.
pub fn Position.number(self, last_change: Change) -> Int {
  stage = last_change.moves.size
  match self {
    :named(:home) => stage
    :named(:wrong) => stage - 1
    :named(:middle) => stage - 2
    :named(:run_in) => 2
    :named(:thirds) => 3
    :named(:fourths) => 4
    :named(:fifths) => 5
    :named(:before) => if last_change.moves.get(1) is some(:stay) { 2 } else { 3 }
    :numbered(number) => number
  }
}

// Writes a call that leaves the observation bell in this place, after this last change.
pub fn write(name: Char, place: Place, last_change: Change) -> Text {
  prefix = if name == bob { "" } else { "{name}" }
  named = Named.all.first_where(each => Position.named(each).number(last_change) == place + 1)
    else return "{prefix}:{place + 1}"
  "{prefix}{named.letter}"
}
