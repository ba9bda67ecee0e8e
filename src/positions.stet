// Calling positions, such as H or :6, which say where a call leaves the observation bell.
import unicode
import ./changes { Change, Place }
import ./compositions { Call }
import ./covers
import ./standard_calls

// A place is named by the first of these that fits it.
pub table Named | letter: Char {
  home          | 'H'
  wrong         | 'W'
  before        | 'B'
  run_in        | 'I'
  thirds        | 'T'
  fourths       | 'F'
  middle        | 'M'
  fifths        | 'V'
}

pub type Position = named(Named) | numbered(Size)

// A call with no letter is this one.
const bob: Char = 'b'

// The places of H, W and M, which are the last three of a method's working bells. They're counted
// from 1.
pub type BackPlaces { home: Int, wrong: Int, middle: Int }

// These go by the plain lead, whichever calls are rung.
pub fn BackPlaces.of(lead: [Change]) -> BackPlaces {
  spec n = covers.working(lead)

  claim result.home == n
  claim if n % 2 == 1 and standard_calls.has_standard_calls(lead) {
    result.wrong == n - 2 and result.middle == n - 1
  } else {
    result.wrong == n - 1 and result.middle == n - 2
  }

  home = covers.count_working(lead)
  if home % 2 == 1 and standard_calls.exist_in(lead) {
    BackPlaces { home, wrong: home - 2, middle: home - 1 }
  } else {
    BackPlaces { home, wrong: home - 1, middle: home - 2 }
  }
}

// Returns the place, counted from 1, at the end of a lead with this last change. There may be no
// such place.
pub fn Position.number(self, back: BackPlaces, last_change: Change) -> Int {
  match self {
    :named(:home) => back.home
    :named(:wrong) => back.wrong
    :named(:middle) => back.middle
    :named(:run_in) => 2
    :named(:thirds) => 3
    :named(:fourths) => 4
    :named(:fifths) => 5
    :named(:before) => if last_change.moves.get(1) is some(:stay) { 2 } else { 3 }
    :numbered(number) => number
  }
}

// Writes a call that leaves the observation bell in this place, after this last change.
pub fn write(name: Char, place: Place, back: BackPlaces, last_change: Change) -> Text {
  prefix = if name == bob { "" } else { "{name}" }
  named = Named.all.first_where(each => Position.named(each).number(back, last_change) == place + 1)
    else return "{prefix}:{place + 1}"
  "{prefix}{named.letter}"
}

const max_calls = 10_000
const digits = ascii_set("0123456789")

// A call that's wanted at a position. `call` is its index among the calls that are known.
pub data Wanted { call: Size, position: Position, written: Str }

pub type PositionsError =
  | malformed(word: Text)
  | unmatched_bracket
  | empty_group
  | no_calls
  | too_many_calls
  | before_as_call(written: Text)
  | plain_as_call(written: Text)
  | undefined(written: Text, name: Char)

pub PositionsError is Shown {
  fn text(self) -> Text {
    match self {
      :malformed(word) => "can't read '{word}'. Put spaces between calls, as in 2H sW :6 3(W H)"
      :unmatched_bracket => "the brackets don't match"
      :empty_group => "a group needs at least one call"
      :no_calls => "there are no calls"
      :too_many_calls => "there are more than {max_calls.with_commas()} calls"
      :before_as_call(written) => "'{written}' begins with a capital B. Use a space after it for Before, or a small b for a bob"
      :plain_as_call(written) => "'{written}' isn't a call, since p is a plain lead"
      :undefined(written, name) => "'{written}' needs call '{name}', which --call doesn't define"
    }
  }
}

// The calls from this index on are made `count` times over.
data Group { from: Size, count: Count }
type Count = Size where it >= 1

// Reads positions such as B 3H 4(2M 2W sH), and returns their calls with the counts written out.
pub fn parse(text: Str, calls: [Call]) -> List<Wanted> {
  claim if succeeds { 1 <= result.size <= 10_000 }
  claim terminates

  // This isn't recursive, since brackets may nest more deeply than the stack allows.
  var wanted = List<Wanted>(), open = List<Group>()

  // A word has any opening brackets, then at most one call, and then any closing brackets.
  for word in unicode.words(text) {
    var rest = word
    while rest.cut('(') is (count, some(inside)) {
      open.push(Group { from: wanted.size, count: parse_count(count, word) })
      rest = inside
    }

    (item, _) = rest.cut(')')
    if not item.is_empty() {
      count_size = item.skip(0, digits)
      alone = Group { from: wanted.size, count: parse_count(item[..count_size], word) }
      wanted.push(parse_call(item[count_size..], calls, word))
      write_out(edit wanted, alone)
    }

    for byte in rest.bytes[item.size..] {
      if byte != ')' { fail PositionsError.malformed(word) }
      write_out(edit wanted, open.pop() else fail PositionsError.unmatched_bracket)
    }
  }

  if not open.is_empty() { fail PositionsError.unmatched_bracket }
  if wanted.is_empty() { fail PositionsError.no_calls }
  wanted
}

// A count that's too large for a Size is still too large when it's clamped.
fn parse_count(text: Str, word: Str) -> Count {
  if text.is_empty() { return 1 }
  if text.parse_size_clamped() is some(count) and count >= 1 { return count }
  fail PositionsError.malformed(word)
}

fn parse_call(written: Str, calls: [Call], word: Str) -> Wanted {
  (letter, position) = cut_position(written) else fail PositionsError.malformed(word)

  // BW is as likely to be Before and Wrong, with the space missing, as a bob at Wrong.
  if letter == "B" { fail PositionsError.before_as_call(written) }
  name = match letter.lower_ascii().char_list() {
    [] => bob
    [only] if only is 'a'..='z' => only
    else => fail PositionsError.malformed(word)
  }

  if name == compositions.plain_lead { fail PositionsError.plain_as_call(written) }
  call =
    calls.find_where(each => each.name == name) else fail PositionsError.undefined(written, name)
  Wanted { call, position, written }
}

// Returns what's before the position that a call ends with, and that position.
fn cut_position(written: Str) -> (Str, Position)? {
  if written.cut(':') is (letter, some(number)) {
    return (letter, :numbered(try number.parse_size_clamped()))
  }

  var rest = written
  last = (try rest.next_back()).upper_ascii()
  (rest, :named(try Named.all.first_where(each => each.letter == last)))
}

// No group is empty and no count is 0, so calls that are too many here can never become fewer.
fn write_out(edit wanted: List<Wanted>, group: Group) {
  claim if succeeds {
    wanted.size - group.from == group.count * (old wanted.size - group.from)
  }

  claim if succeeds { wanted.size <= max_calls }

  size = Size(wanted.size - group.from)
  if size == 0 { fail PositionsError.empty_group }
  if group.count > (max_calls - group.from) / size { fail PositionsError.too_many_calls }
  for at in group.from..(group.from + (group.count - 1) * size) { wanted.push(wanted[at]) }
}
