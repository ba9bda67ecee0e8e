// A composition says which change comes when: one lead is rung over and over, and a calling says
// which leads have a call.
import ./changes { Change, Stage }
import ./leads
import ./notation { NotationError }

// A call's changes are rung in place of as many of the lead's, from the position `from`.
pub data Call { name: Char, from: Size, changes: List<Change> }
  where name is 'a'..='o' | 'q'..='z', changes.size > 0

// The calling has an item for each lead, which is none for a plain one. It starts again when it
// runs out. A touch has to begin its first `needed_leads`, but may come round in any plain leads
// after those.
pub data Composition { lead: List<Change>, calling: List<Call?>, needed_leads: Size }
  where leads.can_ring(lead, none),
    0 < needed_leads <= calling.size,
    calling[needed_leads..].all(called => called is none),
    calling.all(called => if called is some(call) { call.fits(lead) } else { true })

pub fn Call.fits(self, lead: [Change]) -> Bool {
  @from <= lead.size - @changes.size and changes.have_stage(@changes, lead[0].moves.size)
}

pub spec fn Composition.is_plain_course(self) -> Bool { @calling is [none] }

pub fn Composition.plain_course(lead: [Change]) -> Composition {
  claim result.lead == lead and result.is_plain_course()

  Composition { lead, calling: [none], needed_leads: 1 }
}

pub fn Composition.stage(self) -> Stage { @lead[0].moves.size }

// Returns the change that's rung after `rung` others.
pub fn Composition.change(self, rung: Size) -> read Change {
  spec position = rung % @lead.size

  claim result.moves.size == @stage()

  // A call changes nothing outside its own lead, or its own part of that lead. This restates
  // `leads.change_rung` on purpose, as a check on it.
  claim match @calling[rung / @lead.size % @calling.size] {
    some(call) if call.from <= position < call.from + call.changes.size =>
      result == call.changes[position - call.from]
    else => result == @lead[position]
  }

  leads.change_at(@lead, @calling[@current_lead(rung)], rung % @lead.size)
}

// Returns the name of the call, if any, that begins after `rung` changes.
pub fn Composition.call_made(self, rung: Size) -> Char? {
  call = try @calling[@current_lead(rung)]
  if call.from == rung % @lead.size { call.name } else { none }
}

// Returns the call, if any, that began in a lead of a touch with `length` changes. The first lead
// is number 0.
pub fn Composition.call_begun(self, number: Size, length: Size) -> read Call? {
  call = try @calling[number % @calling.size]
  if number * @lead.size + call.from < length { call } else { none }
}

// Returns the index in the calling of the lead that's being rung after `rung` changes.
fn Composition.current_lead(self, rung: Size) -> Size { rung / @lead.size % @calling.size }

// After this many changes, every needed lead has begun, and so has every call.
pub spec fn Composition.is_called_by(self, rung: Int) -> Bool {
  every number, called in @calling {
    if number < @needed_leads { number * @lead.size + (called?.from else 0) < rung }
  }
}

// A touch can't end until the last needed lead has begun, and so has that lead's call.
pub fn Composition.fewest_changes(self) -> Size {
  claim @is_called_by(result) and not @is_called_by(result - 1)

  last = @needed_leads - 1
  last * @lead.size + (@calling[last]?.from else 0) + 1
}

pub type CallError =
  | bad_name
  | bad_notation(NotationError)
  | bad_position(lead_size: Size)
  | runs_past_lead
  | defined_twice(Char)
  | undefined(Char)
  | no_leads

pub CallError is Shown {
  fn text(self) -> Text {
    match self {
      :bad_name => "a call's name is one letter, other than p"
      :bad_notation(reason) => "{reason}"
      :bad_position(lead_size) =>
        "@ needs the number of a change in the lead, from 1 to {lead_size}"
      :runs_past_lead => "its changes don't fit in the lead"
      :defined_twice(name) => "call '{name}' is defined twice"
      :undefined(name) => "'{name}' is neither p, for a plain lead, nor a call that --call defines"
      :no_leads => "there are no leads"
    }
  }
}

pub const plain_lead: Char = 'p'

spec fn is_call_name(name: Str) -> Bool {
  name.lower_ascii().chars.remaining() is [letter] and letter is 'a'..='o' | 'q'..='z'
}

// Where a call of some size begins in its lead, given what follows any @. This is none if that
// isn't a number, or if the call wouldn't fit.
spec fn call_start(position: [u8]?, size: Int, lead_size: Int) -> Int? {
  from = if position is some(number) { (try parsed_int(number)) - 1 } else { lead_size - size }
  if 0 <= from and from + size <= lead_size { from } else { none }
}

// The call has the name, the changes and the position that were asked for.
pub spec fn Call.is_defined_by(
  self,
  name: Str,
  definition: Str,
  lead_size: Int,
  stage: Int,
) -> Bool {
  (text, position) = definition.cut('@')
  name.lower_ascii().chars.remaining() == [@name]
    and notation.stands_for(text, @changes, stage)
    and call_start(position, @changes.size, lead_size) is some(from)
    and from == @from
}

// Reads a definition such as 3.1, which replaces the last changes of a lead, or 567@3, which
// replaces them from the third.
pub fn Call.parse(name: Str, definition: Str, lead_size: Size, stage: Stage) -> Call {
  claim if succeeds { result.is_defined_by(name, definition, lead_size, stage) }
  claim succeeds
    == (is_call_name(name)
      and notation.parse(definition.cut('@').0) returns written
      and written.can_be_rung(stage)
      and call_start(definition.cut('@').1, written.written_lead().size, lead_size) is not none)

  [letter] = name.lower_ascii().char_list() else fail CallError.bad_name
  if letter is not 'a'..='z' or letter == plain_lead { fail CallError.bad_name }

  (text, position) = definition.cut('@')
  substitutes = notation.parse(text).expand(stage) catch e { fail CallError.bad_notation(e) }
  last_start = Size.of(lead_size - substitutes.size) else fail CallError.runs_past_lead
  from = if position is some(number) { parse_position(number, lead_size) } else { last_start }
  if from > last_start { fail CallError.runs_past_lead }
  Call { name: letter, from, changes: substitutes }
}

fn parse_position(text: Str, lead_size: Size) -> Size {
  if text.to_int() is some(number) and 1 <= number <= lead_size { return number - 1 }
  fail CallError.bad_position(lead_size)
}

pub spec fn lead_letters(letters: Str) -> [Char] {
  letters.lower_ascii().chars.remaining().filter(letter => not letter.is_space())
}

// There's a lead for each letter, in order, and it has the call that its letter names. All of
// them are needed.
pub spec fn Composition.follows(self, letters: Str) -> Bool {
  named = lead_letters(letters)
  @needed_leads == @calling.size == named.size
    and every at, called in @calling { is_named(called, named[at]) }
}

spec fn is_named(called: Call?, letter: Char) -> Bool {
  if letter == 'p' { called is none } else { called?.name == letter }
}

// Every call in the calling is one of these.
pub spec fn Composition.uses_only(self, calls: [Call]) -> Bool {
  every called in @calling {
    if called is some(call) { calls.has(call) }
  }
}

pub spec fn have_different_names(calls: [Call]) -> Bool {
  every later in 0..calls.size {
    every earlier in 0..later { calls[earlier].name != calls[later].name }
  }
}

pub fn check_names(calls: [Call]) {
  claim succeeds == have_different_names(calls)

  for at, call in calls {
    if calls[..at].any(earlier => earlier.name == call.name) {
      fail CallError.defined_twice(call.name)
    }
  }
}

pub spec fn is_calling(letters: Str, calls: [Call]) -> Bool {
  named = lead_letters(letters)
  have_different_names(calls)
    and named.size > 0
    and every letter in named { letter == 'p' or calls.any(call => call.name == letter) }
}

// Reads a calling such as ppb, which has a letter for each lead.
pub fn Composition.called(lead: [Change], calls: [Call], letters: Str) -> Composition {
  spec named = lead_letters(letters)

  claim if succeeds { result.lead == lead and result.follows(letters) }
  claim if succeeds { result.uses_only(calls) }
  claim succeeds == is_calling(letters, calls)

  check_names(calls)
  var calling = List<Call?>()
  for letter in letters.lower_ascii().chars {
    invariant _rest.chars.remaining().filter(each => not each.is_space()) == named[calling.size..]

    if letter == plain_lead {
      calling.push(none)
    } else if not letter.is_space() {
      call = calls.first_where(each => each.name == letter) else fail CallError.undefined(letter)
      calling.push(call)
    }
  }

  if calling.is_empty() { fail CallError.no_leads }
  Composition { lead, needed_leads: calling.size, calling }
}
