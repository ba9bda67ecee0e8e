// A change takes one row to the next: each bell swaps with a neighbor, or stays where it is.

part proofs/changes

// Ringers' symbols for bells and places, in order. They leave out I, O and X.
pub const symbols = "1234567890ETABCDFGHJKLMNPQRSUVWYZ"
pub const max_bells = 33

// The number of bells that are rung.
pub type Stage = Int where 1 <= it <= max_bells

// A position in a row, counted from 0.
pub type Place = Int where 0 <= it < max_bells

// The place that a character names, given its code point.
pub spec fn place_named(code: Int) -> Place? {
  opaque
  Place.of(try symbols.bytes.find_where(each => each == code or each.lower_ascii() == code))
}

pub spec fn is_space(code: Int) -> Bool {
  u32.of(code) is some(number) and Char.of(number) is some(symbol) and symbol.is_space()
}

// The code points of a text, apart from its spaces.
pub spec fn without_spaces(text: [u8]) -> [Int] {
  utf8_chars(text).filter(code => not is_space(code))
}

// No two places share a symbol, and none has one that notation uses for something else.
pub proof fn symbol_names_its_place(place: Place) {
  claim place_named(symbols[place]) == place
  claim symbols[place] is '0'..='9' | 'A'..='W' | 'Y' | 'Z'
}

// Returns the symbol of a place, or of a bell.
pub fn symbol_of(number: Place) -> Char { Char(symbols[number]) }

// Returns the position of a symbol, in either case, among `symbols`.
pub fn read_symbol(symbol: Char) -> Place? {
  claim result == place_named(Int(symbol))

  code = Int(symbol.upper_ascii())
  Place.of(try symbols.bytes.find_where(each => each == code))
}

// What the bell in a place does. Up is toward the end of the row.
pub table Move | step: Int {
  up           | 1
  down         | -1
  stay         | 0
}

pub type Change { pub readonly moves: List<Move> }
  claim 1 <= @moves.size <= max_bells
  claim is_paired(@moves)

// Bells move only in neighboring pairs.
pub spec fn is_paired(moves: [Move]) -> Bool {
  every place, move in moves {
    match move {
      :up => place + 1 < moves.size and moves[place + 1] is :down
      :down => place > 0 and moves[place - 1] is :up
      :stay => true
    }
  }
}

// All of these changes are on this many bells.
pub spec fn are_on(stage: Int, rung: [Change]) -> Bool {
  every change in rung { change.moves.size == stage }
}

// Tests `are_on` at run time. Claims use that one, which has no limit on a list's size.
pub fn have_stage(rung: [Change], stage: Int) -> Bool {
  claim result == are_on(stage, rung)

  rung.all(change => change.moves.size == stage)
}

pub fn Change.from_moves(take moves: List<Move>) -> Change {
  proved require 1 <= moves.size <= max_bells, is_paired(moves)
  claim result.moves == old moves

  Change { moves }
}

// The bell in this place is between two that stay, and has nobody to swap with.
pub data Unpaired { place: Place }

// An even number of bells lies between each named place and the next, so they can all swap.
pub spec fn can_pair(named: [Place]) -> Bool {
  every at in 1..named.size { (named[at] - named[at - 1]) % 2 == 1 }
}

pub spec fn is_rising(places: [Place]) -> Bool {
  every later in 0..places.size {
    every earlier in 0..later { places[earlier] < places[later] }
  }
}

// Whether the bell in a place stays. An outside place that isn't named stays only if an odd number
// of bells lies beyond the named places on its side. An x leaves an odd bell out at the back.
pub spec fn stays(place: Int, named: [Place], stage: Int) -> Bool {
  if named.size == 0 { return place == stage - 1 and stage % 2 == 1 }
  named.has(place)
    or (place == 0 and named[0] % 2 == 1)
    or (place == stage - 1 and (stage - 1 - named[named.size - 1]) % 2 == 1)
}

pub spec fn Change.is_named_by(self, named: [Place], stage: Int) -> Bool {
  @moves.size == stage
    and every place, move in @moves { (move is :stay) == stays(place, named, stage) }
}

// Returns the change in which the named places stay, and the other bells swap in pairs. With no
// places, that's `x`.
pub fn Change.from_places(named: [Place], stage: Stage) -> Change {
  proved require is_rising(named), named.all(place => place < stage)
  claim succeeds == can_pair(named)
  claim never panics
  claim terminates
  claim if succeeds { result.is_named_by(named, stage) }

  // The bell that's blamed has to move, and the one after it can't.
  claim if fails Unpaired { place } {
    not named.has(place) and named.any(next => next == place + 1)
  }

  // The next three claims restate `stays` on purpose, as a check on it.
  // Every named place stays, and the only others that can are the first and the last.
  claim if succeeds {
    every place in 0..stage {
      if named.has(place) { result.moves[place] is :stay }
    }
  }

  claim if succeeds {
    every place in 1..(stage - 1) {
      if result.moves[place] is :stay { named.has(place) }
    }
  }

  // The first is supplied only if an odd number of bells comes before the first named place. The
  // pairing then leaves no choice about the last.
  claim if succeeds and stage > 1 and not named.has(0) {
    (result.moves[0] is :stay) == (named.size > 0 and named[0] % 2 == 1)
  }

  var moves = List<Move>()
  spec var passed = 0  // How many of the named places have their moves.
  if named.first() is some(first) and first % 2 == 1 { moves.push(:stay) }
  while moves.size < stage {
    invariant every at, each in named { (each < moves.size) == (at < passed) }
    invariant every at in 1..passed { (named[at] - named[at - 1]) % 2 == 1 }

    // The moves so far are the ones that the rule asks for.
    invariant every done, move in moves { (move is :stay) == stays(done, named, stage) }

    // The bells since the last one that stayed have all been paired.
    invariant moves.size == stage
      or if passed > 0 {
        (moves.size - named[passed - 1]) % 2 == 1
      } else {
        moves.size % 2 == (named.first() else 0) % 2
      }

    place = moves.size
    if named.has(place) or place == stage - 1 {
      spec passed += if named.has(place) { 1 } else { 0 }
      moves.push(:stay)
    } else if named.has(place + 1) {
      fail Unpaired { place }
    } else {
      moves.extend([:up, :down])
    }
  }

  Change { moves }
}

// The places before `end` in which a bell stays.
pub spec fn Change.still_before(self, end: Int) -> [Place] {
  claim every place in result { place < end }
  claim result.size <= max(end, 0)

  if not 0 < end <= @moves.size { return [] }
  if @moves[end - 1] is :stay {
    @still_before(end - 1) + [Place(end - 1)]
  } else {
    @still_before(end - 1)
  }
}

pub spec fn Change.still_places(self) -> [Place] { @still_before(@moves.size) }

// No change that can be rung is refused. If all its places are written, none is supplied.
pub proof fn any_change_can_be_named(change: Change) {
  claim Change.from_places(change.still_places(), change.moves.size) == change

  still_places_name_it(change)
  if Change.from_places(change.still_places(), change.moves.size) returns other {
    places_decide_change(change, other, change.still_places(), change.moves.size)
  }
}

pub fn Change.is_cross(self) -> Bool { not @moves.has(:stay) }

pub spec fn spelling(places: [Place]) -> [u8] { places.map(place => symbols[place]) }

pub spec fn Change.spelling(self) -> [u8] {
  if @is_cross() { "x" } else { spelling(@still_places()) }
}

// Writes `x`, or else all the places that stay, including the outside ones.
pub Change is Shown {
  fn text(self) -> Text {
    claim result == @spelling()

    if @is_cross() { return "x" }
    var text = ""
    for place, move in @moves {
      invariant text == spelling(@still_before(place))

      if move is :stay { text.push(symbols[place]) }
    }

    text
  }
}
