// A row is the order in which the bells ring once each.
import ./changes { Change, Move, Place, Stage, max_bells, symbols, without_spaces }

part proofs/rows

// A bell's number, counted from 0.
pub type Bell = u8 where it < max_bells

pub type Row { pub readonly bells: List<Bell> }
  claim 1 <= @bells.size <= max_bells
  claim has_each_bell_once(@bells)

// There are as many different bells as places, and none has a higher number.
spec fn has_each_bell_once(bells: [Bell]) -> Bool {
  (every bell in bells { bell < bells.size }) and every later in 0..bells.size {
    every earlier in 0..later { bells[earlier] != bells[later] }
  }
}

pub proof fn no_bell_is_missing(row: Row) {
  claim every number in 0..row.bells.size {
    any bell in row.bells { bell == number }
  }

  pigeonhole_in_range(row.bells, bell => bell, 0, row.bells.size)
}

pub spec fn Row.is_rounds(self) -> Bool {
  every place, bell in @bells { bell == place }
}

pub fn Row.rounds(stage: Stage) -> Row {
  claim result.bells.size == stage
  claim every place, bell in result.bells { bell == place }

  Row { bells: List.filled_by(stage, place => Bell(place)) }
}

pub type RowError = empty | unknown_symbol(Char) | repeated(Bell) | missing(Bell)

pub RowError is Shown {
  fn text(self) -> Text {
    match self {
      :empty => "a row needs at least one bell"
      :unknown_symbol(symbol) => "'{symbol}' isn't a bell"
      :repeated(bell) => "bell {changes.symbol_of(bell)} is there twice"
      :missing(bell) => "bell {changes.symbol_of(bell)} is missing"
    }
  }
}

spec fn names_bell(code: Int, bell: Bell) -> Bool {
  changes.place_named(code) is some(place) and place == bell
}

pub spec fn Row.is_read_from(self, text: [u8]) -> Bool {
  codes = without_spaces(text)
  codes.size == @bells.size and every at, bell in @bells { names_bell(codes[at], bell) }
}

// Reads a row such as 214365. Spaces between the bells are ignored.
pub fn Row.parse(text: Str) -> Row {
  claim if succeeds { result.is_read_from(text) }
  claim if fails {
    every row: Row { not row.is_read_from(text) }
  }

  spec codes = without_spaces(text)
  var bells = List<Bell>()
  for symbol in text.chars {
    invariant bells.size <= codes.size and without_spaces(_rest) == codes[bells.size..]
    invariant every at, done in bells { names_bell(codes[at], done) }

    if symbol.is_space() { continue }
    bell = Bell(changes.read_symbol(symbol) else fail RowError.unknown_symbol(symbol))
    if bells.has(bell) { fail RowError.repeated(bell) }
    bells.push(bell)
  }

  if bells.is_empty() { fail RowError.empty }
  for bell in bells {
    if bell >= bells.size { fail RowError.missing(lowest_missing(bells)) }
  }

  proof pigeonhole_in_range(bells, bell => bell, 0, max_bells)
  Row { bells }
}

fn lowest_missing(bells: [Bell]) -> Bell {
  var bell: Bell = 0
  while bells.has(bell) { bell += 1 }
  bell
}

pub fn Row.stage(self) -> Stage { @bells.size }

pub fn Row.place_of(self, bell: Bell) -> Place {
  require bell < @bells.size
  claim @bells[result] == bell
  claim never panics

  proof no_bell_is_missing(self)
  @bells.find(bell) else panic("every row has each bell")
}

pub fn Row.after(self, change: Change) -> Row {
  require change.moves.size == @bells.size
  claim result.bells.size == @bells.size

  // Each bell makes the move that the change gives its place.
  claim every place, bell in @bells { result.bells[place + change.moves[place].step] == bell }

  // A bell keeps its place only if the change has it stay.
  claim every place, bell in @bells {
    (result.bells[place] == bell) == (change.moves[place] is :stay)
  }

  // No bell moves more than one place.
  claim every from, bell in @bells {
    every to, other in result.bells {
      if bell == other { from - 1 <= to <= from + 1 }
    }
  }

  Row { bells: List.filled_by(@bells.size, place => @bells[place + change.moves[place].step]) }
}

// This bell moves more than one place.
pub data Jump { bell: Bell }

// The rows have the same bells, and none moves more than one place.
pub spec fn Row.can_lead_to(self, next: Row) -> Bool {
  next.bells.size == @bells.size and every from, bell in @bells {
    every to, other in next.bells {
      if bell == other { from - 1 <= to <= from + 1 }
    }
  }
}

// Returns the change that leads from this row to the next.
pub fn Row.change_to(self, next: Row) -> Change {
  require next.bells.size == @bells.size
  claim if succeeds { result.moves.size == @bells.size and @after(result) == next }
  claim succeeds == @can_lead_to(next)

  // Rows are refused only for a bell that does move more than one place.
  claim if fails Jump { bell } {
    bell < @bells.size and (next.place_of(bell) - @place_of(bell)).abs() > 1
  }

  var moves = List<Move>()
  while moves.size < @bells.size {
    invariant every done, move in moves { next.bells[done] == @bells[done + move.step] }

    place = moves.size
    if next.bells[place] == @bells[place] {
      moves.push(:stay)
      continue
    }

    proof no_bell_jumps(self, next, place, next.place_of(@bells[place]))
    proof no_bell_jumps(self, next, @place_of(next.bells[place]), place)

    // The places before this one are settled, so its bell can only have swapped with the next.
    if next.bells.get(place + 1) != @bells[place] { fail Jump { bell: @bells[place] } }
    if next.bells[place] != @bells[place + 1] { fail Jump { bell: next.bells[place] } }
    moves.extend([:up, :down])
  }

  Change.from_moves(moves)
}

pub spec fn Row.spelling(self) -> [u8] { @bells.map(bell => symbols[bell]) }

pub proof fn spelling_reads_back(row: Row) {
  claim row.is_read_from(row.spelling())
  claim not row.spelling().has(' ')

  symbols_are_kept(row.spelling())
}

pub Row is Shown {
  fn text(self) -> Text {
    claim result == @spelling()

    var text = ""
    for bell in @bells { text.push(symbols[bell]) }
    text
  }
}
