// A change takes one row to the next: each bell swaps with a neighbor, or stays where it is.

// Ringers' symbols for bells and places, in order. They leave out I, O and X.
pub const symbols = "1234567890ETABCDFGHJKLMNPQRSUVWYZ"
pub const max_bells = 33

// The number of bells that are rung.
pub type Stage = Int where 1 <= it <= max_bells

// A position in a row, counted from 0.
pub type Place = Int where 0 <= it < max_bells

// Returns the position of a symbol, in either case, among `symbols`.
pub fn read_symbol(symbol: Char) -> Place? {
  Place.of(try symbols.char_list().find_where(each => each.lower_ascii() == symbol.lower_ascii()))
}

// What the bell in a place does. Up is toward the end of the row.
pub table Move | step: Int {
  up           | 1
  down         | -1
  stay         | 0
}

pub type Change { pub readonly moves: List<Move> }
  claim 1 <= @moves.size <= max_bells
  claim is_paired(@moves)

// Bells move only in neighboring pairs.
pub spec fn is_paired(moves: [Move]) -> Bool {
  every place, move in moves {
    match move {
      :up => place + 1 < moves.size and moves[place + 1] is :down
      :down => place > 0 and moves[place - 1] is :up
      :stay => true
    }
  }
}

pub fn Change.from_moves(take moves: List<Move>) -> Change {
  proved require 1 <= moves.size <= max_bells, is_paired(moves)
  claim result.moves == old moves

  Change { moves }
}

// The bell in this place is between two that stay, and has nobody to swap with.
pub data Unpaired { place: Place }

// Returns the change in which the named places stay, and the other bells swap in pairs. With no
// places, that's `x`.
pub fn Change.from_places(named: [Place], stage: Stage) -> Change {
  require named.is_sorted(), named.all(place => place < stage)
  claim if succeeds { result.moves.size == stage }

  // Every named place stays, and the only others that can are the first and the last.
  claim if succeeds {
    every place in 0..stage {
      if named.has(place) { result.moves[place] is :stay }
    }
  }

  claim if succeeds {
    every place in 1..(stage - 1) {
      if result.moves[place] is :stay { named.has(place) }
    }
  }

  // The first is supplied only if an odd number of bells comes before the first named place. The
  // pairing then leaves no choice about the last.
  claim if succeeds and stage > 1 and not named.has(0) {
    (result.moves[0] is :stay) == (named.size > 0 and named[0] % 2 == 1)
  }

  var moves = List<Move>()
  if named.first() is some(first) and first % 2 == 1 { moves.push(:stay) }
  while moves.size < stage {
    place = moves.size
    if named.has(place) or place == stage - 1 {
      moves.push(:stay)
    } else if named.has(place + 1) {
      fail Unpaired { place }
    } else {
      moves.extend([:up, :down])
    }
  }

  Change { moves }
}

pub fn Change.is_cross(self) -> Bool { not @moves.has(:stay) }

// Writes `x`, or else all the places that stay, including the outside ones.
pub Change is Shown {
  fn text(self) -> Text {
    if @is_cross() { return "x" }
    var text = ""
    for place, move in @moves {
      if move is :stay { text.push(symbols[place]) }
    }

    text
  }
}
