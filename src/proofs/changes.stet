// Lemmas about changes.
part of changes

pub proof fn places_decide_change(a: Change, b: Change, named: [Place], stage: Int) {
  require a.is_named_by(named, stage), b.is_named_by(named, stage)
  claim a == b

  same_moves_before(a, b, stage)
}

pub proof fn same_moves_before(a: Change, b: Change, end: Int) {
  require a.moves.size == b.moves.size, 0 <= end <= a.moves.size
  require every place, move in a.moves { (move is :stay) == (b.moves[place] is :stay) }
  claim every place in 0..end { a.moves[place] == b.moves[place] }

  if end > 0 { same_moves_before(a, b, end - 1) }
}

pub proof fn still_places_name_it(change: Change) {
  spec still = change.still_places()

  claim is_rising(still) and can_pair(still)
  claim change.is_named_by(still, change.moves.size)
  claim change.is_cross() == still.is_empty()

  still_places_are_found(change, change.moves.size)
  still_places_leave_pairs(change, change.moves.size)
}

proof fn still_places_are_found(change: Change, end: Int) {
  require 0 <= end <= change.moves.size

  spec still = change.still_before(end)

  claim is_rising(still)
  claim every place in 0..end { still.has(place) == (change.moves[place] is :stay) }

  if end > 0 { still_places_are_found(change, end - 1) }
}

proof fn still_places_leave_pairs(change: Change, end: Int) {
  require 0 <= end <= change.moves.size

  spec still = change.still_before(end)
  spec moved = if still.size > 0 { end - 1 - still[still.size - 1] } else { end }

  claim can_pair(still)
  claim if still.size > 0 { still[0] % 2 == 0 }
  claim (moved % 2 == 1) == (end > 0 and change.moves[end - 1] is :up)

  if end > 0 { still_places_leave_pairs(change, end - 1) }
}
