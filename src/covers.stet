// The covers are the bells that open behind the last place that the plain lead moves. The others
// are the working bells. proofs/adding_covers.stet shows that covers don't change the calling.
import ./changes { Change, Stage }
import ./leads
import ./rows { Bell, Row }

pub spec fn is_moved(place: Int, lead: [Change]) -> Bool {
  any change in lead {
    0 <= place < change.moves.size and change.moves[place] is not :stay
  }
}

// The last of the first `end` places that the lead moves, counted from 1. It's 0 if there's none.
spec fn last_moved(lead: [Change], end: Int) -> Int {
  claim 0 <= result <= max(end, 0)
  claim result == 0 or is_moved(result - 1, lead)
  claim every place in result..end { not is_moved(place, lead) }

  if end <= 0 { 0 } else if is_moved(end - 1, lead) { end } else { last_moved(lead, end - 1) }
}

// The number of working bells. If nothing moves, there are no covers.
pub spec fn working(lead: [Change]) -> Int {
  stage = lead.first()?.moves.size else 0
  if last_moved(lead, stage) == 0 { stage } else { last_moved(lead, stage) }
}

// This reads the whole of a lead that has covers, so it isn't for calling in a loop.
pub fn count_working(lead: [Change]) -> Stage {
  require leads.can_ring(lead, none)
  claim result == working(lead) and result <= lead[0].moves.size

  stage = lead[0].moves.size
  var moved = 0
  for done, change in lead {
    invariant 0 <= moved <= stage and (moved == 0 or is_moved(moved - 1, lead))
    invariant every place in moved..stage { not is_moved(place, lead[..done]) }

    if change.moves[moved..].find_last_where(move => move is not :stay) is some(at) {
      moved += at + 1
    }

    if moved == stage { break }
  }

  if moved == 0 { stage } else { moved }
}

pub spec fn is_highest_working(bell: Int, opening: Row, lead: [Change]) -> Bool {
  (any place, each in opening.bells { place < working(lead) and each == bell })
    and every place, each in opening.bells { place >= working(lead) or each <= bell }
}

pub fn highest_working_bell(opening: Row, lead: [Change]) -> Bell {
  require leads.can_ring(lead, none), lead[0].moves.size == opening.stage()
  claim is_highest_working(result, opening, lead)

  opening.bells[..count_working(lead)].max() else panic("there's always a working bell")
}

// The change is the bare one, with any more bells still.
pub spec fn is_covered(change: Change, bare: Change) -> Bool {
  change.moves.size >= bare.moves.size
    and every place, move in change.moves { move == (bare.moves.get(place) else :stay) }
}

// Returns the change on this many bells, with the ones that are added still.
pub fn with_covers(change: Change, stage: Stage) -> Change {
  require change.moves.size <= stage
  claim result.moves.size == stage and is_covered(result, change)

  Change.from_moves(List.filled_by(stage, place => change.moves.get(place) else :stay))
}
