// What one lead, plain or with a call, does to one bell.
import ./changes { Change, Place }
import ./compositions { Call }

// The lead and its call are on the same bells, and the call is inside the lead.
pub fn can_ring(lead: [Change], called: Call?) -> Bool {
  lead.size > 0
    and changes.have_stage(lead, lead[0].moves.size)
    and if called is some(call) { call.fits(lead) } else { true }
}

// The lead's change number `at`, counted from 0, with the call made.
pub spec fn change_rung(lead: [Change], called: Call?, at: Int) -> Change {
  require 0 <= at < lead.size

  match called {
    some(call) if call.from <= at < call.from + call.changes.size => call.changes[at - call.from]
    else => lead[at]
  }
}

pub fn change_at(lead: [Change], called: Call?, at: Size) -> read Change {
  require at < lead.size
  claim result == change_rung(lead, called, at)

  if called is some(call) and call.changes.get(at - call.from) is some(change) { return change }
  lead[at]
}

pub fn last_change(lead: [Change], called: Call?) -> read Change {
  require lead.size > 0

  change_at(lead, called, lead.size - 1)
}

// Where a bell is after this many of the lead's changes.
pub spec fn place_after(lead: [Change], called: Call?, start: Int, rung: Int) -> Int {
  if not 0 < rung <= lead.size { return start }
  before = place_after(lead, called, start, rung - 1)
  moves = change_rung(lead, called, rung - 1).moves
  if 0 <= before < moves.size { before + moves[before].step } else { before }
}

pub spec fn lead_end(lead: [Change], called: Call?, start: Int) -> Int {
  opaque
  place_after(lead, called, start, lead.size)
}

// Returns the place that a bell ends the lead in, given the one that it starts in.
pub fn end_place(lead: [Change], called: Call?, start: Place) -> Place {
  require can_ring(lead, called), start < lead[0].moves.size
  claim result == lead_end(lead, called, start) and result < lead[0].moves.size

  var place = start
  for at in 0..lead.size { place += change_at(lead, called, at).moves[place].step }

  place
}

// Returns the place that each bell ends the lead in, by the one that it starts in.
pub fn end_places(lead: [Change], called: Call?) -> List<Place> {
  require can_ring(lead, called)
  claim result.size == lead[0].moves.size
  claim every start, end in result { end == lead_end(lead, called, start) and end < result.size }

  List.filled_by(lead[0].moves.size, start => end_place(lead, called, Place(start)))
}
