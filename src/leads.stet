// What one lead, plain or with a call, does to one bell.
import ./changes { Change, Place }
import ./compositions { Call }

// Returns the lead's change number `at`, counted from 0, with the call made.
fn change_at(lead: [Change], called: Call?, at: Size) -> read Change {
  if called is some(call) and call.changes.get(at - call.from) is some(change) { return change }
  lead[at]
}

pub fn last_change(lead: [Change], called: Call?) -> read Change {
  change_at(lead, called, lead.size - 1)
}

// Returns the place that a bell ends the lead in, given the one that it starts in.
pub fn end_place(lead: [Change], called: Call?, start: Place) -> Place {
  var place = start
  for at in 0..lead.size { place += change_at(lead, called, at).moves[place].step }
  place
}

// Returns the place that each bell ends the lead in, by the one that it starts in.
pub fn end_places(lead: [Change], called: Call?) -> List<Place> {
  List.filled_by(lead[0].moves.size, start => end_place(lead, called, Place(start)))
}
