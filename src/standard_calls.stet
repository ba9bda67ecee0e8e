// The usual bob and single, which a method may have without their being defined.
import ./changes { Change, Place, Stage }
import ./compositions { Call }

const fewest_bells = 6

// Returns the ringer's own calls, and then each of the method's standard calls whose letter is
// still free.
pub fn added_to(own: [Call], lead: [Change]) -> List<Call> {
  require lead.size > 0

  var calls = copy own
  for standard in calls_of(lead) {
    if not own.any(call => call.name == standard.name) { calls.push(standard) }
  }

  calls
}

fn calls_of(lead: [Change]) -> List<Call> {
  require lead.size > 0

  from = lead.size - 1
  stage = lead[from].moves.size
  if not is_usual_lead_end(lead[from]) { return [] }
  [
    Call { name: 'b', from, changes: [change_making([0, 3], stage)] },
    Call { name: 's', from, changes: [change_making([0, 1, 2, 3], stage)] },
  ]
}

// On an odd number of bells, 12 has the last place supplied.
fn is_usual_lead_end(last: Change) -> Bool {
  stage = last.moves.size
  stage >= fewest_bells
    and (last == change_making([0, 1], stage)
      or (stage % 2 == 0 and last == change_making([0, Place(stage - 1)], stage)))
}

fn change_making(places: [Place], stage: Stage) -> Change {
  proved require changes.is_rising(places), places.all(place => place < stage)

  Change.from_places(places, stage) catch _ { panic("the bells between these places can pair") }
}
