// The usual bob and single, which a method may have without their being defined.
import ./changes { Change, Place, Stage }
import ./compositions { Call }

const fewest_bells = 6

spec fn keeps_just(change: Change, places: [Int]) -> Bool {
  every place, move in change.moves { (move is :stay) == places.has(place) }
}

// The method has the standard calls. Places are counted from 0.
spec fn suit(lead: [Change]) -> Bool {
  last = lead.last() else return false
  stage = last.moves.size
  stage >= 6
    and if stage % 2 == 0 {
      keeps_just(last, [0, 1]) or keeps_just(last, [0, stage - 1])
    } else {
      keeps_just(last, [0, 1, stage - 1])
    }
}

// The call is b=14 or s=1234, in place of the last change of a lead that they suit.
spec fn is_standard(call: Call, lead: [Change]) -> Bool {
  suit(lead) and call.from == lead.size - 1 and call.changes is [change] and match call.name {
    'b' => change.is_named_by([0, 3], lead[lead.size - 1].moves.size)
    's' => change.is_named_by([0, 1, 2, 3], lead[lead.size - 1].moves.size)
    else => false
  }
}

// The first `own` calls are the ringer's. The rest are the method's standard calls, apart from any
// whose letter is taken.
pub spec fn follow_own(calls: [Call], own: Int, lead: [Change]) -> Bool {
  0 <= own <= calls.size
    and (every at in own..calls.size {
      is_standard(calls[at], lead)
        and every earlier in 0..at { calls[earlier].name != calls[at].name }
    })
    and if suit(lead) {
      calls.any(call => call.name == 'b') and calls.any(call => call.name == 's')
    } else {
      true
    }
}

// Returns the ringer's own calls, and then each of the method's standard calls whose letter is
// still free.
pub fn added_to(own: [Call], lead: [Change]) -> List<Call> {
  require lead.size > 0
  claim follow_own(result, own.size, lead) and result[..own.size] == own

  // A standard call never counts as a second definition.
  claim compositions.have_different_names(result) == compositions.have_different_names(own)

  var calls = copy own
  (bob, single) = bob_and_single(lead) else return calls
  if not own.any(call => call.name == bob.name) { calls.push(bob) }
  if not own.any(call => call.name == single.name) { calls.push(single) }
  calls
}

fn bob_and_single(lead: [Change]) -> (Call, Call)? {
  require lead.size > 0
  claim (result is not none) == suit(lead)
  claim if result is some((bob, single)) {
    bob.name == 'b' and is_standard(bob, lead) and single.name == 's' and is_standard(single, lead)
  }

  from = lead.size - 1
  stage = lead[from].moves.size
  if not is_usual_lead_end(lead[from]) { return none }
  bob = Call { name: 'b', from, changes: [change_making([0, 3], stage)] }
  single = Call { name: 's', from, changes: [change_making([0, 1, 2, 3], stage)] }
  (bob, single)
}

// On an odd number of bells, 12 has the last place supplied.
fn is_usual_lead_end(last: Change) -> Bool {
  claim result == suit([last])

  stage = last.moves.size
  stage >= fewest_bells
    and (last == change_making([0, 1], stage)
      or (stage % 2 == 0 and last == change_making([0, Place(stage - 1)], stage)))
}

fn change_making(places: [Place], stage: Stage) -> Change {
  proved require changes.is_rising(places), places.all(place => place < stage)
  proved require changes.can_pair(places)
  claim result.is_named_by(places, stage)
  claim never panics

  Change.from_places(places, stage) catch _ { panic("the bells between these places can pair") }
}
