// The usual bob and single, which a method may have without their being defined.
import ./changes { Change, Place, Stage }
import ./compositions { Call }
import ./covers
import ./leads

const fewest_bells = 6

// Of the first n places, the change keeps just these still.
spec fn keeps_just(change: Change, places: [Int], n: Int) -> Bool {
  every place, move in change.moves { place >= n or (move is :stay) == places.has(place) }
}

// A lead that ends with this change, on n working bells, has the standard calls. Places are counted
// from 0.
spec fn is_usual(last: Change, n: Int) -> Bool {
  n >= 6
    and if n % 2 == 0 {
      keeps_just(last, [0, 1], n) or keeps_just(last, [0, n - 1], n)
    } else {
      keeps_just(last, [0, 1, n - 1], n)
    }
}

pub spec fn has_standard_calls(lead: [Change]) -> Bool {
  lead.last() is some(last) and is_usual(last, covers.working(lead))
}

// The n working bells make these places, with outside ones supplied, and the covers stay still.
spec fn makes(change: Change, places: [Place], n: Int, stage: Int) -> Bool {
  change.moves.size == stage and every place, move in change.moves {
    (move is :stay) == (place >= n or changes.stays(place, places, n))
  }
}

// The call is b=14 or s=1234, in place of the last change of a lead that has them.
spec fn is_standard(call: Call, lead: [Change]) -> Bool {
  has_standard_calls(lead)
    and call.from == lead.size - 1
    and call.changes is [change]
    and match call.name {
      'b' => makes(change, [0, 3], covers.working(lead), lead[0].moves.size)
      's' => makes(change, [0, 1, 2, 3], covers.working(lead), lead[0].moves.size)
      else => false
    }
}

// The first `own` calls are the ringer's. The rest are the method's standard calls, apart from any
// whose letter is taken.
pub spec fn follow_own(calls: [Call], own: Int, lead: [Change]) -> Bool {
  0 <= own <= calls.size
    and (every at in own..calls.size {
      is_standard(calls[at], lead)
        and every earlier in 0..at { calls[earlier].name != calls[at].name }
    })
    and if has_standard_calls(lead) {
      calls.any(call => call.name == 'b') and calls.any(call => call.name == 's')
    } else {
      true
    }
}

// Returns the ringer's own calls, and then each of the method's standard calls whose letter is
// still free.
pub fn known_calls(own: [Call], lead: [Change]) -> List<Call> {
  require leads.can_ring(lead, none)
  claim follow_own(result, own.size, lead) and result[..own.size] == own

  // A standard call never counts as a second definition.
  claim compositions.have_different_names(result) == compositions.have_different_names(own)

  var calls = copy own
  (bob, single) = bob_and_single(lead) else return calls
  if not own.any(call => call.name == bob.name) { calls.push(bob) }
  if not own.any(call => call.name == single.name) { calls.push(single) }
  calls
}

pub fn exist_in(lead: [Change]) -> Bool {
  require leads.can_ring(lead, none)
  claim result == has_standard_calls(lead)

  is_usual_lead_end(lead[lead.size - 1], covers.count_working(lead))
}

fn bob_and_single(lead: [Change]) -> (Call, Call)? {
  require leads.can_ring(lead, none)
  claim (result is not none) == has_standard_calls(lead)
  claim if result is some((bob, single)) {
    bob.name == 'b' and is_standard(bob, lead) and single.name == 's' and is_standard(single, lead)
  }

  from = lead.size - 1
  (working, stage) = (covers.count_working(lead), lead[from].moves.size)
  if not is_usual_lead_end(lead[from], working) { return none }
  bob = Call { name: 'b', from, changes: [change_making([0, 3], working, stage)] }
  single = Call { name: 's', from, changes: [change_making([0, 1, 2, 3], working, stage)] }
  (bob, single)
}

// On an odd number of working bells, 12 has the last place supplied.
fn is_usual_lead_end(last: Change, working: Stage) -> Bool {
  proved require working <= last.moves.size
  proved require every place in working..last.moves.size { last.moves[place] is :stay }
  claim result == is_usual(last, working)

  working >= fewest_bells
    and (is_making(last, [0, 1], working)
      or (working % 2 == 0 and is_making(last, [0, Place(working - 1)], working)))
}

fn is_making(change: Change, places: [Place], working: Stage) -> Bool {
  proved require changes.is_rising(places), places.all(place => place < working)
  proved require changes.can_pair(places), working <= change.moves.size
  claim result == makes(change, places, working, change.moves.size)

  wanted = change_making(places, working, change.moves.size)
  proof if makes(change, places, working, change.moves.size) {
    changes.same_moves_before(change, wanted, change.moves.size)
  }

  change == wanted
}

fn change_making(places: [Place], working: Stage, stage: Stage) -> Change {
  proved require changes.is_rising(places), places.all(place => place < working)
  proved require changes.can_pair(places), working <= stage
  claim makes(result, places, working, stage)
  claim never panics

  change = Change.from_places(places, working) catch _ {
    panic("the bells between these places can pair")
  }

  covers.with_covers(change, stage)
}
