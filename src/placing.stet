// Finds the lead for each call that's given by its position.
import ./changes { Change, Place }
import ./compositions { Call, Composition }
import ./leads
import ./positions { BackPlaces, Wanted }
import ./rows { Bell, Row }
import ./touches

part proofs/placing

pub type Unreachable = position(number: Size, written: Text) | course_end(after: Text)

pub Unreachable is Shown {
  fn text(self) -> Text {
    match self {
      :position(number, written) => "plain leads would never bring up call {number}, '{written}'"
      :course_end(after) =>
        "plain leads would never reach a course end after the last call, '{after}'"
    }
  }
}

// Some calls to place. The observation bell opens in its `home` place.
pub spec data Plan { lead: [Change], calls: [Call], wanted: [Wanted], back: BackPlaces, home: Int }

// At a lead end, the observation bell is in this place, and this many calls have been made.
pub spec data Progress { place: Int, made: Int }

// The next call, if making it in the coming lead would leave the bell in its position.
pub spec fn Plan.call_due(self, now: Progress) -> Call? {
  if not 0 <= now.made < @wanted.size or @lead.is_empty() { return none }
  next = @wanted[now.made]
  call = try @calls.get(next.call)
  number = next.position.number(@back, leads.change_rung(@lead, call, @lead.size - 1))
  if leads.lead_end(@lead, call, now.place) + 1 == number { call } else { none }
}

// The progress after this many leads, if each call is made as soon as it's due.
pub spec fn Plan.after(self, count: Int) -> Progress {
  if count <= 0 { return Progress { place: @home, made: 0 } }
  before = @after(count - 1)
  due = @call_due(before)
  Progress {
    place: leads.lead_end(@lead, due, before.place),
    made: if due is none { before.made } else { before.made + 1 },
  }
}

pub spec fn Plan.ends_part(self, count: Int) -> Bool {
  @after(count) == Progress { place: @home, made: @wanted.size }
}

// Each lead has the call that's due, or none. The calling runs to the first course end after the
// last call, but is only needed as far as that call.
pub spec fn Plan.is_followed_by(self, composition: Composition) -> Bool {
  composition.lead == @lead
    and (every number, called in composition.calling {
      called == @call_due(@after(number)) and not @ends_part(number)
    })
    and @ends_part(composition.calling.size)
    and @after(composition.needed_leads - 1).made < @wanted.size
    and @after(composition.needed_leads).made == @wanted.size
}

// Any number of leads, even one that's too large for an Int.
pub spec data Leads { count: Int }

// Returns one part, which begins and ends with the observation bell in its home place. So every
// part has the same calling.
pub fn compose(
  lead: [Change],
  calls: [Call],
  wanted: [Wanted],
  back: BackPlaces,
  home: Place,
) -> Composition {
  spec plan = Plan { lead, calls, wanted, back, home }

  require leads.can_ring(lead, none), home < lead[0].moves.size
  require calls.all(call => call.fits(lead))
  require wanted.size > 0, wanted.all(next => next.call < calls.size)
  claim if succeeds { plan.is_followed_by(result) }
  claim terminates

  // Whatever the positions are, no call is lost, added or moved past another. This restates part
  // of `is_followed_by` on purpose, as a check on it.
  claim if succeeds {
    result.calling.filter_map(called => called) == wanted.map(next => calls[next.call])
  }

  // It's refused only if no number of leads would finish a part.
  claim if fails {
    every rung: Leads { not plan.ends_part(rung.count) }
  }

  // The call that's blamed is the first that's never made, and the course end is blamed only once
  // they all have been.
  claim if fails Unreachable.position(number, written) {
    1 <= number <= wanted.size
      and written == wanted[number - 1].written
      and (any rung: Leads { plan.after(rung.count).made == number - 1 })
      and every rung: Leads { plan.after(rung.count).made < number }
  }

  claim if fails Unreachable.course_end(_) {
    any rung: Leads { plan.after(rung.count).made == wanted.size }
  }

  // A lead can be long, so each kind is only traced once, and a call only if it's wanted.
  plain = leads.end_places(lead, none)
  called = List.filled_by(calls.size, at => {
    if wanted.any(next => next.call == at) {
      leads.end_places(lead, calls[at])
    } else {
      List<Place>()
    }
  })

  var calling = List<Call?>(), place = home
  for made, next in wanted {
    invariant place < plain.size and plan.after(calling.size) == Progress { place, made }
    invariant plan.leads_up_to(calling)
    invariant calling.filter_map(each => each) == wanted[..made].map(each => calls[each.call])

    (call, ends) = (calls[next.call], called[next.call])
    number = next.position.number(back, leads.last_change(lead, call))
    ahead = places_ahead(plain, place)
    wait = ahead.find_where(start => ends[start] + 1 == number) else {
      proof never_comes(plan, calling, plain, ahead)
      fail Unreachable.position(made + 1, next.written)
    }

    proof waits(plan, calling, plain, ahead, wait)
    calling.grow_by(wait, none)
    prove calling.filter_map(each => each) == wanted[..made].map(each => calls[each.call])
    calling.push(call)
    place = ends[ahead[wait]]
  }

  needed_leads = calling.size
  ahead = places_ahead(plain, place)
  run_out = ahead.find(home) else {
    proof never_comes(plan, calling, plain, ahead)
    fail Unreachable.course_end(wanted[wanted.size - 1].written)
  }

  proof waits(plan, calling, plain, ahead, run_out)
  calling.grow_by(run_out, none)
  Composition { lead, calling, needed_leads }
}

// The rows bear a plan out. In every part, the observation bell begins each lead where it was
// expected to, so each call that's made leaves it in that call's position.
pub proof fn rows_follow_plan(plan: Plan, composition: Composition, opening: Row, observed: Bell) {
  require plan.is_followed_by(composition), composition.stage() == opening.stage()
  require observed < opening.stage(), opening.place_of(observed) == plan.home
  claim if touches.ring(opening, composition) returns rung {
    every number in 0..rung.size {
      if number * composition.lead.size < rung.size {
        rung[number * composition.lead.size].place_of(observed)
          == plan.after(number % composition.calling.size).place
      }
    }
  }

  if touches.ring(opening, composition) returns rung {
    prove every number in 0..rung.size {
      if number * composition.lead.size < rung.size {
        rung[number * composition.lead.size].place_of(observed)
          == plan.after(number % composition.calling.size).place
      }
    } by {
      lead_begins_as_planned(plan, composition, rung, observed, number)
    }
  }
}

// Returns a bell's place after no plain leads, one, two and so on, given where one takes it from
// each place. With as many leads as places, it has been in all that it ever will be.
fn places_ahead(plain: [Place], start: Place) -> List<Place> {
  require start < plain.size, plain.all(end => end < plain.size)
  claim result.size == plain.size and result[0] == start and is_walk(plain, result)
  claim every place in result { result.has(plain[place]) }

  var ahead: List<Place> = [start]
  for done in 1..plain.size { ahead.push(plain[ahead[done - 1]]) }

  proof walk_is_closed(plain, ahead)
  ahead
}

// A plain lead takes the bell from each of these places to the next.
spec fn is_walk(plain: [Place], places: [Place]) -> Bool {
  (every place in places { place < plain.size })
    and every at in 1..places.size { places[at] == plain[places[at - 1]] }
}
