// Finds the lead for each call that's given by its position.
import ./changes { Change, Place }
import ./compositions { Call, Composition }
import ./leads
import ./positions { Wanted }

pub type Unreachable = position(number: Size, written: Text) | course_end(after: Text)

pub Unreachable is Shown {
  fn text(self) -> Text {
    match self {
      :position(number, written) => "plain leads would never bring up call {number}, '{written}'"
      :course_end(after) =>
        "plain leads would never reach a course end after the last call, '{after}'"
    }
  }
}

// Returns one part, which begins and ends with the observation bell in its home place. So every
// part has the same calling.
pub fn compose(lead: [Change], calls: [Call], wanted: [Wanted], home: Place) -> Composition {
  // A lead can be long, so each kind is only traced once.
  plain = leads.end_places(lead, none)
  called = calls.map(call => leads.end_places(lead, call))

  var calling = List<Call?>(), place = home
  for made, next in wanted {
    (call, ends) = (calls[next.call], called[next.call])
    number = next.position.number(leads.last_change(lead, call))
    ahead = places_ahead(plain, place)
    wait = ahead.find_where(start => ends[start] + 1 == number)
      else fail Unreachable.position(made + 1, next.written)
    calling.grow_by(wait, none)
    calling.push(call)
    place = ends[ahead[wait]]
  }

  needed_leads = calling.size
  run_out = places_ahead(plain, place).find(home)
    else fail Unreachable.course_end(wanted[wanted.size - 1].written)
  calling.grow_by(run_out, none)
  Composition { lead, calling, needed_leads }
}

// Returns a bell's place after no plain leads, one, two and so on, given where one takes it from
// each place. With as many leads as places, it has been in all that it ever will be.
fn places_ahead(plain: [Place], start: Place) -> List<Place> {
  var ahead: List<Place> = [start]
  for done in 1..plain.size { ahead.push(plain[ahead[done - 1]]) }
  ahead
}
