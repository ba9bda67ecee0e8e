// Lemmas about placing calls.
part of placing

// Each of these leads has the call that's due, and begins with a call still to be made.
spec fn Plan.leads_up_to(self, calling: [Call?]) -> Bool {
  every number, called in calling {
    called == @call_due(@after(number)) and @after(number).made < @wanted.size
  }
}

spec fn Plan.has_plain_lead(self, plain: [Place]) -> Bool {
  every start, end in plain { end == leads.lead_end(@lead, none, start) }
}

// While no call is due, the bell goes through the places ahead.
proof fn waits(plan: Plan, calling: [Call?], plain: [Place], ahead: [Place], wait: Int) {
  spec made = plan.after(calling.size).made

  require plan.has_plain_lead(plain), is_walk(plain, ahead), 0 <= wait < ahead.size
  require plan.after(calling.size).place == ahead[0]
  require every at in 0..wait { plan.call_due(Progress { place: ahead[at], made }) is none }

  claim every count in calling.size..=(calling.size + wait) {
    plan.after(count) == Progress { place: ahead[count - calling.size], made }
  }

  if wait > 0 { waits(plan, calling, plain, ahead, wait - 1) }
}

// If no call is due in any place ahead, the bell stays among them, and no more calls are made.
proof fn never_comes(plan: Plan, calling: [Call?], plain: [Place], ahead: [Place]) {
  spec now = plan.after(calling.size)

  require plan.has_plain_lead(plain), is_walk(plain, ahead), ahead.size > 0, now.place == ahead[0]
  require every place in ahead { ahead.has(plain[place]) }
  require every place in ahead { plan.call_due(Progress { place, made: now.made }) is none }

  claim any rung: Leads { plan.after(rung.count).made == now.made }
  claim every rung: Leads { plan.after(rung.count).made <= now.made }
  claim every rung: Leads {
    if rung.count >= calling.size {
      any place in ahead { place == plan.after(rung.count).place }
    }
  }

  prove every rung: Leads {
    if rung.count >= calling.size {
      plan.after(rung.count).made == now.made
        and any place in ahead { place == plan.after(rung.count).place }
    } else {
      plan.after(rung.count).made <= now.made
    }
  } by {
    if rung.count >= calling.size { stays_ahead(plan, calling.size, rung.count, plain, ahead) }
  }
}

proof fn stays_ahead(plan: Plan, from: Int, count: Int, plain: [Place], ahead: [Place]) {
  spec now = plan.after(from)

  require 0 <= from <= count
  require plan.has_plain_lead(plain), is_walk(plain, ahead), ahead.size > 0, now.place == ahead[0]
  require every place in ahead { ahead.has(plain[place]) }
  require every place in ahead { plan.call_due(Progress { place, made: now.made }) is none }

  claim plan.after(count).made == now.made
  claim any place in ahead { place == plan.after(count).place }

  decreases count

  if count > from { stays_ahead(plan, from, count - 1, plain, ahead) }
}

// A walk that's as long as there are places either has them all, or has begun to repeat itself.
proof fn walk_is_closed(plain: [Place], walk: [Place]) {
  require walk.size == plain.size > 0, is_walk(plain, walk), every end in plain { end < plain.size }
  claim every place in walk { walk.has(plain[place]) }

  if walk.all_distinct(place => place) {
    pigeonhole_in_range(walk, place => place, 0, plain.size)
  } else {
    prove every later in 0..walk.size {
      every earlier in 0..later {
        if walk[earlier] == walk[later] { walk.has(plain[walk[walk.size - 1]]) }
      }
    }
  }
}

proof fn lead_begins_as_planned(
  plan: Plan,
  composition: Composition,
  rung: [Row],
  observed: Bell,
  number: Int,
) {
  spec lead_size = composition.lead.size
  spec part_size = composition.calling.size

  require plan.is_followed_by(composition), touches.follows(rung, composition)
  require observed < composition.stage(), 0 <= number, number * lead_size < rung.size
  require rung[0].place_of(observed) == plan.home

  claim rung[number * lead_size].place_of(observed) == plan.after(number % part_size).place

  decreases number

  if number > 0 {
    in_part = (number - 1) % part_size
    lead_begins_as_planned(plan, composition, rung, observed, number - 1)
    touches.bell_is_traced(rung, composition, observed, number - 1, lead_size)
    prove rung[number * lead_size].place_of(observed) == plan.after(in_part + 1).place
  }
}
