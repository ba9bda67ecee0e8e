// Adding a cover that no call moves never changes which calls are rung, or in which leads.
//
// This is proved in six steps, in the order that the ring command works. Each compares a bare touch
// with one that has covers added to its lead and its calls.
// - Step 1 shows that the working bells are the same, which the next three rest on.
// - Steps 2, 3 and 4 show that the observation bell, the known calls and the places of H, W and M
//   are the same. Those make the two plans that step 5 requires.
// - Step 5 shows that --positions then gives the same calling, which step 6 requires. A --calling
//   has no plan, and needs only step 3 for that.
// - Step 6 shows that the same calling comes round after as many changes.
//
// No claim joins the steps up from the text of a command. The tests of covers in
// against_model.tests try that.
import ../changes { Change }
import ../compositions { Call, Composition }
import ../covers
import ../leads
import ../placing { Leads, Plan, Progress }
import ../positions { BackPlaces }
import ../rows { Row }
import ../standard_calls
import ../touches

spec fn are_covered(rung: [Change], bare: [Change]) -> Bool {
  rung.size == bare.size and every at, change in rung { covers.is_covered(change, bare[at]) }
}

spec fn is_covered_call(call: Call, bare: Call) -> Bool {
  call.name == bare.name and call.from == bare.from and are_covered(call.changes, bare.changes)
}

spec fn are_covered_calls(calls: [Call], bare: [Call]) -> Bool {
  calls.size == bare.size and every at, call in calls { is_covered_call(call, bare[at]) }
}

// Both leads are plain, or they have the same call, but for the covers.
spec fn is_called_alike(called: Call?, bare: Call?) -> Bool {
  if called is some(call) {
    bare is some(other) and is_covered_call(call, other)
  } else {
    bare is none
  }
}

spec fn have_same_calling(composition: Composition, bare: Composition) -> Bool {
  composition.needed_leads == bare.needed_leads
    and composition.calling.size == bare.calling.size
    and every at, called in composition.calling { is_called_alike(called, bare.calling[at]) }
}

// The lead is the bare one with covers added. That has to move a bell, or they wouldn't be covers.
spec fn is_covered_lead(lead: [Change], bare: [Change]) -> Bool {
  are_covered(lead, bare)
    and bare.size > 0
    and changes.are_on(bare[0].moves.size, bare)
    and changes.are_on(lead[0].moves.size, lead)
    and any place in 0..bare[0].moves.size { covers.is_moved(place, bare) }
}

// The plan is the bare one, with covers added to its lead and its calls.
spec fn is_covered_plan(plan: Plan, bare: Plan) -> Bool {
  is_covered_lead(plan.lead, bare.lead)
    and are_covered_calls(plan.calls, bare.calls)
    and (every call in bare.calls { changes.are_on(bare.lead[0].moves.size, call.changes) })
    and plan.wanted == bare.wanted
    and plan.back == bare.back
    and plan.home == bare.home
}

// Step 1. The working bells are the same.
pub proof fn covers_keep_working_bells(lead: [Change], bare: [Change]) {
  require is_covered_lead(lead, bare)
  claim covers.working(lead) == covers.working(bare)
    and 2 <= covers.working(bare) <= bare[0].moves.size
}

// Step 2. So is the observation bell, unless --observe names it.
pub proof fn covers_keep_observation_bell(
  opening: Row,
  lead: [Change],
  bare_opening: Row,
  bare: [Change],
) {
  require is_covered_lead(lead, bare)
  require opening.stage() == lead[0].moves.size, bare_opening.stage() == bare[0].moves.size
  require opening.bells[..bare_opening.stage()] == bare_opening.bells
  claim covers.highest_working_bell(opening, lead)
    == covers.highest_working_bell(bare_opening, bare)

  covers_keep_working_bells(lead, bare)
}

// Step 3. The method has the same calls, and the standard ones keep the covers still.
pub proof fn covers_keep_calls(own: [Call], lead: [Change], bare_own: [Call], bare: [Change]) {
  require is_covered_lead(lead, bare), are_covered_calls(own, bare_own)
  claim standard_calls.has_standard_calls(lead) == standard_calls.has_standard_calls(bare)
  claim are_covered_calls(
    standard_calls.known_calls(own, lead),
    standard_calls.known_calls(bare_own, bare),
  )

  covers_keep_working_bells(lead, bare)
}

// Step 4. H, W and M are the same places.
pub proof fn covers_keep_back_places(lead: [Change], bare: [Change]) {
  require is_covered_lead(lead, bare)
  claim BackPlaces.of(lead) == BackPlaces.of(bare)

  // Only the working bells and the standard calls decide these places.
  covers_keep_working_bells(lead, bare)
  covers_keep_calls([], lead, [], bare)
}

// Step 5. Covers change neither whether positions can be placed, nor the leads that their calls go
// in.
pub proof fn covers_move_no_call(
  plan: Plan,
  bare: Plan,
  composition: Composition,
  other: Composition,
) {
  require is_covered_plan(plan, bare)
  claim every rung: Leads { plan.after(rung.count) == bare.after(rung.count) }
  claim if plan.is_followed_by(composition) and bare.is_followed_by(other) {
    have_same_calling(composition, other)
  }

  prove every rung: Leads { plan.after(rung.count) == bare.after(rung.count) } by {
    same_progress(plan, bare, rung.count)
  }

  prove every count in 0..=max(composition.calling.size, other.calling.size) {
    plan.after(count) == bare.after(count)
      and is_called_alike(plan.call_due(plan.after(count)), bare.call_due(bare.after(count)))
  } by {
    same_call_due(plan, bare, plan.after(count))
  }
}

// Step 6. The touch comes round after as many changes, so it has as many of its calls.
pub proof fn covers_keep_length(
  opening: Row,
  composition: Composition,
  bare_opening: Row,
  bare: Composition,
) {
  require are_covered(composition.lead, bare.lead), have_same_calling(composition, bare)
  require composition.stage() == opening.stage(), bare.stage() == bare_opening.stage()
  require opening.bells[..bare.stage()] == bare_opening.bells
  claim if touches.ring(opening, composition) returns rung
      and touches.ring(bare_opening, bare) returns other {
    rung.size == other.size
  }

  if touches.ring(opening, composition) returns rung
      and touches.ring(bare_opening, bare) returns other {
    last = min(rung.size, other.size) - 1
    covers_stay_behind(rung, composition, other, bare, last)

    // So where either touch ends, the other has come round too, with its calling done.
    prove (rung[last] == opening) == (other[last] == bare_opening)
    prove composition.fewest_changes() == bare.fewest_changes()
  }
}

// These four lemmas build up to step 5, from one change to any number of leads.
proof fn same_place_after(
  lead: [Change],
  called: Call?,
  bare: [Change],
  other: Call?,
  start: Int,
  rung: Int,
) {
  require are_covered(lead, bare), is_called_alike(called, other)
  claim leads.place_after(lead, called, start, rung) == leads.place_after(bare, other, start, rung)
  decreases rung

  if rung > 0 { same_place_after(lead, called, bare, other, start, rung - 1) }
}

proof fn same_lead_end(lead: [Change], called: Call?, bare: [Change], other: Call?, start: Int) {
  require are_covered(lead, bare), is_called_alike(called, other)
  claim leads.lead_end(lead, called, start) == leads.lead_end(bare, other, start)

  same_place_after(lead, called, bare, other, start, lead.size)
}

proof fn same_call_due(plan: Plan, bare: Plan, now: Progress) {
  require is_covered_plan(plan, bare)
  claim is_called_alike(plan.call_due(now), bare.call_due(now))

  if plan.wanted.get(now.made) is some(next) and next.call < plan.calls.size {
    same_lead_end(plan.lead, plan.calls[next.call], bare.lead, bare.calls[next.call], now.place)
  }
}

proof fn same_progress(plan: Plan, bare: Plan, count: Int) {
  require is_covered_plan(plan, bare)
  claim plan.after(count) == bare.after(count)
  decreases count

  if count > 0 {
    before = bare.after(count - 1)
    same_progress(plan, bare, count - 1)
    same_call_due(plan, bare, before)
    same_lead_end(plan.lead, plan.call_due(before), bare.lead, bare.call_due(before), before.place)
  }
}

// For step 6: each row is the bare one, with the covers behind it as they opened.
proof fn covers_stay_behind(
  rung: [Row],
  composition: Composition,
  other: [Row],
  bare: Composition,
  at: Int,
) {
  spec n = bare.stage()

  require are_covered(composition.lead, bare.lead), have_same_calling(composition, bare)
  require touches.follows(rung, composition),
    touches.follows(other, bare),
    0 <= at < min(rung.size, other.size)
  require rung[0].bells[..n] == other[0].bells

  claim every place, bell in rung[at].bells {
    bell == if place < n { other[at].bells[place] } else { rung[0].bells[place] }
  }

  decreases at

  if at > 0 {
    covers_stay_behind(rung, composition, other, bare, at - 1)
    prove covers.is_covered(composition.change(at - 1), bare.change(at - 1))
  }
}
