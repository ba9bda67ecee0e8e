// Lemmas about touches.
part of touches

import ../changes

// Each row follows from the one before by the composition's change.
pub spec fn follows(rung: [Row], composition: Composition) -> Bool {
  0 < rung.size <= Size.max_items()
    and (every row in rung { row.bells.size == composition.stage() })
    and every at in 1..rung.size { rung[at] == rung[at - 1].after(composition.change(at - 1)) }
}

pub proof fn change_in_lead(composition: Composition, number: Int, at: Int) {
  spec lead = composition.lead

  require 0 <= number, 0 <= at < lead.size, number * lead.size + at <= Size.max_items()

  claim composition.change(number * lead.size + at)
    == leads.change_rung(lead, composition.calling[number % composition.calling.size], at)
}

// Tracing one bell through a lead finds the place that it has in the rows.
pub proof fn bell_is_traced(
  rung: [Row],
  composition: Composition,
  bell: Bell,
  number: Int,
  done: Int,
) {
  spec start = number * composition.lead.size
  spec called = composition.calling[number % composition.calling.size]

  require follows(rung, composition), bell < composition.stage()
  require 0 <= number, 0 <= done <= composition.lead.size, start + done < rung.size

  claim rung[start + done].place_of(bell)
    == leads.place_after(composition.lead, called, rung[start].place_of(bell), done)

  decreases done

  if done > 0 {
    bell_is_traced(rung, composition, bell, number, done - 1)
    change_in_lead(composition, number, done - 1)
    bell_moves(
      rung[start + done - 1],
      composition.change(start + done - 1),
      rung[start + done],
      bell,
    )
  }
}

proof fn bell_moves(row: Row, change: changes.Change, next: Row, bell: Bell) {
  require bell < row.bells.size, change.moves.size == row.bells.size, next == row.after(change)
  claim next.place_of(bell) == row.place_of(bell) + change.moves[row.place_of(bell)].step
}
