// A touch is a piece of ringing that ends with the row that it opened with.
import ./compositions { Composition }
import ./leads
import ./rows { Bell, Row }

part proofs/touches

// Rings until the calling is done and the opening row returns. The result has that row at both
// ends.
pub fn ring(opening: Row, composition: Composition) -> List<Row> {
  require composition.stage() == opening.stage()
  claim result.size >= 2 and result[0] == opening and result[result.size - 1] == opening
  claim every row in result { row.bells.size == opening.bells.size }
  claim every at in 1..result.size {
    result[at] == result[at - 1].after(composition.change(at - 1))
  }

  // It stops at the first return that it may stop at.
  claim result.size > composition.fewest_changes()
  claim every at in composition.fewest_changes()..(result.size - 1) { result[at] != opening }

  // The same is restated on purpose, without relying on `fewest_changes`.
  claim composition.is_called_by(result.size - 1)
  claim every at in 1..(result.size - 1) {
    if composition.is_called_by(at) { result[at] != opening }
  }

  // Every call begins, though the touch may come round partway through the last. This restates
  // `is_called_by` on purpose, as a check on it.
  claim every lead, called in composition.calling {
    if called is some(call) { lead * composition.lead.size + call.from < result.size - 1 }
  }

  // This ends, because once through the calling is a permutation, and repeating one undoes it.
  fewest_changes = composition.fewest_changes()
  var rung: List<Row> = [opening]
  loop {
    // Stating this saves the prover a long search.
    invariant every row in rung { row.bells.size == opening.bells.size }
    invariant every at in 1..rung.size {
      rung[at] == rung[at - 1].after(composition.change(at - 1))
    }

    done = rung.size - 1
    rung.push(rung[done].after(composition.change(done)))
    if done + 1 >= fewest_changes and rung[done + 1] == opening { return rung }
  }
}
