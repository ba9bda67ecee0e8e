// A touch is a piece of ringing that ends with the row that it opened with.
import ./changes { Change }
import ./rows { Row }

// Rings the changes over and over, until the opening row returns. The result has that row at both
// ends.
pub fn ring(opening: Row, cycle: [Change]) -> List<Row> {
  require cycle.size > 0, cycle.all(change => change.moves.size == opening.bells.size)
  claim result.size >= 2 and result[0] == opening and result[result.size - 1] == opening
  claim every row in result { row.bells.size == opening.bells.size }
  claim every at in 1..result.size {
    result[at] == result[at - 1].after(cycle[(at - 1) % cycle.size])
  }

  claim every at in 1..(result.size - 1) { result[at] != opening }

  // This ends, because one cycle is a permutation, and repeating any permutation undoes it.
  var rung: List<Row> = [opening]
  loop {
    latest = rung.size - 1
    rung.push(rung[latest].after(cycle[latest % cycle.size]))
    if rung[latest + 1] == opening { return rung }
  }
}
