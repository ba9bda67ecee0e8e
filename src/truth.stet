// A touch is true if no row repeats before the final return.
import ./rows { Row }

// The row numbered `at` was first rung as the row numbered `first`. The opening row is number 0.
pub data Repeat { at: Size, first: Size }

pub spec fn is_true(rung: [Row]) -> Bool {
  every later in 0..(rung.size - 1) {
    every earlier in 0..later { rung[earlier] != rung[later] }
  }
}

spec fn Repeat.names_first_ringing(self, rung: [Row]) -> Bool {
  @first < @at < rung.size - 1
    and rung[@first] == rung[@at]
    and every earlier in 0..@first { rung[earlier] != rung[@at] }
}

// Returns a touch's repeats, in order. Its last row is the final return, which doesn't count.
pub fn find_repeats(rung: [Row]) -> List<Repeat> {
  require rung.size > 0

  // Every repeat is found, so a false touch is never called true.
  claim every later in 0..(rung.size - 1) {
    every earlier in 0..later {
      if rung[earlier] == rung[later] {
        any repeat in result { repeat.at == later }
      }
    }
  }

  claim result.is_empty() == is_true(rung)

  // Each is real, and is listed once, in order, against the first time that its row was rung.
  claim every next in 1..result.size { result[next - 1].at < result[next].at }
  claim every repeat in result { repeat.names_first_ringing(rung) }

  var first_rung = Map<Row, Size>(), repeats = List<Repeat>()
  for at in 0..(rung.size - 1) {
    invariant every row, first in first_rung { first < at and rung[first] == row }
    invariant every done in 0..at { first_rung.get(rung[done]) is some(first) and first <= done }
    invariant every repeat in repeats { repeat.at < at and repeat.names_first_ringing(rung) }

    if first_rung.get(rung[at]) is some(first) {
      repeats.push(Repeat { at, first })
    } else {
      first_rung[rung[at]] = at
    }
  }

  repeats
}
