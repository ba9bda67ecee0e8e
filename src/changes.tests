expect symbols.size == max_bells
expect read_symbol('1') == 0
expect read_symbol('0') == 9
expect read_symbol('e') == 10
expect read_symbol('Z') == 32
expect read_symbol('X') is none

test "x swaps every pair, and an odd bell out stays at the back" {
  expect Change.from_places([], 4).moves == [:up, :down, :up, :down]
  expect "{Change.from_places([], 4)}" == "x"
  expect "{Change.from_places([], 5)}" == "5"
}

test "an outside place is supplied only where the pairing needs it" {
  expect "{Change.from_places([0], 6)}" == "16"
  expect "{Change.from_places([0], 5)}" == "1"
  expect "{Change.from_places([3], 6)}" == "14"
  expect "{Change.from_places([3], 7)}" == "147"
  expect "{Change.from_places([2, 3], 6)}" == "34"
}

test "an inside place is never supplied" {
  expect Change.from_places([0, 2], 6) fails Unpaired { place: 1 }
  expect Change.from_places([0, 1, 5], 6) fails Unpaired { place: 4 }
}

test "places are refused just when an odd number of bells lies between two of them" {
  for stage in 1..=9 {
    for set in 0..(1 << stage) {
      var named = List<Place>()
      for place in 0..stage {
        if (set >> place) % 2 == 1 { named.push(place) }
      }

      var has_odd_gap = false
      for at in 1..named.size {
        if (named[at] - named[at - 1]) % 2 == 0 { has_odd_gap = true }
      }

      if has_odd_gap {
        expect Change.from_places(named, stage) fails Unpaired { .. }
      } else {
        expect Change.from_places(named, stage).moves.size == stage
      }
    }
  }
}
