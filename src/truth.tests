fn repeats_in(rows: Str) -> List<(Int, Int)> {
  find_repeats(rows.words().map(row => Row.parse(row))).map(repeat => (repeat.at, repeat.first))
}

test "the final return isn't a repeat" {
  expect repeats_in("123 213 231 321 312 132 123").is_empty()
  expect repeats_in("123 123").is_empty()
}

test "each repeat names the first time that its row was rung" {
  expect repeats_in("123 213 231 213 231 213 123") == [(3, 1), (4, 2), (5, 1)]
}

test "an earlier return of the opening row is a repeat" {
  expect repeats_in("123 213 123 132 123") == [(2, 0)]
}
