expect "{Row.rounds(12)}" == "1234567890ET"

test "a change swaps the bells that aren't in its places" {
  crossed = Row.rounds(6).after(Change.from_places([], 6))
  expect "{crossed}" == "214365"
  expect "{crossed.after(Change.from_places([0, 5], 6))}" == "241635"
}

test "a row is read only if it has each bell once" {
  expect "{Row.parse("2 1 4365 87 09te")}" == "2143658709TE"
  expect Row.parse(" ") fails :empty
  expect Row.parse("12x") fails :unknown_symbol('x')
  expect Row.parse("1224") fails :repeated(1)
  expect Row.parse("1245") fails :missing(2)
}
