expect "{Row.rounds(12)}" == "1234567890ET"

test "a change swaps the bells that aren't in its places" {
  crossed = Row.rounds(6).after(Change.from_places([], 6))
  expect "{crossed}" == "214365"
  expect "{crossed.after(Change.from_places([0, 5], 6))}" == "241635"
}

test "a row is read only if it has each bell once" {
  expect "{Row.parse("2 1 4365 87 09te")}" == "2143658709TE"
  expect Row.parse(" ") fails :empty
  expect Row.parse("12x") fails :unknown_symbol('x')
  expect Row.parse("1224") fails :repeated(1)
  expect Row.parse("1245") fails :missing(2)
}

fn change_between(before: Str, after: Str) -> Text {
  "{Row.parse(before).change_to(Row.parse(after))}"
}

test "the change between two rows is found, unless a bell jumps" {
  expect change_between("214365", "241635") == "16"
  expect change_between("1234", "2143") == "x"
  expect change_between("123", "123") == "123"
  expect change_between("1234", "2314") fails Jump { bell: 0 }
  expect change_between("1234", "3124") fails Jump { bell: 2 }
}
