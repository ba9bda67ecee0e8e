expect "{Row.rounds(12)}" == "1234567890ET"

test "a change swaps the bells that aren't in its places" {
  crossed = Row.rounds(6).after(Change.from_places([], 6))
  expect "{crossed}" == "214365"
  expect "{crossed.after(Change.from_places([0, 5], 6))}" == "241635"
}
