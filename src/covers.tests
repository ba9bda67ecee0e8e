import ./notation

fn working_in(method: Str, stage: Stage) -> Stage {
  count_working(notation.parse(method).expand(stage))
}

test "the covers are behind the last place that any change moves" {
  expect working_in("5.1.5.1.5,125", each(5, 6)) == 5
  expect working_in("x16x16x16,12", each(6, 7)) == 6
  expect working_in("78.1678.78.1678,1278", 8) == 6

  // Here the pairing moves the bells that are added.
  expect working_in("5.1.5.1.5,125", 7) == 7
  expect working_in("x16x16x16,12", 8) == 8
}

test "a bell that's still in front of one that moves isn't a cover" {
  expect working_in("12", 6) == 6
  expect working_in("3456.1234.3456", 6) == 6
}

test "if nothing moves, there are no covers" {
  expect working_in("1234", 4) == 4
  expect working_in("1", 1) == 1
}

test "a cover is known by the place that it opens in, and not by its number" {
  lead = notation.parse("5.1.5.1.5,125").expand(6)
  expect highest_working_bell(Row.parse("123456"), lead) + 1 == 5
  expect highest_working_bell(Row.parse("263451"), lead) + 1 == 6
}
