fn recovered(rows: Str) -> Recovered { recover(rows.replace(" ", "\n")) }

test "repeated leads are written once" {
  expect recovered("1234 2143 2413 4231 4321 3412 3142 1324 1234")
    == Recovered { arguments: "x14", first_return: :last_row }
}

test "rows needn't come round, and a part of a lead isn't taken for a whole one" {
  expect recovered("1234 2143 2413 4231").arguments == "x14x"
  expect recovered("1234 2143 2413 4231 4321 3412 3142 1324 1342").arguments == "x14x14,12"
}

test "an option says what the notation doesn't" {
  expect recovered("123456 214365 241356").arguments == "x14 --bells 6"
  expect recovered("321 231").arguments == "3 --start 321"
}

test "an early return is noticed, and so is a missing one" {
  expect recovered("1234 2143 1234 1324")
    == Recovered { arguments: "xx14", first_return: :early(3) }
  expect recovered("1234 2143 2413").first_return == :missing
  expect recovered("1234 1234").first_return == :last_row
}

test "blank lines, spaces and CR LF are ignored" {
  expect recover("\n1 2 3 4\r\n\r\n  2143  \r\n2413").arguments == "x14"
}

test "bad rows are refused, with their line" {
  expect recovered(each("", "1234")) fails :too_few_rows
  expect recover("1234\n\n2144") fails :bad_row(3, :repeated(3))
  expect recovered("1234 2143 21435") fails :wrong_size(3, 5, 4)
  expect recovered("1234 2143 4213") fails :jump(3, 3)
}

test "any text is recovered or refused" (text: Text) {
  _ = recover(text) catch _ { return }
}
