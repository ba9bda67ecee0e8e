import ./notation

fn course(method: Str, opening: Str) -> List<Text> {
  row = Row.parse(opening)
  ring(row, notation.parse(method).expand(row.stage())).map(each => "{each}")
}

test "plain courses have their well-known lengths" {
  expect course("x16x16x16,12", "123456").size == 60 + 1                      // Plain Bob Minor
  expect course("3,1.5.1.5.1", "12345").size == 30 + 1                        // Grandsire Doubles
  expect course("3.1.5.3.1.3,1", "12345").size == 60 + 1                      // Stedman Doubles
  expect course("x38x14x1258x36x14x58x16x78,12", "12345678").size == 224 + 1  // Cambridge Major
}

test "ringing stops at the opening row, even partway through a lead" {
  expect course("3.1", "321") == ["321", "231", "213", "123", "132", "312", "321"]
  expect course("xx14", "1234") == ["1234", "2143", "1234"]
}
