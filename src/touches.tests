import ./compositions { Call }
import ./notation

fn course(method: Str, opening: Str) -> List<Text> {
  row = Row.parse(opening)
  lead = notation.parse(method).expand(row.stage())
  ring(row, Composition.plain_course(lead)).map(each => "{each}")
}

test "plain courses have their well-known lengths" {
  expect course("x16x16x16,12", "123456").size == 60 + 1                      // Plain Bob Minor
  expect course("3,1.5.1.5.1", "12345").size == 30 + 1                        // Grandsire Doubles
  expect course("3.1.5.3.1.3,1", "12345").size == 60 + 1                      // Stedman Doubles
  expect course("x38x14x1258x36x14x58x16x78,12", "12345678").size == 224 + 1  // Cambridge Major
}

test "ringing stops at the opening row, even partway through a lead" {
  expect course("3.1", "321") == ["321", "231", "213", "123", "132", "312", "321"]
  expect course("xx14", "1234") == ["1234", "2143", "1234"]
}

fn touch_length(method: Str, bob: Str, single: Str, calling: Str) -> Size {
  written = notation.parse(method)
  stage = written.fewest_bells()
  lead = written.expand(stage)
  calls = [Call.parse("b", bob, lead.size, stage), Call.parse("s", single, lead.size, stage)]
  ring(Row.rounds(stage), Composition.called(lead, calls, calling)).size - 1
}

test "well-known touches have their lengths" {
  expect touch_length("5.1.5.1.5,125", "145", "123", "pppb") == 120  // Plain Bob Doubles
  expect touch_length("x16x16x16,12", "14", "1234", "b") == 36       // Plain Bob Minor
  expect touch_length("3,1.5.1.5.1", "3.1", "3.123", "pb") == 60     // Grandsire Doubles
}

test "an early return doesn't cut the calling short" {
  // The plain course comes round after three leads, with the bob still to come.
  expect touch_length("x14x14,12", "14", "1234", "pppb") == 32

  // The opening row is back two changes into the lead, but the call is at its end.
  expect touch_length("xx14", "12", "12", "b") == 6
}

test "an early return doesn't cut off the plain leads that end a calling" {
  expect touch_length("x16x16x16,12", "14", "1234", "bbb") == 36
  expect touch_length("x16x16x16,12", "14", "1234", "bbbp") == 240
}

test "a touch may come round partway through its last call" {
  expect touch_length("xx14", "x12", "12", "b") == 2
}
