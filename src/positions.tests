import ./notation

// Names each place in turn, for a call in a lead with this last change.
fn names(call: Char, last_change: Str, stage: changes.Stage) -> Text {
  change = notation.parse(last_change).expand(stage)[0]
  List.filled_by(stage, place => write(call, Place(place), change)).join(" ")
}

test "a place has the first name that fits it" {
  expect names('b', "14", 10) == ":1 I B F V :6 :7 M W H"
  expect names('s', "1234", 8) == "s:1 sB sT sF sV sM sW sH"
  expect names('b', "14", 6) == ":1 I B F W H"
  expect names('b', "3", 3) == "M W H"
  expect names('b', "1", 1) == "H"
}
