import ./notation

// Lists the calls that a method has, given some definitions, as --call would define them.
fn known(method: Str, stage: Stage, definitions: [(Str, Str)] = []) -> Text {
  lead = notation.parse(method).expand(stage)
  own = definitions.map(((name, text)) => Call.parse(name, text, lead.size, stage))
  known_calls(own, lead)
    .map(call => "{call.name}={notation.write(call.changes)}@{call.from + 1}")
    .join(" ")
}

test "the standard calls replace the last change, with outside places supplied" {
  expect known("x16x16x16,12", 6) == "b=14@12 s=1234@12"
  expect known("7.1.7.1.7.1.7,2", 7) == "b=147@14 s=12347@14"
  expect known("x58x14.58x58.36.14x14.58x14x18,18", 8) == "b=14@32 s=1234@32"
  expect known("2", 33) == "b=14Z@1 s=1234Z@1"
}

test "the standard calls go by the working bells, and keep the covers still" {
  expect known("7.1.7.1.7.1.7,127", 8) == "b=1478@14 s=123478@14"
  expect known("x16x16x16,12", 7) == "b=147@12 s=12347@12"
  expect known("78.1678", 8) == "b=1478@2 s=123478@2"
  expect known("3,1.7.1.7.1.7.1", 8) == ""
  expect known("5.1.5.1.5,125", 6) == ""
}

test "Grandsire, Stedman, Doubles and Minimus have no standard calls" {
  expect known(each("3,1.7.1.7.1.7.1", "3.1.7.3.1.3,1"), 7) == ""
  expect known(each("5.1.5.1.5,125", "3,1.5.1.5.1"), 5) == ""
  expect known(each("x14x14,12", "x14"), 4) == ""
}

test "the last change has to keep just the usual places still" {
  stage = each(6..=9)
  usual: List<Text> = if stage % 2 == 0 { ["12", "1{stage}"] } else { ["12{stage}"] }
  first = if stage % 2 == 0 { "12" } else { "1" }  // This moves the last bell, so it isn't a cover.
  for bits in 0..(1 << stage) {
    places = List.filled_by(stage, at => if ((bits >> at) & 1) == 1 { "{at + 1}" } else { "" })
    lead = notation.parse("{first}.{places.join("")}{if bits == 0 { "x" } else { "" }}")
        .expand(stage) catch _ {
      continue
    }

    expect known_calls([], lead).size == if usual.has("{lead[1]}") { 2 } else { 0 }
  }
}

test "a definition takes the place of one standard call, and leaves the other" {
  expect known("x16x12", 6, [("B", "16@1")]) == "b=16@1 s=1234@4"
  expect known("x16x12", 6, [("s", "1256")]) == "s=1256@4 b=14@4"
  expect known("x16x12", 6, [("s", "14"), ("b", "1234")]) == "s=14@4 b=1234@4"
  expect known("x16x12", 6, [("x", "16")]) == "x=16@4 b=14@4 s=1234@4"
}
