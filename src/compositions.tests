// Returns the first changes of a composition whose lead is x 16 x 12.
fn first_changes(count: Size, definition: Str, calling: Str) -> Text {
  lead = notation.parse("x16x12").expand(6)
  composition = Composition.called(lead, [Call.parse("b", definition, 4, 6)], calling)
  List.filled_by(count, rung => "{composition.change(rung)}").join(" ")
}

test "a call replaces the end of its lead, and the calling repeats" {
  expect first_changes(16, "14", "P b") == "x 16 x 12 x 16 x 14 x 16 x 12 x 16 x 14"
  expect first_changes(4, "36.14", "b") == "x 16 36 14"
}

test "a call may be placed inside the lead" {
  expect first_changes(4, "14@1", "b") == "14 16 x 12"
  expect first_changes(4, "3.4@2", "b") == "x 36 14 12"
}

test "bad calls are refused" {
  expect Call.parse(each("p", "P", "", "bb", "1"), "14", 4, 6) fails :bad_name
  expect Call.parse("b", "18", 4, 6) fails :bad_notation(:too_high(7, 6))
  expect Call.parse("b", each("14@0", "14@5", "14@", "14@x"), 4, 6) fails :bad_position(4)
  expect Call.parse("b", each("x14@4", "x14x14x"), 4, 6) fails :runs_past_lead
}

test "bad callings are refused" {
  expect first_changes(1, "14", "ps") fails CallError.undefined('s')
  expect first_changes(1, "14", " ") fails CallError.no_leads
  calls = [Call.parse("b", "14", 2, 4), Call.parse("B", "12", 2, 4)]
  expect Composition.called(
    notation.parse("x14").expand(4),
    calls,
    "b",
  ) fails CallError.defined_twice('b')
}
