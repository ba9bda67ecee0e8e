fn expanded(text: Str, stage: Stage) -> Text {
  parse(text).expand(stage).map(change => "{change}").join(" ")
}

test "changes are parted by an x, a dot or a space" {
  expect expanded("x16x14.36", 6) == "x 16 x 14 36"
  expect expanded("-16.X. 14  36.", 6) == "x 16 x 14 36"
  expect expanded("xx", 4) == "x x"
  expect expanded("10.et", 12) == "10 ET"
}

test "a comma mirrors each section about its last change" {
  expect expanded("x16x16x16,12", 6) == "x 16 x 16 x 16 x 16 x 16 x 12"
  expect expanded("3,1.5.1.5.1", 5) == "3 1 5 1 5 1 5 1 5 1"
  expect expanded("x14,12.34,x", 4) == "x 14 x 12 34 12 x"
}

test "outside places may be left out" {
  expect expanded("x3x4x2x3x4x5,2", 6) == expanded("x36x14x12x36x14x56,12", 6)
}

test "bad notation is refused" {
  expect parse("") fails :no_changes
  expect parse(". .") fails :no_changes
  expect parse("x16,") fails :empty_section
  expect parse("x1é") fails :unknown_symbol('é')
  expect parse("x1614") fails :out_of_order(5, 0)
  expect parse("11") fails :out_of_order(0, 0)
  expect expanded("x18", 6) fails :too_high(7, 6)
  expect expanded("x13", 6) fails :unpaired("13", 1)
}

test "the number of bells is the highest place, made even if there's an x" {
  expect parse("x16x16x16,12").fewest_bells() == 6
  expect parse("x3x4x2x3x4x5,2").fewest_bells() == 6
  expect parse("3,1.5.1.5.1").fewest_bells() == 5
  expect parse("x").fewest_bells() == 2
  expect parse("xZ").fewest_bells() == 33
}

test "any text is expanded or refused" (text: Text, stage: Stage) {
  lead = parse(text).expand(stage) catch _ { return }
  expect lead.size > 0 and lead.all(change => change.moves.size == stage)
}

fn rewritten(text: Str, stage: Stage) -> Text { write(parse(text).expand(stage)) }

test "a lead is written with a comma if it's symmetric, and with dots only where they're needed" {
  expect rewritten("x1x1x1x1x1x2", 6) == "x16x16x16,12"
  expect rewritten("3.1.5.1.5.1.5.1.5.1", 5) == "3,1.5.1.5.1"
  expect rewritten("x.14.x.12.34.12", 4) == "x14,12.34"
  expect rewritten("x.16", 6) == "x16"
  expect rewritten("x.14.12.34.x", 4) == "x14.12.34x"
}

test "every short lead of three kinds of change is read back as it was written" {
  kinds = parse("x14.12").expand(4)
  for size in 1..=8 {
    for number in 0..Int(3).pow(size) {
      lead = List.filled_by(size, at => kinds[number / Int(3).pow(at) % 3])
      expect parse(write(lead)).expand(4) == lead

      is_symmetric = List
        .filled_by(size / 2, pivot => 2 * pivot + 1)
        .any(comma => { lead[..comma].reversed() + lead[comma..].reversed() == lead })
      expect write(lead).has(',') == (is_symmetric and size > 2 and size % 2 == 0)
    }
  }
}
