// Recovers notation from written rows.
import ./changes { Change, symbols }
import ./notation
import ./rows { Bell, Row, RowError }

// A row, and the number of the line that it was written on.
data WrittenRow { line: Size, row: Row }

pub type RecoveryError =
  | too_few_rows
  | bad_row(line: Size, RowError)
  | wrong_size(line: Size, size: Size, expected: Size)
  | jump(line: Size, Bell)

pub RecoveryError is Shown {
  fn text(self) -> Text {
    match self {
      :too_few_rows => "it takes at least two rows to make a change"
      :bad_row(line, reason) => "line {line}: {reason}"
      :wrong_size(line, size, expected) =>
        "line {line}: this row has {size.with_noun("bell", "bells")}, but the first has {expected}"
      :jump(line, bell) => "line {line}: bell {Char(symbols[bell])} moves more than one place"
    }
  }
}

pub data Recovered {
  // What to give the ring command to get the rows back.
  arguments: Text,
  // The line of a return to the opening row that has more rows after it. Ringing would stop there.
  early_return: Size?,
}

// Takes a row on each line that isn't blank.
pub fn recover(text: Str) -> Recovered {
  written = read_rows(text)
  if written.size < 2 { fail RecoveryError.too_few_rows }
  opening = written[0].row
  Recovered {
    arguments: ring_arguments(find_lead(written), opening),
    early_return: written[1..written.size - 1].first_where(each => each.row == opening)?.line,
  }
}

fn read_rows(text: Str) -> List<WrittenRow> {
  var written = List<WrittenRow>()
  for index, contents in text.lines() {
    if contents.is_blank() { continue }
    line = index + 1
    row = Row.parse(contents) catch e { fail RecoveryError.bad_row(line, e) }
    written.push(WrittenRow { line, row })
  }

  written
}

// Returns the shortest lead that makes the rows when it's rung a whole number of times.
fn find_lead(written: [WrittenRow]) -> List<Change> {
  require written.size >= 2
  claim if succeeds { notation.are_on(written[0].row.stage(), result) }

  // Ringing the lead over and over takes each row to the next.
  claim if succeeds {
    result.size > 0 and every at in 0..(written.size - 1) {
      written[at].row.after(result[at % result.size]) == written[at + 1].row
    }
  }

  rung = find_changes(written)
  for size in 1..rung.size {
    if rung.size % size == 0 and repeats_every(size, rung) { return rung[..size] }
  }

  rung
}

fn find_changes(written: [WrittenRow]) -> List<Change> {
  require written.size >= 2
  claim if succeeds {
    result.size == written.size - 1 and every at, change in result {
      change.moves.size == written[at].row.bells.size
        and written[at].row.after(change) == written[at + 1].row
    }
  }

  claim if succeeds { notation.are_on(written[0].row.stage(), result) }

  var rung = List<Change>()
  for at in 1..written.size {
    invariant written[at - 1].row.stage() == written[0].row.stage()

    (before, next) = (written[at - 1].row, written[at])
    if next.row.stage() != before.stage() {
      fail RecoveryError.wrong_size(next.line, next.row.stage(), before.stage())
    }

    rung.push(before.change_to(next.row) catch e { fail RecoveryError.jump(next.line, e.bell) })
  }

  rung
}

fn repeats_every(size: Size, rung: [Change]) -> Bool {
  require size > 0
  claim result == every at in 0..rung.size { rung[at] == rung[at % size] }

  for at, change in rung {
    if change != rung[at % size] { return false }
  }

  true
}

// Adds an option if the notation alone would open with some other row.
fn ring_arguments(lead: [Change], opening: Row) -> Text {
  proved require lead.size > 0, notation.are_on(opening.stage(), lead)

  text = notation.write(lead)
  if opening != Row.rounds(opening.stage()) { return "{text} --start {opening}" }
  read_back = notation.parse(text) catch e { panic("notation that we wrote was refused: {e}") }
  if read_back.fewest_bells() == opening.stage() {
    text
  } else {
    "{text} --bells {opening.stage()}"
  }
}
