// Recovers notation from written rows.
import ./changes { Change }
import ./compositions { Composition }
import ./notation
import ./notation_file
import ./rows { Bell, Row, RowError }
import ./touches

part proofs/recovery

// A row, and the number of the line that it was written on.
data WrittenRow { line: Size, row: Row }

pub type RecoveryError =
  | too_few_rows
  | bad_row(line: Size, RowError)
  | wrong_size(line: Size, size: Size, expected: Size)
  | jump(line: Size, Bell)

pub RecoveryError is Shown {
  fn text(self) -> Text {
    match self {
      :too_few_rows => "it takes at least two rows to make a change"
      :bad_row(line, reason) => "line {line}: {reason}"
      :wrong_size(line, size, expected) =>
        "line {line}: this row has {size.with_noun("bell", "bells")}, but the first has {expected}"
      :jump(line, bell) => "line {line}: bell {changes.symbol_of(bell)} moves more than one place"
    }
  }
}

// Where the opening row first returns, which is where ringing would stop.
pub type Return = last_row | early(line: Size) | missing

pub data Recovered {
  // What to give the ring command to get the rows back.
  arguments: Text,
  first_return: Return,
}

// Given these arguments, the ring command opens with this row and rings this lead.
pub spec fn asks_for(arguments: [u8], lead: [Change], opening: Row) -> Bool {
  stage = opening.stage()
  words = arguments.parts(' ')
  if any word in words { not notation_file.is_plain_word(word) } { return false }
  if words[0].has('-') or not notation.stands_for(words[0], lead, stage) { return false }
  if words.size == 1 {
    return opening.is_rounds() and notation.implies_stage(words[0], stage)
  }

  if words.size != 3 { return false }
  if words[1] == "--start" { return opening.is_read_from(words[2]) }
  words[1] == "--bells" and words[2] == signed_decimal(stage) and opening.is_rounds()
}

// The touch agrees with the written rows, and has just those, stops short, or goes on past them.
spec fn rings_again(rung: [Row], written: [WrittenRow], stop: Return) -> Bool {
  (every at in 0..min(rung.size, written.size) { rung[at] == written[at].row }) and match stop {
    :last_row => rung.size == written.size
    :early(line) => 0 < rung.size < written.size and written[rung.size - 1].line == line
    :missing => rung.size > written.size
  }
}

// Recovered notation rings exactly the rows again, or says that it would stop short or go on.
pub proof fn recovered_notation_rings_the_rows(text: Str) {
  claim if recover(text) returns recovered {
    written = read_rows(text)
    lead = find_lead(written)
    asks_for(recovered.arguments, lead, written[0].row)
  }

  claim if recover(text) returns recovered
      and read_rows(text) returns written
      and find_lead(written) returns lead
      and Composition.plain_course(lead) returns course
      and touches.ring(written[0].row, course) returns rung {
    rings_again(rung, written, recovered.first_return)
  }

  if recover(text) returns found
      and read_rows(text) returns written
      and find_lead(written) returns lead
      and Composition.plain_course(lead) returns course
      and touches.ring(written[0].row, course) returns rung {
    same_changes_make_same_rows(rung, written, lead, min(rung.size, written.size))
    stops_at_first_return(rung, written, found.first_return)
  }
}

spec fn is_first_return(found: Return, written: [WrittenRow]) -> Bool {
  any at in 1..written.size {
    (every earlier in 1..at { written[earlier].row != written[0].row }) and match found {
      :last_row => at == written.size - 1 and written[at].row == written[0].row
      :early(line) =>
        at < written.size - 1 and written[at].row == written[0].row and line == written[at].line
      :missing => at == written.size - 1 and written[at].row != written[0].row
    }
  }
}

// Takes a row on each line that isn't blank.
pub fn recover(text: Str) -> Recovered {
  claim succeeds == (read_rows(text) returns given and given.size >= 2 and can_be_rung(given))
  claim if succeeds { is_first_return(result.first_return, read_rows(text)) }

  written = read_rows(text)
  if written.size < 2 { fail RecoveryError.too_few_rows }
  Recovered {
    arguments: ring_arguments(find_lead(written), written[0].row),
    first_return: find_return(written),
  }
}

fn find_return(written: [WrittenRow]) -> Return {
  require written.size >= 2
  claim is_first_return(result, written)

  for at in 1..written.size {
    if written[at].row != written[0].row { continue }
    return if at == written.size - 1 { :last_row } else { :early(written[at].line) }
  }

  :missing
}

// The numbers of the lines that aren't blank, up to line `last`.
spec fn filled_lines(lines: [Str], last: Int) -> [Int] {
  if not 0 < last <= lines.size { return [] }
  filled_lines(lines, last - 1) + if lines[last - 1].is_blank() { [] } else { [last] }
}

spec fn are_read_from(written: [WrittenRow], lines: [Str]) -> Bool {
  every each in written {
    1 <= each.line <= lines.size and each.row.is_read_from(lines[each.line - 1])
  }
}

fn read_rows(text: Str) -> List<WrittenRow> {
  spec lines = text.lines()

  claim if succeeds {
    result.map(each => Int(each.line)) == filled_lines(lines, lines.size)
  }

  claim if succeeds { are_read_from(result, lines) }
  claim if fails {
    any each in lines { not each.is_blank() and Row.parse(each) fails }
  }

  var written = List<WrittenRow>()
  for index, contents in text.lines() {
    if contents.is_blank() { continue }
    line = index + 1
    row = Row.parse(contents) catch e { fail RecoveryError.bad_row(line, e) }
    written.push(WrittenRow { line, row })
  }

  written
}

spec fn can_be_rung(written: [WrittenRow]) -> Bool {
  every at in 1..written.size { written[at - 1].row.can_lead_to(written[at].row) }
}

// Returns the shortest lead that makes the rows when it's rung a whole number of times.
fn find_lead(written: [WrittenRow]) -> List<Change> {
  require written.size >= 2
  claim if succeeds { changes.are_on(written[0].row.stage(), result) }

  // Ringing the lead over and over takes each row to the next.
  claim if succeeds {
    result.size > 0 and every at in 0..(written.size - 1) {
      written[at].row.after(result[at % result.size]) == written[at + 1].row
    }
  }

  // It's rung a whole number of times, and no shorter lead could be.
  claim if succeeds {
    all = find_changes(written)
    all.size % result.size == 0 and every shorter in 1..result.size {
      all.size % shorter != 0 or not repeats_every(shorter, all)
    }
  }

  rung = find_changes(written)
  for size in 1..rung.size {
    if rung.size % size == 0 and repeats_every(size, rung) { return rung[..size] }
  }

  rung
}

fn find_changes(written: [WrittenRow]) -> List<Change> {
  require written.size >= 2
  claim if succeeds {
    result.size == written.size - 1 and every at, change in result {
      change.moves.size == written[at].row.bells.size
        and written[at].row.after(change) == written[at + 1].row
    }
  }

  claim if succeeds { changes.are_on(written[0].row.stage(), result) }
  claim succeeds == can_be_rung(written)

  var rung = List<Change>()
  for at in 1..written.size {
    (before, next) = (written[at - 1].row, written[at])
    if next.row.stage() != before.stage() {
      fail RecoveryError.wrong_size(next.line, next.row.stage(), before.stage())
    }

    rung.push(before.change_to(next.row) catch e { fail RecoveryError.jump(next.line, e.bell) })
  }

  rung
}

fn repeats_every(size: Size, rung: [Change]) -> Bool {
  require size > 0
  claim result == every at in 0..rung.size { rung[at] == rung[at % size] }

  for at, change in rung {
    if change != rung[at % size] { return false }
  }

  true
}

// Adds an option if the notation alone would open with some other row.
fn ring_arguments(lead: [Change], opening: Row) -> Text {
  proved require lead.size > 0, changes.are_on(opening.stage(), lead)
  claim asks_for(result, lead, opening)

  text = notation.write(lead)
  proof rows.spelling_reads_back(opening)
  prove notation_file.is_plain_word(text)
  proof splits_into_words(text, "--start", opening.spelling())
  proof splits_into_words(text, "--bells", signed_decimal(opening.stage()))
  if opening != Row.rounds(opening.stage()) { return "{text} --start {opening}" }
  read_back = notation.parse(text) catch e { panic("notation that we wrote was refused: {e}") }
  if read_back.fewest_bells() == opening.stage() {
    text
  } else {
    "{text} --bells {opening.stage()}"
  }
}
