// Lemmas about recovered notation.
part of recovery

proof fn same_changes_make_same_rows(rung: [Row], written: [WrittenRow], lead: [Change], end: Int) {
  require lead.size > 0, 1 <= end <= min(rung.size, written.size), rung[0] == written[0].row
  require every at in 0..(end - 1) {
    change = lead[at % lead.size]
    change.moves.size == rung[at].stage() == written[at].row.stage()
      and rung[at + 1] == rung[at].after(change)
      and written[at + 1].row == written[at].row.after(change)
  }

  claim every at in 0..end { rung[at] == written[at].row }

  if end > 1 { same_changes_make_same_rows(rung, written, lead, end - 1) }
}

proof fn splits_into_words(text: [u8], option: [u8], value: [u8]) {
  require not text.has(' '), not option.has(' '), not value.has(' ')
  claim text.parts(' ') == [text]
  claim (text + [' '] + option + [' '] + value).parts(' ') == [text, option, value]
}

proof fn stops_at_first_return(rung: [Row], written: [WrittenRow], stop: Return) {
  require rung.size >= 2, written.size >= 2, is_first_return(stop, written)
  require rung[rung.size - 1] == rung[0], every at in 1..(rung.size - 1) { rung[at] != rung[0] }
  require every at in 0..min(rung.size, written.size) { rung[at] == written[at].row }
  claim rings_again(rung, written, stop)
}
