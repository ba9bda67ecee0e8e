// Lemmas about rows.
part of rows

proof fn symbols_are_kept(text: [u8]) {
  require every byte in text { '0' <= byte <= 'Z' }
  claim without_spaces(text) == text.map(byte => Int(byte))

  if text.size > 0 { symbols_are_kept(text[1..]) }
}

proof fn no_bell_jumps(row: Row, next: Row, from: Int, to: Int) {
  require 0 <= from < row.bells.size, 0 <= to < next.bells.size, row.bells[from] == next.bells[to]
  claim if row.can_lead_to(next) { from - 1 <= to <= from + 1 }
}
