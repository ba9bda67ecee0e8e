// A file of notation, which may end with --bells N or --start ROW, as compress prints them.
import ./changes { without_spaces }

part proofs/notation_file

pub data Contents { notation: Str, bells: Str? = none, start: Str? = none }

// A kind of stretch of text: all spaces, or with none. Tabs and line breaks are spaces.
type Run = spaces | word

spec fn Run.has(self, code: Int) -> Bool { changes.is_space(code) == (self is :spaces) }

spec fn Run.fills(self, text: [u8]) -> Bool {
  every code in utf8_chars(text) { @has(code) }
}

spec fn Run.ends(self, text: [u8]) -> Bool { utf8_chars(text).last() is some(code) and @has(code) }

spec fn option_codes(name: [u8], value: Str?) -> [Int] {
  if value is some(given) { utf8_chars(name) + utf8_chars(given) } else { [] }
}

// All but a final option is notation. So an option that's anywhere else is refused with the
// notation, as neither one's letters are places in rising order.
pub fn split(text: Str) -> Contents {
  // All of the text is used. Only spaces are left out, and none from inside the notation.
  claim text.starts_with(result.notation)
    and without_spaces(text.bytes[result.notation.size..])
      == option_codes("--bells", result.bells) + option_codes("--start", result.start)

  (line, end) = cut_last(:spaces, text)
  (before_value, value) = cut_last(:word, line)
  (with_name, second_gap) = cut_last(:spaces, before_value)
  (before_name, name) = cut_last(:word, with_name)
  (notation, first_gap) = cut_last(:spaces, before_name)
  prove text.bytes[line.size..] == end.bytes
  prove text.bytes[notation.size..]
    == first_gap.bytes + name.bytes + second_gap.bytes + value.bytes + end.bytes
  proof keeps_both_words(first_gap, name, second_gap, value, end)
  if name == "--bells" { return Contents { notation, bells: value } }
  if name == "--start" { return Contents { notation, start: value } }
  Contents { notation: line }
}

// Returns what's before the text's final run of this kind, and then that run, which may be empty.
fn cut_last(run: Run, text: Str) -> (Str, Str) {
  claim text.bytes == result.0.bytes + result.1.bytes
  claim run.fills(result.1) and not run.ends(result.0)

  var rest = text
  loop {
    invariant text.starts_with(rest) and run.fills(text.bytes[rest.size..])

    before = rest
    symbol = rest.next_back() else return (rest, text)
    proof utf8_chars_cut(before, rest.size)
    if symbol.is_space() != (run is :spaces) { return (before, text[before.size..]) }
  }
}

spec fn is_run(run: Run, text: [u8]) -> Bool { is_utf8(text) and text.size > 0 and run.fills(text) }

// An option at the end is found, whatever spaces are around it.
pub proof fn finds_option(
  text: Str,
  notation: [u8],
  first_gap: [u8],
  name: [u8],
  second_gap: [u8],
  value: [u8],
  end: [u8],
) {
  require text.bytes == notation + first_gap + name + second_gap + value + end
  require is_utf8(notation), not Run.spaces.ends(notation), is_utf8(end), Run.spaces.fills(end)
  require is_run(:spaces, first_gap), is_run(:spaces, second_gap), is_run(:word, value)
  require name == "--bells" or name == "--start"

  spec found = split(text)

  claim found.notation.bytes == notation
  claim if name == "--bells" {
    found.bells is some(number) and number.bytes == value and found.start is none
  } else {
    found.start is some(row) and row.bytes == value and found.bells is none
  }

  adds_run(notation, :spaces, first_gap)
  adds_run(notation + first_gap, :word, name)
  adds_run(notation + first_gap + name, :spaces, second_gap)
  adds_run(notation + first_gap + name + second_gap, :word, value)
  cuts_at(:spaces, text, notation + first_gap + name + second_gap + value, end)
  line = cut_last(:spaces, text).0
  cuts_at(:word, line, notation + first_gap + name + second_gap, value)
  before_value = cut_last(:word, line).0
  cuts_at(:spaces, before_value, notation + first_gap + name, second_gap)
  with_name = cut_last(:spaces, before_value).0
  cuts_at(:word, with_name, notation + first_gap, name)
  cuts_at(:spaces, cut_last(:word, with_name).0, notation, first_gap)
}

// It's visible ASCII, so it has no space of any kind, and no byte-order mark.
pub spec fn is_plain_word(word: [u8]) -> Bool {
  word.size > 0 and every byte in word { '!' <= byte <= '~' }
}

// A line such as compress prints is read as its words.
pub proof fn reads_line(text: Str, line: [u8]) {
  spec words = line.parts(' ')

  require text.bytes == line + "\n", every word in words { is_plain_word(word) }
  require words.size == 1 or (words.size == 3 and (words[1] == "--bells" or words[1] == "--start"))

  spec found = split(text)

  claim is_plain_word([text[0]])
  claim found.notation.bytes == words[0]
  claim if words.size == 3 and words[1] == "--bells" {
    found.bells is some(number) and number.bytes == words[2]
  } else {
    found.bells is none
  }

  claim if words.size == 3 and words[1] == "--start" {
    found.start is some(row) and row.bytes == words[2]
  } else {
    found.start is none
  }

  plain_word_is_run(words[0])
  if words.size == 3 {
    plain_word_is_run(words[2])
    prove line == words[0] + " " + words[1] + " " + words[2]
    finds_option(text, words[0], " ", words[1], " ", words[2], "\n")
  } else {
    cuts_at(:spaces, text, line, "\n")
    cuts_at(:word, cut_last(:spaces, text).0, [], line)
  }
}
